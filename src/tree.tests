import io
import random
import system { FakeDisk }
import ./builder { Sizes }
import ./grouping { Groups }
import ./key_set { KeySet }
import ./model { Row }
import ./plain_rows { Fact }
import ./samples
import ./texts { Texts }

with Fs, Disk, FileInfo, FileControl = FakeDisk.new()

fn opened(text: Str, names: [Text], sizes: Sizes) -> (Tree, Pages) {
  io.save("cube", samples.cube_of(text, names, sizes))
  var index = pages.open("cube"), at: Size = 0
  for _ in 0..=names.size { _ = Texts.next(edit index, edit at) }
  tree = Tree.next(edit index, edit at, names.size)
  (tree, index)
}

// Adds up the chosen facts by their keys on the listed levels.
fn scanned(facts: [Fact], choices: [Choice], listed: [Size]) -> Map<List<u32>, Totals> {
  var groups = Map<List<u32>, Totals>()
  for fact in facts {
    if not is_chosen(fact.keys, choices) { continue }
    group = listed.map(depth => fact.keys[depth])
    groups[group] = (groups.get(group) else Totals {}).plus(fact.totals) else never
  }

  groups
}

// Checks the subtotals and the keys of every question, against the facts added up in a Map.
fn expect_right_groups(text: Str, names: [Text], sizes: Sizes, questions: [List<Choice>]) {
  var (tree, index) = opened(text, names, sizes)
  source = plain_rows.read(text, names)
  for choices in questions {
    split =
      List.filled_by(choices.size, depth => Size(depth)).filter(depth => choices[depth] is :split)
    expected = scanned(source.facts, choices, split)
    marked = tree.walk(edit index, choices)
    var subtotals = List<u32>()
    while marked.next(if subtotals.last() is some(last) { last + 1 } else { 0 }) is some(next) {
      subtotals.push(next)
    }

    keys = tree.keys_of(edit index, split, subtotals)
    groups = List.filled_by(subtotals.size, i => keys.map(category => category[i]))
    expect groups.sorted() == expected.keys().sorted()
    for group in groups.first_items(20) {
      var narrowed = copy choices
      for i, depth in split { narrowed[depth] = :only(KeySet.of([group[i]])) }
      expect tree.subtotal(edit index, narrowed) == expected.get(group)
    }
  }
}

fn is_chosen(keys: [u32], choices: [Choice]) -> Bool {
  for depth, choice in choices {
    if choice is :only(kept) and not kept.has(keys[depth]) { return false }
  }

  true
}

fn all_questions(size: Int) -> List<List<Choice>> {
  if size == 0 { return [[]] }
  choices: List<Choice> = [:all, :only(KeySet.of([1])), :split]
  all_questions(size - 1).flat_map(start => choices.map(choice => start + [choice]))
}

test "every question finds its groups, however the blocks are cut" (sample: List<Row>, seed: u16) {
  sizes = if seed % 4 == 0 { Sizes {} } else { samples.tiny_sizes(seed) }
  expect_right_groups(model.csv_of(sample), model.category_names, sizes, all_questions(4))
}

test "so it does in blocks of several words, and in enough of them for several cores" {
  set_time_limit(120s)
  (text, names) = samples.random_rows(2, 1500, [3, 150, 4, 12])
  expect_right_groups(text, names, Sizes { block: each(9, 200) }, all_questions(4))
}

test "the parts add up to the groups, whatever is kept and however they're batched" (seed: u16) {
  set_time_limit(120s)
  value_counts = [3, 40, 4, 6]
  (text, names) = samples.random_rows(seed, seed % 200, value_counts)
  sizes = if seed % 4 == 0 { Sizes {} } else { samples.tiny_sizes(seed) }
  var (tree, index) = opened(text, names, sizes)
  facts = plain_rows.read(text, names).facts
  var rng = random.new(seed)
  for _ in 0..8 {
    var listed = List.filled_by(4, depth => Size(depth)).filter(_ => rng.below(2) == 0)
    rng.shuffle(edit listed)
    choices = List.filled_by(4, depth => {
      if rng.below(3) == 0 {
        return if listed.has(depth) { Choice.split } else { Choice.all }
      }

      keys = List.filled_by(value_counts[depth], key => u32(key))
      :only(KeySet.of(keys.filter(_ => rng.below(3) != 0)))
    })

    var groups = Groups.new()
    tree.each_subtotal(
      edit index,
      choices,
      listed,
      (name, part) => groups.add(name, part),
      batch_size: rng.below(60) + 1,
    )
    expect groups.by_name == scanned(facts, choices, listed)
  }
}
