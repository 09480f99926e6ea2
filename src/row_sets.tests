// Checks the main rules on the real reader, builder and file, with no plain builder in between.
//
// Row n has 2^n installs, so a subtotal says just which rows went into it, and two mistakes can't
// cancel out.
import io
import random
import system { FakeDisk }
import ./builder { Sizes }
import ./cube
import ./drilling
import ./model
import ./question
import ./samples

with Fs, Disk, FileInfo, FileControl = FakeDisk.new()

data Row { values: List<Int>, cents: Int }

// The installs and the cents of each group, by its values.
type Groups = Map<List<Text>, (Int, Int)>

fn names_of(categories: [Int]) -> List<Text> { categories.map(category => "c{category}") }

fn csv_of(rows: [Row]) -> Text {
  var text = "{names_of(List.filled_by(rows[0].values.size, i => i)).join(",")},installs,spend\n"
  for n, row in rows {
    for value in row.values { text.add("{value},") }
    text.add("{1 << n},{model.money_text(row.cents)}\n")
  }

  text
}

fn subsets_of(items: [Int]) -> List<List<Int>> {
  last = items.last() else return [[]]
  others = subsets_of(items[..items.size - 1])
  others + others.map(subset => subset + [last])
}

fn scanned(rows: [Row], listed: [Int]) -> Groups {
  var groups = Groups()
  for n, row in rows {
    edit sums = groups.get_or_insert(listed.map(category => "{row.values[category]}"), (0, 0))
    sums = (sums.0 | (1 << n), sums.1 + row.cents)
  }

  groups
}

fn drilled(edit source: cube.Cube, listed: [Int]) -> Groups {
  asked = question.ask(edit source, [], names_of(listed))
  if listed.is_empty() {
    total = source.subtotal(asked.choices)
    return Map.of_pairs([(List<Text>(), (Int(total.installs), total.spend.units))])
  }

  leaders = drilling.drill(edit source, asked, 1, Int.max_value()).leaders
  groups = Map.of(
    leaders.groups,
    group => (
      List.filled_by(listed.size, i => source.value_of(asked.listed[i], leaders.keys[i][group.id])),
      (Int(group.totals.installs), group.totals.spend.units),
    ),
  )

  expect groups.size == leaders.groups.size
  groups
}

// What's expected of a group doesn't depend on the order of the categories.
fn expect_rules_kept(rows: [Row], order: [Int], sizes: Sizes) {
  io.save("cube", samples.cube_of(csv_of(rows), names_of(order), sizes), durable: false)
  var source = cube.open("cube")

  // For each level, and then the subtotals, the sets of rows that the categories above pick out.
  var row_sets = List.filled(order.size + 1, Set<Int>())
  for listed in subsets_of(order.sorted()) {
    groups = scanned(rows, listed)
    expect drilled(edit source, listed) == groups
    for depth, edit sets in row_sets {
      if listed.all(category => order[..depth].has(category)) {
        sets.extend(groups.map((_, sums) => sums.0))
      }
    }
  }

  :in_blocks(tree) = source.nodes else never
  stored = (tree.levels + [tree.subtotals]).map(level => Int(level.node_count))
  expect stored == row_sets.map(sets => Int(sets.size))
}

// With two values in each category, reordering one of these inputs gives another of them.
test "the rules hold for every choice of rows with two values in three categories" {
  set_time_limit(120s)
  for cells in subsets_of(List.filled_by(8, cell => cell))[1..] {
    rows =
      cells.map(cell => Row { values: [cell / 4, cell / 2 % 2, cell % 2], cents: 7 * cell - 20 })
    expect_rules_kept(rows, [0, 1, 2], Sizes {})
  }
}

test "so they do for up to six categories in any order, with repeats and credits" (seed: u16) {
  set_time_limit(120s)
  var rng = random.new(seed), order = List.filled_by(rng.below(6) + 1, category => category)

  // The larger amounts take two words and wide blocks.
  most = if rng.below(2) == 0 { 1000 } else { 1 << 50 }
  rows = List.filled_by(rng.below(40) + 1, _ => {
    usual = rng.below(3)
    values = order.map(_ => if rng.below(2) == 0 { usual } else { rng.below(3) })
    Row { values, cents: rng.below(2 * most) - most }
  })

  for sizes in [Sizes {}, samples.tiny_sizes(seed)] {
    rng.shuffle(edit order)
    expect_rules_kept(rows, order, sizes)
  }
}
