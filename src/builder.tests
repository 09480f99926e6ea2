import ./blocks { Figures, Shape }
import ./plain_dwarf { Dwarf }
import ./model { Row }
import ./plain_rows
import ./rows { Rows }
import ./totals { Totals }
import ./samples { random_rows, tiny_sizes }

// Builds a cube, and spells its blocks out in the plain builder's form.
fn built(source: Rows, sizes: Sizes, spare_bits: Size) -> Dwarf {
  var levels = source.categories.map(_ => List<Packed>())
  var fresh = List<Totals>(), alls = List<Totals>()
  (layout, known) = if spare_bits == 0 {
    (source.layout, source.facts)
  } else {
    widened(source, spare_bits)
  }

  build(layout, known, sizes, (kind, block) => match kind {
    :cells(depth) => levels[depth].push(block)
    :fresh_subtotals => fresh.append(subtotals_of(block))
    :all_subtotals => alls.append(subtotals_of(block))
  })

  Dwarf {
    levels: List.filled_by(
      levels.size,
      depth => level_of(levels[depth], u32(source.categories[depth].values.size)),
    ),
    subtotals: fresh + alls,
  }
}

// Labels the facts as if each category had many more values.
fn widened(source: Rows, spare_bits: Size) -> (Layout, Facts) {
  layout = Layout.of(source.categories.map(category => category.values.size), spare_bits)
  var run = facts.Run {
    labels: List.filled(layout.word_count, List.filled(source.facts.size(), u64(0))),
    amounts: source.facts.words().map(word => word.list()),
  }

  for at, fact in plain_rows.unpacked(source).facts {
    for i, field in layout.fields { run.labels[field.word][at] |= field.holding(fact.keys[i]) }
  }

  (layout, facts.merge([run], layout.word_count, source.facts.form))
}

fn subtotals_of(block: Packed) -> List<Totals> {
  var figures = Figures {}
  figures.read(block.bytes)
  List.filled_by(figures.count, i => figures.get(i))
}

fn level_of(packed: [Packed], all_key: u32) -> plain_dwarf.Level {
  var level = plain_dwarf.Level {}, shape = Shape {}
  var keys = [u32(0); frames.capacity], pointers = [u32(0); frames.capacity]
  var next_fresh = u32(0), next_all = u32(packed.sum(block => block.fresh_count))
  for block in packed {
    rest = shape.read(block.bytes[..block.body_size])
    _ = frames.unpack(rest, shape.count - block.fresh_count, edit pointers)
    _ = frames.unpack(block.bytes[block.body_size..], shape.count, edit keys)
    var pointer = 0
    for i in 0..shape.count {
      level.keys.push(keys[i])
      if has_bit(shape.fresh, i) {
        level.children.push(next_fresh)
        next_fresh += 1
      } else {
        level.children.push(pointers[pointer])
        pointer += 1
      }

      if not has_bit(shape.ends, i) { continue }
      if not has_bit(shape.singles, i) {
        level.keys.push(all_key)
        level.children.push(next_all)
        next_all += 1
      }

      level.starts.push(u32(level.keys.size))
    }
  }

  level
}

fn has_bit(words: [u64], i: Int) -> Bool { (words[i / 64] >> (i % 64)) & 1 == 1 }

// The two must be the same graph, with their nodes numbered differently.
fn expect_same_as_plain(text: Str, names: [Text], sizes: Sizes, spare_bits: Size = 0) {
  source = plain_rows.read_fast(text, names)
  (fast, plain) =
    (built(source, sizes, spare_bits), plain_dwarf.build(plain_rows.read(text, names)))
  var matches: List<u32> = if plain.subtotals.is_empty() { [] } else { [0] }
  for depth, level in fast.levels {
    other = plain.levels[depth]
    expect level.starts.size == other.starts.size and level.starts.size == matches.size + 1
    var below = Map<u32, u32>()
    for node, twin in matches {
      (start, end) = (level.starts[node], level.starts[node + 1])
      expect level.keys[start..end] == other.keys[other.starts[twin]..other.starts[twin + 1]]
      for i, child in level.children[start..end] {
        expected = other.children[other.starts[twin] + i]
        expect below.get_or_insert(child, expected) == expected
      }
    }

    matches = List.filled_by(below.size, child => below.get(u32(child)) else panic("unreached"))
  }

  expect fast.subtotals.size == plain.subtotals.size
  expect fast.subtotals == matches.map(twin => plain.subtotals[twin])
}

test "it builds the plain builder's cube" (sample: List<Row>, seed: u16) {
  expect_same_as_plain(model.csv_of(sample), model.category_names, each(Sizes {}, tiny_sizes(seed)))
}

test "so it does with from one to seven categories" (seed: u16, counts: List<model.Few>) {
  (text, names) = random_rows(seed, seed % 40, [3] + counts.first_items(6).map(count => count + 1))
  expect_same_as_plain(text, names, tiny_sizes(seed))
}

test "so it does with long merges and full blocks" {
  set_time_limit(120s)
  (text, names) = random_rows(1, 3000, [5, 200, 3, 40])
  expect_same_as_plain(text, names, Sizes {})
}

test "so it does if a label takes several words" (seed: u16) {
  // The categories that vary are spread among many that don't.
  counts = List.filled_by(140, i => if i % 27 == seed % 27 { 3 } else { 1 })
  (text, names) = random_rows(seed, 12, counts)
  expect plain_rows.read_fast(text, names).layout.word_count == 3
  expect_same_as_plain(text, names, if seed % 2 == 0 { Sizes {} } else { tiny_sizes(seed) })
}

// Merges are then sorted in another way, and few of them fit in a span.
test "so it does if keys are as wide as those of billions of values" (seed: u16) {
  (text, names) = random_rows(seed, 40, [3, 4, 3, 4])
  expect_same_as_plain(text, names, Sizes {}, spare_bits: each(20, 29, 30))
}

test "a cube is refused just when a level has too many cells, counting those for ALL" (seed: u16) {
  (text, names) = random_rows(seed, seed % 30 + 1, [3, 4, 3])
  plain = plain_dwarf.build(plain_rows.read(text, names))
  needed = u32(plain.levels.map(level => level.keys.size).max() else never)
  sizes = each(Sizes {}, tiny_sizes(seed))
  expect_same_as_plain(text, names, Sizes { ..sizes, most_cells: needed })
  expect built(
    plain_rows.read_fast(text, names),
    Sizes { ..sizes, most_cells: needed - 1 },
    0,
  ) fails TooLarge {}
}
