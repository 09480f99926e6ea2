import ./model { Row }
import ./plain_rows

fn rows_of(sample: [Row]) -> Rows {
  plain_rows.read_fast(model.csv_of(sample), model.category_names)
}

// Follows a group's choices from the root. Returns none if the group has no rows.
fn Dwarf.walk(self, source: Rows, group: [Int?]) -> Node? {
  if @subtotals.is_empty() { return none }
  var node = Node(0)
  for depth, choice in group {
    level = @levels[depth]
    (start, end) = (Int(level.starts[node]), Int(level.starts[node + 1]))
    var cell = end - 1
    if choice is some(value) {
      key = try source.categories[depth].values.find(model.value_name(value))
      cell = start + try level.keys[start..end].find(Key(key))
    }

    node = level.children[cell]
  }

  node
}

test "the layout, worked by hand" {
  text = "country,device,installs,spend\nUS,ios,1,0\nUS,web,2,0\nDE,web,4,0\n"
  dwarf = build(plain_rows.read_fast(text, ["country", "device"]))
  expect dwarf.levels == [
    Level { starts: [0, 3], keys: [0, 1, 2], children: [0, 1, 2] },
    Level { starts: [0, 1, 4, 7], keys: [1, 0, 1, 2, 0, 1, 2], children: [0, 1, 2, 3, 1, 4, 5] },
  ]
  expect dwarf.subtotals.map(subtotal => Int(subtotal.installs)) == [4, 1, 2, 3, 6, 7]
}

test "every subtotal is the sum of its rows" (sample: List<Row>) {
  source = rows_of(sample)
  dwarf = build(source)
  for group in model.all_groups(4) {
    leaf = dwarf.walk(source, group)
    expect (leaf is not none) == sample.any(row => model.is_in(row, group))
    if leaf is some(index) {
      found = dwarf.subtotals[index]
      expect (Int(found.installs), found.spend.units) == model.subtotal(sample, group)
    }
  }
}

// ALL ALL v0 and v0 ALL v0 cover the first two rows, but they come from separate merges.
test "two merges of the same rows give one node" {
  source = rows_of([[0, 0, 0, 0], [0, 1, 0, 0], [1, 0, 1, 0]].map(values => row_with(values)))
  dwarf = build(source)
  expect dwarf.walk(source, [none, none, 0]) == dwarf.walk(source, [0, none, 0])
}

fn row_with(values: [Int]) -> Row {
  Row { values: [values[0], values[1], values[2], values[3]], installs: 1, cents: 1 }
}

test "each level has exactly one node for each set of rows" (sample: List<Row>) {
  source = rows_of(sample)
  dwarf = build(source)
  for depth in 0..=4 {
    var node_of = Map<List<Bool>, Node>()
    for group in model.all_groups(depth) {
      node = dwarf.walk(source, group) else continue
      expect node_of.get_or_insert(sample.map(row => model.is_in(row, group)), node) == node
    }

    stored = if depth == 4 { dwarf.subtotals.size } else { dwarf.levels[depth].starts.size - 1 }
    expect stored == node_of.size and stored == Set.of(node_of.values()).size
  }
}
