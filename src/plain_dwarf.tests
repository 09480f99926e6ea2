// The plain way to build a Dwarf cube, by recursion, and to write it as a file of version 1.
//
// There's a level of nodes for each category. A node has a cell for each value among its rows, in
// order of key, and then a cell for ALL. A cell leads to a node of the next level, or from the last
// level to a subtotal. In a node with one value, ALL covers the same rows, so one cell is both.
//
// The branches for values are built from the rows. The branch for ALL is built by merging its
// siblings, and wherever only one of them has a key, it points to that sibling's node.
//
// That alone would store some rows twice, since two branches for ALL can narrow down to the same
// rows. But both then merge the same nodes: those rows, split by the last category above in which
// they differ, in order of its keys. So remembering the merges leaves each level with exactly one
// node for each set of rows.
import ./column
import ./model { Row }
import ./old_tree { values_end }
import ./pages
import ./plain_rows { Fact, Rows }
import ./rows { Category }
import ./texts
import ./totals { Totals }

type Key = u32

// A position among a level's nodes, or among the subtotals. The root is node 0 of the first level,
// unless there are no rows, and so no nodes.
pub type Node = u32

pub data Level {
  starts: List<u32> = [0],  // Node n has the cells `starts[n]..starts[n + 1]`.
  keys: List<Key> = [],     // A cell that's only for ALL has the key after the category's last.
  children: List<Node> = [],
}

pub data Dwarf { levels: List<Level>, subtotals: List<Totals> }

pub fn build(source: Rows) -> Dwarf {
  var maker = Maker {
    dwarf: Dwarf { levels: source.categories.map(_ => Level {}), subtotals: [] },
    all_keys: source.categories.map(category => Key(category.values.size)),
  }

  if not source.facts.is_empty() { _ = maker.from_facts(0, source.facts) }
  maker.dwarf
}

// In each of its methods, a `depth` below the last level stands for the subtotals.
type Maker { dwarf: Dwarf, all_keys: List<Key>, merges: Map<(Int, List<Node>), Node> = Map() }

// Returns a new node for facts that have the same keys at every level above.
fn Maker.from_facts(edit self, depth: Int, facts: [Fact]) -> Node {
  if depth == @all_keys.size { return @add_subtotal(facts.map(fact => fact.totals)) }
  runs = facts.chunks_by(fact => fact.keys[depth])
  @add_node(depth, runs.map(run => (run[0].keys[depth], @from_facts(depth + 1, run))))
}

// Returns the node for all the rows of `parts`, which are nodes that have no row in common.
fn Maker.merge(edit self, depth: Int, parts: List<Node>) -> Node {
  if parts.size == 1 { return parts[0] }
  if @merges.get((depth, parts)) is some(earlier) { return earlier }
  node = if depth == @all_keys.size {
    @add_subtotal(parts.map(part => @dwarf.subtotals[part]))
  } else {
    var children = Map<Key, List<Node>>()
    level = @dwarf.levels[depth]
    for part in parts {
      for cell in level.starts[part]..values_end(level.starts[part], level.starts[part + 1]) {
        children.get_or_insert(level.keys[cell], []).push(level.children[cell])
      }
    }

    keys = children.keys().sorted()
    @add_node(depth, keys.map(key => (key, @merge(depth + 1, children.get(key) else never))))
  }

  @merges[(depth, parts)] = node
  node
}

// Adds a node that has these cells, and one for ALL.
fn Maker.add_node(edit self, depth: Int, take cells: List<(Key, Node)>) -> Node {
  if cells.size > 1 {
    all = @merge(depth + 1, cells.map(cell => cell.1))
    cells.push((@all_keys[depth], all))
  }

  edit level = @dwarf.levels[depth]
  level.keys.append(cells.map(cell => cell.0))
  level.children.append(cells.map(cell => cell.1))
  level.starts.push(u32(level.keys.size))
  Node(level.starts.size - 2)
}

fn Maker.add_subtotal(edit self, parts: [Totals]) -> Node {
  var sum = Totals {}
  for part in parts { sum = sum.plus(part) else never }
  @dwarf.subtotals.push(sum)
  Node(@dwarf.subtotals.size - 1)
}

// Returns the contents of a file of version 1.
pub fn encode(categories: [Category], tree: Dwarf) -> List<u8> {
  require categories.size == tree.levels.size

  var words = List<u64>()
  texts.pack(edit words, categories.map(category => category.name))
  column.pack(edit words, tree.subtotals, subtotal => subtotal.installs)
  column.pack(edit words, tree.subtotals, subtotal => subtotal.spend.units)
  for depth, level in tree.levels {
    texts.pack(edit words, categories[depth].values)
    column.pack(edit words, level.starts, start => Int(start))
    column.pack(edit words, level.keys, key => Int(key))
    column.pack(edit words, level.children, child => Int(child))
  }

  pages.encode(words)
}

// Returns the file that the first version of the command built from this text.
pub fn old_cube_of(text: Str, names: [Text]) -> List<u8> {
  source = plain_rows.read(text, names)
  encode(source.categories, build(source))
}

fn rows_of(sample: [Row]) -> Rows { plain_rows.read(model.csv_of(sample), model.category_names) }

// Follows a group's choices from the root. Returns none if the group has no rows.
fn Dwarf.walk(self, source: Rows, group: [Int?]) -> Node? {
  if @subtotals.is_empty() { return none }
  var node = Node(0)
  for depth, choice in group {
    level = @levels[depth]
    (start, end) = (Int(level.starts[node]), Int(level.starts[node + 1]))
    var cell = end - 1
    if choice is some(value) {
      key = try source.categories[depth].values.find(model.value_name(value))
      cell = start + try level.keys[start..end].find(Key(key))
    }

    node = level.children[cell]
  }

  node
}

test "the layout, worked by hand" {
  text = "country,device,installs,spend\nUS,ios,1,0\nUS,web,2,0\nDE,web,4,0\n"
  dwarf = build(plain_rows.read(text, ["country", "device"]))
  expect dwarf.levels == [
    Level { starts: [0, 3], keys: [0, 1, 2], children: [0, 1, 2] },
    Level { starts: [0, 1, 4, 7], keys: [1, 0, 1, 2, 0, 1, 2], children: [0, 1, 2, 3, 1, 4, 5] },
  ]
  expect dwarf.subtotals.map(subtotal => Int(subtotal.installs)) == [4, 1, 2, 3, 6, 7]
}

test "every subtotal is the sum of its rows" (sample: List<Row>) {
  source = rows_of(sample)
  dwarf = build(source)
  for group in model.all_groups(4) {
    leaf = dwarf.walk(source, group)
    expect (leaf is not none) == sample.any(row => model.is_in(row, group))
    if leaf is some(index) {
      found = dwarf.subtotals[index]
      expect (Int(found.installs), found.spend.units) == model.subtotal(sample, group)
    }
  }
}

// ALL ALL v0 and v0 ALL v0 cover the first two rows, but they come from separate merges.
test "two merges of the same rows give one node" {
  source = rows_of([[0, 0, 0, 0], [0, 1, 0, 0], [1, 0, 1, 0]].map(values => row_with(values)))
  dwarf = build(source)
  expect dwarf.walk(source, [none, none, 0]) == dwarf.walk(source, [0, none, 0])
}

fn row_with(values: [Int]) -> Row {
  Row { values: [values[0], values[1], values[2], values[3]], installs: 1, cents: 1 }
}

test "each level has exactly one node for each set of rows" (sample: List<Row>) {
  source = rows_of(sample)
  dwarf = build(source)
  for depth in 0..=4 {
    var node_of = Map<List<Bool>, Node>()
    for group in model.all_groups(depth) {
      node = dwarf.walk(source, group) else continue
      expect node_of.get_or_insert(sample.map(row => model.is_in(row, group)), node) == node
    }

    stored = if depth == 4 { dwarf.subtotals.size } else { dwarf.levels[depth].starts.size - 1 }
    expect stored == node_of.size and stored == Set.of(node_of.values()).size
  }
}
