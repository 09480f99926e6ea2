// Builds a Dwarf cube in memory.
//
// There's a level of nodes for each category. A node has a cell for each value among its rows, in
// order of key, and then a cell for ALL. A cell leads to a node of the next level, or from the last
// level to a subtotal. In a node with one value, ALL covers the same rows, so one cell is both.
//
// The branches for values are built from the rows. The branch for ALL is built by merging its
// siblings, and wherever only one of them has a key, it points to that sibling's node.
//
// That alone would store some rows twice, since two branches for ALL can narrow down to the same
// rows. But both then merge the same nodes: those rows, split by the last category above in which
// they differ, in order of its keys. So remembering the merges leaves each level with exactly one
// node for each set of rows.
import ./buckets { Buckets }
import ./cube { values_end }
import ./merges { Merges }
import ./labels { Key }
import ./rows { Rows }
import ./totals { Totals }

// A position among a level's nodes, or among the subtotals. The root is node 0 of the first level,
// unless there are no rows, and so no nodes.
pub type Node = u32

pub data Level {
  starts: List<u32> = [0],  // Node n has the cells `starts[n]..starts[n + 1]`.
  keys: List<Key> = [],     // A cell that's only for ALL has the key after the category's last.
  children: List<Node> = [],
}

pub data Dwarf { levels: List<Level>, subtotals: List<Totals> }

pub data TooLarge {}

pub TooLarge is Shown {
  fn text(self) -> Text { "a level of the cube has more cells than 32 bits can number" }
}

pub fn build(rows: Rows) -> Dwarf fails TooLarge {
  var stages = rows.categories.map(category => Stage.new(category.values.size))
  var leaves = Leaves {}
  if rows.facts.totals.size > 0 {
    _ = from_rows(edit stages, edit leaves, rows, 0, rows.facts.totals.size)
  }

  var levels = List<Level>()
  for stage in take stages { levels.push(take stage.level) }
  Dwarf { levels, subtotals: take leaves.subtotals }
}

// A level that's being built. Only one of its nodes is unfinished at a time, so that node's cells
// go straight into the level.
type Stage {
  level: Level = Level {},
  all_key: Key,
  buckets: Buckets,
  merges: Merges = Merges.new(),
}

fn Stage.new(value_count: Size) -> Stage {
  Stage { all_key: Key(value_count), buckets: Buckets.new(value_count) }
}

type Leaves { subtotals: List<Totals> = [], merges: Merges = Merges.new() }

// Returns a new node for the rows `start..end`, in the first of `stages`, or their subtotal if no
// stages are left. Those rows have the same keys at every level above.
fn from_rows(edit stages: [Stage], edit leaves: Leaves, rows: Rows, start: Int, end: Int) -> Node {
  if stages.is_empty() {
    return leaves.add(sum_of(rows.facts.totals.items()[start..end], row => row))
  }

  field = rows.layout.fields[rows.categories.size - stages.size]
  labels = rows.facts.labels[field.word].items()
  var run_start = start
  for row in start + 1..=end {
    if row < end and field.key_in(labels[row]) == field.key_in(labels[run_start]) { continue }
    child = from_rows(edit stages[1..], edit leaves, rows, run_start, row)
    stages[0].level.add_cell(field.key_in(labels[run_start]), child)
    run_start = row
  }

  stages[0].finish_node(edit stages[1..], edit leaves)
}

// Returns the node for all the rows of `parts`, which are nodes that have no row in common.
fn shared_merge(edit stages: [Stage], edit leaves: Leaves, parts: [Node]) -> Node {
  if parts.size == 1 { return parts[0] }
  found = if stages.is_empty() { leaves.merges.find(parts) } else { stages[0].merges.find(parts) }
  if found is some(earlier) { return earlier }

  node = new_merge(edit stages, edit leaves, parts)
  edit merges = if stages.is_empty() { leaves.merges } else { stages[0].merges }
  merges.add(parts, node)
  node
}

fn new_merge(edit stages: [Stage], edit leaves: Leaves, parts: [Node]) -> Node {
  if stages.is_empty() {
    return leaves.add(sum_of(parts, part => leaves.subtotals[part]))
  }

  stages[0].add_merged(edit stages[1..], edit leaves, parts)
}

fn Stage.add_merged(edit self, edit below: [Stage], edit leaves: Leaves, parts: [Node]) -> Node {
  @buckets.clear()
  for part in parts {
    start = @level.starts[part]
    for cell in start..values_end(start, @level.starts[part + 1]) {
      @buckets.add(@level.keys[cell], @level.children[cell])
    }
  }

  @buckets.sort()
  for index, key in @buckets.keys {
    @level.add_cell(key, shared_merge(edit below, edit leaves, @buckets.items_at(index)))
  }

  @finish_node(edit below, edit leaves)
}

// Ends the node whose cells for values have just been added, by adding its cell for ALL.
fn Stage.finish_node(edit self, edit below: [Stage], edit leaves: Leaves) -> Node {
  node = Node(@level.starts.size - 1)
  start = @level.starts[node]
  if @level.children.size - start > 1 {
    // These rows differ in this category, so only this cell leads to them, and the merge needn't be
    // looked up or remembered.
    all = new_merge(edit below, edit leaves, @level.children[start..])
    @level.add_cell(@all_key, all)
  }

  @level.starts.push(u32.of(@level.keys.size) else fail TooLarge {})
  node
}

fn Level.add_cell(edit self, key: Key, child: Node) {
  @keys.push(key)
  @children.push(child)
}

fn Leaves.add(edit self, subtotal: Totals) -> Node {
  @subtotals.push(subtotal)
  Node.of(@subtotals.size - 1) else fail TooLarge {}
}

fn sum_of<T>(items: [T], totals_of: fn(T) -> Totals) -> Totals {
  var sum = Totals {}
  for item in items {
    sum = sum.plus(totals_of(item)) else panic("any choice of rows can be added up")
  }

  sum
}
