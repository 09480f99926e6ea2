// Reads a cube's file. Its blocks (blocks.stet) hold the levels and the subtotals, and its index
// (pages.stet) has these words:
//
//   texts            the names of the categories (texts.stet)
//   for each level   the texts of its values
//   for each level   a directory of its blocks (directory.stet)
//   a directory      of the subtotals' blocks
//
// old_tree.stet describes version 1.

// No file can crash the reader, even one whose checksums were forged.
must not panic

import ./column { Column }
import ./descent { Choice }
import ./old_tree { OldTree }
import ./pages { BadCube, Pages }
import ./texts { Texts }
import ./totals { Totals }
import ./tree { Tree }

pub type Cube { pub index: Pages, pub readonly levels: List<Level>, pub readonly nodes: Nodes }
  where nodes.level_count() == levels.size

pub type Nodes = in_blocks(Tree) | in_columns(OldTree)

pub fn Nodes.level_count(self) -> Size {
  match self {
    :in_blocks(tree) => tree.levels.size
    :in_columns(tree) => tree.levels.size
  }
}

pub type Level { pub readonly category: Text, values: Texts, pub readonly node_count: Int }

pub fn Level.value_count(self) -> Size { @values.size }

pub fn open(path: Path) -> Cube {
  var index = pages.open(path), at: Size = 0
  names = Texts.next(edit index, edit at)
  (levels, nodes) = if index.start == 0 {
    read_version_1(edit index, edit at, names)
  } else {
    read_version_2(edit index, edit at, names)
  }

  if levels.is_empty() or at != index.word_count { fail BadCube.damaged }
  Cube { index, levels, nodes }
}

fn read_version_2(edit index: Pages, edit at: Size, names: Texts) -> (List<Level>, Nodes) {
  claim if succeeds { result.1.level_count() == result.0.size }

  var values = List<Texts>()
  for _ in 0..names.size { values.push(Texts.next(edit index, edit at)) }
  tree = Tree.next(edit index, edit at, values.size)
  levels = List.filled_by(values.size, depth => Level {
    category: names.get(edit index, depth),
    values: values[depth],
    node_count: tree.levels[depth].node_count,
  })

  (levels, :in_blocks(tree))
}

fn read_version_1(edit index: Pages, edit at: Size, names: Texts) -> (List<Level>, Nodes) {
  claim if succeeds { result.1.level_count() == result.0.size }

  installs = Column.next(edit index, edit at)
  cents = Column.next(edit index, edit at)
  var levels = List<Level>(), columns = List<old_tree.Level>()
  for depth in 0..names.size {
    category = names.get(edit index, depth)
    values = Texts.next(edit index, edit at)
    starts = Column.next(edit index, edit at)
    keys = Column.next(edit index, edit at)
    columns.push(old_tree.Level { starts, keys, children: Column.next(edit index, edit at) })
    levels.push(Level { category, values, node_count: starts.size - 1 })
  }

  (levels, :in_columns(OldTree { installs, cents, levels: columns }))
}

// Returns none if no row has this value.
pub fn Cube.key_of(edit self, depth: Size, value: Str) -> u32? {
  require depth < @levels.size

  key = try @levels[depth].values.find(edit @index, value)
  u32.of(key) else fail BadCube.damaged
}

// Returns the key of the first value that isn't too low, or else the number of values.
pub fn Cube.first_key(edit self, depth: Size, is_too_low: fn(Str) -> Bool) -> u32 {
  require depth < @levels.size

  u32.of(@levels[depth].values.search(edit @index, is_too_low)) else fail BadCube.damaged
}

pub fn Cube.value_of(edit self, depth: Size, key: Int) -> Text {
  require depth < @levels.size

  @levels[depth].values.get(edit @index, key)
}

// Adds up the rows that the choices keep. That's zero if there are none.
pub fn Cube.subtotal(edit self, choices: [Choice]) -> Totals {
  require choices.size == @levels.size

  match @nodes {
    :in_blocks(tree) => tree.subtotal(edit @index, choices)
    :in_columns(tree) => tree.subtotal(edit @index, choices)
  }
}
