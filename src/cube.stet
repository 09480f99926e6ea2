// Reads a cube's file. Its words (pages.stet) are these columns (column.stet and texts.stet), which
// hold the lists of a Dwarf (dwarf.stet):
//
//   texts            the names of the categories
//   2 columns        the installs and the cents of the subtotals
//   for each level   the texts of its values, and then columns of its starts, keys and children

// No file can crash the reader, even one whose checksums were forged.
must not panic

import ./column { Column }
import ./pages { BadCube, Pages }
import ./texts { Texts }
import ./totals { Installs, Money, Totals }

pub type Cube { file: Pages, installs: Column, cents: Column, pub readonly levels: List<Level> }

pub type Level {
  pub readonly category: Text,
  values: Texts,
  starts: Column,
  keys: Column,
  children: Column,
}

pub fn Level.value_count(self) -> Int { @values.size }
pub fn Level.node_count(self) -> Int { @starts.size - 1 }

pub fn open(path: Path) -> Cube {
  var file = pages.open(path), at: Size = 0
  names = Texts.next(edit file, edit at)
  installs = Column.next(edit file, edit at)
  cents = Column.next(edit file, edit at)

  var levels = List<Level>()
  for depth in 0..names.size {
    levels.push(Level {
      category: names.get(edit file, depth),
      values: Texts.next(edit file, edit at),
      starts: Column.next(edit file, edit at),
      keys: Column.next(edit file, edit at),
      children: Column.next(edit file, edit at),
    })
  }

  if at != file.word_count { fail BadCube.damaged }
  Cube { file, installs, cents, levels }
}

// Which of a category's rows a group has. A value that no row has is given the key none.
pub type Choice = all | only(key: Int?)

// Returns none if no row has this value.
pub fn Cube.key_of(edit self, depth: Size, value: Str) -> Int? {
  require depth < @levels.size

  @levels[depth].values.find(edit @file, value)
}

// Walks down once, with a choice for each level. A group with no rows has totals of zero.
pub fn Cube.subtotal(edit self, choices: [Choice]) -> Totals {
  require choices.size == @levels.size

  if @installs.size == 0 { return Totals {} }
  var node = 0
  for depth, level in @levels {
    (start, end) = level.cells(edit @file, node, choices[depth])
    if start == end { return Totals {} }
    node = level.children.get(edit @file, start)
  }

  @totals_at(node)
}

// Returns the range of a node's cells that a choice follows.
fn Level.cells(self, edit file: Pages, node: Int, choice: Choice) -> (Size, Size) {
  (start, end) = @starts.span(edit file, node)
  if start == end { fail BadCube.damaged }
  match choice {
    :all => (end - 1, end)
    :only(none) => (start, start)
    :only(some(key)) => {
      limit = values_end(start, end)
      cell = column.search(start, limit, at => @keys.get(edit file, at) < key)
      is_found = cell < limit and @keys.get(edit file, cell) == key
      (cell, cell + Int(is_found))
    }
  }
}

// Returns where the cells for values end, in the node that has the cells `start..end`.
pub fn values_end(start: Int, end: Int) -> Int {
  require 0 <= start < end

  if end - start == 1 { end } else { end - 1 }
}

fn Cube.totals_at(edit self, leaf: Int) -> Totals {
  Totals {
    installs: Installs.of(@installs.get(edit @file, leaf)) else fail BadCube.damaged,
    spend: Money.units(@cents.get(edit @file, leaf)),
  }
}
