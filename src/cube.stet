// Reads a cube's file. Its words (pages.stet) are these columns (column.stet and texts.stet), which
// hold the lists of a Dwarf (dwarf.stet):
//
//   texts            the names of the categories
//   2 columns        the installs and the cents of the subtotals
//   for each level   the texts of its values, and then columns of its starts, keys and children

// No file can crash the reader, even one whose checksums were forged.
must not panic

import ./column { Column }
import ./pages { BadCube, Pages }
import ./texts { Texts }
import ./totals { Installs, Money, Totals }

pub type Cube { file: Pages, installs: Column, cents: Column, pub readonly levels: List<Level> }

pub type Level {
  pub readonly category: Text,
  values: Texts,
  starts: Column,
  keys: Column,
  children: Column,
}

pub fn Level.value_count(self) -> Int { @values.size }
pub fn Level.node_count(self) -> Int { @starts.size - 1 }

pub fn open(path: Path) -> Cube {
  var file = pages.open(path), at: Size = 0
  names = Texts.next(edit file, edit at)
  installs = Column.next(edit file, edit at)
  cents = Column.next(edit file, edit at)

  var levels = List<Level>()
  for depth in 0..names.size {
    levels.push(Level {
      category: names.get(edit file, depth),
      values: Texts.next(edit file, edit at),
      starts: Column.next(edit file, edit at),
      keys: Column.next(edit file, edit at),
      children: Column.next(edit file, edit at),
    })
  }

  if levels.is_empty() or at != file.word_count { fail BadCube.damaged }
  Cube { file, installs, cents, levels }
}

// What to do at one level of a walk.
pub type Choice =
  | all              // Add up every value.
  | only(key: Int?)  // Follow one value, whose key is none if no row has it.
  | split            // Follow each value in turn, which makes a group for each.

// Returns none if no row has this value.
pub fn Cube.key_of(edit self, depth: Size, value: Str) -> Int? {
  require depth < @levels.size

  @levels[depth].values.find(edit @file, value)
}

pub fn Cube.value_of(edit self, depth: Size, key: Int) -> Text {
  require depth < @levels.size

  @levels[depth].values.get(edit @file, key)
}

// A walk through the groups that some choices pick out, with a step for each level.
pub type Walk {
  pub readonly steps: List<Step>,
  depth: Int = 0,  // The deepest step that may have cells left, or -1 at the end.
}

pub type Step {
  choice: Choice,
  pub readonly key: Int = 0,  // If the level is split, this is the latest group's key.
  cell: Size = 0,             // The cells that are still to be followed are `cell..end`.
  end: Size = 0,
}

pub fn Cube.walk(edit self, choices: [Choice]) -> Walk {
  require choices.size == @levels.size

  var steps = choices.map(choice => Step { choice })
  if @installs.size > 0 and edit steps.first() is some(root) {
    (root.cell, root.end) = @levels[0].cells(edit @file, 0, root.choice)
  }

  Walk { steps }
}

// Returns the totals of the walk's next group that has rows. If no level is split, there's at most
// one such group, and finding it reads one node of each level.
pub fn Cube.next_group(edit self, edit walk: Walk) -> Totals? {
  require walk.steps.size == @levels.size

  while 0 <= walk.depth < walk.steps.size {
    edit step = walk.steps[walk.depth]
    if step.cell >= step.end {
      walk.depth -= 1
      continue
    }

    if step.choice is :split {
      step.key = @levels[walk.depth].keys.get(edit @file, step.cell)
    }

    child = @levels[walk.depth].children.get(edit @file, step.cell)
    step.cell += 1
    if walk.depth + 1 == walk.steps.size { return @totals_at(child) }

    walk.depth += 1
    edit below = walk.steps[walk.depth]
    (below.cell, below.end) = @levels[walk.depth].cells(edit @file, child, below.choice)
  }

  none
}

// Returns the totals for choices that split no level. They're zero if the group has no rows.
pub fn Cube.subtotal(edit self, choices: [Choice]) -> Totals {
  require choices.size == @levels.size

  var walk = @walk(choices)
  @next_group(edit walk) else Totals {}
}

// Returns the range of a node's cells that a choice follows.
fn Level.cells(self, edit file: Pages, node: Int, choice: Choice) -> (Size, Size) {
  (start, end) = @starts.span(edit file, node)
  if start == end { fail BadCube.damaged }
  match choice {
    :all => (end - 1, end)
    :split => (start, values_end(start, end))
    :only(none) => (start, start)
    :only(some(key)) => {
      limit = values_end(start, end)
      cell = column.search(start, limit, at => @keys.get(edit file, at) < key)
      is_found = cell < limit and @keys.get(edit file, cell) == key
      (cell, cell + Int(is_found))
    }
  }
}

// Returns where the cells for values end, in the node that has the cells `start..end`.
pub fn values_end(start: Int, end: Int) -> Int {
  require 0 <= start < end

  if end - start == 1 { end } else { end - 1 }
}

fn Cube.totals_at(edit self, leaf: Int) -> Totals {
  Totals {
    installs: Installs.of(@installs.get(edit @file, leaf)) else fail BadCube.damaged,
    spend: Money.units(@cents.get(edit @file, leaf)),
  }
}
