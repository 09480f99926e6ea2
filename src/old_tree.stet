// Walks a cube of version 1, which is no longer written. Its words (pages.stet) are these columns
// (column.stet and texts.stet):
//
//   texts            the names of the categories
//   2 columns        the installs and the cents of the subtotals
//   for each level   the texts of its values, and then columns of its starts, keys and children
//
// Node n has the cells `starts[n]..starts[n + 1]`. If there are several, the last is for ALL.
must not panic

import ./column { Column }
import ./descent { Choice }
import ./pages { BadCube, Pages }
import ./totals { Installs, Money, Totals }

pub data OldTree { installs: Column, cents: Column, levels: List<Level> }
pub data Level { starts: Column, keys: Column, children: Column }

// A walk through the groups that some choices pick out, with a step for each level.
pub type Walk {
  pub readonly steps: List<Step>,
  depth: Int = 0,  // The deepest step that may have cells left, or -1 at the end.
}

pub type Step {
  choice: Choice,
  pub readonly key: Int = 0,  // Unless the choice is for ALL, the latest group's key.
  cell: Size = 0,             // The cells that are still to be followed are `cell..end`.
  end: Size = 0,
}

pub fn OldTree.walk(self, edit file: Pages, choices: [Choice]) -> Walk {
  require choices.size == @levels.size

  var steps = choices.map(choice => Step { choice })
  if @installs.size > 0 and edit steps.first() is some(root) {
    (root.cell, root.end) = @levels[0].cells(edit file, 0, root.choice)
  }

  Walk { steps }
}

// Returns the totals of the walk's next group that has rows. If no level follows several values,
// there's at most one such group, and finding it reads one node of each level.
pub fn OldTree.next_group(self, edit file: Pages, edit walk: Walk) -> Totals? {
  require walk.steps.size == @levels.size

  while 0 <= walk.depth < walk.steps.size {
    edit step = walk.steps[walk.depth]
    if step.cell >= step.end {
      walk.depth -= 1
      continue
    }

    cell = step.cell
    step.cell += 1
    if step.choice is not :all { step.key = @levels[walk.depth].keys.get(edit file, cell) }
    if step.choice is :only(kept) and not kept.has(step.key) { continue }

    child = @levels[walk.depth].children.get(edit file, cell)
    if walk.depth + 1 == walk.steps.size { return @totals_at(edit file, child) }

    walk.depth += 1
    edit below = walk.steps[walk.depth]
    (below.cell, below.end) = @levels[walk.depth].cells(edit file, child, below.choice)
  }

  none
}

// Adds up the groups that the choices lead to. That's zero if they keep no row.
pub fn OldTree.subtotal(self, edit file: Pages, choices: [Choice]) -> Totals {
  require choices.size == @levels.size

  var walk = @walk(edit file, choices), sum = Totals {}
  while @next_group(edit file, edit walk) is some(part) {
    sum = sum.plus(part) else fail BadCube.damaged
  }

  sum
}

// Returns the range of a node's cells that a choice may follow.
fn Level.cells(self, edit file: Pages, node: Int, choice: Choice) -> (Size, Size) {
  (start, end) = @starts.span(edit file, node)
  if start == end { fail BadCube.damaged }
  match choice {
    :all => (end - 1, end)
    :split => (start, values_end(start, end))
    :only(kept) => {
      limit = values_end(start, end)
      first = column.search(start, limit, at => @keys.get(edit file, at) < kept.start)

      // No two cells have the same key.
      (first, min(limit, first + (kept.end() - kept.start)))
    }
  }
}

// Returns where the cells for values end, in the node that has the cells `start..end`.
pub fn values_end(start: Int, end: Int) -> Int {
  require 0 <= start < end

  if end - start == 1 { end } else { end - 1 }
}

fn OldTree.totals_at(self, edit file: Pages, leaf: Int) -> Totals {
  Totals {
    installs: Installs.of(@installs.get(edit file, leaf)) else fail BadCube.damaged,
    spend: Money.units(@cents.get(edit file, leaf)),
  }
}
