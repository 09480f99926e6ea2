// Walks the blocks of a cube, on all cores if there are many to read.
must not panic

import cores
import io
import parallel
import ./ascent
import ./bits
import ./blocks { Figures }
import ./descent { Choice }
import ./directory { Directory, Entry, Sections }
import ./marks { Marks }
import ./pages { BadCube, Pages }
import ./totals { Totals }

pub data Tree { levels: List<Directory>, subtotals: Directory }

// Finds the directories that start at word `at`, and moves `at` to the word after them.
pub fn Tree.next(edit index: Pages, edit at: Size, level_count: Size) -> Tree {
  claim if succeeds { result.levels.size == level_count }

  levels = List.filled_by(level_count, _ => Directory.next(edit index, edit at))
  Tree { levels, subtotals: Directory.next(edit index, edit at) }
}

// Returns the subtotals that the choices lead to, which have no row in common. If no level follows
// several values, there's at most one, and finding it reads one node of each level.
pub fn Tree.walk(self, edit index: Pages, choices: [Choice]) -> Marks {
  require choices.size == @levels.size

  var nodes = Marks.new(1)
  nodes.add(0)
  for depth, level in @levels {
    (choice, below) = (choices[depth], @levels.get(depth + 1) else @subtotals)
    entries = level.covering(edit index, nodes).filter(entry => choice.may_follow(entry))
    found = cores.map(shares_of(entries), share => {
      var children = Marks.new(below.node_count)
      descent.descend(index.file, share, nodes, choice, level.fresh_count, edit children)
      children
    })

    nodes = Marks.new(below.node_count)
    for children in take found { nodes.add_all(children) }
  }

  nodes
}

// Adds up the subtotals that the choices lead to. That's zero if they keep no row.
pub fn Tree.subtotal(self, edit index: Pages, choices: [Choice]) -> Totals {
  require choices.size == @levels.size

  marked = @walk(edit index, choices)
  entries = @subtotals.covering(edit index, marked)
  sums = cores.map(shares_of(entries), share => {
    var sum = Totals {}
    read_marked(index.file, share, marked, (_, part) => {
      sum = sum.plus(part) else fail BadCube.damaged
    })

    sum
  })

  // A build refuses rows whose sums could overflow.
  var whole = Totals {}
  for sum in sums { whole = whole.plus(sum) else fail BadCube.damaged }
  whole
}

// Calls `found` with the number and the totals of each marked subtotal in these blocks.
fn read_marked(
  file: io.File,
  entries: [Entry],
  marked: Marks,
  found: fn(u32, Totals) fails BadCube,
) {
  var block = Sections.new(), figures = Figures {}
  for entry in entries {
    block.read(file, entry, false)
    figures.read(block.body())
    for word in 0..figures.count.ceil_div(64) {
      first = Int(entry.first_node) + 64 * word
      for k in bits.ones(marked.bits_from(first) & blocks.present(figures.count, word)) {
        found(u32.of(first + k) else fail BadCube.damaged, figures.get(64 * word + k))
      }
    }
  }
}

// Calls `found` with each subtotal that the choices lead to, and its key on each listed level. It
// holds those of `batch_size` blocks at a time.
pub fn Tree.each_subtotal(
  self,
  edit index: Pages,
  choices: [Choice],
  listed: [Size],
  found: fn([u32], Totals) fails BadCube,
  batch_size: Size = 256,
) {
  require choices.size == @levels.size, batch_size >= 1

  marked = @walk(edit index, choices)
  var name = List.filled(listed.size, u32(0))
  for batch in @subtotals.covering(edit index, marked).chunks(batch_size) {
    var numbers = List<u32>(), parts = List<Totals>()
    read_marked(index.file, batch, marked, (number, part) => {
      numbers.push(number)
      parts.push(part)
    })

    keys = @keys_of(edit index, listed, numbers)
    for at, part in parts {
      for i, edit key in name { key = keys.get(i)?.get(at) else fail BadCube.damaged }
      found(name, part)
    }
  }
}

// Returns a list for each listed level, with the key of each of these subtotals. The walk that
// found them mustn't have followed ALL on such a level.
pub fn Tree.keys_of(self, edit index: Pages, listed: [Size], subtotals: [u32]) -> List<List<u32>> {
  var keys = List.filled(listed.size, List<u32>())
  highest = listed.min() else return keys

  // `places` has the position among `nodes` of each subtotal's node.
  var nodes = copy subtotals, places: List<u32>? = none
  for depth in reverse highest..@levels.size {
    (level, column) = (@levels[depth], listed.find(depth))
    climbs = ascent.climbs_of(level, edit index, nodes)
    found = cores.map(
      shares_of(climbs),
      share => ascent.ascend(index.file, level, share, nodes, column is not none),
    )

    var own_keys = List<u32>(), moves = List<u32>()
    nodes.clear()
    for parents in found {
      own_keys.extend(parents.keys)
      first = u32.of(nodes.size) else fail BadCube.damaged
      for place in parents.places {
        moves.push(first.checked_add(place) else fail BadCube.damaged)
      }

      nodes.extend(parents.nodes)
    }

    if column is some(i) { keys[i] = picked(own_keys, places) }
    if depth > highest { places = picked(moves, places) }
  }

  keys
}

// With no places, it picks every item.
fn picked(take items: List<u32>, places: List<u32>?) -> List<u32> {
  some(chosen) = places else return items
  if chosen.size < 1 << 16 {
    return chosen.map(at => items.get(at) else fail BadCube.damaged)
  }

  parallel.map(chosen, at => items.get(at) else fail BadCube.damaged)
}

// Starting the other cores takes about as long as reading this many blocks.
const few_blocks = 48

// Divides jobs that each read a block among the cores.
pub fn shares_of<J: Plain>(jobs: [J]) -> List<[J]> {
  if jobs.size <= few_blocks { return [jobs] }
  jobs.chunks(jobs.size.ceil_div(2 * cores.count().clamp(1, 256))).list()
}
