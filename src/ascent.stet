// Goes up one level of a cube, to find out which groups some nodes stand for.
//
// Every node is either the fresh child of one cell or the child for ALL of one node. Following
// those up gives its label, which has a value for each category in which its rows agree.
must not panic

import io
import masks
import ./bits
import ./blocks { Shape }
import ./directory { Directory, Entry, Sections }
import ./frames
import ./pages { BadCube, Pages }

// The children `start..end` of a list, which rise, and which one block leads to.
pub data Climb { entry: Entry, start: Size, end: Size }

pub fn climbs_of(level: Directory, edit index: Pages, children: [u32]) -> List<Climb> {
  var climbs = List<Climb>(), start: Size = 0
  while start < children.size {
    (entry, bound) = level.leading_to(edit index, children[start])
    var end = start + 1
    while end < children.size and children[end - 1] <= children[end] < bound { end += 1 }
    climbs.push(Climb { entry, start, end })
    start = end
  }

  climbs
}

// Neighbors often have the same parent, which is then listed just once.
pub data Parents {
  nodes: List<u32> = [],
  places: List<u32> = [],  // For each child, the position of its parent among `nodes`.
  keys: List<u32> = [],  // For each child, the key of the cell that leads to it, if that's wanted.
}

pub fn ascend(
  file: io.File,
  level: Directory,
  climbs: [Climb],
  children: [u32],
  with_keys: Bool,
) -> Parents {
  var parents = Parents {}
  var block = Sections.new()
  var shape = Shape {}
  var keys = [u32(0); frames.capacity]
  for climb in climbs {
    own = children.slice(climb.start, climb.end) else fail BadCube.damaged
    is_fresh = own.first() is some(child) and child < level.fresh_count
    if with_keys and not is_fresh { fail BadCube.damaged }
    block.read(file, climb.entry, with_keys)
    _ = shape.read(block.body())
    if with_keys { _ = frames.unpack(block.keys(), shape.count, edit keys) }
    first = if is_fresh {
      Int(climb.entry.first_fresh)
    } else {
      Int(level.fresh_count) + climb.entry.first_all
    }

    find_cells(shape, is_fresh, first, climb.entry.first_node, own, (node, cell) => {
      if parents.nodes.last() != node { parents.nodes.push(node) }
      parents.places.push(u32.of(parents.nodes.size - 1) else fail BadCube.damaged)
      if with_keys { parents.keys.push(keys[cell]) }
    })
  }

  parents
}

type Cell = Int where 0 <= it < frames.capacity

// Calls `found` with the node and the cell that lead to each child. For ALL, it's the node's last.
simd fn find_cells(
  shape: Shape,
  is_fresh: Bool,
  first_child: Int,
  first_node: u32,
  children: [u32],
  found: fn(u32, Cell) fails BadCube,
) {
  require 0 <= first_child <= 1 << 33

  var done: Size = 0, first = first_child, node = Int(first_node)
  for word in 0..shape.count.ceil_div(64) {
    ends = shape.ends[word]
    var rest = if is_fresh { shape.fresh[word] } else { ends & ~shape.singles[word] }
    var next = first
    first += rest.count_ones()
    while done < children.size and children[done] < first {
      for _ in next..Int(children[done]) { rest = masks.clear_first_set_bit(rest) }
      next = children[done]
      at = masks.Lane64.of(rest.trailing_zeros()) else fail BadCube.damaged
      parent = u32.of(node + (ends & bits.low(at)).count_ones()) else fail BadCube.damaged
      found(parent, 64 * word + at)
      done += 1
    }

    node += ends.count_ones()
  }

  if done < children.size { fail BadCube.damaged }
}
