// Goes down one level of a cube, from a set of nodes to the set of their chosen children.
//
// The branches that a walk follows have no row in common, so each has a node of its own on every
// level, and a set loses nothing. A level's blocks are then read once, in order, and most cells are
// followed 64 at a time.
must not panic

import io
import ./bits
import ./blocks { Shape }
import ./directory { Entry, Sections }
import ./frames
import ./key_set { KeySet }
import ./marks { Marks }

// What to do at one level of a walk.
pub type Choice =
  | all           // Add up every value.
  | only(KeySet)  // Follow each of these values in turn.
  | split         // Follow every value in turn.

// Whether a block may have a cell that the choice follows.
pub fn Choice.may_follow(self, entry: Entry) -> Bool {
  if self is :only(kept) {
    kept.start <= entry.most_key and entry.least_key < kept.end()
  } else {
    true
  }
}

// Marks the children that `choice` leads to from the marked nodes in these blocks. The children for
// ALL are numbered from `first_all`.
pub fn descend(
  file: io.File,
  entries: [Entry],
  nodes: Marks,
  choice: Choice,
  first_all: u32,
  edit children: Marks,
) {
  var block = Sections.new(), shape = Shape {}, chosen = [u64(0); blocks.word_count]
  var numbers = [u32(0); frames.capacity]
  for entry in entries {
    block.read(file, entry, choice is :only(_))
    pointers = shape.read(block.body())
    choose_nodes(shape, nodes, entry.first_node, edit chosen)
    match choice {
      :all => follow_alls(shape, Int(first_all) + entry.first_all, edit chosen, edit children)
      :only(kept) => {
        _ = frames.unpack(block.keys(), shape.count, edit numbers)
        choose_keys(numbers, kept, shape, edit chosen)
      }
      :split => {}
    }

    follow_cells(shape, chosen, entry.first_fresh, pointers, edit numbers, edit children)
  }
}

// A bit for each cell of a block.
type Cells = [u64; blocks.word_count]

// Chooses every cell of the marked nodes.
simd fn choose_nodes(shape: Shape, nodes: Marks, first_node: u32, edit chosen: Cells) {
  var node = Int(first_node)
  for word in 0..shape.count.ceil_div(64) {
    present = blocks.present(shape.count, word)
    starts = ((shape.ends[word] <<% 1) | 1) & present
    own = bits.low(starts.count_ones())
    marked = nodes.bits_from(node) & own
    chosen[word] = if marked == own {
      present
    } else {
      // The choice flips at the first cell of each node that's marked unlike the one before it.
      bits.running_parity(bits.deposit(marked ^ (marked <<% 1), starts)) & present
    }

    node += shape.ends[word].count_ones()
  }
}

// Leaves just the chosen cells whose keys are kept.
simd fn choose_keys(keys: [u32; frames.capacity], kept: KeySet, shape: Shape, edit chosen: Cells) {
  for word in 0..shape.count.ceil_div(64) {
    chosen[word] = kept.among(keys[64 * word..64 * word + 64], chosen[word])
  }
}

// Marks the child for ALL of each chosen node that has one, and leaves the other nodes' cells.
simd fn follow_alls(shape: Shape, first: Int, edit chosen: Cells, edit children: Marks) {
  require 0 <= first <= 1 << 33

  var child = first
  for word in 0..shape.count.ceil_div(64) {
    with_all = shape.ends[word] & ~shape.singles[word]
    children.add_bits(child, bits.extract(chosen[word], with_all))
    chosen[word] &= shape.singles[word]
    child += with_all.count_ones()
  }
}

simd fn follow_cells(
  shape: Shape,
  chosen: Cells,
  first_fresh: u32,
  packed: [u8],
  edit pointers: [u32; frames.capacity],
  edit children: Marks,
) {
  var child = Int(first_fresh), pointer_count = 0, needs_pointers = false
  for word in 0..shape.count.ceil_div(64) {
    children.add_bits(child, bits.extract(chosen[word], shape.fresh[word]))
    child += shape.fresh[word].count_ones()
    pointer_count += (blocks.present(shape.count, word) & ~shape.fresh[word]).count_ones()
    needs_pointers |= chosen[word] & ~shape.fresh[word] != 0
  }

  if not needs_pointers { return }
  _ = frames.unpack(packed, pointer_count, edit pointers)
  var first = 0
  for word in 0..shape.count.ceil_div(64) {
    pointing = ~shape.fresh[word]
    if chosen[word] == u64.max_value() {
      for pointer in pointers[first..first + pointing.count_ones()] { children.add(pointer) }
    } else {
      for k in bits.ones(chosen[word] & pointing) {
        children.add(pointers[first + (pointing & bits.low(k)).count_ones()])
      }
    }

    first += pointing.count_ones()
  }
}
