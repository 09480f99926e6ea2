// A stretch is some consecutive nodes of a level, which one core makes. builder.stet has the plan.
import masks
import ./amounts { Amounts, Form }
import ./bits
import ./blocks { Packed, ends_node, fresh }
import ./facts { Facts }
import ./frames
import ./labels { Field, Key, Labels, Layout }

// A position among a level's nodes, or among the subtotals.
pub type Node = u32

// Nodes that are still to be made, each by merging its parts, which are nodes of the same level.
pub data Merges { labels: Labels, ends: List<u32> = [], parts: List<Node> = [] }

pub fn Merges.start(self, index: Int) -> Int {
  if index == 0 { 0 } else { @ends[index - 1] }
}

// Merges last until the next level, and the room that was made for them is mostly unused.
pub fn Merges.without_spare_room(self) -> Merges {
  Merges { labels: @labels.map(word => word.list()), ends: @ends.list(), parts: @parts.list() }
}

// The level that's being built.
pub data Place { layout: Layout, depth: Size, field: Field, is_last: Bool }

pub data Stretch {
  // For each cell. A child isn't known until `link`, unless it's a part's child.
  keys: List<Key> = [],
  flags: List<u8> = [],
  children: List<Node> = [],
  // For each node, except on the last level.
  node_labels: Labels,
  // The fresh children. On the last level, they have amounts and no parts.
  merges: Merges,
  fresh_count: Size = 0,
  fresh_amounts: Amounts,
  // The children for ALL. On the last level, they have only amounts.
  alls: Merges,
  all_amounts: Amounts,
  // The cells whose child is an earlier cell's, with that child's label.
  repeats: List<u32> = [],
  repeat_labels: Labels,
  // Where each node's cells end.
  node_ends: List<u32> = [],
}

pub fn Stretch.new(layout: Layout, form: Form) -> Stretch {
  Stretch {
    fresh_amounts: form.no_amounts(),
    all_amounts: form.no_amounts(),
    node_labels: layout.no_labels(),
    merges: Merges { labels: layout.no_labels() },
    alls: Merges { labels: layout.no_labels() },
    repeat_labels: layout.no_labels(),
  }
}

// Returns the first fact from `at` on that starts a node, or else the number of facts.
pub fn next_node_start(place: Place, source: Facts, at: Int) -> Int {
  if at >= source.size() { return source.size() }
  var end = source.size()
  for i, word in source.labels[..=place.field.word] {
    above = if i < place.field.word { bits.low(64) } else { bits_above(place.field) }
    labels = word.items()
    end = at + labels[at..end].partition_point(label => (label ^ labels[at - 1]) & above == 0)
  }

  end
}

fn bits_above(field: Field) -> u64 { ~bits.low(field.shift + field.width + 1) }

// Makes the nodes with no ALL in their labels, for the facts `start..end`. All their children are
// fresh. On the last level those are the facts themselves, so they aren't copied.
pub simd fn of_facts(place: Place, source: Facts, start: Int, end: Int) -> Stretch {
  field = place.field
  (above, through) = (bits_above(field), ~bits.low(field.shift))

  // A fact gets a cell's flags if it's the last in its cell.
  var flags = List.filled((end - start).round_up(64), u8(0))
  flags[end - start - 1] = fresh | ends_node
  for i, word in source.labels[..=field.word] {
    (node_bits, cell_bits) = if i < field.word { (~u64(0), ~u64(0)) } else { (above, through) }
    (these, next) = (word.items()[start..end - 1], word.items()[start + 1..end])
    for first in 0..these.size by 256 {
      last = min(first + 256, these.size) - 1

      // The first word is sorted, so a long cell can be skipped.
      if i == 0 and (these[first] ^ next[last]) & cell_bits == 0 { continue }
      (before, after) = (these[first..=last], next[first..=last])
      for at, edit flag in flags[first..=last] {
        change = before[at] ^ after[at]
        flag |= u8(change & cell_bits != 0) | (u8(change & node_bits != 0) << 1)
      }
    }
  }

  var stretch = Stretch.new(place.layout, source.form)
  if place.is_last {
    flags.truncate(end - start)
    stretch.keys = source.labels[field.word].items()[start..end].map(label => field.key_in(label))
    for i, word in source.words() {
      add_up_nodes(flags, word[start..end], edit stretch.all_amounts[i])
    }

    stretch.flags = flags
  } else {
    (cells, nodes) = (positions_with(flags, fresh), positions_with(flags, ends_node))
    for i, word in source.labels {
      (node_bits, cell_bits) = if i == field.word {
        (above, through)
      } else if i < field.word {
        (~u64(0), ~u64(0))
      } else {
        (0, 0)
      }

      labels = word.items()[start..end]
      stretch.merges.labels[i] = cells.map(at => labels[at] & cell_bits)
      stretch.node_labels[i] = nodes.map(at => labels[at] & node_bits)
    }

    stretch.keys = stretch.merges.labels[field.word].map(label => field.key_in(label))
    stretch.flags = cells.map(at => flags[at])
  }

  stretch.children = List.filled(stretch.keys.size, Node(0))
  stretch.fresh_count = stretch.keys.size
  stretch
}

// Returns the positions that have a flag.
pub simd fn positions_with(flags: [u8], flag: u8) -> List<u32> {
  var found = List.filled(flags.count(set => set & flag != 0), u32(0)), count = 0
  whole = flags.size.round_down(64)
  for first in 0..whole by 64 {
    word = flags[first..first + 64]
    have_flag = masks.bitmask_x64(k => word[k] & flag != 0)
    for k in bits.ones(have_flag) {
      found[count] = u32(first + k)
      count += 1
    }
  }

  for at in whole..flags.size {
    if flags[at] & flag != 0 {
      found[count] = u32(at)
      count += 1
    }
  }

  found
}

// Where the node that has this cell starts.
spec fn node_start(flags: [u8], at: Int) -> Int {
  require 0 <= at <= flags.size

  claim 0 <= result <= at

  if at == 0 or flags[at - 1] & ends_node != 0 { at } else { node_start(flags, at - 1) }
}

// The sum of each node that has several cells, and ends among the first `count`.
spec fn node_sums(flags: [u8], cells: [Int], count: Int) -> [Int] {
  require count <= flags.size, flags.size == cells.size

  if count <= 0 { return [] }
  (earlier, own) = (node_sums(flags, cells, count - 1), cells[node_start(flags, count - 1)..count])
  if flags[count - 1] & ends_node != 0 and own.size > 1 { earlier + [own.sum()] } else { earlier }
}

// Adds the amount of each node that has several cells to `sums`, given the amounts of the cells.
pub fn add_up_nodes(flags: [u8], cells: [Int], edit sums: List<Int>) {
  require flags.size == cells.size

  claim sums == old sums + node_sums(flags, cells, cells.size)

  var count = sums.size, sum = 0, continues = 0
  sums.grow_by(cells.size / 2 + 1, 0)
  edit room = sums[..]
  for i, cell in cells {
    spec start = node_start(flags, i)

    invariant 0 <= count <= room.size and room[..count] == old sums + node_sums(flags, cells, i)
    invariant if start == i {
      continues == 0
    } else {
      continues == -1 and sum == cells[start..i].sum()
    }

    sum = (sum & continues) + cell
    prove sum == cells[node_start(flags, i)..i + 1].sum()
    room[count] = sum
    is_last = Int((flags[i] / ends_node) & 1)
    count += is_last & continues
    continues = is_last - 1
  }

  sums.truncate(count)
}

// Numbers the fresh children from `first_fresh`, finds the repeated ones among `known`, which has
// the labels of all the fresh children so far, and lists the merges for ALL.
pub simd fn Stretch.link(edit self, place: Place, first_fresh: Int, known: [[u64]], is_part: Bool) {
  for i, child in labels.find_all(place.layout, known, @repeat_labels) {
    @children[@repeats[i]] = child
  }

  // The file needs no more than that.
  if place.is_last and not is_part { return }
  var next = u32(first_fresh)
  for i, edit child in @children[..@flags.size] {
    is_fresh = u32(@flags[i] & fresh)
    child |= next & (0 -% is_fresh)
    next += is_fresh
  }

  @node_ends = positions_with(@flags, ends_node)
  for edit end in @node_ends { end += 1 }
  if not place.is_last { @list_alls(place.field) }
}

// A node with several cells gets a child for ALL, whose parts are its other children.
fn Stretch.list_alls(edit self, field: Field) {
  var nodes = List.filled(@node_ends.size + 1, u32(0)), ends = List.filled(nodes.size, u32(0))
  var parts = List.filled(@children.size, Node(0))
  var node = u32(0), all_count = 0, part_count = u32(0), continues = u32(0)
  for i, child in @children[..@flags.size] {
    is_last = u32(@flags[i] & ends_node != 0)
    parts[part_count] = child
    part_count += continues | (is_last ^ 1)
    (nodes[all_count], ends[all_count]) = (node, part_count)
    all_count += is_last & continues
    node += is_last
    continues = is_last ^ 1
  }

  var labels = @node_labels.map(word => nodes[..all_count].map(at => word[at]))
  for edit label in labels[field.word] { label |= field.flag() }
  @alls = Merges { labels, ends: ends[..all_count], parts: parts[..part_count] }
}

// Packs the cells of a linked stretch, in blocks of at most `block_size`.
pub simd fn Stretch.pack(self, block_size: frames.Count) -> List<Packed> {
  var packed = List<Packed>(), pointers = [u32(0); frames.capacity]
  for start in 0..@flags.size by block_size {
    end = min(start + block_size, @flags.size)
    (flags, children) = (@flags[start..end], @children[start..end])
    var count = 0
    for i, child in children {
      pointers[count] = child
      count += Int(flags[i] & fresh == 0)
    }

    starts_node = start == 0 or @flags[start - 1] & ends_node != 0
    packed.push(blocks.pack_cells(@keys[start..end], flags, pointers[..count], starts_node))
  }

  packed
}
