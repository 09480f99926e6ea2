// Lists the blocks of a level's cells, or of the subtotals, among the words of a cube's index:
//
//   1 word           the number of nodes, and above it the number of fresh children
//   1 word           the number of blocks
//   1 word per 64    the last node of those blocks, so that a search reads few pages
//   7 words a block  its offset in the file, the checksums of its body and of its keys, and then
//                    the other fields of an Entry, two to a word, with the first one below
must not panic

import io
import ./blocks
import ./column
import ./marks { Marks }
import ./pages { BadCube, Pages }

// A subtotal counts as a node.
pub data Entry {
  offset: Size,
  body_checksum: u64,
  keys_checksum: u64,
  body_size: u32,
  keys_size: u32,
  first_node: u32,  // The nodes of its first and last cells.
  last_node: u32,
  first_fresh: u32,  // How many fresh children, and how many for ALL, come before its own.
  first_all: u32,
  least_key: u32,
  most_key: u32,
}

const entry_words = 7
const group_size = 64

pub fn pack(edit words: List<u64>, node_count: u32, fresh_count: u32, entries: [Entry]) {
  words.extend([joined(node_count, fresh_count), u64(entries.size)])
  for group in entries.chunks(group_size) { words.push(group.last()?.last_node else 0) }
  for entry in entries {
    words.extend([
      u64(entry.offset),
      entry.body_checksum,
      entry.keys_checksum,
      joined(entry.body_size, entry.keys_size),
      joined(entry.first_node, entry.last_node),
      joined(entry.first_fresh, entry.first_all),
      joined(entry.least_key, entry.most_key),
    ])
  }
}

fn joined(low: u32, high: u32) -> u64 { (u64(high) << 32) | low }
fn halves(word: u64) -> (u32, u32) { (u32.wrap(word), u32(word >> 32)) }

pub type Directory {
  pub readonly node_count: u32,
  pub readonly fresh_count: u32,
  size: u32,
  groups: Size,
  entries: Size,
}

// Finds the directory that starts at word `at`, and moves `at` to the word after it.
pub fn Directory.next(edit index: Pages, edit at: Size) -> Directory {
  (node_count, fresh_count) = halves(index.word(at))
  size = u32.of(index.word(at + 1)) else fail BadCube.damaged
  groups = at + 2
  entries = groups + Int(size).ceil_div(group_size)
  end = entries + Int(size) * entry_words
  if end > index.word_count { fail BadCube.damaged }

  at = end
  Directory { node_count, fresh_count, size, groups, entries }
}

fn Directory.word(self, edit index: Pages, block: Int, word: u8) -> u64 {
  if block < 0 or block >= @size { fail BadCube.damaged }
  index.word(@entries + block * entry_words + word)
}

fn Directory.entry(self, edit index: Pages, block: Int) -> Entry {
  (body_size, keys_size) = halves(@word(edit index, block, 3))
  (first_node, last_node) = halves(@word(edit index, block, 4))
  (first_fresh, first_all) = halves(@word(edit index, block, 5))
  (least_key, most_key) = halves(@word(edit index, block, 6))
  Entry {
    offset: Size.of(@word(edit index, block, 0)) else fail BadCube.damaged,
    body_checksum: @word(edit index, block, 1),
    keys_checksum: @word(edit index, block, 2),
    body_size,
    keys_size,
    first_node,
    last_node,
    first_fresh,
    first_all,
    least_key,
    most_key,
  }
}

// Returns the blocks that have a cell of a marked node.
pub fn Directory.covering(self, edit index: Pages, nodes: Marks) -> List<Entry> {
  var found = List<Entry>(), block: Size = 0
  while block < @size {
    entry = @entry(edit index, block)
    node = nodes.next(entry.first_node) else break
    if node <= entry.last_node {
      found.push(entry)
      block += 1
    } else {
      block = @first_reaching(edit index, u32(block + 1), node)
    }
  }

  found
}

// Returns the first block from `start` on whose last node is at least `node`, or else the size.
fn Directory.first_reaching(self, edit index: Pages, start: u32, node: u32) -> Size {
  group_count = Int(@size).ceil_div(group_size)
  group = column.search(start / group_size, group_count, at => index.word(@groups + at) < node)
  (low, high) = (max(Int(start), group * group_size), min(Int(@size), (group + 1) * group_size))
  column.search(low, high, at => halves(@word(edit index, at, 4)).1 < node)
}

// Returns the block that leads to a child by a fresh cell or by ALL, and a bound on the children of
// that kind that it leads to.
pub fn Directory.leading_to(self, edit index: Pages, child: u32) -> (Entry, Int) {
  after = column.search(0, @size, at => @first_child(edit index, at, child) <= child)
  end = if after < @size {
    @first_child(edit index, after, child)
  } else if child < @fresh_count {
    Int(@fresh_count)
  } else {
    1 << 32
  }

  (@entry(edit index, after - 1), end)
}

// Returns a block's first child of the same kind as `child`.
fn Directory.first_child(self, edit index: Pages, block: Int, child: u32) -> Size {
  (first_fresh, first_all) = halves(@word(edit index, block, 5))
  if child < @fresh_count { Int(first_fresh) } else { Int(@fresh_count) + first_all }
}

// No block's two sections are larger than this.
const most_bytes = 1 << 17

// The block that was read last.
pub type Sections { bytes: List<u8> = [], body_size: Size = 0, size: Size = 0 }
  where body_size <= size <= bytes.size

pub fn Sections.new() -> Sections { Sections {} }
pub fn Sections.body(self) -> [u8] { @bytes[..@body_size] }
pub fn Sections.keys(self) -> [u8] { @bytes[@body_size..@size] }

// Reads and checks a block's body, and its keys if they're wanted.
pub fn Sections.read(edit self, file: io.File, entry: Entry, with_keys: Bool) {
  claim if succeeds { blocks.checksum(@body()) == entry.body_checksum }
  claim if succeeds {
    @keys().is_empty() or blocks.checksum(@keys()) == entry.keys_checksum
  }

  wanted = Int(entry.body_size) + if with_keys { Int(entry.keys_size) } else { 0 }
  if wanted > most_bytes { fail BadCube.damaged }
  @bytes.grow_to(wanted, 0)
  (@body_size, @size) = (entry.body_size, wanted)
  if file.read_at(entry.offset, edit @bytes[..wanted]) < wanted { fail BadCube.damaged }
  if blocks.checksum(@body()) != entry.body_checksum { fail BadCube.damaged }
  if with_keys and blocks.checksum(@keys()) != entry.keys_checksum { fail BadCube.damaged }
}
