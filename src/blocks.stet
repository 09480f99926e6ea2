// Packs a stretch of a level's cells, or of the subtotals, as a block of the file. builder.stet
// says how nodes are numbered, and why most cells needn't name their child. Numbers are
// little-endian.
//
// A block of cells has two sections, since most questions don't need its keys:
//
//   body   2 bytes   the number of cells
//          1 byte    1 if the first cell starts a node, and 0 if it continues one
//          16 bytes  for each 64 cells, a bit for each that ends a node, then for each that's fresh
//          frames    the children of the cells that aren't fresh
//   keys   frames    the key of each cell
//
// A block of subtotals has only a body:
//
//          2 bytes   the number of subtotals
//          1 byte    1 if it's wide, which is if a figure doesn't fit in a signed 32 bits
//          frames    the low 32 bits of the installs, and then of the cents plus 2^31
//          frames    if it's wide, their high 32 bits, in the same order
must not panic

import masks
import xxh
import ./bits
import ./frames { Count, capacity }
import ./pages { BadCube }
import ./totals { Installs, Money, Totals }

// A block, with what the file's directory says about it. A subtotal counts as a node.
pub data Packed {
  bytes: List<u8>,
  body_size: Size,
  body_checksum: u64,
  keys_checksum: u64,
  node_count: Int,  // The nodes that end in it.
  ends_node: Bool = true,
  fresh_count: Int = 0,
  all_count: Int = 0,  // The nodes that end in it and have several cells.
  least_key: u32 = 0,
  most_key: u32 = 0,
}

pub fn checksum(section: [u8]) -> u64 { xxh.xxh64(section) }

// What a builder knows about a cell, as a set of these flags.
pub const fresh = u8(1)
pub const ends_node = u8(2)

pub const word_count = capacity / 64

// `pointers` has the children of the cells that aren't fresh.
pub simd fn pack_cells(keys: [u32], flags: [u8], pointers: [u32], starts_node: Bool) -> Packed {
  require 1 <= flags.size <= capacity

  var bytes = List<u8>(), padded = [u8(0); capacity]
  bytes.reserve(512 + flags.size + 4 * keys.size + 4 * pointers.size)
  bytes.put_le16(u16(flags.size))
  bytes.push(u8(starts_node))
  padded[..flags.size].copy_from(flags)
  var node_count = 0, fresh_count = 0, all_count = 0, carry = u64(starts_node)
  for word in 0..flags.size.ceil_div(64) {
    ends = masks.bitmask_x64(k => padded[64 * word + k] & ends_node != 0)
    are_fresh = masks.bitmask_x64(k => padded[64 * word + k] & fresh != 0)
    bytes.put_le64(ends)
    bytes.put_le64(are_fresh)
    node_count += ends.count_ones()
    fresh_count += are_fresh.count_ones()
    all_count += (ends & ~((ends <<% 1) | carry)).count_ones()
    carry = ends >> 63
  }

  frames.pack(edit bytes, pointers)
  body_size = bytes.size
  frames.pack(edit bytes, keys)
  var least_key = u32.max_value(), most_key = u32(0)
  for key in keys {
    (least_key, most_key) = (min(least_key, key), max(most_key, key))
  }

  Packed {
    body_size,
    body_checksum: checksum(bytes[..body_size]),
    keys_checksum: checksum(bytes[body_size..]),
    bytes,
    node_count,
    ends_node: flags[flags.size - 1] & ends_node != 0,
    fresh_count,
    all_count,
    least_key,
    most_key,
  }
}

// The body of a block of cells, apart from its pointers. A word has a bit for each of 64 cells.
pub data Shape {
  count: Count = 0,
  ends: [u64; word_count] = [0; word_count],
  singles: [u64; word_count] = [0; word_count],  // The cells that are a whole node.
  fresh: [u64; word_count] = [0; word_count],
}

// Returns the rest of the body, which is the frames of its pointers.
pub fn Shape.read(edit self, body: [u8]) -> [u8] fails BadCube {
  from body

  (count, starts_node) = read_header(body)
  end = 3 + 16 * count.ceil_div(64)
  if end > body.size { fail :damaged }
  @count = count
  var carry = u64(starts_node)
  for word in 0..count.ceil_div(64) {
    ends = body.load_le64(3 + 16 * word)
    (@ends[word], @fresh[word]) = (ends, body.load_le64(11 + 16 * word))
    @singles[word] = ends & ((ends <<% 1) | carry)
    carry = ends >> 63
  }

  body[end..]
}

// The bits of a word that stand for one of a block's `count` items.
pub inline fn present(count: Count, word: Int) -> u64 {
  require 0 <= word < count.ceil_div(64)

  bits.low(min(count - 64 * word, 64))
}

fn read_header(body: [u8]) -> (Count, Bool) fails BadCube {
  if body.size < 3 { fail :damaged }
  (Count.of(body.load_le16(0)) else fail :damaged, body[2] != 0)
}

// Adding this makes small amounts of either sign neighbors.
pub const cents_bias = u64(1) << 31

pub simd fn pack_subtotals(installs: [Int], cents: [Int]) -> Packed {
  require installs.size <= capacity, cents.size == installs.size

  var excess = u64(0)
  for i, count in installs { excess |= (u64.wrap(count) >> 31) | (biased(cents[i]) >> 32) }

  var bytes = List<u8>()
  bytes.reserve(256 + 8 * installs.size)
  bytes.put_le16(u16(installs.size))
  bytes.push(u8(excess != 0))
  frames.pack(edit bytes, installs.map(count => u32.wrap(count)))
  frames.pack(edit bytes, cents.map(amount => u32.wrap(biased(amount))))
  if excess != 0 {
    frames.pack(edit bytes, installs.map(count => u32.wrap(count >> 32)))
    frames.pack(edit bytes, cents.map(amount => u32(biased(amount) >> 32)))
  }

  Packed {
    body_size: bytes.size,
    body_checksum: checksum(bytes),
    keys_checksum: 0,
    bytes,
    node_count: installs.size,
  }
}

inline fn biased(cents: Int) -> u64 { u64.wrap(cents) +% cents_bias }

// A block of subtotals.
pub data Figures {
  count: Count = 0,
  installs: [u32; capacity] = [0; capacity],
  cents: [u32; capacity] = [0; capacity],  // With `cents_bias` added.
  high_halves: List<[u32; capacity]> = [],
}

pub spec fn Figures.installs_at(self, index: Int) -> Int {
  (@installs.get(index) else 0) + @high_half(0, index) * (1 << 32)
}

pub spec fn Figures.cents_at(self, index: Int) -> Int {
  cents = (@cents.get(index) else 0) + @high_half(1, index) * (1 << 32) - Int(cents_bias)
  if cents > Int.max_value() { cents - (1 << 64) } else { cents }
}

spec fn Figures.high_half(self, figure: Size, index: Int) -> Int {
  require figure < 2

  if @is_wide() { @high_halves[figure].get(index) else 0 } else { 0 }
}

pub inline fn Figures.is_wide(self) -> Bool { @high_halves.size == 2 }

pub fn Figures.read(edit self, body: [u8]) fails BadCube {
  (count, is_wide) = read_header(body)
  @count = count
  var rest = body[3..]
  rest = rest[frames.unpack(rest, @count, edit @installs)..]
  rest = rest[frames.unpack(rest, @count, edit @cents)..]
  @high_halves.clear()
  if is_wide { @high_halves.grow_to(2, [0; capacity]) }
  for edit half in @high_halves { rest = rest[frames.unpack(rest, @count, edit half)..] }
}

pub inline fn Figures.get(self, index: Int) -> Totals fails BadCube {
  claim succeeds == (0 <= index < @count and @installs_at(index) <= Int.max_value())
  claim if succeeds {
    result.installs == @installs_at(index) and result.spend.units == @cents_at(index)
  }

  if index < 0 or index >= @count { fail :damaged }
  var installs = u64(@installs[index]), cents = u64(@cents[index])
  if @is_wide() {
    installs |= u64(@high_halves[0][index]) << 32
    cents |= u64(@high_halves[1][index]) << 32
  }

  Totals {
    installs: Installs.of(installs) else fail :damaged,
    spend: Money.units(Int.wrap(cents -% cents_bias)),
  }
}
