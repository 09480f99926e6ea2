// Packs a stretch of a level's cells, or of the subtotals, as a block of the file. builder.stet
// says how nodes are numbered, and why most cells needn't name their child. Numbers are
// little-endian.
//
// A block of cells has two sections, since most questions don't need its keys:
//
//   body   2 bytes   the number of cells
//          1 byte    1 if the first cell starts a node, and 0 if it continues one
//          16 bytes  for each 64 cells, a bit for each that ends a node, then for each that's fresh
//          frames    the children of the cells that aren't fresh
//   keys   frames    the key of each cell
//
// A block of subtotals has only a body:
//
//          2 bytes   the number of subtotals
//          1 byte    1 if it's wide, which is if a figure doesn't fit in a signed 32 bits
//          frames    the low 32 bits of the installs, and then of the cents plus 2^31
//          frames    if it's wide, their high 32 bits, in the same order
must not panic

part proofs/blocks

import masks
import xxh
import ./bits
import ./frames { Count, capacity, numbers_in, size_of }
import ./pages { BadCube }
import ./totals { Installs, Money, Totals }

// A block, with what the file's directory says about it. A subtotal counts as a node.
pub data Packed {
  bytes: List<u8>,
  body_size: Size,
  body_checksum: u64,
  keys_checksum: u64,
  node_count: Int,  // The nodes that end in it.
  ends_node: Bool = true,
  fresh_count: Int = 0,
  all_count: Int = 0,  // The nodes that end in it and have several cells.
  least_key: u32 = 0,
  most_key: u32 = 0,
}

pub fn checksum(section: [u8]) -> u64 { xxh.xxh64(section) }

// What a builder knows about a cell, as a set of these flags.
pub const fresh = u8(1)
pub const ends_node = u8(2)

pub const word_count = capacity / 64

// `pointers` has the children of the cells that aren't fresh.
pub simd fn pack_cells(keys: [u32], flags: [u8], pointers: [u32], starts_node: Bool) -> Packed {
  require 1 <= flags.size <= capacity

  var bytes = List<u8>(), padded = [u8(0); capacity]
  bytes.reserve(512 + flags.size + 4 * keys.size + 4 * pointers.size)
  bytes.put_le16(u16(flags.size))
  bytes.push(u8(starts_node))
  padded[..flags.size].copy_from(flags)
  var node_count = 0, fresh_count = 0, all_count = 0, carry = u64(starts_node)
  for word in 0..flags.size.ceil_div(64) {
    ends = masks.bitmask_x64(k => padded[64 * word + k] & ends_node != 0)
    are_fresh = masks.bitmask_x64(k => padded[64 * word + k] & fresh != 0)
    bytes.put_le64(ends)
    bytes.put_le64(are_fresh)
    node_count += ends.count_ones()
    fresh_count += are_fresh.count_ones()
    all_count += (ends & ~((ends <<% 1) | carry)).count_ones()
    carry = ends >> 63
  }

  frames.pack(edit bytes, pointers)
  body_size = bytes.size
  frames.pack(edit bytes, keys)
  var least_key = u32.max_value(), most_key = u32(0)
  for key in keys {
    (least_key, most_key) = (min(least_key, key), max(most_key, key))
  }

  Packed {
    body_size,
    body_checksum: checksum(bytes[..body_size]),
    keys_checksum: checksum(bytes[body_size..]),
    bytes,
    node_count,
    ends_node: flags[flags.size - 1] & ends_node != 0,
    fresh_count,
    all_count,
    least_key,
    most_key,
  }
}

// The body of a block of cells, apart from its pointers. A word has a bit for each of 64 cells.
pub data Shape {
  count: Count = 0,
  ends: [u64; word_count] = [0; word_count],
  singles: [u64; word_count] = [0; word_count],  // The cells that are a whole node.
  fresh: [u64; word_count] = [0; word_count],
}

// Returns the rest of the body, which is the frames of its pointers.
pub fn Shape.read(edit self, body: [u8]) -> [u8] fails BadCube {
  from body

  (count, starts_node) = read_header(body)
  end = 3 + 16 * count.ceil_div(64)
  if end > body.size { fail :damaged }
  @count = count
  var carry = u64(starts_node)
  for word in 0..count.ceil_div(64) {
    ends = body.load_le64(3 + 16 * word)
    (@ends[word], @fresh[word]) = (ends, body.load_le64(11 + 16 * word))
    @singles[word] = ends & ((ends <<% 1) | carry)
    carry = ends >> 63
  }

  body[end..]
}

// The bits of a word that stand for one of a block's `count` items.
pub inline fn present(count: Count, word: Int) -> u64 {
  require 0 <= word < count.ceil_div(64)

  bits.low(min(count - 64 * word, 64))
}

fn read_header(body: [u8]) -> (Count, Bool) fails BadCube {
  if body.size < 3 { fail :damaged }
  (Count.of(body.load_le16(0)) else fail :damaged, body[2] != 0)
}

// Adding this makes small amounts of either sign neighbors.
pub const cents_bias = u64(1) << 31

// A block of subtotals as lists of 32-bit numbers: the low halves, and any high ones.
pub spec data Halves { count: Int, columns: List<List<u32>> }

// What a body holds, or none if it's malformed.
pub spec fn halves_in(body: [u8]) -> Halves? {
  opaque
  if body.size < 3 or body.load_le16(0) > capacity { return none }
  count = Int(body.load_le16(0))
  Halves { count, columns: try columns_in(body[3..], count, if body[2] != 0 { 4 } else { 2 }) }
}

spec fn columns_in(bytes: [u8], count: Int, wanted: Int) -> List<List<u32>>? {
  opaque

  decreases wanted

  if wanted <= 0 { return [] }
  if size_of(bytes, count) > bytes.size { return none }
  [numbers_in(bytes, count)] + try columns_in(bytes[size_of(bytes, count)..], count, wanted - 1)
}

pub spec fn Halves.installs_at(self, index: Int) -> Int { joined(@at(0, index), @at(2, index)) }

pub spec fn Halves.cents_at(self, index: Int) -> Int {
  unbiased(joined(@at(1, index), @at(3, index)))
}

spec fn Halves.at(self, column: Int, index: Int) -> u32 { @columns.get(column)?.get(index) else 0 }

spec fn joined(low: u32, high: u32) -> Int { Int(low) + Int(high) * (1 << 32) }

spec fn unbiased(word: Int) -> Int {
  cents = word - Int(cents_bias)
  if cents > Int.max_value() { cents - (1 << 64) } else { cents }
}

pub simd fn pack_subtotals(installs: [Int], cents: [Int]) -> Packed {
  require installs.size <= capacity, cents.size == installs.size

  // With the claims of `Figures.read` and `Figures.get`, each subtotal reads back as it was
  // written.
  claim halves_in(result.bytes) is some(halves)
    and halves.count == installs.size
    and every i, count in installs {
      (count < 0 or halves.installs_at(i) == count) and halves.cents_at(i) == cents[i]
    }

  is_wide = needs_high_halves(installs, cents)
  var bytes = List<u8>()
  bytes.reserve(256 + 8 * installs.size)
  bytes.put_le16(u16(installs.size))
  bytes.push(u8(is_wide))
  var columns: ProofOnly<List<List<u32>>> = proof_only([])
  add_column(edit bytes, installs.map(count => u32.wrap(count)), edit columns)
  add_column(edit bytes, cents.map(amount => u32.wrap(biased(amount))), edit columns)
  if is_wide {
    add_column(edit bytes, installs.map(count => u32.wrap(count >> 32)), edit columns)
    add_column(edit bytes, cents.map(amount => u32(biased(amount) >> 32)), edit columns)
  }

  spec halves = Halves { count: installs.size, columns }
  prove halves_in(bytes) == halves by { columns_read_back(bytes, installs.size, columns) }

  Packed {
    body_size: bytes.size,
    body_checksum: checksum(bytes),
    keys_checksum: 0,
    bytes,
    node_count: installs.size,
  }
}

inline fn needs_high_halves(installs: [Int], cents: [Int]) -> Bool {
  require cents.size == installs.size

  claim result or every i, count in installs { excess_of(count, cents[i]) == 0 }

  var excess = u64(0)
  for i, count in installs { excess |= excess_of(count, cents[i]) }

  excess != 0
}

inline fn excess_of(installs: Int, cents: Int) -> u64 {
  (u64.wrap(installs) >> 31) | (biased(cents) >> 32)
}

inline fn add_column(
  edit body: List<u8>,
  numbers: [u32],
  edit columns: ProofOnly<List<List<u32>>>,
) {
  proved require body.size >= 3 and has_columns(body, numbers.size, columns)

  claim (old body).is_prefix_of(body) and columns == old columns + [numbers]
  claim has_columns(body, numbers.size, columns)

  frames.pack(edit body, numbers)
  proof column_is_added(old body, columns, body[old body.size..], numbers)
  columns = proof_only(columns + [numbers])
}

inline fn biased(cents: Int) -> u64 { u64.wrap(cents) +% cents_bias }

// A block of subtotals.
pub data Figures {
  count: Count = 0,
  installs: [u32; capacity] = [0; capacity],
  cents: [u32; capacity] = [0; capacity],  // With `cents_bias` added.
  high_halves: List<[u32; capacity]> = [],
}

pub spec fn Figures.installs_at(self, index: Int) -> Int {
  joined(@installs.get(index) else 0, @high_half(0, index))
}

pub spec fn Figures.cents_at(self, index: Int) -> Int {
  unbiased(joined(@cents.get(index) else 0, @high_half(1, index)))
}

spec fn Figures.high_half(self, figure: Size, index: Int) -> u32 {
  require figure < 2

  if @is_wide() { @high_halves[figure].get(index) else 0 } else { 0 }
}

pub inline fn Figures.is_wide(self) -> Bool { @high_halves.size == 2 }

pub fn Figures.read(edit self, body: [u8]) fails BadCube {
  claim succeeds == (halves_in(body) is not none)
  claim if halves_in(body) is some(halves) {
    @count == halves.count and every i in 0..@count {
      @installs_at(i) == halves.installs_at(i) and @cents_at(i) == halves.cents_at(i)
    }
  }

  (count, is_wide) = read_header(body)
  @count = count
  rest = read_pair(body[3..], count, edit @installs, edit @cents)
  @high_halves.clear()
  if is_wide {
    @high_halves.grow_to(2, [0; capacity])
    _ = read_pair(rest, count, edit @high_halves[0], edit @high_halves[1])
  }
}

// Reads two columns, and returns the bytes after them.
fn read_pair(
  bytes: [u8],
  count: Count,
  edit first: [u32; capacity],
  edit second: [u32; capacity],
) -> [u8] fails BadCube {
  from bytes

  spec four = columns_in(bytes, count, 4)
  claim if succeeds {
    columns_in(bytes, count, 2) is some(pair)
      and pair == [first[..count], second[..count]]
      and if columns_in(result, count, 2) is some(next) {
        four is some(all) and all == pair + next
      } else {
        four is none
      }
  } else {
    columns_in(bytes, count, 2) is none and four is none
  }

  rest = bytes[frames.unpack(bytes, count, edit first)..]
  rest[frames.unpack(rest, count, edit second)..]
}

pub inline fn Figures.get(self, index: Int) -> Totals fails BadCube {
  claim succeeds == (0 <= index < @count and @installs_at(index) <= Int.max_value())
  claim if succeeds {
    result.installs == @installs_at(index) and result.spend.units == @cents_at(index)
  }

  if index < 0 or index >= @count { fail :damaged }
  var installs = u64(@installs[index]), cents = u64(@cents[index])
  if @is_wide() {
    installs |= u64(@high_halves[0][index]) << 32
    cents |= u64(@high_halves[1][index]) << 32
  }

  Totals {
    installs: Installs.of(installs) else fail :damaged,
    spend: Money.units(Int.wrap(cents -% cents_bias)),
  }
}
