// Packs 32-bit numbers so that vector instructions can unpack 16 at a time.
//
// The numbers go in frames of 512. Each is stored as its distance above the least in its frame, in
// as few bits as the frame's largest distance needs. A frame is:
//
//   4 bytes   its least number
//   1 byte    the width of a distance
//   the rest  rows of 16 little-endian 32-bit words. Number n is in lane n % 16, and a lane's
//             distances fill its words from the lowest bit up.
must not panic

part proofs/frames

import ./bits
import ./pages { BadCube }

const lanes = 16
const frame_size = 512
const header_size = 5
const row_size = 64

type Width = Int where 0 <= it <= 32

// The bytes that `count` numbers take, or more than there are if they aren't all there.
pub spec fn size_of(bytes: [u8], count: Int) -> Int {
  opaque

  decreases count

  claim result >= 0

  if count <= 0 { return 0 }
  end = frame_end(bytes, min(count, frame_size))
  if end > bytes.size { end } else { end + size_of(bytes[end..], max(count - frame_size, 0)) }
}

// The first `count` numbers in some frames.
pub spec fn numbers_in(bytes: [u8], count: Int) -> [u32] {
  opaque

  decreases count

  end = frame_end(bytes, min(count, frame_size))
  if count <= 0 or end > bytes.size { return [] }
  frame_in(bytes[header_size..end], word_at(bytes, 0), bytes[4], min(count, frame_size))
    + numbers_in(bytes[end..], max(count - frame_size, 0))
}

// Whether the bytes are just the frames of these numbers.
pub spec fn holds(bytes: [u8], numbers: [u32]) -> Bool {
  size_of(bytes, numbers.size) == bytes.size and numbers_in(bytes, numbers.size) == numbers
}

spec fn frame_end(bytes: [u8], count: Int) -> Int {
  if bytes.size < header_size or bytes[4] > 32 { return bytes.size + 1 }
  header_size + rows_size(count, bytes[4])
}

spec fn rows_size(count: Int, width: Width) -> Int {
  (first_bit((count + lanes - 1) / lanes, width) + 31) / 32 * row_size
}

// Where a row's distances start in their lanes.
spec fn first_bit(row: Int, width: Width) -> Int {
  opaque

  claim result >= 0

  max(row, 0) * width
}

spec fn frame_in(rows: [u8], least: u32, width: Width, count: Int) -> [u32] {
  range_list(0, count).map(n => least +% distance_in(rows, width, n / lanes, n % lanes))
}

spec fn distance_in(rows: [u8], width: Width, row: Int, lane: Int) -> u32 {
  opaque
  at = first_bit(row, width) / 32 * row_size + 4 * lane
  field(word_at(rows, at), word_at(rows, at + row_size), first_bit(row, width) % 32, width)
}

type Shift = Int where 0 <= it < 32

// Some bits of a pair of words.
spec fn field(low: u32, high: u32, shift: Shift, width: Width) -> u32 {
  opaque
  u32.wrap((((u64(high) <<% 32) | u64(low)) >> shift) & ((u64(1) <<% width) -% 1))
}

spec fn word_at(bytes: [u8], at: Int) -> u32 {
  opaque
  if at < 0 or at + 4 > bytes.size { return 0 }
  word_of(bytes[at], bytes[at + 1], bytes[at + 2], bytes[at + 3])
}

spec fn word_of(a: u8, b: u8, c: u8, d: u8) -> u32 {
  u32(a) | (u32(b) <<% 8) | (u32(c) <<% 16) | (u32(d) <<% 24)
}

pub simd fn pack(edit out: List<u8>, numbers: [u32]) {
  claim (old out).is_prefix_of(out) and holds(out[old out.size..], numbers)

  for done in 0..numbers.size.ceil_div(frame_size) {
    invariant holds(out[old out.size..], numbers[..min(done * frame_size, numbers.size)])

    first = done * frame_size
    frame = numbers[first..min(first + frame_size, numbers.size)]
    spec before = out
    pack_frame(edit out, frame)
    proof frames_join(before[old out.size..], first, out[before.size..], frame.size)
  }
}

inline fn pack_frame(edit out: List<u8>, frame: [u32]) {
  proved require 1 <= frame.size <= frame_size

  claim (old out).is_prefix_of(out) and holds(out[old out.size..], frame)

  (least, width) = range_of(frame)
  out.put_le32(least)
  out.push(u8(width))
  if width > 0 { pack_rows(edit out, frame, least, width) }
  proof frame_reads_back(out[old out.size..], frame, least, width)
}

// Returns the least number, and the width of the largest distance above it.
inline fn range_of(frame: [u32]) -> (u32, Width) {
  claim are_near(frame, result.0, result.1)

  var least = u32.max_value(), most = u32(0)
  for number in frame { (least, most) = (min(least, number), max(most, number)) }
  prove every number in frame { least <= number <= most }

  (least, (most -% least).bit_width())
}

inline fn pack_rows(edit out: List<u8>, frame: [u32], least: u32, width: Width) {
  spec source = Source { frame, least, width }
  proved require are_near(frame, least, width)

  claim (old out).is_prefix_of(out) and out.size == old out.size + rows_size(frame.size, width)
  claim source.is_written(out[old out.size..], (frame.size + lanes - 1) / lanes)

  var pending = [u32(0); lanes], used: Shift = 0
  for row in 0..frame.size.ceil_div(lanes) {
    invariant (old out).is_prefix_of(out) and used == first_bit(row, width) % 32

    // Each lane's full words have been written, and its last one is pending.
    invariant source.is_packed(out[old out.size..], pending, row)

    spec (before, waiting) = (out, pending)
    distances = distances_of(frame, least, row)
    pack_row(edit out, edit pending, distances, used, width)
    proof row_is_packed(
      source,
      row,
      before[old out.size..],
      waiting,
      distances,
      out[before.size..],
      pending,
    )
    used = (used + width) % 32
  }

  spec whole = out
  if used > 0 { put_row(edit out, pending) }
  proof last_row_is_written(
    source,
    frame.size.ceil_div(lanes),
    whole[old out.size..],
    pending,
    out[whole.size..],
  )
}

// A short row is padded with zeros.
inline fn distances_of(frame: [u32], least: u32, row: Int) -> [u32; lanes] {
  require 0 <= row < frame.size.ceil_div(lanes)

  claim every k in 0..lanes { result[k] == distance_of(frame, least, row, k) }

  first = row * lanes
  var distances = [least; lanes]
  if first + lanes <= frame.size {
    for k in 0..lanes { distances[k] = frame[first + k] }
  } else {
    for k, number in frame[first..] { distances[k] = number }
  }

  for k in 0..lanes { distances[k] -%= least }
  distances
}

// Puts each distance above the `used` bits of its lane's word, and writes the words if they're
// full.
inline fn pack_row(
  edit out: List<u8>,
  edit pending: [u32; lanes],
  distances: [u32; lanes],
  used: Shift,
  width: Width,
) {
  claim (old out).is_prefix_of(out)
  claim is_step(old pending, distances, used, width, out[old out.size..], pending)

  for k in 0..lanes { pending[k] |= distances[k] <<% used }
  prove every k in 0..lanes { pending[k] == filled((old pending)[k], distances[k], used) }
  if used + width >= 32 {
    put_row(edit out, pending)
    for k in 0..lanes { pending[k] = (distances[k] >> 1) >> (31 - used) }
  }
}

inline fn put_row(edit out: List<u8>, row: [u32; lanes]) {
  claim (old out).is_prefix_of(out) and is_row(out[old out.size..], row)

  out.put_le32s(row, word => word)
}

// The most numbers that are unpacked at once.
pub const capacity = 4096

pub type Count = Int where 0 <= it <= capacity

// Unpacks `count` numbers from the start of `bytes`, and returns how many bytes they took. It may
// overwrite the rest of `out`.
pub simd fn unpack(bytes: [u8], count: Count, edit out: [u32; capacity]) -> Size fails BadCube {
  claim if succeeds { result <= bytes.size }
  claim succeeds == (size_of(bytes, count) <= bytes.size)
  claim if succeeds {
    result == size_of(bytes, count) and out[..count] == numbers_in(bytes, count)
  }

  var at: Size = 0
  for number in 0..count.ceil_div(frame_size) {
    spec done = min(number * frame_size, count)

    invariant at <= bytes.size and size_of(bytes, count) == at + size_of(bytes[at..], count - done)
    invariant numbers_in(bytes, count) == out[..done] + numbers_in(bytes[at..], count - done)

    first = number * frame_size
    proof next_frame(bytes, at, count - first)
    if at > bytes.size - header_size { fail :damaged }
    width = Width.of(bytes[at + 4]) else fail :damaged
    size = min(count - first, frame_size)
    row_count = size.ceil_div(lanes)
    end = at + header_size + (row_count * width).ceil_div(32) * row_size
    prove row_count * width == first_bit(row_count, width)
    prove end == at + frame_end(bytes[at..], size)
    if end > bytes.size { fail :damaged }
    (rows, least) = (bytes[at + header_size..end], load_word(bytes, at))
    unpack_frame(rows, least, width, edit out[first..first + row_count * lanes])
    at = end
  }

  at
}

inline fn load_word(bytes: [u8], at: Int) -> u32 {
  require 0 <= at <= bytes.size - 4

  claim result == word_at(bytes, at)

  bytes.load_le32(at)
}

inline fn unpack_frame(packed: [u8], least: u32, width: Width, edit frame: [u32]) {
  proved require frame.size % lanes == 0 and packed.size == rows_size(frame.size, width)

  claim every n, number in frame {
    number == least +% distance_in(packed, width, n / lanes, n % lanes)
  }

  if packed.size < row_size {
    frame.fill(least)
    return
  }

  var low_at = 0, used: Shift = 0
  for row in 0..frame.size / lanes {
    invariant used == first_bit(row, width) % 32

    // The last row has no next one, and needs none of its bits.
    high_at = min(low_at + row_size, packed.size - row_size)
    (low, high) = (packed[low_at..low_at + row_size], packed[high_at..high_at + row_size])
    edit numbers = frame[row * lanes..row * lanes + lanes]
    for k in 0..lanes {
      invariant every lane in 0..k {
        numbers[lane] == least +% distance_in(packed, width, row, lane)
      }

      proof distance_is_found(packed, width, frame.size / lanes, row, k, low_at, high_at)
      numbers[k] = least +% field_of(load_word(low, 4 * k), load_word(high, 4 * k), used, width)
    }

    if used + width >= 32 { low_at = high_at }
    used = (used + width) % 32
  }
}

inline fn field_of(low: u32, high: u32, shift: Shift, width: Width) -> u32 {
  claim result == field(low, high, shift, width) by bits

  ((low >> shift) | ((high <<% 1) <<% (31 - shift))) & u32(bits.low(width))
}
