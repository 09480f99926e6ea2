// Why the words that `pack` writes hold the numbers that it was given, and `unpack` finds them.
part of frames

spec fn fits(distance: u32, width: Width) -> Bool {
  opaque
  u64(distance) >> width == 0
}

spec fn are_near(frame: [u32], least: u32, width: Width) -> Bool {
  every number in frame { fits(number -% least, width) }
}

spec fn distance_of(frame: [u32], least: u32, row: Int, lane: Int) -> u32 {
  (frame.get(row * lanes + lane) else least) -% least
}

// A word with a distance above its `used` bits, and the part of that distance which doesn't fit.
spec fn filled(word: u32, distance: u32, used: Shift) -> u32 {
  opaque
  word | (distance <<% used)
}

spec fn spilled(distance: u32, used: Shift) -> u32 {
  opaque
  (distance >> 1) >> (31 - used)
}

spec fn is_row(bytes: [u8], words: [u32; lanes]) -> Bool {
  bytes.size == row_size and every k in 0..lanes { word_at(bytes, 4 * k) == words[k] }
}

spec fn is_step(
  before: [u32; lanes],
  distances: [u32; lanes],
  used: Shift,
  width: Width,
  added: [u8],
  after: [u32; lanes],
) -> Bool {
  if used + width >= 32 {
    added.size == row_size and every k in 0..lanes {
      word_at(added, 4 * k) == filled(before[k], distances[k], used)
        and after[k] == spilled(distances[k], used)
    }
  } else {
    added.size == 0 and every k in 0..lanes { after[k] == filled(before[k], distances[k], used) }
  }
}

// A frame that's being packed.
spec data Source { frame: List<u32>, least: u32, width: Width }

// One of a lane's words, once this many rows have been packed.
spec fn Source.word(self, rows: Int, lane: Int, index: Int) -> u32 {
  opaque
  if rows <= 0 { return 0 }
  (start, distance) = (first_bit(rows - 1, @width), distance_of(@frame, @least, rows - 1, lane))
  if index == start / 32 + 1 { return spilled(distance, start % 32) }
  before = @word(rows - 1, lane, index)
  if index == start / 32 { filled(before, distance, start % 32) } else { before }
}

spec fn Source.is_written(self, bytes: [u8], rows: Int) -> Bool {
  opaque
  every n in 0..bytes.size / 4 { word_at(bytes, 4 * n) == @word(rows, n % lanes, n / lanes) }
}

spec fn Source.is_packed(self, bytes: [u8], pending: [u32; lanes], rows: Int) -> Bool {
  opaque
  full = first_bit(rows, @width) / 32
  bytes.size == full * row_size
    and @is_written(bytes, rows)
    and every k in 0..lanes { pending[k] == @word(rows, k, full) }
}

proof fn new_field_reads_back(word: u32, distance: u32, used: Shift, width: Width) {
  require fits(word, used), fits(distance, width)

  claim field(filled(word, distance, used), spilled(distance, used), used, width)
    == distance by bits
  claim if used + width >= 32 {
    fits(spilled(distance, used), used + width - 32)
  } else {
    fits(filled(word, distance, used), used + width) and spilled(distance, used) == 0
  } by bits
}

proof fn old_field_is_kept(
  word: u32,
  distance: u32,
  used: Shift,
  other: u32,
  shift: Shift,
  width: Width,
) {
  spec after = filled(word, distance, used)

  claim if shift + width <= used {
    field(after, spilled(distance, used), shift, width) == field(word, other, shift, width)
  } by bits

  claim if shift + width <= used + 32 {
    field(other, after, shift, width) == field(other, word, shift, width)
  } by bits
}

proof fn unused_bits_are_zero(source: Source, rows: Int, lane: Int, index: Int) {
  spec end = first_bit(rows, source.width)

  require are_near(source.frame, source.least, source.width), rows >= 0, index > end / 32

  claim fits(source.word(rows, lane, end / 32), end % 32) and source.word(rows, lane, index) == 0

  if rows == 0 { return }
  start = first_bit(rows - 1, source.width)
  distance = distance_of(source.frame, source.least, rows - 1, lane)
  unused_bits_are_zero(source, rows - 1, lane, index)
  new_field_reads_back(source.word(rows - 1, lane, start / 32), distance, start % 32, source.width)
}

proof fn words_hold_distance(source: Source, rows: Int, row: Int, lane: Int) {
  spec index = first_bit(row, source.width) / 32
  spec shift = first_bit(row, source.width) % 32

  require are_near(source.frame, source.least, source.width), 0 <= row < rows

  claim field(
    source.word(rows, lane, index),
    source.word(rows, lane, index + 1),
    shift,
    source.width,
  ) == distance_of(source.frame, source.least, row, lane)

  start = first_bit(rows - 1, source.width)
  word = source.word(rows - 1, lane, start / 32)
  distance = distance_of(source.frame, source.least, rows - 1, lane)
  if row == rows - 1 {
    unused_bits_are_zero(source, row, lane, index + 1)
    new_field_reads_back(word, distance, shift, source.width)
  } else {
    words_hold_distance(source, rows - 1, row, lane)
    other = source.word(rows - 1, lane, if index == start / 32 { index + 1 } else { index })
    old_field_is_kept(word, distance, start % 32, other, shift, source.width)
  }
}

proof fn row_is_written(source: Source, rows: Int, bytes: [u8], added: [u8]) {
  require source.is_written(bytes, rows), bytes.size % row_size == 0, added.size == row_size
  require every k in 0..lanes {
    word_at(added, 4 * k) == source.word(rows, k, bytes.size / row_size)
  }

  claim source.is_written(bytes + added, rows)
}

proof fn row_is_packed(
  source: Source,
  row: Int,
  bytes: [u8],
  before: [u32; lanes],
  distances: [u32; lanes],
  added: [u8],
  after: [u32; lanes],
) {
  spec start = first_bit(row, source.width)

  require row >= 0, source.is_packed(bytes, before, row)
  require every k in 0..lanes {
    distances[k] == distance_of(source.frame, source.least, row, k)
  }

  require is_step(before, distances, start % 32, source.width, added, after)

  claim source.is_packed(bytes + added, after, row + 1)

  unfold source.is_packed(bytes, before, row)
  full_words_stay(source, row, bytes)
  prove every k in 0..lanes {
    source.word(row + 1, k, start / 32) == filled(before[k], distances[k], start % 32)
      and source.word(row + 1, k, start / 32 + 1) == spilled(distances[k], start % 32)
  }
}

proof fn full_words_stay(source: Source, row: Int, bytes: [u8]) {
  require row >= 0,
    source.is_written(bytes, row),
    bytes.size == first_bit(row, source.width) / 32 * row_size

  claim source.is_written(bytes, row + 1)
}

proof fn last_row_is_written(
  source: Source,
  rows: Int,
  bytes: [u8],
  pending: [u32; lanes],
  added: [u8],
) {
  spec end = first_bit(rows, source.width)

  require source.is_packed(bytes, pending, rows)
  require if end % 32 > 0 { is_row(added, pending) } else { added.size == 0 }

  claim source.is_written(bytes + added, rows)
    and (bytes + added).size == (end + 31) / 32 * row_size

  if added.size > 0 { row_is_written(source, rows, bytes, added) }
}

// A word past the end of the bytes is 0 on both sides.
proof fn any_word_is_written(source: Source, bytes: [u8], rows: Int, lane: Int, index: Int) {
  spec end = first_bit(rows, source.width)

  require are_near(source.frame, source.least, source.width), source.is_written(bytes, rows)
  require bytes.size == (end + 31) / 32 * row_size, rows >= 0, 0 <= lane < lanes, index >= 0

  claim word_at(bytes, index * row_size + 4 * lane) == source.word(rows, lane, index)

  if index * row_size >= bytes.size {
    unused_bits_are_zero(source, rows, lane, max(index, end / 32 + 1))
  }
}

proof fn distance_reads_back(source: Source, bytes: [u8], rows: Int, row: Int, lane: Int) {
  require are_near(source.frame, source.least, source.width), source.is_written(bytes, rows)
  require bytes.size == (first_bit(rows, source.width) + 31) / 32 * row_size,
    0 <= row < rows,
    0 <= lane < lanes

  claim distance_in(bytes, source.width, row, lane)
    == distance_of(source.frame, source.least, row, lane)

  any_word_is_written(source, bytes, rows, lane, first_bit(row, source.width) / 32)
  words_hold_distance(source, rows, row, lane)
}

proof fn frame_reads_back(bytes: [u8], frame: [u32], least: u32, width: Width) {
  spec source = Source { frame, least, width }
  spec rows = (frame.size + lanes - 1) / lanes

  require 1 <= frame.size <= frame_size, are_near(frame, least, width)
  require bytes.size == header_size + rows_size(frame.size, width),
    has_le32(bytes, 0, least),
    bytes[4] == width
  require bytes.size == header_size or source.is_written(bytes[header_size..], rows)

  claim holds(bytes, frame)

  body = bytes[header_size..]
  prove every n in 0..frame.size {
    least +% distance_in(body, width, n / lanes, n % lanes) == frame[n]
  } by {
    distance_reads_back(source, body, rows, n / lanes, n % lanes)
  }
}

// More frames may follow whole ones, and any bytes may follow the last.
pub proof fn frames_join(first: [u8], count: Int, second: [u8], more: Int) {
  spec both = first + second

  require count >= 0,
    more >= 0,
    size_of(first, count) == first.size,
    count % frame_size == 0 or more == 0
  decreases count

  claim size_of(both, count + more) == first.size + size_of(second, more)
  claim numbers_in(both, count + more) == numbers_in(first, count) + numbers_in(second, more)

  if count == 0 { return }

  end = frame_end(first, min(count, frame_size))
  frames_join(first[end..], max(count - frame_size, 0), second, more)
}

proof fn next_frame(bytes: [u8], at: Int, count: Int) {
  spec size = min(count, frame_size)
  spec end = at + frame_end(bytes[at..], size)

  require 0 <= at <= bytes.size, count >= 0

  claim if count == 0 {
    size_of(bytes[at..], 0) == 0 and numbers_in(bytes[at..], 0).size == 0
  } else if end > bytes.size {
    at + size_of(bytes[at..], count) > bytes.size
  } else {
    at + size_of(bytes[at..], count) == end + size_of(bytes[end..], count - size)
      and numbers_in(bytes[at..], count)
        == frame_in(bytes[at + header_size..end], word_at(bytes, at), bytes[at + 4], size)
          + numbers_in(bytes[end..], count - size)
  }

  if count == 0 or end > bytes.size { return }
}

proof fn short_field_needs_one_word(low: u32, high: u32, other: u32, shift: Shift, width: Width) {
  claim if shift + width <= 32 {
    field(low, high, shift, width) == field(low, other, shift, width)
  } by bits
}

proof fn distance_is_found(
  packed: [u8],
  width: Width,
  rows: Int,
  row: Int,
  lane: Int,
  low_at: Int,
  high_at: Int,
) {
  spec start = first_bit(row, width)
  spec low = word_at(packed[low_at..low_at + row_size], 4 * lane)
  spec high = word_at(packed[high_at..high_at + row_size], 4 * lane)

  require packed.size == (first_bit(rows, width) + 31) / 32 * row_size, packed.size > 0
  require 0 <= row < rows, 0 <= lane < lanes
  require low_at == min(start / 32 * row_size, packed.size - row_size)
  require high_at == min(low_at + row_size, packed.size - row_size)

  claim distance_in(packed, width, row, lane) == field(low, high, start % 32, width)

  short_field_needs_one_word(
    low,
    high,
    word_at(packed, low_at + 4 * lane + row_size),
    start % 32,
    width,
  )
}
