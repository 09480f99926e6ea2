// Numbers the values of one column, in the order that they first appear.
//
// A Map has the values, and a cache in front of it has cells as they're spelled, so that most are
// found by comparing a word or two. A spelling includes the comma or LF that ends its cell. So a
// cell that begins with a spelling is that cell, and their sizes needn't be compared.
import ./bits
import ./cells { Cells }

pub type Dictionary {
  pub readonly numbers: Map<Text, u32> = Map(),
  // By hash, the position of an entry. An empty slot has entry 0, which is no spelling.
  slots: List<u16> = [],
  // An entry is a spelling, padded with zeros to `word_count` words, and then its value's number.
  entries: List<u64> = [],
  word_count: Size = 0,
}

const slot_count = 1 << 16
const most_words = cells.padding / 8

// No UTF-8 has these bytes.
const no_spelling = u64.max_value()

// By a cell's size, the bits of each word that it fills.
const byte_masks: List<[u64; most_words]> = List.filled_by(8 * most_words + 1, size => {
  var words = [u64(0); most_words]
  for k, edit word in words { word = bits.low(8 * (size - 8 * k).clamp(0, 8)) }
  words
})

pub fn Dictionary.new() -> Dictionary { Dictionary {} }

pub fn Dictionary.number(edit self, value: Str) -> u32 {
  @numbers.get_or_insert(value, u32(@numbers.size))
}

// Writes the number of each row's cell in one column.
pub fn Dictionary.number_all(edit self, found: Cells, text: [u8], column: u32, edit out: [u32]) {
  if @word_count == 0 { @start_cache(1) }
  var row = u32(0)
  while row < found.row_count {
    row = match @word_count {
      1 => @look_up<1>(found, text, column, row, edit out)
      2 => @look_up<2>(found, text, column, row, edit out)
      4 => @look_up<4>(found, text, column, row, edit out)
      else => @look_up<8>(found, text, column, row, edit out)
    }

    if row < found.row_count {
      out[row] = @number_of_missed(found.cell(text, column, row))
      row += 1
    }
  }
}

// Numbers the rows from `first` on, and returns the first one that isn't in its slot.
simd fn Dictionary.look_up<n>(
  self,
  found: Cells,
  text: [u8],
  column: u32,
  first: u32,
  edit out: [u32],
) -> u32 {
  (slots, entries, masks) = (@slots[..slot_count], @entries[..], byte_masks[..=8 * n])
  edit numbers = out[..found.row_count]
  found.visit(column, first, (row, start, end) => {
    (bytes, size) = (text[start..Int(start) + 8 * n], min(end - start, 8 * n))
    var words = [u64(0); n]
    for k in 0..n { words[k] = bytes.load_le64(8 * k) & masks[size][k] }
    at = Int(slots[slot_of(words)]) * (n + 1)
    entry = entries[at..at + n + 1]
    var difference = u64(0)
    for k in 0..n { difference |= entry[k] ^ words[k] }
    numbers[row] = u32.wrap(entry[n])
    difference == 0
  })
}

inline fn slot_of(words: [u64]) -> u16 {
  var hash = u64(0)
  for word in words {
    hash = (hash.rotate_left(31) ^ word) *% 0x9e37_79b9_7f4a_7c15
  }

  u16(hash >> 48)
}

// Two spellings that have the same slot take turns in it, and the other waits in its neighbor.
fn Dictionary.number_of_missed(edit self, cell: [u8]) -> u32 {
  if cell.size > 8 * most_words { return cells.with_value(cell, value => @number(value)) }
  while cell.size > 8 * @word_count { @start_cache(2 * @word_count) }
  var padded = [u64(0); most_words]
  for k in 0..cell.size.ceil_div(8) { padded[k] = cell[8 * k..].first_items(8).load_le64_padded() }
  (words, step) = (padded[..@word_count], @word_count + 1)
  slot = slot_of(words)
  @slots.swap(slot, slot ^ 1)
  var at = Int(@slots[slot]) * step
  if @entries[at..at + words.size] == words { return u32(@entries[at + words.size]) }

  number = cells.with_value(cell, value => @number(value))
  if at == 0 {
    @slots[slot] = u16.of(@entries.size / step) else return number
    at = @entries.size
    @entries.grow_by(step, 0)
  }

  @entries[at..at + words.size].copy_from(words)
  @entries[at + words.size] = number
  number
}

fn Dictionary.start_cache(edit self, word_count: Size) {
  @word_count = word_count
  @slots = List.filled(slot_count, u16(0))
  @entries = List.filled(word_count + 1, no_spelling)
}
