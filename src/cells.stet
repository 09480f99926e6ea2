// Finds the cells of CSV rows, 64 bytes at a time, without copying them.
//
// It takes only regular text: rows of one width that end in LF or CR LF, with every quote in its
// place. Anything else, which may be a blank line or a mistake, is for the csv library to judge.
import masks
import ./bits

// The text must be followed by this many zeros, so that it can be read in whole words.
pub const padding = 64

// Most words have no more ends than this, and writing them all is cheaper than a branch.
const usual_ends = 12

pub type Cells {
  pub readonly width: Size,
  pub readonly row_count: Size = 0,
  // Where each comma and LF outside quotes is, after a -1 for the line before the first.
  ends: List<Int> = [-1],
}

pub fn Cells.new(width: Size) -> Cells { Cells { width } }

// How many bytes the rows take. A row that's cut off isn't counted.
pub fn Cells.size(self) -> Int { @ends[@row_count * @width] + 1 }

// Finds the rows in `padded[..size]`, which starts at a row and ends with an LF. Returns false if
// the text isn't regular.
pub fn Cells.find(edit self, padded: [u8], size: Size) -> Bool {
  if @ends.size <= size + padding {
    @ends = List.filled(2 * size + padding + 1, 0)
    @ends[0] = -1
  }

  @row_count = 0
  (end_count, line_count) = find_ends(padded, size, edit @ends[1..]) else return false
  if line_count * @width > end_count { return false }
  for row in 1..=line_count {
    if padded[@ends[row * @width]] != '\n' { return false }
  }

  @row_count = line_count
  true
}

// Calls `visit` with each row's number, and the start and end of its cell in one column. A quoted
// cell still has its quotes.
pub inline fn Cells.for_each<E>(self, text: [u8], column: Int, visit: fn(Int, Int, Int) fails E) {
  (ends, width) = (@ends[..], @width)
  is_last = column == width - 1
  var at = column
  for row in 0..@row_count {
    var end = ends[at + 1]
    if is_last { end -= Int(text[end - 1] == '\r') }
    visit(row, ends[at] + 1, end)
    at += width
  }
}

// Returns the value of a cell that `for_each` found.
pub fn value_of(cell: [u8]) -> Text {
  text = cell.utf8() else panic("the rows were checked for UTF-8")
  if text.starts_with("\"") { text[1..text.size - 1].replace("\"\"", "\"") } else { text }
}

// Returns how many cells and how many lines end in the text, or none if a quote or a CR is out of
// place.
simd fn find_ends(padded: [u8], size: Size, edit ends: [Int]) -> (Size, Size)? {
  var end_count: Size = 0, line_count: Size = 0, quoting = Quoting {}
  for at in 0..size by 64 {
    word = padded[at..at + 64]
    var feeds = masks.bitmask_x64(k => word[k] == '\n')
    var found = masks.bitmask_x64(k => word[k] == ',') | feeds
    if masks.bitmask_x64(k => (word[k] == '"') | (word[k] == '\r')) | quoting.pending != 0 {
      is_cell_start = at == 0 or padded[at - 1] is ',' | '\n'
      outside = try quoting.next(word, found, feeds, is_cell_start)
      (feeds, found) = (feeds & outside, found & outside)
    }

    line_count += feeds.count_ones()
    edit room = ends[end_count..end_count + 64]
    count = found.count_ones()
    for k in 0..usual_ends {
      room[k] = at + found.trailing_zeros()
      found = masks.clear_first_set_bit(found)
    }

    for k in usual_ends..count {
      room[k] = at + found.trailing_zeros()
      found = masks.clear_first_set_bit(found)
    }

    end_count += count
  }

  (end_count, line_count)
}

// What the last byte of a word means for the next word, as a set of the flags below.
type Quoting { pending: u64 = 0 }

const in_quotes = u64(1)
const after_quotes = u64(2)
const after_return = u64(4)

// Returns the bytes of a word that are outside quotes, or none if the word isn't regular.
inline fn Quoting.next(
  edit self,
  word: [u8],
  separators: u64,
  feeds: u64,
  is_cell_start: Bool,
) -> u64? {
  require word.size == 64

  quotes = masks.bitmask_x64(k => word[k] == '"')
  inside = bits.running_parity(quotes) ^ if @pending & in_quotes != 0 { bits.low(64) } else { 0 }
  returns = masks.bitmask_x64(k => word[k] == '\r') & ~inside
  closing = quotes & ~inside
  follows_closing = (closing <<% 1) | u64(@pending & after_quotes != 0)
  follows_return = (returns <<% 1) | u64(@pending & after_return != 0)
  follows_separator = (separators <<% 1) | u64(is_cell_start)

  // A doubled quote reads as one that closes and one that opens.
  stray = (quotes & inside & ~(follows_separator | follows_closing))
    | (follows_closing & ~(separators | returns | quotes))
    | (follows_return & ~feeds)
  @pending = ((inside >> 63) * in_quotes)
    | ((closing >> 63) * after_quotes)
    | ((returns >> 63) * after_return)
  if stray == 0 { ~inside } else { none }
}
