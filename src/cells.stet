// Finds the cells of CSV rows, 64 bytes at a time, without copying them.
//
// It takes only regular text: rows of one width that end in LF or CR LF, with every quote in its
// place. Anything else, which may be a blank line or a mistake, is for the csv library to judge.
import masks
import ./bits

// The text must be followed by this many zeros, so that it can be read in whole words.
pub const padding = 64

// Most words have no more ends than this, and writing them all is cheaper than a branch.
const usual_ends = 12

pub type Cells {
  pub readonly width: u32,
  pub readonly row_count: u32 = 0,
  // Where each cell starts, which for all but the first is just after a comma or an LF.
  starts: List<u32> = [0],
}

pub fn Cells.new(width: u32) -> Cells { Cells { width } }

// How many bytes the rows take. A row that's cut off isn't counted.
pub fn Cells.size(self) -> Int { @starts[Int(@row_count) * @width] }

// The size of a text that's searched at once.
pub type TextSize = Int where 0 <= it <= 1 << 30

// Finds the rows in `padded[..size]`, which starts at a row and ends with an LF. Returns false if
// the text isn't regular.
pub fn Cells.find(edit self, padded: [u8], size: TextSize) -> Bool {
  if @starts.size <= size + padding { @starts = List.filled(size + size / 8 + padding + 1, u32(0)) }
  @row_count = 0
  (end_count, line_count) = find_ends(padded, size, edit @starts[1..]) else return false
  if line_count * @width > end_count { return false }
  (starts, step) = (@starts[..], Int(@width))
  for next in step..=line_count * step by step {
    if padded[Int(starts[next]) - 1] != '\n' { return false }
  }

  @row_count = u32(line_count)
  true
}

// Calls `visit` with the start and end of one column's cell in each row from `first` on, until it
// returns false. Returns that row, or else the number of rows. A cell still has its quotes, and the
// comma or line ending after it.
pub inline fn Cells.visit(self, column: u32, first: u32, visit: fn(u32, u32, u32) -> Bool) -> u32 {
  (starts, ends) = (@starts[..@starts.size - 1], @starts[1..])
  (step, count) = (Int(@width), @row_count)
  var at = Int(first) * step + column
  for row in first..count {
    invariant at == row * step + column

    if not visit(row, starts[at], ends[at]) { return row }
    at += step
  }

  count
}

// It's none if the text has no such cell.
pub spec fn Cells.cell_at(self, text: [u8], column: u32, row: Int) -> [u8]? {
  at = row * @width + column
  text.slice(try @starts.get(at), try @starts.get(at + 1))
}

pub fn Cells.cell(self, text: [u8], column: u32, row: u32) -> [u8] {
  from text

  claim @cell_at(text, column, row) == result

  at = Int(row) * @width + column
  text[@starts[at]..@starts[at + 1]]
}

// Calls `use` with the value of a cell that was found in UTF-8.
pub inline fn with_value<T: Owned>(cell: [u8], use: fn(Str) -> T) -> T {
  ending = if cell.ends_with("\r\n") { 2 } else { 1 }
  text = cell[..cell.size - ending].utf8() else panic("the rows were checked for UTF-8")
  if text.starts_with("\"") { use(text[1..text.size - 1].replace("\"\"", "\"")) } else { use(text) }
}

// Returns how many cells and how many lines end in the text, or none if a quote or a CR is out of
// place.
simd fn find_ends(padded: [u8], size: TextSize, edit ends: [u32]) -> (Size, Size)? {
  var end_count: Size = 0, line_count: Size = 0, quoting = Quoting {}
  for at in 0..size by 64 {
    word = padded[at..at + 64]
    var feeds = masks.bitmask_x64(k => word[k] == '\n')
    var found = masks.bitmask_x64(k => word[k] == ',') | feeds
    if masks.bitmask_x64(k => (word[k] == '"') | (word[k] == '\r')) | quoting.pending != 0 {
      is_cell_start = at == 0 or padded[at - 1] is ',' | '\n'
      outside = try quoting.next(word, found, feeds, is_cell_start)
      (feeds, found) = (feeds & outside, found & outside)
    }

    line_count += feeds.count_ones()
    edit room = ends[end_count..end_count + 64]
    count = found.count_ones()
    for k in 0..usual_ends {
      room[k] = u32(at + 1 + found.trailing_zeros())
      found = masks.clear_first_set_bit(found)
    }

    for k in usual_ends..count {
      room[k] = u32(at + 1 + found.trailing_zeros())
      found = masks.clear_first_set_bit(found)
    }

    end_count += count
  }

  (end_count, line_count)
}

// What the last byte of a word means for the next word, as a set of the flags below.
type Quoting { pending: u64 = 0 }

const in_quotes = u64(1)
const after_quotes = u64(2)
const after_return = u64(4)

// Returns the bytes of a word that are outside quotes, or none if the word isn't regular.
inline fn Quoting.next(
  edit self,
  word: [u8],
  separators: u64,
  feeds: u64,
  is_cell_start: Bool,
) -> u64? {
  require word.size == 64

  quotes = masks.bitmask_x64(k => word[k] == '"')
  inside = bits.running_parity(quotes) ^ if @pending & in_quotes != 0 { bits.low(64) } else { 0 }
  returns = masks.bitmask_x64(k => word[k] == '\r') & ~inside
  closing = quotes & ~inside
  follows_closing = (closing <<% 1) | u64(@pending & after_quotes != 0)
  follows_return = (returns <<% 1) | u64(@pending & after_return != 0)
  follows_separator = (separators <<% 1) | u64(is_cell_start)

  // A doubled quote reads as one that closes and one that opens.
  stray = (quotes & inside & ~(follows_separator | follows_closing))
    | (follows_closing & ~(separators | returns | quotes))
    | (follows_return & ~feeds)
  @pending = ((inside >> 63) * in_quotes)
    | ((closing >> 63) * after_quotes)
    | ((returns >> 63) * after_return)
  if stray == 0 { ~inside } else { none }
}
