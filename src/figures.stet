// Reads a column of installs or of spending. Short and plain cells are read side by side, each as
// one word, and any other goes to totals.stet, which says what's allowed.
part proofs/figures

import masks
import ./bits
import ./cells { Cells }
import ./totals { are_digits, spelled_cents, spelled_installs }

pub type Kind = installs | cents

// What a cell spells, without the comma or the line ending after it.
spec fn spelled(cell: [u8], kind: Kind) -> Int? {
  if cell.size < 2 { return none }
  value = cell[..cell.size - if cell[cell.size - 2] == '\r' { 2 } else { 1 }]
  if kind is :installs { spelled_installs(value) } else { spelled_cents(value) }
}

// This says nothing of a cell that's quoted, or has a CR before its comma, which `Cells` refuses.
spec fn is_read(figure: Int, cell: [u8], kind: Kind) -> Bool {
  has_stray_return = cell.size >= 2 and cell[cell.size - 2] == '\r' and cell.last() != '\n'
  spelled(cell, kind) == figure or cell.first() == '"' or has_stray_return
}

// Writes each row's figure. Returns false if one is bad.
pub fn read_all(found: Cells, text: [u8], column: u32, kind: Kind, edit out: [Int]) -> Bool {
  claim if result {
    every row in 0..Int(found.row_count) {
      if found.cell_at(text, column, row) is some(cell) { is_read(out[row], cell, kind) }
    }
  }

  if not read_short(found, text, column, kind, edit out) {
    rows = rows_with_unusual(out)
    for done, row in rows {
      invariant every other in 0..Int(found.row_count) {
        if found.cell_at(text, column, other) is some(cell) {
          rows[done..].has(other) or is_read(out[other], cell, kind)
        }
      }

      out[row] = read_any(found.cell(text, column, u32(row)), kind) else return false
    }
  }

  true
}

// It stands for a cell that isn't short and plain, before and after it's read.
const unusual = -1

// Reads the cells that are short and plain, and returns whether all of them were.
fn read_short(found: Cells, text: [u8], column: u32, kind: Kind, edit out: [Int]) -> Bool {
  claim every row in 0..Int(found.row_count) {
    if found.cell_at(text, column, row) is some(cell) {
      if out[row] == unusual { not result } else { spelled(cell, kind) == out[row] }
    }
  }

  // A cell has a byte after it, or two if lines end in CR LF.
  is_last = column + 1 == found.width and found.row_count > 0
  ending = if is_last and found.cell(text, column, 0).ends_with("\r\n") { u8(2) } else { 1 }
  load_words(found, text, column, ending, edit out)
  prove every row in 0..Int(found.row_count) {
    figure = figure_in(out[row], kind)
    if found.cell_at(text, column, row) is some(cell) {
      figure == unusual or spelled(cell, kind) == figure
    }
  } by {
    word_is_read_right(out[row], found.cell_at(text, column, row) else [], ending, kind)
  }

  read_words(edit out, kind)
}

inline fn read_any(cell: [u8], kind: Kind) -> Int? {
  claim if result is some(figure) { is_read(figure, cell, kind) }

  cells.with_value(cell, value => match kind {
    :installs => totals.parse_installs(value).map(installs => Int(installs))
    :cents => totals.parse_money(value).map(spend => spend.units)
  })
}

const zeros = u64(0x3030_3030_3030_3030)
const point = u64('.' ^ '0')

spec fn byte_in(word: u64, k: Int) -> Int {
  if 0 <= k < 8 { (word >> (8 * k)) & 0xff } else { 0 }
}

// A value's word has its last byte on top and zeros below it, with each digit as its value.
spec fn holds(word: u64, value: [u8]) -> Bool {
  1 <= value.size <= 8
    and (every k in 0..8 - value.size { byte_in(word, k) == 0 })
    and every i, byte in value { byte_in(word, 8 - value.size + i) == byte ^ '0' }
}

spec fn is_loaded(word: Int, cell: [u8], ending: u8) -> Bool {
  opaque
  word == unusual
    or (cell.size > ending >= 1
      and (ending == 1 or cell[cell.size - 2] == '\r')
      and holds(u64.wrap(word), cell[..cell.size - ending]))
}

simd fn load_words(found: Cells, text: [u8], column: u32, ending: u8, edit out: [Int]) {
  proved require ending == 1 or ending == 2
  claim found.row_count <= out.size and every row in 0..Int(found.row_count) {
    if found.cell_at(text, column, row) is some(cell) { is_loaded(out[row], cell, ending) }
  }

  edit words = out[..found.row_count]
  spec var done = 0
  _ = found.visit(column, 0, (row, start, end) => {
    // The rows are visited in order, and each one so far has its own cell's word.
    invariant 0 <= done <= found.row_count and every earlier in 0..done {
      if found.cell_at(text, column, earlier) is some(cell) {
        is_loaded(words[earlier], cell, ending)
      }
    }

    prove done == row
    words[row] = word_of(text, start, end, ending)
    spec done += 1
    true
  })
}

inline fn word_of(text: [u8], start: u32, end: u32, ending: u8) -> Int {
  claim if start <= end <= text.size and 1 <= ending <= 2 {
    is_loaded(result, text[start..end], ending)
  }

  size = Int(end) - start - ending
  if 1 <= size <= 8 and (ending == 1 or text[Int(end) - 2] == '\r') {
    proof load_holds_value(text, start, size)
    Int.wrap((text.load_le64(start) ^ zeros) <<% (64 - 8 * size))
  } else {
    unusual
  }
}

// Replaces each word by its figure, and returns whether all of them were plain.
simd fn read_words(edit words: [Int], kind: Kind) -> Bool {
  claim every i, word in words { word == figure_in((old words)[i], kind) }
  claim if result {
    every word in words { word >= 0 }
  }

  var signs = 0
  if kind is :cents {
    for edit word in words {
      word = cents_in(u64.wrap(word))
      signs = with_sign(signs, word)
    }
  } else {
    for edit word in words {
      word = number_of(u64.wrap(word), 1)
      signs = with_sign(signs, word)
    }
  }

  signs >= 0
}

inline fn with_sign(signs: Int, figure: Int) -> Int {
  claim (result < 0) == (signs < 0 or figure < 0)

  signs | figure
}

spec fn figure_in(word: Int, kind: Kind) -> Int {
  opaque
  if kind is :cents { cents_in(u64.wrap(word)) } else { number_of(u64.wrap(word), 1) }
}

// Takes out a point that has one or two digits after it.
inline fn cents_in(digits: u64) -> Int {
  claim result >= unusual

  has_two = (digits >> 40) & 0xff == point
  has_one = (digits >> 48) & 0xff == point
  two = (digits & 0xffff_0000_0000_0000) | ((digits <<% 24) >> 16)
  one = (digits & 0xff00_0000_0000_0000) | ((digits <<% 16) >> 8)
  scale = if has_two { u32(1) } else if has_one { 10 } else { 100 }
  number_of(if has_two { two } else if has_one { one } else { digits }, scale)
}

// The number in a word's lowest `count` bytes.
spec fn number_in(word: u64, count: Int) -> Int {
  if count <= 0 { 0 } else { 10 * number_in(word, count - 1) + byte_in(word, count - 1) }
}

spec fn has_digits(word: u64, count: Int) -> Bool {
  every k in 0..count { byte_in(word, k) <= 9 }
}

// Each step joins pairs of neighbors.
inline fn number_of(digits: u64, scale: u32) -> Int {
  require scale <= 100

  claim result == if has_digits(digits, 8) { number_in(digits, 8) * scale } else { unusual }

  pairs = ((digits *% 10) +% (digits >> 8)) & 0x00ff_00ff_00ff_00ff
  fours = ((pairs *% 100) +% (pairs >> 16)) & 0x0000_ffff_0000_ffff
  number = u32((fours & 0xffff) * 10_000 + (fours >> 32))
  is_plain = ((digits +% 0x7676_7676_7676_7676) | digits) & 0x8080_8080_8080_8080 == 0
  prove is_plain == every k in 0..8 { byte_in(digits, k) <= 9 } by bits

  if is_plain { Int(number) * Int(scale) } else { unusual }
}

simd fn rows_with_unusual(figures: [Int]) -> List<Int> {
  claim are_listed(result, figures, figures.size)

  var rows = List<Int>()
  for word in 0..figures.size / 64 {
    first = 64 * word
    some_figures = figures[first..first + 64]
    negative = masks.bitmask_x64(k => some_figures[k] < 0)
    for at in bits.ones(negative) {
      invariant every row in first..first + 64 {
        figures[row] >= 0 or has_bit(_rest.rest, row - first) or rows.has(row)
      }

      rows.push(first + at)
    }
  }

  for row in figures.size.round_down(64)..figures.size {
    if figures[row] < 0 { rows.push(row) }
  }

  rows
}

spec fn are_listed(rows: [Int], figures: [Int], count: Int) -> Bool {
  count <= figures.size and every row in 0..count { figures[row] >= 0 or rows.has(row) }
}
