// Reads a column of installs or of spending. Short and plain cells are read side by side, each as
// one word, and any other goes to totals.stet, which says what's allowed.
import masks
import ./bits
import ./cells { Cells }
import ./totals

pub type Kind = installs | cents

// Writes each row's figure. Returns false if one is bad.
pub fn read_all(found: Cells, text: [u8], column: u32, kind: Kind, edit out: [Int]) -> Bool {
  // A cell has a byte after it, or two if lines end in CR LF.
  is_last = column + 1 == found.width and found.row_count > 0
  ending = if is_last and found.cell(text, column, 0).ends_with("\r\n") { u8(2) } else { 1 }
  load_words(found, text, column, ending, edit out)
  if not (if kind is :installs {
    read_words(edit out, false)
  } else {
    read_words(edit out, true)
  }) {
    for row in rows_with_unusual(out) {
      out[row] = cells.with_value(found.cell(text, column, u32(row)), value => match kind {
        :installs => totals.parse_installs(value).map(installs => Int(installs))
        :cents => totals.parse_money(value).map(spend => spend.units)
      }) else return false
    }
  }

  true
}

const zeros = u64(0x3030_3030_3030_3030)
const point = u64('.' ^ '0')

// It stands for a cell that isn't short and plain, before and after it's read.
const unusual = -1

// A cell's word has its last byte on top and zeros below it, with each digit as its value.
simd fn load_words(found: Cells, text: [u8], column: u32, ending: u8, edit out: [Int]) {
  edit words = out[..found.row_count]
  _ = found.visit(column, 0, (row, start, end) => {
    size = Int(end) - start - ending
    words[row] = if 1 <= size <= 8 and (ending == 1 or text[Int(end) - 2] == '\r') {
      Int.wrap((text.load_le64(start) ^ zeros) <<% (64 - 8 * size))
    } else {
      unusual
    }

    true
  })
}

// Replaces each word by its figure, and returns whether all of them were plain.
simd fn read_words(edit words: [Int], are_cents: Bool) -> Bool {
  var signs = 0
  if are_cents {
    for edit word in words {
      digits = u64.wrap(word)
      has_two = (digits >> 40) & 0xff == point
      has_one = (digits >> 48) & 0xff == point
      two = (digits & 0xffff_0000_0000_0000) | ((digits <<% 24) >> 16)
      one = (digits & 0xff00_0000_0000_0000) | ((digits <<% 16) >> 8)
      scale = if has_two { u32(1) } else if has_one { 10 } else { 100 }
      word = number_of(if has_two { two } else if has_one { one } else { digits }, scale)
      signs |= word
    }
  } else {
    for edit word in words {
      word = number_of(u64.wrap(word), 1)
      signs |= word
    }
  }

  signs >= 0
}

// It's `unusual` unless every byte is at most 9. Each step joins pairs of neighbors.
inline fn number_of(digits: u64, scale: u32) -> Int {
  require scale <= 100

  pairs = ((digits *% 10) +% (digits >> 8)) & 0x00ff_00ff_00ff_00ff
  fours = ((pairs *% 100) +% (pairs >> 16)) & 0x0000_ffff_0000_ffff
  number = u32((fours & 0xffff) * 10_000 + (fours >> 32))
  are_digits = ((digits +% 0x7676_7676_7676_7676) | digits) & 0x8080_8080_8080_8080 == 0
  if are_digits { Int(number) * Int(scale) } else { unusual }
}

simd fn rows_with_unusual(figures: [Int]) -> List<Int> {
  var rows = List<Int>()
  whole = figures.size.round_down(64)
  for first in 0..whole by 64 {
    some_figures = figures[first..first + 64]
    for at in bits.ones(masks.bitmask_x64(k => some_figures[k] < 0)) { rows.push(first + at) }
  }

  for row in whole..figures.size {
    if figures[row] < 0 { rows.push(row) }
  }

  rows
}
