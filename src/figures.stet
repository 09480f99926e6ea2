// Reads a cell of installs or of spending. A short and plain one is read as a single word, and any
// other goes to totals.stet, which says what's allowed.
import hint
import ./cells
import ./totals { Installs, Money }

const zeros = u64(0x3030_3030_3030_3030)
const point = u64('.' ^ '0')

// In both of these, the cell is `text[start..end]`, and at least 8 more bytes must follow it.
pub inline fn installs(text: [u8], start: Int, end: Int) -> Installs? {
  if 1 <= end - start <= 8 and number_of(digits_of(text, start, end)) is some(number) {
    return number
  }

  unusual_installs(text[start..end])
}

pub inline fn spend(text: [u8], start: Int, end: Int) -> Money? {
  if 1 <= end - start <= 8 {
    digits = digits_of(text, start, end)
    (without_point, scale) = if (digits >> 40) & 0xff == point {
      ((digits & 0xffff_0000_0000_0000) | ((digits <<% 24) >> 16), 1)
    } else if (digits >> 48) & 0xff == point {
      ((digits & 0xff00_0000_0000_0000) | ((digits <<% 16) >> 8), 10)
    } else {
      (digits, 100)
    }

    if number_of(without_point) is some(number) { return Money.units(number * scale) }
  }

  unusual_spend(text[start..end])
}

fn unusual_installs(cell: [u8]) -> Installs? {
  hint.no_inline()
  totals.parse_installs(cells.value_of(cell))
}

fn unusual_spend(cell: [u8]) -> Money? {
  hint.no_inline()
  totals.parse_money(cells.value_of(cell))
}

// Returns the cell with its last byte on top and zeros below it, and with each digit as its value.
inline fn digits_of(text: [u8], start: Int, end: Int) -> u64 {
  require 1 <= end - start <= 8

  (text.load_le64(start) ^ zeros) <<% (64 - 8 * (end - start))
}

// Returns none unless every byte is at most 9. Each multiplication joins pairs of neighbors.
inline fn number_of(digits: u64) -> u32? {
  if ((digits +% 0x7676_7676_7676_7676) | digits) & 0x8080_8080_8080_8080 != 0 { return none }
  pairs = ((digits *% (1 + (10 << 8))) >> 8) & 0x00ff_00ff_00ff_00ff
  fours = ((pairs *% (1 + (100 << 16))) >> 16) & 0x0000_ffff_0000_ffff
  u32((fours *% (1 + (10_000 << 32))) >> 32)
}
