// Why a cell that's read as one word gives the figure that it spells.
part of figures

proof fn load_holds_value(text: [u8], start: Int, size: Int) {
  require 0 <= start, 1 <= size <= 8

  claim if start + 8 <= text.size {
    holds((text.load_le64(start) ^ zeros) <<% (64 - 8 * size), text[start..start + size])
  }

  if start + 8 > text.size { return }
  loaded = text.load_le64(start)
  prove every i in 0..8 { byte_in(loaded, i) == text[start + i] }
  shift_moves_bytes(loaded, size)
}

proof fn shift_moves_bytes(loaded: u64, size: Int) {
  spec word = (loaded ^ zeros) <<% (64 - 8 * size)

  require 1 <= size <= 8

  claim every k in 0..8 {
    if k < 8 - size { byte_in(word, k) == 0 }
  } by bits

  claim every i in 0..8 {
    if i < size { byte_in(word, 8 - size + i) == u8(byte_in(loaded, i)) ^ '0' }
  } by bits
}

proof fn word_is_read_right(word: Int, cell: [u8], ending: u8, kind: Kind) {
  require is_loaded(word, cell, ending), ending == 1 or ending == 2

  claim figure_in(word, kind) == unusual or spelled(cell, kind) == figure_in(word, kind)

  digits = u64.wrap(word)
  cents_by_bytes(digits)
  if figure_in(word, kind) == unusual { return }
  value = cell[..cell.size - ending]
  if kind is :cents {
    cents_are_read_right(digits, value)
  } else {
    digits_are_read(digits, value, 8)
  }
}

proof fn byte_is_read(word: u64, value: [u8], k: Int) {
  spec at = k + value.size - 8

  require holds(word, value), 0 <= k < 8

  claim if at < 0 { byte_in(word, k) == 0 }
  claim if at >= 0 and byte_in(word, k) <= 9 { value[at] == '0' + byte_in(word, k) }
  claim if at >= 0 and byte_in(word, k) == point { value[at] == '.' }
}

proof fn digits_are_read(word: u64, value: [u8], count: Int) {
  spec start = value[..max(count + value.size - 8, 0)]

  require holds(word, value), 0 <= count <= 8, has_digits(word, count)

  claim are_digits(start) and value_of_digits(start, 10) == number_in(word, count)

  if count > 0 {
    digits_are_read(word, value, count - 1)
    byte_is_read(word, value, count - 1)
  }
}

proof fn cents_are_read_right(word: u64, value: [u8]) {
  require holds(word, value), cents_in(word) != unusual

  claim spelled_cents(value) == cents_in(word)

  cents_by_bytes(word)
  byte_is_read(word, value, 5)
  byte_is_read(word, value, 6)
  byte_is_read(word, value, 7)
  count = whole_size(word)
  digits_are_read(word, value, count)
}

spec fn whole_size(word: u64) -> Int {
  if byte_in(word, 5) == point { 5 } else if byte_in(word, 6) == point { 6 } else { 8 }
}

proof fn cents_by_bytes(word: u64) {
  spec count = whole_size(word)
  spec tens = byte_in(word, count + 1)
  spec ones = byte_in(word, count + 2)

  claim if cents_in(word) != unusual {
    has_digits(word, count)
      and tens <= 9
      and ones <= 9
      and cents_in(word) == 100 * number_in(word, count) + 10 * tens + ones
  }

  if count == 5 {
    two = (word & 0xffff_0000_0000_0000) | ((word <<% 24) >> 16)
    prove is_without(two, word, 5) by bits
    without_point(two, word, 5)
  } else {
    if count == 6 {
      one = (word & 0xff00_0000_0000_0000) | ((word <<% 16) >> 8)
      without_point(one, word, 6)
    }
  }
}

// Whether one byte was taken out of a word, and those below it moved up.
spec fn is_without(rest: u64, word: u64, at: Int) -> Bool {
  every k in 0..8 {
    byte_in(rest, k) == byte_in(word, if k <= at { k - 1 } else { k })
  }
}

proof fn without_point(rest: u64, word: u64, count: Int) {
  require 0 <= count < 8, every k in 0..=count { byte_in(rest, k) == byte_in(word, k - 1) }

  claim number_in(rest, count + 1) == number_in(word, count)
  claim if has_digits(rest, 8) { has_digits(word, count) }

  if count > 0 { without_point(rest, word, count - 1) }
}
