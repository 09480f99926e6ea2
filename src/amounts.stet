// Keeps a build's totals as plain numbers, with a list for each word, as labels.stet keeps labels.
//
// There are two words, the installs and the cents, unless the sums of all the rows fit side by side
// in one. Either way, adding the words of some rows gives the words of their totals.
import ./totals { Sums, adds_up }

pub type Amounts = List<List<Int>>

// A single word is `installs * 2^cents_width + cents`, and no group has fewer than `least_cents`.
pub type Form = two_words | one_word(cents_width: Width, least_cents: Int)

type Width = Int where 0 <= it < 63

spec fn word_of(installs: Int, cents: Int, width: Width) -> Int { installs * (1 << width) + cents }

pub fn Form.of(sums: Sums) -> Form {
  claim if result is :one_word(width, least) {
    least == sums.credits
      and sums.charges - sums.credits < 1 << width
      and sums.installs < 1 << (63 - width)
  }

  range = sums.charges.checked_sub(sums.credits) else return :two_words
  cents_width = Width.of(range.bit_width()) else return :two_words
  if sums.installs.bit_width() + cents_width > 63 { return :two_words }
  :one_word(cents_width, sums.credits)
}

pub fn Form.word_count(self) -> Size {
  if self is :two_words { 2 } else { 1 }
}

pub fn Form.no_amounts(self) -> Amounts { List.filled(@word_count(), List<Int>()) }

// Puts amounts of two words in this form.
pub simd fn Form.convert(self, edit amounts: Amounts) {
  require amounts.size == 2 and amounts[0].size == amounts[1].size

  claim if self is :one_word(width, _) {
    amounts.size == 1 and amounts[0].size == (old amounts)[0].size and every i, word in amounts[0] {
      word == word_of((old amounts)[0][i], (old amounts)[1][i], width)
    }
  } else {
    amounts == old amounts
  }

  :one_word(cents_width, _) = self else return
  cents = amounts.pop() else never
  for i, edit word in amounts[0][..cents.size] { word = (word << cents_width) + cents[i] }
}

// Returns the installs and the cents of the amounts `start..end`.
pub simd fn Form.figures(self, amounts: [[Int]], start: Int, end: Int) -> (List<Int>, List<Int>) {
  claim if self is :one_word(width, least) {
    result.0 == amounts[0][start..end].map(word => installs_in(word, width, least))
      and result.1 == amounts[0][start..end].map(word => cents_in(word, width, least))
  } else {
    result.0 == amounts[0][start..end] and result.1 == amounts[1][start..end]
  }

  words = amounts[0][start..end]
  :one_word(width, least) = self else return (words.list(), amounts[1][start..end].list())
  (
    words.map(word => installs_in(word, width, least)),
    words.map(word => cents_in(word, width, least)),
  )
}

// Once the least is taken off, the lowest bits are the cents above it, so it fits in 63 bits.
inline fn installs_in(word: Int, width: Width, least: Int) -> Int { (word -% least) >> width }

inline fn cents_in(word: Int, width: Width, least: Int) -> Int {
  ((word -% least) & ((1 << width) - 1)) +% least
}

// Whichever rows are chosen, the sum of their words fits, and holds the sums of their figures. So
// the cents never carry into the installs, and a credit never borrows from them.
pub proof fn any_rows_add_up(installs: [Int], cents: [Int], sums: Sums, chosen: [Bool]) {
  require installs.size == chosen.size, cents.size == chosen.size
  require adds_up(sums, installs, cents), every count in installs { count >= 0 }

  claim if Form.of(sums) is :one_word(width, least) {
    word = sum_of(words_of(installs, cents, width), chosen)
    Int.min_value() <= word <= Int.max_value()
      and installs_in(word, width, least) == sum_of(installs, chosen)
      and cents_in(word, width, least) == sum_of(cents, chosen)
  }

  if Form.of(sums) is :one_word(width, least) {
    sum_is_bounded(installs, chosen)
    sum_is_bounded(cents, chosen)
    words_add_up(installs, cents, width, chosen)
    word_reads_back(sum_of(installs, chosen), sum_of(cents, chosen), width, least)
  }
}

spec fn words_of(installs: [Int], cents: [Int], width: Width) -> [Int] {
  require installs.size == cents.size

  range_list(0, cents.size).map(i => word_of(installs[i], cents[i], width))
}

spec fn sum_of(numbers: [Int], chosen: [Bool]) -> Int {
  require chosen.size <= numbers.size

  is_chosen = chosen.last() else return 0
  sum_of(numbers, chosen[..chosen.size - 1]) + if is_chosen { numbers[chosen.size - 1] } else { 0 }
}

proof fn sum_is_bounded(numbers: [Int], chosen: [Bool]) {
  require chosen.size <= numbers.size

  claim sum_of(numbers, chosen) >= numbers[..chosen.size].sum(number => min(number, 0))
  claim sum_of(numbers, chosen) <= numbers[..chosen.size].sum(number => max(number, 0))

  if chosen.size > 0 { sum_is_bounded(numbers, chosen[..chosen.size - 1]) }
}

proof fn words_add_up(installs: [Int], cents: [Int], width: Width, chosen: [Bool]) {
  require installs.size == cents.size, chosen.size <= cents.size

  claim sum_of(words_of(installs, cents, width), chosen)
    == word_of(sum_of(installs, chosen), sum_of(cents, chosen), width)

  if chosen.size > 0 {
    words_add_up(installs, cents, width, chosen[..chosen.size - 1])
  }
}

proof fn word_reads_back(installs: Int, cents: Int, width: Width, least: Int) {
  spec word = word_of(installs, cents, width)

  require 0 <= installs < 1 << (63 - width)
  require Int.min_value() <= least <= 0, 0 <= cents - least < 1 << width

  claim Int.min_value() <= word <= Int.max_value()
    and installs_in(word, width, least) == installs
    and cents_in(word, width, least) == cents
}

test "the sum of any rows reads back" (rows: List<(u32, i32)>, shifts: (u8, u8), chosen: u64) {
  installs = rows.map(row => Int(row.0) >> (shifts.0 % 32))
  cents = rows.map(row => Int(row.1) >> (shifts.1 % 32))
  form = Form.of(Sums.of(installs, cents) else never)
  var amounts: Amounts = [installs, cents]
  form.convert(edit amounts)

  picked = List.filled_by(rows.size, i => i).filter(i => (chosen >> (i % 64)) & 1 == 1)
  sums = amounts.map(word => [picked.sum(i => word[i])].list())
  expect form.figures(sums.map(word => word[..]), 0, 1)
    == ([picked.sum(i => installs[i])], [picked.sum(i => cents[i])])
}

test "one word is used up to its last bit" {
  (most_installs, most_cents) = ((1 << 23) - 1, (1 << 40) - 1)
  credits = each(0, -7, -most_cents)
  sums = Sums { installs: most_installs, charges: most_cents + credits, credits }
  expect Form.of(Sums { ..sums, installs: most_installs + 1 }) is :two_words
  expect Form.of(Sums { ..sums, charges: sums.charges + 1 }) is :two_words

  form = Form.of(sums)
  figures: Amounts = [[most_installs, most_installs, 0], [sums.charges, credits, credits]]
  var amounts = copy figures
  form.convert(edit amounts)
  expect form.figures([amounts[0][..]], 0, 3) == (figures[0], figures[1])
}

test "cents that need all 63 bits take two words, even with no installs" {
  expect Form.of(Sums { charges: (1 << 62) - 1 }) is :one_word(62, 0)
  expect Form.of(Sums { charges: 1 << 62 }) is :two_words
}
