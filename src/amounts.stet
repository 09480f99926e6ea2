// Keeps a build's totals as plain numbers, with a list for each word, as labels.stet keeps labels.
//
// There are two words, the installs and the cents, unless the sums of all the rows fit side by side
// in one. Either way, adding the words of some rows gives the words of their totals.
import ./totals { Sums }

pub type Amounts = List<List<Int>>

// A single word is `installs * 2^cents_width + cents`, and no group has fewer than `least_cents`.
pub type Form = two_words | one_word(cents_width: Width, least_cents: Int)

type Width = Int where 0 <= it < 63

pub fn Form.of(sums: Sums) -> Form {
  range = sums.charges.checked_sub(sums.credits) else return :two_words
  cents_width = Width.of(range.bit_width()) else return :two_words
  if sums.installs.bit_width() + cents_width > 63 { return :two_words }
  :one_word(cents_width, sums.credits)
}

pub fn Form.word_count(self) -> Size {
  if self is :two_words { 2 } else { 1 }
}

pub fn Form.no_amounts(self) -> Amounts { List.filled(@word_count(), List<Int>()) }

// Puts amounts of two words in this form.
pub simd fn Form.convert(self, edit amounts: Amounts) {
  :one_word(cents_width, _) = self else return
  cents = amounts.pop() else never
  for i, edit word in amounts[0][..cents.size] { word = (word << cents_width) + cents[i] }
}

// Calls `use` with the installs and the cents of the amounts `start..end`.
pub simd fn Form.with_figures<T: Owned>(
  self,
  amounts: [[Int]],
  start: Int,
  end: Int,
  use: fn([Int], [Int]) -> T,
) -> T {
  words = amounts[0][start..end]
  :one_word(cents_width, least_cents) = self else return use(words, amounts[1][start..end])

  // The lowest bits of this are the cents above the least, so it fits in 63 bits.
  above_least = words.map(word => word -% least_cents)
  mask = (1 << cents_width) - 1
  use(
    above_least.map(word => word >> cents_width),
    above_least.map(word => (word & mask) +% least_cents),
  )
}

test "the sum of any rows reads back" (rows: List<(u32, i32)>, shifts: (u8, u8), chosen: u64) {
  installs = rows.map(row => Int(row.0) >> (shifts.0 % 32))
  cents = rows.map(row => Int(row.1) >> (shifts.1 % 32))
  form = Form.of(Sums.of(installs, cents) else never)
  var amounts: Amounts = [installs, cents]
  form.convert(edit amounts)

  picked = List.filled_by(rows.size, i => i).filter(i => (chosen >> (i % 64)) & 1 == 1)
  sums = amounts.map(word => [picked.sum(i => word[i])].list())
  expect form.with_figures(sums.map(word => word[..]), 0, 1, (a, b) => (a[0], b[0]))
    == (picked.sum(i => installs[i]), picked.sum(i => cents[i]))
}

test "one word is used up to its last bit" {
  (most_installs, most_cents) = ((1 << 23) - 1, (1 << 40) - 1)
  credits = each(0, -7, -most_cents)
  sums = Sums { installs: most_installs, charges: most_cents + credits, credits }
  expect Form.of(Sums { ..sums, installs: most_installs + 1 }) is :two_words
  expect Form.of(Sums { ..sums, charges: sums.charges + 1 }) is :two_words

  form = Form.of(sums)
  figures: Amounts = [[most_installs, most_installs, 0], [sums.charges, credits, credits]]
  var amounts = copy figures
  form.convert(edit amounts)
  expect form.with_figures([amounts[0][..]], 0, 3, (a, b) => [a.list(), b.list()].list()) == figures
}
