// The two figures that the cube adds up, and the cost per install that follows from them.
must not panic

pub type Money = Decimal(2)
pub type Installs = Int where it >= 0

pub data Totals { installs: Installs = 0, spend: Money = 0 }

// Returns none if either sum is too large to hold.
pub fn Totals.plus(self, other: Totals) -> Totals? {
  claim if result is some(sum) {
    sum.installs == @installs + other.installs
      and sum.spend.units == @spend.units + other.spend.units
  }

  claim (result is not none)
    == (@installs + other.installs <= Int.max_value()
      and Int.min_value() <= @spend.units + other.spend.units <= Int.max_value())

  Totals {
    installs: try @installs.checked_add(other.installs),
    spend: Money.units(try @spend.units.checked_add(other.spend.units)),
  }
}

// Whether an install costs more here than in `other`. Multiplying across keeps the fractions exact.
pub fn Totals.costs_more_than(self, other: Totals) -> Bool {
  claim result == (@spend.units * other.installs > other.spend.units * @installs)

  i128(@spend.units) * other.installs > i128(other.spend.units) * @installs
}

// Rounding never hides a difference: one more cent for the same installs always costs more.
pub proof fn one_cent_counts(a: Totals, b: Totals) {
  require a.installs == b.installs, a.installs > 0, a.spend > b.spend

  claim a.costs_more_than(b) and not b.costs_more_than(a)
}

// The cost per install that's shown, in hundredths of a cent.
pub spec fn shown_cost(cents: Int, installs: Int) -> Int {
  require installs > 0

  // It's the nearest to the exact cost, and a half goes away from zero.
  claim if cents >= 0 {
    -installs < 2 * (result * installs - 100 * cents) <= installs
  } else {
    -installs <= 2 * (result * installs - 100 * cents) < installs
  }

  hundredths = 100 * max(cents, -cents)
  rounded = hundredths / installs + Int(2 * (hundredths % installs) >= installs)
  if cents < 0 { -rounded } else { rounded }
}

pub spec fn Totals.spelled_cost(self) -> [u8] {
  if @installs == 0 { ['-'] } else { fixed_point_text(shown_cost(@spend.units, @installs), 4) }
}

// The cost per install to four places. It's only for showing.
pub fn Totals.cost_text(self) -> Text {
  claim result == @spelled_cost()

  if @installs == 0 { return "-" }
  doubled = i128(@spend.units).abs() * 200
  rounded = (doubled + @installs) / (i128(@installs) * 2)
  prove shown_cost(@spend.units, @installs) == if @spend < 0 { -rounded } else { rounded }
  sign = if @spend < 0 and rounded > 0 { "-" } else { "" }
  "{sign}{rounded / 10_000}.{Int(rounded % 10_000).zero_pad(4)}"
}

pub spec fn are_digits(text: [u8]) -> Bool {
  every byte in text { '0' <= byte <= '9' }
}

// The installs that a cell spells, however many they are.
pub spec fn spelled_installs(text: [u8]) -> Int? {
  if text.size > 0 and are_digits(text) { value_of_digits(text, 10) } else { none }
}

// The same for an amount, which is a sign, digits, a point and digits. Only one digit is needed.
pub spec fn spelled_cents(text: [u8]) -> Int? {
  if text.first() == '-' { return -(try unsigned_cents(text[1..])) }
  unsigned_cents(if text.first() == '+' { text[1..] } else { text })
}

spec fn unsigned_cents(text: [u8]) -> Int? {
  point = text.find_where(byte => byte == '.') else return cents_of(text, [])
  cents_of(text[..point], text[point + 1..])
}

spec fn cents_of(whole: [u8], fraction: [u8]) -> Int? {
  if whole.size + fraction.size == 0 or not are_digits(whole) or not are_digits(fraction) {
    return none
  }

  if any i in 2..fraction.size { fraction[i] != '0' } { return none }
  100 * value_of_digits(whole, 10) + 10 * digit_at(fraction, 0) + digit_at(fraction, 1)
}

spec fn digit_at(digits: [u8], at: Size) -> Int {
  if at < digits.size { digits[at] - '0' } else { 0 }
}

pub fn parse_installs(text: Str) -> Installs? {
  claim if result is some(count) { spelled_installs(text) == count }
  claim (result is not none) == (spelled_installs(text) is some(count) and fits(count))

  Installs.of(try text.parse_digits(10))
}

// An exponent is refused, since a spreadsheet that writes 1.23E+11 has already dropped the cents.
pub fn parse_money(text: Str) -> Money? {
  claim if result is some(amount) { spelled_cents(text) == amount.units }
  claim (result is not none) == (spelled_cents(text) is some(cents) and fits(cents))

  sign = text.bytes.first()
  unsigned = if sign == '-' or sign == '+' { text.bytes[1..] } else { text.bytes }
  cents = try if unsigned.find_where(byte => byte == '.') is some(point) {
    parse_cents(unsigned[..point], unsigned[point + 1..])
  } else {
    parse_cents(unsigned, [])
  }

  Money.units(try Int.of(if sign == '-' { -cents } else { cents }))
}

fn parse_cents(whole: [u8], fraction: [u8]) -> i128? {
  claim if result is some(cents) {
    cents_of(whole, fraction) == cents and 0 <= cents < 1 << 70
  } else {
    cents_of(whole, fraction) is none or (cents_of(whole, fraction) else 0) > 1 << 63
  }

  if whole.is_empty() and fraction.is_empty() { return none }
  var cents = i128(if whole.is_empty() { 0 } else { try whole.parse_digits(10) }) * 100
  for i, byte in fraction {
    if not byte.is_digit() or (i >= 2 and byte != '0') { return none }
  }

  if fraction.size > 0 { cents += 10 * (Int(fraction[0]) - '0') }
  if fraction.size > 1 { cents += Int(fraction[1]) - '0' }
  cents
}

// What some rows add up to. Charges and credits are counted apart, since a group may have only one
// kind, and which sums come first depends on the cube's order. So if these three fit, every choice
// of the rows can be added up, in any order.
pub data Sums { installs: Int = 0, charges: Int = 0, credits: Int = 0 }

// Whether `found` is the exact sums of these columns, or is none because one of them doesn't fit.
pub spec fn adds_up(found: Sums?, installs: [Int], cents: [Int]) -> Bool {
  all_installs = installs.sum(count => max(count, 0))
  charges = cents.sum(amount => max(amount, 0))
  credits = cents.sum(amount => min(amount, 0))
  if found is some(sums) {
    sums.installs == all_installs and sums.charges == charges and sums.credits == credits
  } else {
    all_installs > Int.max_value() or charges > Int.max_value() or credits < Int.min_value()
  }
}

// Adds up a column of installs and one of cents. Returns none if a sum is too large to hold.
pub fn Sums.of(installs: [Int], cents: [Int]) -> Sums? {
  claim adds_up(result, installs, cents)

  (charges, credits) = signed_sums(cents)
  Sums {
    installs: try Int.of(signed_sums(installs).0),
    charges: try Int.of(charges),
    credits: try Int.of(credits),
  }
}

// Returns the sum of the positive numbers, and that of the negative ones.
fn signed_sums(numbers: [Int]) -> (i128, i128) {
  claim result.0 == numbers.sum(number => max(number, 0))
  claim result.1 == numbers.sum(number => min(number, 0))

  if numbers.size <= 1 << 20 and small_sums(numbers) is some((positive, negative)) {
    return (positive, negative)
  }

  var positive = i128(0), negative = i128(0)
  for number in numbers {
    positive += max(number, 0)
    negative += min(number, 0)
  }

  (positive, negative)
}

const small = 1 << 40

// The same in vector lanes. Returns none unless every number is small.
simd fn small_sums(numbers: [Int]) -> (Int, Int)? {
  require numbers.size <= 1 << 20

  claim if result is some((positive, negative)) {
    positive == numbers.sum(number => max(number, 0))
      and negative == numbers.sum(number => min(number, 0))
  }

  var positive = 0, negative = 0, large_count = 0
  for number in numbers {
    positive += if 0 < number <= small { number } else { 0 }
    negative += if -small <= number < 0 { number } else { 0 }
    large_count += Int((number > small) | (number < -small))
  }

  if large_count == 0 { (positive, negative) } else { none }
}

// Returns none if a sum is too large to hold.
pub fn Sums.plus(self, other: Sums) -> Sums? {
  claim if result is some(sums) {
    sums.installs == @installs + other.installs
      and sums.charges == @charges + other.charges
      and sums.credits == @credits + other.credits
  }

  claim (result is not none)
    == (fits(@installs + other.installs)
      and fits(@charges + other.charges)
      and fits(@credits + other.credits))

  Sums {
    installs: try @installs.checked_add(other.installs),
    charges: try @charges.checked_add(other.charges),
    credits: try @credits.checked_add(other.credits),
  }
}

spec fn fits(number: Int) -> Bool { Int.min_value() <= number <= Int.max_value() }
