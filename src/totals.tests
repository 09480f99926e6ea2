fn totals(installs: Installs, cents: Int) -> Totals {
  Totals { installs, spend: Money.units(cents) }
}

test "sums are exact, or refused" {
  expect totals(1, 10).plus(totals(2, 20)) == totals(3, 30)
  expect totals(1, 10).plus(totals(0, -25)) == totals(1, -15)
  expect totals(Int.max_value(), 0).plus(totals(1, 0)) is none
  expect totals(0, Int.min_value()).plus(totals(0, -1)) is none
}

test "costs that a float can't tell apart are still ordered" {
  large = 1 << 62
  expect totals(large - 1, large).costs_more_than(totals(large, large + 1))
  expect not totals(large, large + 1).costs_more_than(totals(large - 1, large))
}

test "equal fractions tie" {
  expect not totals(3, 100).costs_more_than(totals(6, 200))
  expect not totals(6, 200).costs_more_than(totals(3, 100))
}

test "a cost is shown to four places" {
  expect totals(3, 100).cost_text() == "0.3333"
  expect totals(3, -200).cost_text() == "-0.6667"
  expect totals(200, 1).cost_text() == "0.0001"
  expect totals(201, -1).cost_text() == "0.0000"
  expect totals(1, Int.min_value()).cost_text() == "-92233720368547758.0800"
  expect totals(0, 500).cost_text() == "-"
}

test "money is read to the cent, and never rounded" {
  expect parse_money("12") == Money.units(1200)
  expect parse_money("-0.5") == Money.units(-50)
  expect parse_money("1.2300") == Money.units(123)
  expect parse_money(each("1.234", "", " 1", "$1", "1,000", "1e3", "1.2E+11", "NaN")) is none
  expect parse_money("92233720368547758.08") is none
}

fn expect_read_as_the_library_does(text: Str) {
  expect parse_money(text) == if text.lower_ascii().has('e') { none } else { Money.read(text) }
}

test "apart from exponents, any short text is read as the library reads it" {
  var spellings: List<Text> = [""]
  for _ in 0..5 {
    spellings = spellings.flat_map(start => "07.+-e ".char_list().map(last => "{start}{last}"))
    for text in spellings { expect_read_as_the_library_does(text) }
  }
}

test "so is a long one, up to the edges of 64 bits" {
  for whole in ["92233720368547758", "92233720368547759", "9223372036854775808", "0".repeat(40)] {
    for fraction in [
      "",
      ".",
      ".07",
      ".08",
      ".09",
      ".1",
      ".07{"0".repeat(40)}",
      ".{"0".repeat(40)}1",
    ] {
      for sign in ["", "+", "-"] { expect_read_as_the_library_does("{sign}{whole}{fraction}") }
    }
  }
}

test "an amount that's printed reads back" (amount: Money) {
  expect parse_money("{amount}") == amount
}

test "installs are whole and not negative" {
  expect parse_installs("007") == 7
  expect parse_installs(each("-1", "1.5", "", "9223372036854775808")) is none
}

test "charges and credits are added up apart, or refused" {
  large = each(7, 1 << 40, (1 << 40) + 1, Int.max_value() - 5)
  expect Sums.of([1, large], [5, -large, large, -6])
    == Sums { installs: large + 1, charges: large + 5, credits: -large - 6 }
  expect Sums.of([1, Int.max_value()], [0, 0]) is none
  expect Sums.of([0, 0, 0], each([1, -1, Int.max_value()], [-1, 1, Int.min_value()])) is none
}
