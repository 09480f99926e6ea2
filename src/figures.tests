fn expect_agreement(cell: Str) {
  text = "7{cell}77777777"
  expect installs(text, 1, 1 + cell.size) == totals.parse_installs(cell)
  expect spend(text, 1, 1 + cell.size) == totals.parse_money(cell)
}

test "every short cell is read as totals.stet reads it" {
  var spellings: List<Text> = [""]
  for _ in 0..5 {
    spellings = spellings.flat_map(start => ["0", "9", ".", "-", ":", "é"].map(c => "{start}{c}"))
    for cell in spellings { expect_agreement(cell) }
  }

  expect_agreement("")
}

test "so is a longer one" (number: u32, size: u8, place: u8, mark: Ascii) {
  digits = "{number.zero_pad(10)}".last_bytes(size % 11)
  at = place % (digits.size + 1)
  expect_agreement(digits)
  expect_agreement("{digits[..at]}.{digits[at..]}")
  if mark != '"' { expect_agreement("{digits[..at]}{Char(mark)}{digits[at..]}") }
}

test "a figure may be quoted" {
  expect installs("\"12\"........", 0, 4) == 12
  expect spend("\"-1.5\"........", 0, 6) == Money.units(-150)
}
