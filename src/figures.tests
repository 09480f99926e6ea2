fn figures_in(lines: Str, kind: Kind) -> List<Int>? {
  text = concat([lines, [u8(0); cells.padding]])
  var found = Cells.new(2)
  expect found.find(text, lines.size)
  var figures = List.filled(found.row_count, 0)
  if read_all(found, text, 1, kind, edit figures) { figures } else { none }
}

fn expect_agreement(cell: Str) {
  for ending in ["\n", "\r\n"] {
    line = "7,{cell}{ending}"
    expect figures_in(line, :installs)?.first()
      == totals.parse_installs(cell).map(count => Int(count))
    expect figures_in(line, :cents)?.first() == totals.parse_money(cell)?.units
  }
}

test "every short cell is read as totals.stet reads it" {
  set_time_limit(120s)
  var spellings: List<Text> = [""]
  for _ in 0..5 {
    spellings = spellings.flat_map(start => ["0", "9", ".", "-", ":", "é"].map(c => "{start}{c}"))
    for cell in spellings { expect_agreement(cell) }
  }

  expect_agreement("")
}

test "so is a longer one" (number: u32, size: u8, place: u8, mark: Ascii) {
  digits = "{number.zero_pad(10)}".last_bytes(size % 11)
  at = place % (digits.size + 1)
  expect_agreement(digits)
  expect_agreement("{digits[..at]}.{digits[at..]}")
  if mark is not '"' | ',' | '\r' | '\n' {
    expect_agreement("{digits[..at]}{Char(mark)}{digits[at..]}")
  }
}

test "a figure may be quoted, and lines may end in either way" {
  expect figures_in("a,\"12\"\na,34\r\na,56\n", :installs) == [12, 34, 56]
  expect figures_in("a,\"-1.5\"\r\na,34\r\na,56\n", :cents) == [-150, 3400, 5600]
}

test "unusual figures are found among many" {
  cents = List.filled_by(150, i => if i % 7 == 0 { -i } else { i * i * i * i })
  lines = cents.map(figure => "a,{totals.Money.units(figure)}\n").join("")
  expect figures_in(lines, :cents) == cents
}
