import random
import system { FakeDisk }
import ./plain_rows
import ./totals { Money }

with Fs, Disk, FileInfo, FileControl = FakeDisk.new()

fn parse(text: [u8], names: [Text]) -> plain_rows.Rows {
  plain_rows.unpacked(plain_rows.read_fast(text, names))
}

fn read_countries(lines: Str) -> plain_rows.Rows {
  parse("country,installs,spend\n{lines}", ["country"])
}

test "columns are found by name, and values and rows are sorted" {
  rows = parse(
    "spend,device,clicks,country,installs\n1.50,ios,9,US,3\n2,web,9,DE,0\n-0.25,ios,9,DE,1\n",
    ["country", "device"],
  )

  expect rows.categories == [
    Category { name: "country", values: ["DE", "US"] },
    Category { name: "device", values: ["ios", "web"] },
  ]
  expect rows.facts.map(fact => (fact.keys, fact.totals.installs, fact.totals.spend.units))
    == [([0, 0], 1, -25), ([0, 1], 0, 200), ([1, 0], 3, 150)]
}

test "a spreadsheet's export is read, and no value is special" {
  rows = parse(
    "\u{feff}country,installs,spend\r\n\"a,\"\"b\"\"\n\",1,1\r\n\r\n,1,1\r\nALL,1,1\r\n ALL,1,1",
    ["country"],
  )

  expect rows.categories[0].values == ["", " ALL", "ALL", "a,\"b\"\n"]
}

test "a header alone has no rows" { expect read_countries("").facts.is_empty() }

test "a bad row is refused, with its line" {
  expect read_countries("US,1,1\nUS,-1,1\n") fails :bad_installs(3, "-1")
  expect read_countries("\"U\nS\",1,1\nUS,1,0.005\n") fails :bad_spend(4, "0.005")
  expect read_countries("US,1\n") fails :not_csv(csv.ParseError {
    line: 2,
    kind: :wrong_cell_count,
  })

  expect read_countries("\"US,1,1\n") fails :not_csv(csv.ParseError { kind: :unclosed_quote, .. })
  expect parse(concat(["country,installs,spend\n", [u8(0xff)]]), ["country"]) fails :not_utf8(2)
}

test "a column that's missing or repeated is refused" {
  expect parse("", ["country"]) fails :missing_column("country")
  expect parse("country,installs\n", ["country"]) fails :missing_column("spend")
  expect parse("country,installs,spend,spend\n", ["country"]) fails :not_csv(_)
  expect parse("\ncountry,installs,country,spend\n", ["country"]) fails :not_csv(csv.ParseError {
    line: 2,
    kind: :duplicate_column,
  })
}

test "a column that's ignored may be repeated" {
  expect parse("note,country,note,installs,spend\na,US,b,1,1\n", ["country"])
    == read_countries("US,1,1\n")
}

test "columns that aren't used change nothing, whatever they're called or hold" (
  others: List<(u8, Text, Text)>,
) {
  var header: List<Text> = ["country", "installs", "spend"], row: List<Text> = ["US", "2", "1.50"]
  for (place, name, cell) in others {
    at = place % (header.size + 1)
    header.insert(at, if place < 128 { "note" } else { "_{name}" })
    row.insert(at, cell)
  }

  var text = csv.Writer.for_programs(',')
  text.write_row(header)
  text.write_row(row)
  expect parse(text.take_text(), ["country"]) == read_countries("US,2,1.50\n")
}

test "rows are refused if any group of them could overflow" {
  most = Money.units(Int.max_value())
  expect read_countries("US,{Int.max_value()},{most}\nDE,0,-{most}\n").facts.size == 2
  expect read_countries("US,{Int.max_value()},0\nDE,1,0\n") fails :sums_too_large
  expect read_countries("US,1,{most}\nDE,1,-5\nUS,1,0.01\n") fails :sums_too_large
  expect read_countries("US,1,-{most}\nDE,1,5\nUS,1,-0.02\n") fails :sums_too_large
}

test "sums that just fit are taken, and one more is refused, across batches and pieces" {
  half = 1 << 62
  (installs, cents) = each((half, 0), (0, half), (0, -half))
  sizes = each(Sizes { piece: 1 }, Sizes { block: 1 })
  for excess in [0, 1] {
    short = Int(cents >= 0) - excess
    text = """
      country,installs,spend
      US,{installs},{Money.units(cents)}
      DE,0,{Money.units(-cents)}
      FR,{installs - short * installs.sign()},{Money.units(cents - short * cents.sign())}
      IT,0,0
      """

    if excess == 0 {
      expect plain_rows.read_fast(text, ["country"], sizes).count == 4
    } else {
      expect plain_rows.read_fast(text, ["country"], sizes) fails BadRows.sums_too_large
    }
  }
}

test "rows are sorted even if their keys don't fit in one word" (seed: u8) {
  var rng = random.new(seed)
  names = List.filled_by(70, i => "c{i}")
  var cells = List.filled_by(40, _ => List.filled_by(70, _ => "{Int(rng.below(40) == 0)}"))
  cells.push(List.filled(70, Text("1")))
  var text = "{names.join(",")},installs,spend\n"
  for number, row in cells { text.add("{row.join(",")},{number},0\n") }

  rows = parse(text, names)
  expect rows == plain_rows.read(text, names)
  expect rows.facts.map(fact => List.filled_by(70, i => rows.categories[i].values[fact.keys[i]]))
    == Set.of(cells).keys().sorted()
}

table Line    | is_valid: Bool | text: Str {
  plain       | true           | "US,1,1.50\n"
  windows     | true           | "DE,2,-3\r\n"
  blank       | true           | "\n"
  quoted      | true           | "\"a\n\"\"b\",4,0\n"
  all_quoted  | true           | "\"US\",\"1\",\"2.5\"\r\n"
  like_rows   | true           | "\"\nFR,1,1\nFR,1,1\n\",4,0\n"
  marked      | true           | "\u{feff}US,8,0\n"
  long        | true           | "the United States of America,123456789,1234567.89\n"
  short       | false          | "US,1\n"
  bad_count   | false          | "US,1.0,1\n"
  bad_amount  | false          | "US,1,x\n"
  stray_quote | false          | "U\"S,1,1\n"
  open_quote  | false          | "\"US,1,1\n"
  stray_cr    | false          | "U\rS,1,1\n"
  half_of_max | false          | "US,4611686018427387904,0\n"
}

fn expect_same_as_plain(text: [u8], sizes: Sizes) {
  io.save("rows.csv", text)
  source = Input.file(io.open("rows.csv"), text.size)
  found = "{plain_rows.unpacked(read(source, ["country"], sizes))}" catch BadRows(e) { "{e}" }
  expect found == ("{plain_rows.read(text, ["country"])}" catch e { "{e}" })
}

test "the sizes of pieces and blocks change neither the rows nor the error" (
  lines: List<Line>,
  is_valid: Bool,
  piece: u8,
  block: u8,
) {
  start = each("", "\u{feff}\n\r\n\n")
  chosen = lines.filter(line => not is_valid or line.is_valid)
  text = "{start}country,installs,spend\n{chosen.map(line => Text(line.text)).join("")}"
  expect_same_as_plain(text, Sizes { piece: Int(piece) + 1, block: Int(block) + 1 })
  expect_same_as_plain(text, Sizes { piece: text.size })
}

test "nor do they if a byte is changed, or the end is cut off" (
  lines: List<Line>,
  place: u16,
  cut: u8,
  size: u8,
) {
  chosen = lines.map(line => if line.is_valid { Text(line.text) } else { "" })
  var text = concat(["country,installs,spend\n", chosen.join("")])
  text[place % text.size] = each(u8(0xff), '"', '\n', '\r', ',', 0)
  text.truncate(text.size - cut % 3)
  expect_same_as_plain(text, Sizes { piece: size % 64 + 1, block: size / 4 + 1 })
}

test "text that isn't UTF-8 is reported before an earlier bad row" {
  text = concat(["country,installs,spend\nUS,x,1\n", "US,1,1\n".repeat(20), [u8(0xff)]])
  expect plain_rows.read_fast(text, ["country"], Sizes { piece: 16 }) fails BadRows.not_utf8(23)
}

test "a category may outgrow the layout that its piece began with" {
  var text = "country,installs,spend\n"
  for n in 0..1500 { text.add("c{n % 700},{n},1\n") }
  expect_same_as_plain(text, Sizes { piece: text.size, block: 20 })
}

test "a file that gets shorter is an error" {
  io.save("rows.csv", "country,installs,spend\nUS,1,1\n")
  expect read(:file(io.open("rows.csv"), 1000), ["country"], Sizes { piece: 100 }) fails io.Error {
    reason: :changed,
    ..,
  }
}

test "a row's cells are counted only once all of it has been read" {
  expect read_countries("DE,2,,3\r") fails :not_csv(csv.ParseError { line: 2, kind: :bare_cr })
}
