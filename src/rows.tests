import random
import ./totals { Money }

fn read_countries(lines: Str) -> Rows { read("country,installs,spend\n{lines}", ["country"]) }

test "columns are found by name, and values and rows are sorted" {
  rows = read(
    "spend,device,clicks,country,installs\n1.50,ios,9,US,3\n2,web,9,DE,0\n-0.25,ios,9,DE,1\n",
    ["country", "device"],
  )

  expect rows.categories == [
    Category { name: "country", values: ["DE", "US"], keys: [0, 0, 1] },
    Category { name: "device", values: ["ios", "web"], keys: [0, 1, 0] },
  ]
  expect rows.totals.map(row => (row.installs, row.spend.units)) == [(1, -25), (0, 200), (3, 150)]
}

test "a spreadsheet's export is read, and no value is special" {
  rows = read(
    "\u{feff}country,installs,spend\r\n\"a,\"\"b\"\"\n\",1,1\r\n\r\n,1,1\r\nALL,1,1\r\n ALL,1,1",
    ["country"],
  )

  expect rows.categories[0].values == ["", " ALL", "ALL", "a,\"b\"\n"]
}

test "a header alone has no rows" { expect read_countries("").totals.is_empty() }

test "a bad row is refused, with its line" {
  expect read_countries("US,1,1\nUS,-1,1\n") fails :bad_installs(3, "-1")
  expect read_countries("\"U\nS\",1,1\nUS,1,0.005\n") fails :bad_spend(4, "0.005")
  expect read_countries("US,1\n") fails :not_csv(csv.ParseError {
    line: 2,
    kind: :wrong_cell_count,
  })

  expect read_countries("\"US,1,1\n") fails :not_csv(csv.ParseError { kind: :unclosed_quote, .. })
  expect read(concat(["country,installs,spend\n", [u8(0xff)]]), ["country"]) fails :not_utf8(2)
}

test "a column that's missing or repeated is refused" {
  expect read("", ["country"]) fails :missing_column("country")
  expect read("country,installs\n", ["country"]) fails :missing_column("spend")
  expect read("country,installs,spend,spend\n", ["country"]) fails :not_csv(_)
}

test "rows are refused if any group of them could overflow" {
  most = Money.units(Int.max_value())
  expect read_countries("US,{Int.max_value()},{most}\nDE,0,-{most}\n").totals.size == 2
  expect read_countries("US,{Int.max_value()},0\nDE,1,0\n") fails :sums_too_large
  expect read_countries("US,1,{most}\nDE,1,-5\nUS,1,0.01\n") fails :sums_too_large
  expect read_countries("US,1,-{most}\nDE,1,5\nUS,1,-0.02\n") fails :sums_too_large
}

test "rows are sorted even if their keys don't fit in one Int" (seed: u8) {
  var rng = random.new(seed)
  names = List.filled_by(70, i => "c{i}")
  var cells = List.filled_by(40, _ => List.filled_by(70, _ => "{Int(rng.below(40) == 0)}"))
  cells.push(List.filled(70, Text("1")))
  var text = "{names.join(",")},installs,spend\n"
  for number, row in cells { text.add("{row.join(",")},{number},0\n") }

  rows = read(text, names)
  expect rows.totals.map(row => cells[row.installs]) == cells.sorted()
  for at, row in rows.totals {
    expect rows.categories.map(category => category.values[category.keys[at]])
      == cells[row.installs]
  }
}

table Line    | text: Str {
  plain       | "US,1,1.50\n"
  windows     | "DE,2,-3\r\n"
  blank       | "\n"
  quoted      | "\"a\n\"\"b\",4,0\n"
  marked      | "\u{feff}US,8,0\n"
  short       | "US,1\n"
  bad_amount  | "US,1,x\n"
  stray_quote | "U\"S,1,1\n"
}

fn outcome(text: Str, piece_size: Size) -> Text {
  rows = read(text, ["country"], piece_size) catch e { return "{e}" }
  "{rows.categories} {rows.totals}"
}

test "the size of the pieces changes neither the rows nor the error" (
  lines: List<Line>,
  is_valid: Bool,
  size: u8,
) {
  start = each("", "\u{feff}\n\r\n\n")
  chosen = lines.filter(line => not is_valid or line is not :short | :bad_amount | :stray_quote)
  text = "{start}country,installs,spend\n{chosen.map(line => Text(line.text)).join("")}"
  expect outcome(text, size % 40 + 1) == outcome(text, text.size)
}
