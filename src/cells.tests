import csv

// Returns the rows and the bytes that they take, or none if the text isn't regular.
fn rows_of(text: Str, width: u32) -> (List<List<Text>>, Int)? {
  padded = concat([text, [u8(0); padding]])
  var cells = Cells.new(width)
  if not cells.find(padded, text.size) { return none }
  var rows = List.filled(cells.row_count, List<Text>())
  for column in 0..width {
    _ = cells.visit(column, 0, (row, start, end) => {
      rows[row].push(with_value(padded[start..end], value => Text(value)))
      true
    })
  }

  (rows, cells.size())
}

test "quotes and CR LF are read, wherever a word ends" {
  for size in 0..130 {
    long = "x".repeat(size)
    text = "{long},\"a,\"\"b\"\"\r\n\"\r\n\"\",\r\n"
    expect rows_of(text, 2) == ([[long, "a,\"b\"\r\n"], ["", ""]], text.size)
  }
}

test "a row that's cut off inside quotes is left for later" {
  expect rows_of("a,b\nc,\"d\n", 2) == ([["a", "b"]], 4)
}

test "a word may be all commas" {
  expect rows_of("{",".repeat(199)}\n", 200) == ([List.filled(200, Text(""))], 200)
}

test "anything irregular is refused, wherever a word ends" {
  rest =
    each(",b\n\n", "\n", ",b,c\n", "\nb,c,d\n", ",b\rc\n", ",b\"c\"\n", ",\"b\"c\n", ",b\r\r\n")
  for size in 1..130 { expect rows_of("{"x".repeat(size)}{rest}", 2) is none }
}

table Token | text: Str {
  letter    | "a"
  comma     | ","
  feed      | "\n"
  cr        | "\r"
  quote     | "\""
  row       | "b,c\n"
  quoted    | "\"d\n\",\"\"\"\"\r\n"
}

test "what it takes, the csv library reads in the same way" (tokens: List<Token>, shift: u8) {
  text = "{"x".repeat(shift % 64)},y\n{tokens.map(token => Text(token.text)).join("")}\n"
  (rows, size) = rows_of(text, 2) else return
  expect csv.rows(text[..size], ',') == rows
}
