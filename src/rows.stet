// Reads the team's CSV, and replaces each category's values by small numbers.
import csv
import parallel
import csv/split
import ./totals { Totals }

pub const installs_column = "installs"
pub const spend_column = "spend"

// A value's position among its category's sorted values, so keys compare as their values do.
pub type Key = u32

pub data Category {
  name: Text,
  values: List<Text>,  // Sorted by their bytes, with no repeats.
  keys: List<Key>,     // One for each row.
}

// Only `read` makes one, so any choice of its rows can be added up. The rows are sorted by the
// first category's keys, then by the second's, and so on.
pub type Rows { pub readonly categories: List<Category>, pub readonly totals: List<Totals> }

pub type BadRows =
  | not_utf8(line: Int)
  | not_csv(csv.ParseError)
  | missing_column(Text)
  | bad_installs(line: Int, cell: Text)
  | bad_spend(line: Int, cell: Text)
  | too_many_rows
  | sums_too_large

pub BadRows is Shown {
  fn text(self) -> Text {
    match self {
      :not_utf8(line) => "line {line}: the text isn't UTF-8"
      :not_csv(error) => "{error}"
      :missing_column(name) => "the header has no column named \"{name}\""
      :bad_installs(line, cell) => "line {line}: \"{cell}\" isn't a number of installs, such as 12"
      :bad_spend(line, cell) =>
        "line {line}: \"{cell}\" isn't an amount in whole cents, such as 12.50"
      :too_many_rows => "there are more rows than 32 bits can number"
      :sums_too_large => "the installs or the spending add up to more than 64 bits can hold"
    }
  }
}

// Reads CSV that has a header. The categories come out in the order of `names`, and the columns
// that aren't named are ignored.
pub fn read(input: [u8], names: [Text], piece_size: Size = 8 << 20) -> Rows fails BadRows {
  text = input.utf8() else fail :not_utf8(line_at(input, input.find_invalid_utf8() else never))
  header = csv.named_reader(text, ',') catch e { fail :not_csv(e) }
  layout = Layout.of(header.names, names)
  parts = parallel.map(pieces_of(text, piece_size), piece => layout.read(piece))

  figures = parts.flat_map(part => part.totals)
  if figures.size > u32.max_value() { fail :too_many_rows }
  if not totals.can_add_any(figures) { fail :sums_too_large }
  sorted_rows(parallel.filled_by(names.size, i => join_columns(names[i], parts, i)), figures)
}

// Whole rows, which one core can read by itself.
data Piece { text: Str, has_header: Bool, lines_before: Int }

const line_ends = ascii_set("\r\n")

// A piece after the first begins with the LF of the row before it. That reads as a blank line, and
// keeps a value that begins with U+FEFF from being taken for a byte-order mark.
fn pieces_of(text: Str, piece_size: Size) -> List<Piece> {
  header_start = text.size - text.trim_prefix("\u{feff}").trim_start_chars(line_ends).size
  ends = split.split_offsets(text, piece_size).filter(end => end > header_start) + [text.size]

  var pieces = List<Piece>(), start = 0, lines_before = 0
  for i, end in ends {
    pieces.push(Piece { text: text[start..end], has_header: i == 0, lines_before })
    lines_before += line_at(text[start..end], end - 1 - start) - 1
    start = end - 1
  }

  pieces
}

fn sorted_rows(take categories: List<Category>, figures: [Totals]) -> Rows {
  order = row_order(categories, figures.size)
  for edit category in categories {
    category.keys = parallel.map(order, row => category.keys[row])
  }

  Rows { categories, totals: parallel.map(order, row => figures[row]) }
}

// A radix sort, from the last category to the first. Each pass packs the keys of as many categories
// as fit in an Int, so there's usually just one.
fn row_order(categories: [Category], row_count: Size) -> List<u32> {
  var order = List.filled_by(row_count, row => u32(row)), end = categories.size
  while end > 0 {
    var start = end, combinations = 1
    while start > 0 and combinations.checked_mul(categories[start - 1].values.size) is some(more) {
      (start, combinations) = (start - 1, more)
    }

    var packed = parallel.map(order, row => (packed_keys(categories[start..end], row), row))
    packed.sort_by_int(entry => entry.0)
    order = packed.map(entry => entry.1)
    end = start
  }

  order
}

fn packed_keys(categories: [Category], row: u32) -> Int {
  var packed = 0
  for category in categories { packed = packed * category.values.size + category.keys[row] }
  packed
}

fn line_at(input: [u8], offset: Int) -> Int { 1 + input[..offset].count(byte => byte == '\n') }

// Where the cells that matter are in a row.
data Layout { width: Size, categories: List<Int>, installs: Int, spend: Int }

fn Layout.of(header: [Text], names: [Text]) -> Layout fails BadRows {
  Layout {
    width: header.size,
    categories: names.map(name => position_in(header, name)),
    installs: position_in(header, installs_column),
    spend: position_in(header, spend_column),
  }
}

fn position_in(header: [Text], name: Str) -> Int fails BadRows {
  header.find_where(column => column == name) else fail :missing_column(name)
}

// What was read from one piece.
data Part { columns: List<Column>, totals: List<Totals> = [] }

fn Layout.read(self, piece: Piece) -> Part fails BadRows {
  var part = Part { columns: List.filled(@categories.size, Column {}) }
  var reader = csv.reader(piece.text, ',')
  if piece.has_header { _ = next_row(edit reader, piece) }
  while next_row(edit reader, piece) {
    line = piece.lines_before + reader.line
    if reader.row.size != @width {
      fail :not_csv(csv.ParseError { line, kind: :wrong_cell_count })
    }

    part.totals.push(@totals_of(reader.row, line))
    for i, edit column in part.columns { column.add(reader.row[@categories[i]]) }
  }

  part
}

fn next_row(edit reader: csv.Reader, piece: Piece) -> Bool fails BadRows {
  reader.next() catch e {
    fail :not_csv(csv.ParseError { ..e, line: piece.lines_before + e.line })
  }
}

fn Layout.totals_of(self, row: [Text], line: Int) -> Totals fails BadRows {
  Totals {
    installs: totals.parse_installs(row[@installs]) else fail :bad_installs(line, row[@installs]),
    spend: totals.parse_money(row[@spend]) else fail :bad_spend(line, row[@spend]),
  }
}

// A category's cells in one piece. Its values are numbered in the order that they first appear.
type Column { numbers: Map<Text, u32> = Map(), cells: List<u32> = [] }

fn Column.add(edit self, value: Str) {
  @cells.push(@numbers.get_or_insert(value, u32(@numbers.size)))
}

fn join_columns(name: Str, parts: [Part], index: Int) -> Category {
  var key_of = Map<Text, Key>()
  for part in parts {
    for value, _ in part.columns[index].numbers { key_of[value] = 0 }
  }

  values = key_of.keys().sorted()
  for key, value in values { key_of[value] = Key(key) }

  var keys = List<Key>()
  for part in parts {
    column = part.columns[index]
    key_by_number = column.numbers.map((value, _) => key_of.get(value) else never)
    for number in column.cells { keys.push(key_by_number[number]) }
  }

  Category { name, values, keys }
}
