// Reads the team's CSV on all cores, and adds up the rows that have the same values.
import cores
import csv
import io
import parallel
import csv/split
import ./amounts { Form }
import ./facts { Facts, Run }
import ./input { Input }
import ./labels { Key, Layout }
import ./pieces { Columns, Piece }
import ./tally { Tally }
import ./totals { Sums, adds_up }

pub const installs_column = "installs"
pub const spend_column = "spend"

// The values are sorted by their bytes, with no repeats.
pub data Category { name: Text, values: List<Text> }

// Only `read` makes one, so any choice of its facts can be added up.
pub type Rows {
  pub readonly count: Size,
  pub readonly categories: List<Category>,
  pub readonly layout: Layout,
  pub readonly facts: Facts,
}

pub fn Rows.into_facts(take self) -> Facts { take @facts }

pub type BadRows =
  | not_utf8(line: Int)
  | not_csv(csv.ParseError)
  | missing_column(Text)
  | bad_installs(line: Int, cell: Text)
  | bad_spend(line: Int, cell: Text)
  | too_many_rows
  | sums_too_large

pub BadRows is Shown {
  fn text(self) -> Text {
    match self {
      :not_utf8(line) => "line {line}: the text isn't UTF-8"
      :not_csv(error) => "{error}"
      :missing_column(name) => "the header has no column named \"{name}\""
      :bad_installs(line, cell) => "line {line}: \"{cell}\" isn't a number of installs, such as 12"
      :bad_spend(line, cell) =>
        "line {line}: \"{cell}\" isn't an amount in whole cents, such as 12.50"
      :too_many_rows => "there are more rows than 32 bits can number"
      :sums_too_large => "the installs or the spending add up to more than 64 bits can hold"
    }
  }
}

// A core takes one of `shares` parts of what's left to read, so that the cores finish together, but
// from 1 to 32 times `piece` bytes. It holds `block` bytes at once.
pub data Sizes { shares: Size = 1 << 16, piece: Size = 1 << 20, block: Size = 1 << 16 }

// Repeats in different pieces aren't gathered, so there are just enough to keep the cores busy.
pub fn Sizes.usual() -> Sizes { Sizes { shares: 3 * cores.count() } }

// Reads CSV that has a header. The categories come out in the order of `names`, and the columns
// that aren't named are ignored.
pub fn read(source: Input, names: [Text], sizes: Sizes) -> Rows fails BadRows | io.Error {
  header = source.read_until(0, bytes => header_end(bytes))
  columns = columns_of(header, names) catch e { fail in_whole_input(e, source, 0) }
  var parts = read_pieces(source, columns, header.size, sizes)
  (count, sums) = add_up(parts)
  form = Form.of(sums)

  joined = parallel.filled_by(names.size, i => Joined.of(parts, i))
  layout = Layout.of(joined.map(category => category.values.size))
  parts.parallel_each((number, edit part) => {
    for edit (own_layout, run) in part.runs {
      relabel(edit run, own_layout, layout, joined.map(category => category.keys[number][..]))
      form.convert(edit run.amounts)
    }
  })

  var runs = List<Run>()
  for part in take parts {
    for (_, run) in take part.runs { runs.push(run) }
  }

  Rows {
    count,
    categories: List.filled_by(names.size, i => Category {
      name: names[i],
      values: joined[i].values,
    }),
    layout,
    facts: facts.merge(runs, layout.word_count, form),
  }
}

// Returns how many rows the pieces have, and their sums.
fn add_up(parts: [Piece]) -> (Size, Sums) fails BadRows {
  spec installs = parts.flat_map(part => part.tally.installs)
  spec cents = parts.flat_map(part => part.tally.cents)

  // However the rows were cut into pieces and batches, they're refused just when they don't fit.
  claim if succeeds {
    result.0 == installs.size and adds_up(result.1, installs, cents)
  }

  claim (fails :too_many_rows) == (installs.size > u32.max_value())
  claim succeeds
    or fails :too_many_rows
    or (fails :sums_too_large and adds_up(none, installs, cents))

  var whole = Tally.new()
  for done, part in parts {
    invariant whole.installs == parts[..done].flat_map(own => own.tally.installs)
    invariant whole.cents == parts[..done].flat_map(own => own.tally.cents)

    whole.join(part.tally)
  }

  if whole.row_count > u32.max_value() { fail :too_many_rows }
  (whole.row_count, whole.sums else fail :sums_too_large)
}

const line_ends = ascii_set("\r\n")

// The header is the first row after any byte-order mark and blank lines.
fn header_end(bytes: [u8]) -> Int? {
  start = bytes.skip(if bytes.starts_with("\u{feff}") { 3 } else { 0 }, line_ends)
  split.split_offsets(bytes, 1).first_where(end => end > start)
}

fn columns_of(header: [u8], names: [Text]) -> Columns fails BadRows {
  text = header.utf8() else fail :not_utf8(1)
  var reader = csv.reader(text, ',')
  _ = reader.next() catch e { fail :not_csv(e) }
  Columns {
    width: u32(reader.row.size),
    categories: names.map(name => position_in(reader, name)),
    installs: position_in(reader, installs_column),
    spend: position_in(reader, spend_column),
  }
}

// A name may be repeated only if it isn't used.
fn position_in(header: csv.Reader, name: Str) -> u32 fails BadRows {
  if header.row.count(column => column == name) > 1 {
    fail :not_csv(csv.ParseError { line: header.line, kind: :duplicate_column })
  }

  u32(header.row.find_where(column => column == name) else fail :missing_column(name))
}

// Each piece is read on the guess that the LF before it ends a row. If that was inside quotes, the
// piece before it reads further, and so this one is read again from where that one stopped.
fn read_pieces(source: Input, columns: Columns, start: Int, sizes: Sizes) -> List<Piece>
    fails BadRows | io.Error {
  var spans = List<(Int, Int)>(), at = start
  while at < source.size() {
    size = ((source.size() - at) / sizes.shares).clamp(sizes.piece, 32 * sizes.piece)
    end = source.next_line(min(at + size, source.size()))
    spans.push((at, end))
    at = end
  }

  var parts = cores.map(spans, span => pieces.read(source, columns, span.0, span.1, sizes.block))
  at = start
  for i, edit part in parts {
    if part.start != at {
      part = pieces.read(source, columns, at, spans[i].1, sizes.block)
    }

    if part.problem is some(problem) { fail in_whole_input(problem, source, part.end) }
    at = part.end
  }

  parts
}

// Words the input's first problem, whose line was counted from `offset`. Text that isn't UTF-8 is
// reported first, wherever it is.
fn in_whole_input(problem: BadRows, source: Input, offset: Int) -> BadRows fails io.Error {
  if source.find_invalid_utf8(offset) is some(at) { return :not_utf8(source.line_at(at)) }
  before = source.line_at(offset) - 1
  match problem {
    :not_csv(error) => :not_csv(csv.ParseError { ..error, line: before + error.line })
    :bad_installs(line, cell) => :bad_installs(before + line, cell)
    :bad_spend(line, cell) => :bad_spend(before + line, cell)
    else => problem
  }
}

// A category's values, and for each piece, the key of each number that it gave a value.
data Joined { values: List<Text>, keys: List<List<Key>> }

fn Joined.of(parts: [Piece], category: Int) -> Joined {
  var numbers = Map<Text, u32>()
  var keys = parts.map(
    part => part.values[category].map(value => numbers.get_or_insert(value, u32(numbers.size)))
  )

  values = numbers.entry_list().sorted_by(entry => entry.key[..])
  var key_of = List.filled(values.size, Key(0))
  for key, entry in values { key_of[entry.value] = Key(key) }
  for edit list in keys {
    for edit key in list { key = key_of[key] }
  }

  Joined { values: values.map(entry => entry.key), keys }
}

// Replaces a piece's own numbers by keys.
simd fn relabel(edit run: Run, from: Layout, to: Layout, keys: [[Key]]) {
  var labels = List.filled_by(to.word_count, _ => List.filled(run.size(), u64(0)))
  for i, field in to.fields {
    (own, key_of) = (from.fields[i], keys[i])
    edit word = labels[field.word][..run.labels[own.word].size]
    for at, label in run.labels[own.word] { word[at] |= field.holding(key_of[own.key_in(label)]) }
  }

  run.labels = labels
}
