// Reads a stretch of the CSV's rows on one core, a block at a time, so that its work stays in the
// cache.
import csv
import io
import csv/split
import ./cells { Cells }
import ./dictionary { Dictionary }
import ./facts { Gatherer, Run }
import ./figures
import ./input { Input }
import ./labels { Layout }
import ./rows { BadRows }
import ./tally { Tally }
import ./totals

// Where the cells that matter are in a row.
pub data Columns { width: u32, categories: List<u32>, installs: u32, spend: u32 }

pub data Piece {
  start: Int,
  end: Int,  // Where its last row ends, or if there's a problem, where that block starts.
  problem: BadRows?,  // Its line is counted from `end`.
  tally: Tally,  // If its sums are too large, the runs are incomplete.
  values: List<List<Text>>,  // By category, and then by the number that the runs have for a key.
  runs: List<(Layout, Run)>,
}

// Reads the rows from `start` to `end`. If `end` is inside a row, it reads the rest of that too.
pub fn read(source: Input, columns: Columns, start: Int, end: Int, block_size: Size) -> Piece
    fails io.Error {
  var reader = Reader.new(columns), at = start, problem: BadRows? = none
  var buffer = List.filled(min(block_size, max(end - start, 0)) + cells.padding, u8(0))
  while at < end {
    at += reader.read_block(
      source,
      at,
      edit buffer[..min(block_size, end - at) + cells.padding],
    ) catch BadRows(e) {
      problem = e
      break
    }
  }

  reader.start_run()
  Piece {
    start,
    end: at,
    problem,
    tally: reader.tally,
    values: reader.dictionaries.map(known => known.numbers.keys()),
    runs: take reader.runs,
  }
}

type Reader {
  columns: Columns,
  cells: Cells,
  dictionaries: List<Dictionary>,
  tally: Tally = Tally.new(),
  // The latest block's rows.
  numbers: List<List<u32>>,
  rows: Run = Run.new(0, 2),
  // When a category outgrows the layout, another run begins.
  layout: Layout,
  gatherer: Gatherer? = none,
  runs: List<(Layout, Run)> = [],
}

fn Reader.new(columns: Columns) -> Reader {
  Reader {
    columns,
    cells: Cells.new(columns.width),
    dictionaries: columns.categories.map(_ => Dictionary.new()),
    numbers: columns.categories.map(_ => List<u32>()),
    layout: Layout.of(columns.categories.map(_ => 0)),
  }
}

// Reads at least one row, and about as many as fit in the buffer. Returns the bytes that they took.
fn Reader.read_block(edit self, source: Input, at: Int, edit buffer: [u8]) -> Int
    fails BadRows | io.Error {
  source.fill(at, edit buffer[..buffer.size - cells.padding])
  size = (buffer[..buffer.size - cells.padding].find_last('\n') else -1) + 1
  buffer[size..size + cells.padding].fill(0)
  if buffer[..size].utf8() is not none and @add_regular(buffer, size) and @cells.row_count > 0 {
    return @cells.size()
  }

  wanted = max(size - 1, 1)
  text = source.read_until(at, bytes => split.split_offsets(bytes, wanted).first())
  @add_any(text)
  text.size
}

// Adds whole rows as the csv library reads them.
fn Reader.add_any(edit self, bytes: [u8]) fails BadRows {
  // The LF keeps a value that begins with U+FEFF from being taken for a byte-order mark.
  text = "\n{bytes.utf8() else fail :not_utf8(1)}"
  var reader = csv.reader(text, ',')
  for edit word in @rows.amounts { word.clear() }
  for edit numbers in @numbers { numbers.clear() }
  while reader.next() catch e { fail :not_csv(csv.ParseError { ..e, line: e.line - 1 }) } {
    (row, line) = (reader.row[..], reader.line - 1)
    if row.size != @columns.width {
      fail :not_csv(csv.ParseError { line, kind: :wrong_cell_count })
    }

    (installs, spend) = (row[@columns.installs][..], row[@columns.spend][..])
    @rows.amounts[0].push(totals.parse_installs(installs) else fail :bad_installs(line, installs))
    @rows.amounts[1].push((totals.parse_money(spend) else fail :bad_spend(line, spend)).units)
    for i, column in @columns.categories { @numbers[i].push(@dictionaries[i].number(row[column])) }
  }

  @gather_rows()
}

// Adds the whole rows in `padded[..size]`. If they aren't regular, or a figure is bad, it adds none
// of them and returns false.
fn Reader.add_regular(edit self, padded: [u8], size: cells.TextSize) -> Bool {
  if not @cells.find(padded, size) { return false }
  count = @cells.row_count
  for edit word in @rows.amounts { resize(edit word, count, 0) }
  are_good = figures.read_all(@cells, padded, @columns.installs, :installs, edit @rows.amounts[0])
    and figures.read_all(@cells, padded, @columns.spend, :cents, edit @rows.amounts[1])
  if not are_good { return false }
  for i, edit numbers in @numbers {
    resize(edit numbers, count, 0)
    @dictionaries[i].number_all(@cells, padded, @columns.categories[i], edit numbers)
  }

  @gather_rows()
  true
}

fn Reader.gather_rows(edit self) {
  claim @tally.installs == old @tally.installs + (old @rows.amounts)[0]
  claim @tally.cents == old @tally.cents + (old @rows.amounts)[1]

  @tally.add(@rows.amounts[0], @rows.amounts[1])
  if @tally.sums is none { return }
  @label_rows()
  edit gatherer = @gatherer else never
  gatherer.add(@rows)
}

simd fn Reader.label_rows(edit self) {
  value_counts = @dictionaries.map(known => known.numbers.size)
  if @gatherer is none or not @layout.has_room_for(value_counts) {
    @start_run()
    @layout = Layout.roomy(value_counts)
    @gatherer = Gatherer.new(@layout.word_count)
    resize(edit @rows.labels, @layout.word_count, [])
  }

  row_count = @rows.size()
  for edit word in @rows.labels {
    word.clear()
    word.grow_by(row_count, 0)
  }

  for i, field in @layout.fields {
    edit word = @rows.labels[field.word][..@numbers[i].size]
    for row, number in @numbers[i] { word[row] |= field.holding(number) }
  }
}

fn Reader.start_run(edit self) {
  if take @gatherer.take() is some(gatherer) { @runs.push((@layout, gatherer.finish())) }
}

fn resize<T: Copy>(edit items: List<T>, size: Size, filler: T) {
  from filler

  items.truncate(size)
  items.grow_to(size, filler)
}
