// Prints a drill-down's table as `unicode.format_table` would, but on all cores, and without a Text
// for each cell. It can have millions of lines.
import parallel
import unicode
import ./pages { BadCube }
import ./ranking { Group, Leaders }
import ./report
import ./totals { Totals, shown_cost }

pub type Listing {
  leaders: Leaders,
  columns: List<Column>,
  // The widths of the three figures. The last two include the gap before them.
  widths: [Int; 3],
}

// A category's header and each of its values that's listed, padded and followed by a gap.
pub type Column {
  text: List<u8>,
  starts: List<Int>,   // Cell n is `text[starts[n]..starts[n + 1]]`, and the header is cell 0.
  cell_of: List<u32>,  // By key.
}

const gap = 2

// A cell is copied this many bytes at a time, even if some are then overwritten.
const burst = 16

// `value_of` takes the position of a listed category, and a key below its `value_counts`.
pub fn Listing.new<E>(
  take leaders: Leaders,
  names: [Text],
  value_counts: [Size],
  value_of: fn(Int, u32) -> Text fails E,
) -> Listing fails BadCube | E {
  columns = List.filled_by(names.size, i => {
    var cell_of = List.filled(value_counts[i], u32(0)), values: List<Text> = [names[i]]
    for key in listed_keys(leaders, i, value_counts[i]) {
      cell_of[key] = u32(values.size)
      values.push(value_of(i, key))
    }

    Column.new(values, cell_of)
  })

  Listing { widths: widths_of(leaders.groups), leaders, columns }
}

// Returns each key that a leader has in one category.
fn listed_keys(leaders: Leaders, category: Int, value_count: Size) -> List<u32> fails BadCube {
  keys = leaders.keys[category][..]
  var is_listed = List.filled(value_count, false), found = List<u32>()

  // There are also keys for any groups that tied with the last but weren't listed.
  own = if leaders.groups.size < keys.size {
    leaders.groups.map(group => keys[group.id])
  } else {
    []
  }

  for key in if leaders.groups.size < keys.size { own[..] } else { keys } {
    edit is_known = is_listed.get(key) else fail :damaged
    if not is_known { found.push(key) }
    is_known = true
  }

  found
}

// The library pads the values and makes them safe to show, as a table with a mark after each.
fn Column.new(values: [Text], take cell_of: List<u32>) -> Column {
  table = unicode.format_table(values.map(value => [value, "|"].list()), [])
  var text = List<u8>(), starts: List<Int> = [0]
  for line in table.split('\n').list()[..values.size] {
    text.extend(line[..line.size - 1])
    starts.push(text.size)
  }

  text.grow_by(burst, 0)
  Column { text, starts, cell_of }
}

inline fn Column.size_of(self, cell: Int) -> Int { @starts[cell + 1] - @starts[cell] }

// The longest figures are the largest and the smallest, and the groups are in order of cost.
fn widths_of(groups: [Group]) -> [Int; 3] {
  var most = Totals {}, least = Totals {}
  for group in groups {
    most = Totals {
      installs: max(most.installs, group.totals.installs),
      spend: max(most.spend, group.totals.spend),
    }

    least.spend = min(least.spend, group.totals.spend)
  }

  var costs = report.figure_names[2].size
  for group in groups.first_items(1) + groups.last_items(1) {
    costs = max(costs, group.totals.cost_text().size)
  }

  [
    max(report.figure_names[0].size, "{most.installs}".size),
    gap + max(report.figure_names[1].size, max("{most.spend}".size, "{least.spend}".size)),
    gap + costs,
  ]
}

// Passes the table to `add`, a piece at a time.
pub fn Listing.print<E>(self, add: nonblocking fn([u8]) fails E, piece_size: Size = 2048) {
  for column in @columns { add(column.text[..column.starts[1]]) }
  for i, name in report.figure_names { add(name.pad_start(@widths[i])) }
  add("\n")
  if @leaders.groups.size <= piece_size {
    add(@lines_of(@leaders.groups))
    return
  }

  // One core prints a batch while the others lay out the next.
  var ready = List<List<u8>>()
  for batch in @leaders.groups.chunks(32 * piece_size) {
    (_, ready) = parallel.both_complete(
      () => {
        for piece in ready { add(piece) }
      },
      () => parallel.map(batch.chunks(piece_size).list(), groups => @lines_of(groups)),
    )
  }

  for piece in ready { add(piece) }
}

fn Listing.lines_of(self, groups: [Group]) -> List<u8> {
  // Looking the cells up first lets their reads overlap.
  cells = List.filled_by(@columns.size, i => {
    (keys, cell_of) = (@leaders.keys[i][..], @columns[i].cell_of[..])
    groups.map(group => cell_of[keys[group.id]])
  })

  figures_size = @widths.sum()
  var room = groups.size * (figures_size + 1)
  for i, column in @columns { room += cells[i].sum(cell => column.size_of(cell)) }

  // A burst ends among the figures, which are wider than it.
  var text = List.filled(room, u8(' ')), at = 0
  edit out = text[..]
  for line, group in groups {
    for i, column in @columns {
      cell = Int(cells[i][line])
      (start, size) = (column.starts[cell], column.size_of(cell))
      for done in 0..size by burst {
        out[at + done..at + done + burst].copy_from(column.text[start + done..start + done + burst])
      }

      at += size
    }

    out[at..at + burst].fill(' ')
    put_figures(edit out[at..at + figures_size], @widths, group.totals)
    out[at + figures_size] = '\n'
    at += figures_size + 1
  }

  text
}

// Whether `text` was written over the end of a cell, and the rest was left alone.
spec fn ends_in(cell: [u8], before: [u8], text: [u8]) -> Bool {
  text.size <= before.size and cell == before[..before.size - text.size] + text
}

// Writes over spaces.
inline fn put_figures(edit out: [u8], widths: [Int; 3], figures: Totals) {
  spec second = widths[0]
  spec third = widths[0] + widths[1]

  claim ends_in(out[..second], (old out)[..second], signed_decimal(figures.installs))
  claim ends_in(
    out[second..third],
    (old out)[second..third],
    fixed_point_text(figures.spend.units, 2),
  )
  claim ends_in(out[third..], (old out)[third..], figures.spelled_cost())

  (installs, cents) = (figures.installs, figures.spend.units)
  (spend_at, cost_at) = (widths[0], widths[0] + widths[1])
  if 1 <= installs < 1 << 50 and 0 <= cents < 1 << 50 {
    put_number(edit out[..spend_at], u64(installs))
    put_decimal(edit out[spend_at..cost_at], u64(cents), 2)
    put_decimal(edit out[cost_at..], small_cost(cents, installs), 4)
  } else {
    texts = report.figures(figures)
    put_text(edit out[..spend_at], texts[0])
    put_text(edit out[spend_at..cost_at], texts[1])
    put_text(edit out[cost_at..], texts[2])
  }
}

inline fn small_cost(cents: Int, installs: Int) -> u64 {
  require 1 <= installs < 1 << 50, 0 <= cents < 1 << 50

  claim result == shown_cost(cents, installs)

  u64((200 * cents + installs) / (2 * installs))
}

fn put_text(edit out: [u8], text: [u8]) {
  claim ends_in(out, old out, text)

  out[out.size - text.size..].copy_from(text)
}

inline fn put_decimal(edit out: [u8], units: u64, places: Int) {
  require places == 2 or places == 4

  claim ends_in(out, old out, fixed_point_text(units, places))

  var rest = units
  for place in 0..places {
    invariant rest == without_digits(units, place)
    invariant ends_in(out, old out, last_digits(units, place))

    out[out.size - place - 1] = '0' + u8(rest % 10)
    rest /= 10
  }

  proof splits_at_the_point(units, places)
  out[out.size - places - 1] = '.'
  put_number(edit out[..out.size - places - 1], rest)
}

inline fn put_number(edit out: [u8], number: u64) {
  claim ends_in(out, old out, decimal(number))

  var rest = number, at = out.size
  loop {
    invariant decimal(number) == decimal(rest) + out[at..]

    at -= 1
    out[at] = '0' + u8(rest % 10)
    rest /= 10
    if rest == 0 { return }
  }
}

spec fn without_digits(number: u64, count: Int) -> Int {
  claim result >= 0

  if count <= 0 { number } else { without_digits(number, count - 1) / 10 }
}

spec fn last_digits(number: u64, count: Int) -> [u8] {
  claim result.size == max(count, 0)

  if count <= 0 { return [] }
  [u8('0' + without_digits(number, count - 1) % 10)] + last_digits(number, count - 1)
}

proof fn splits_at_the_point(units: u64, places: Int) {
  require places == 2 or places == 4

  claim without_digits(units, places) == units / pow10(places) by {
    unfold without_digits(units, places) 5
  }

  claim last_digits(units, places) == zero_padded(units % pow10(places), places)
}
