// The plain way to read the CSV: all of it at once, a row at a time, through the csv library.
import csv
import ./rows { BadRows, Category }
import ./totals { Money, Totals }

// A row's key in each category, and its totals.
pub data Fact { keys: List<u32>, totals: Totals }

// The facts are in order of their keys, with one for each combination.
pub data Rows { count: Size, categories: List<Category>, facts: List<Fact> }

pub fn read(input: [u8], names: [Text]) -> Rows fails BadRows {
  text = input.utf8() else {
    offset = input.find_invalid_utf8() else never
    fail :not_utf8(1 + input[..offset].count(byte => byte == '\n'))
  }

  var lines = List<(List<Text>, Totals)>(), reader = csv.reader(text, ',')
  _ = reader.next() catch e { fail :not_csv(e) }
  header = copy reader.row
  columns = names.map(name => position_in(header, reader.line, name))
  installs = position_in(header, reader.line, "installs")
  spend = position_in(header, reader.line, "spend")
  while reader.next() catch e { fail :not_csv(e) } {
    (row, line) = (reader.row[..], reader.line)
    if row.size != header.size {
      fail :not_csv(csv.ParseError { line, kind: :wrong_cell_count })
    }

    figures = Totals {
      installs: totals.parse_installs(row[installs]) else fail :bad_installs(line, row[installs]),
      spend: totals.parse_money(row[spend]) else fail :bad_spend(line, row[spend]),
    }

    lines.push((columns.map(column => row[column]), figures))
  }

  installs_sum = lines.sum(line => i128(line.1.installs))
  charges = lines.sum(line => i128(max(line.1.spend.units, 0)))
  credits = lines.sum(line => i128(min(line.1.spend.units, 0)))
  if max(installs_sum, charges) > Int.max_value() or credits < Int.min_value() {
    fail :sums_too_large
  }

  categories = List.filled_by(names.size, i => Category {
    name: names[i],
    values: Set.of(lines.map(line => line.0[i])).keys().sorted(),
  })

  var sums = Map<List<u32>, Totals>()
  for (values, figures) in lines {
    keys = List.filled_by(
      names.size,
      i => u32(categories[i].values.partition_point(value => value < values[i])),
    )

    sums[keys] = (sums.get(keys) else Totals {}).plus(figures) else never
  }

  facts = sums.map((keys, sum) => Fact { keys, totals: sum }).sorted_by(fact => fact.keys)
  Rows { count: lines.size, categories, facts }
}

fn position_in(header: [Text], line: Size, name: Str) -> Int fails BadRows {
  first = header.find_where(column => column == name) else fail :missing_column(name)
  if header[first + 1..].any(column => column == name) {
    fail :not_csv(csv.ParseError { line, kind: :duplicate_column })
  }

  first
}

// Puts what rows.stet has read in the same form.
pub fn unpacked(source: rows.Rows) -> Rows {
  (installs, cents) = source.facts.form.figures(source.facts.words(), 0, source.facts.size())
  facts = List.filled_by(source.facts.size(), at => Fact {
    keys: source.layout.fields.map(
      field => field.key_in(source.facts.labels[field.word].items()[at])
    ),
    totals: Totals { installs: installs[at], spend: Money.units(cents[at]) },
  })

  Rows { count: source.count, categories: source.categories, facts }
}

// Reads text that's in memory with rows.stet.
pub fn read_fast(
  text: [u8],
  names: [Text],
  sizes: rows.Sizes = rows.Sizes { piece: 1 << 20 },
) -> rows.Rows {
  rows.read(:bytes(text), names, sizes)
}
