// A slow and obvious version of the spec, which scans the rows for every answer.
import random

pub const category_names: List<Text> = ["country", "campaign", "device", "week"]

// With so few values, groups often cover the same rows.
pub type Value = Int where 0 <= it <= 2
pub type Few = Int where 0 <= it <= 6
pub data Row { values: [Value; 4], installs: Few, cents: i8 }

pub fn value_name(value: Int) -> Text { "v{value}" }

// With so few cents, costs often tie.
pub fn random_rows(edit rng: random.Rng) -> List<Row> {
  List.filled_by(rng.below(60), _ => Row {
    values: [rng.below(3), rng.below(3), rng.below(3), rng.below(3)],
    installs: rng.below(7),
    cents: i8(rng.below(12) - 2),
  })
}

pub fn money_text(cents: Int) -> Text {
  sign = if cents < 0 { "-" } else { "" }
  "{sign}{cents.abs() / 100}.{(cents.abs() % 100).zero_pad(2)}"
}

pub fn csv_of(rows: [Row]) -> Text { csv_with(rows, (_, value) => Text(value)) }

// `cell_of` takes a category's position and a value, and returns what to write for it.
pub fn csv_with(rows: [Row], cell_of: fn(Int, Str) -> Text) -> Text {
  var text = "country,campaign,device,week,installs,spend\n"
  for row in rows {
    for category, value in row.values { text.add("{cell_of(category, value_name(value))},") }
    text.add("{row.installs},{money_text(row.cents)}\n")
  }

  text
}

// Every way to give each of `size` categories a value, or none for ALL.
pub fn all_groups(size: Int) -> List<List<Int?>> {
  if size == 0 { return [[]] }
  choices: List<Int?> = [none, 0, 1, 2]
  all_groups(size - 1).flat_map(group => choices.map(choice => group + [choice]))
}

pub fn is_in(row: Row, group: [Int?]) -> Bool {
  for category, choice in group {
    if choice is some(value) and row.values[category] != value { return false }
  }

  true
}

// Returns the installs and the cents.
pub fn subtotal(rows: [Row], group: [Int?]) -> (Int, Int) {
  inside = rows.filter(row => is_in(row, group))
  (inside.sum(row => Int(row.installs)), inside.sum(row => Int(row.cents)))
}

// One category's filters.
pub data Filters { plain: List<Text>, exceptions: List<Text>, from: Text?, to: Text?, last: Int? }

// Most keep something. They may repeat a value, or name one that's before, among or after the
// rows'.
pub fn random_filters(edit rng: random.Rng) -> Filters {
  names: List<Text> = ["v", "v0", "v1", "v1x", "v2", "w"]
  ends = [names[rng.below(4)], names[2 + rng.below(4)]].sorted()
  Filters {
    plain: List.filled_by(
      if rng.below(4) == 0 { 1 + rng.below(6) } else { 0 },
      _ => names[rng.below(6)],
    ),
    exceptions: List.filled_by(max(rng.below(6) - 3, 0), _ => names[rng.below(6)]),
    from: if rng.below(5) == 0 { ends[0] } else { none },
    to: if rng.below(5) == 0 { ends[1] } else { none },
    last: if rng.below(5) == 0 { 1 + rng.below(4) } else { none },
  }
}

pub fn Filters.arguments(self, category: Str) -> List<Text> {
  var typed =
    @plain.map(value => "{category}={value}") + @exceptions.map(value => "{category}:not={value}")
  if @from is some(value) { typed.push("{category}:from={value}") }
  if @to is some(value) { typed.push("{category}:to={value}") }
  if @last is some(count) { typed.push("{category}:last={count}") }
  typed
}

// `values` are all that the rows have in this category.
fn Filters.kept(self, values: Set<Text>) -> List<Text> {
  passing = values.keys().sorted().filter(value => {
    (@plain.is_empty() or @plain.has(value))
      and not @exceptions.has(value)
      and value >= (@from else value)
      and value <= (@to else value)
  })

  passing.last_items(@last else passing.size).list()
}

// There are filters for each category.
pub fn kept_rows(rows: [Row], filters: [Filters]) -> List<Row> {
  var kept = copy rows
  for category, own in filters {
    values = own.kept(Set.of(rows.map(row => value_name(row.values[category]))))
    kept.retain(row => values.has(value_name(row.values[category])))
  }

  kept
}

// A file of regions. Each line is a value and its region.
pub data Regions { category: Int, lines: List<(Text, Text)> }

// A value may be in no row, and a region's name may be before, among or after the rows' values.
pub fn random_regions(edit rng: random.Rng, category: Int) -> Regions {
  var values: List<Text> = ["v", "v0", "v1", "v1x", "v2"]
  var names: List<Text> = ["", "v0", "v0x", "v1", "v1x", "w"]
  rng.shuffle(edit values)
  rng.shuffle(edit names)
  Regions { category, lines: values[..rng.below(6)].map(value => (value, names[rng.below(2)])) }
}

pub fn Regions.text(self) -> Text {
  "{category_names[@category]},region\n{@lines.map(line => "{line.0},{line.1}\n").join("")}"
}

fn Regions.region_of(self, value: Str) -> Text? { @lines.first_where(line => line.0 == value)?.1 }

// The rows, with each region's name written in place of its values.
pub fn Regions.renamed(self, rows: [Row]) -> Text {
  csv_with(rows, (category, value) => {
    if category == @category and @region_of(value) is some(name) { name } else { Text(value) }
  })
}

fn Regions.is_in_a_row(self, value: Str, rows: [Row]) -> Bool {
  rows.any(row => value_name(row.values[@category]) == value)
}

pub fn Regions.absent(self, rows: [Row]) -> List<Text> {
  @lines.map(line => line.0).filter(value => not @is_in_a_row(value, rows))
}

pub fn Regions.ambiguous_name(self, rows: [Row]) -> Text? {
  @lines.first_where(((_, name)) => @is_in_a_row(name, rows) and @region_of(name) is none)?.1
}

// A drill-down's line for one group.
pub data Line { values: List<Int>, installs: Int, cents: Int }

// Groups the rows inside `filter` by the listed categories.
pub fn groups_of(rows: [Row], filter: [Int?], listed: [Int]) -> List<Line> {
  var lines = List<Line>()
  inside = rows.filter(row => is_in(row, filter))
  for values, members in inside.group_by(row => listed.map(category => Int(row.values[category]))) {
    (installs, cents) = subtotal(members, [])
    lines.push(Line { values, installs, cents })
  }

  lines
}

// Compares a / b with c / d as Euclid would, so that it shares nothing with multiplying across.
fn is_less(a: Int, b: Int, c: Int, d: Int) -> Bool {
  if a.floor_div(b) != c.floor_div(d) { return a.floor_div(b) < c.floor_div(d) }
  if a.floor_mod(b) == 0 or c.floor_mod(d) == 0 { return c.floor_mod(d) > 0 }
  is_less(d, c.floor_mod(d), b, a.floor_mod(b))
}

pub fn ranked(groups: [Line], minimum: Int) -> List<Line> {
  large = groups.filter(line => line.installs >= minimum)
  large.sorted_by(line => {
    costlier = large.count(other => is_less(line.cents, line.installs, other.cents, other.installs))
    (costlier, -line.installs, line.values)
  })
}
