// A slow and obvious version of the spec, which scans the rows for every answer.
import random

pub const category_names: List<Text> = ["country", "campaign", "device", "week"]

// With so few values, groups often cover the same rows.
pub type Value = Int where 0 <= it <= 2
pub type Few = Int where 0 <= it <= 6
pub data Row { values: [Value; 4], installs: Few, cents: i8 }

pub fn value_name(value: Int) -> Text { "v{value}" }

pub fn money_text(cents: Int) -> Text {
  sign = if cents < 0 { "-" } else { "" }
  "{sign}{cents.abs() / 100}.{(cents.abs() % 100).zero_pad(2)}"
}

pub fn csv_of(rows: [Row]) -> Text {
  var text = "country,campaign,device,week,installs,spend\n"
  for row in rows {
    for value in row.values { text.add("{value_name(value)},") }
    text.add("{row.installs},{money_text(row.cents)}\n")
  }

  text
}

// Every way to give each of `size` categories a value, or none for ALL.
pub fn all_groups(size: Int) -> List<List<Int?>> {
  if size == 0 { return [[]] }
  choices: List<Int?> = [none, 0, 1, 2]
  all_groups(size - 1).flat_map(group => choices.map(choice => group + [choice]))
}

pub fn is_in(row: Row, group: [Int?]) -> Bool {
  for category, choice in group {
    if choice is some(value) and row.values[category] != value { return false }
  }

  true
}

// Returns the installs and the cents.
pub fn subtotal(rows: [Row], group: [Int?]) -> (Int, Int) {
  inside = rows.filter(row => is_in(row, group))
  (inside.sum(row => Int(row.installs)), inside.sum(row => Int(row.cents)))
}

// One category's filters.
pub data Filters { plain: List<Text>, exceptions: List<Text>, from: Text?, to: Text?, last: Int? }

// Most keep something. They may repeat a value, or name one that's before, among or after the
// rows'.
pub fn random_filters(edit rng: random.Rng) -> Filters {
  names: List<Text> = ["v", "v0", "v1", "v1x", "v2", "w"]
  ends = [names[rng.below(4)], names[2 + rng.below(4)]].sorted()
  Filters {
    plain: List.filled_by(
      if rng.below(4) == 0 { 1 + rng.below(6) } else { 0 },
      _ => names[rng.below(6)],
    ),
    exceptions: List.filled_by(max(rng.below(6) - 3, 0), _ => names[rng.below(6)]),
    from: if rng.below(5) == 0 { ends[0] } else { none },
    to: if rng.below(5) == 0 { ends[1] } else { none },
    last: if rng.below(5) == 0 { 1 + rng.below(4) } else { none },
  }
}

pub fn Filters.arguments(self, category: Str) -> List<Text> {
  var typed =
    @plain.map(value => "{category}={value}") + @exceptions.map(value => "{category}:not={value}")
  if @from is some(value) { typed.push("{category}:from={value}") }
  if @to is some(value) { typed.push("{category}:to={value}") }
  if @last is some(count) { typed.push("{category}:last={count}") }
  typed
}

// `values` are all that the rows have in this category.
fn Filters.kept(self, values: Set<Text>) -> List<Text> {
  passing = values.keys().sorted().filter(value => {
    (@plain.is_empty() or @plain.has(value))
      and not @exceptions.has(value)
      and value >= (@from else value)
      and value <= (@to else value)
  })

  passing.last_items(@last else passing.size).list()
}

// There are filters for each category.
pub fn kept_rows(rows: [Row], filters: [Filters]) -> List<Row> {
  var kept = copy rows
  for category, own in filters {
    values = own.kept(Set.of(rows.map(row => value_name(row.values[category]))))
    kept.retain(row => values.has(value_name(row.values[category])))
  }

  kept
}

// A drill-down's line for one group.
pub data Line { values: List<Int>, installs: Int, cents: Int }

// Groups the rows inside `filter` by the listed categories.
pub fn groups_of(rows: [Row], filter: [Int?], listed: [Int]) -> List<Line> {
  var lines = List<Line>()
  inside = rows.filter(row => is_in(row, filter))
  for values, members in inside.group_by(row => listed.map(category => Int(row.values[category]))) {
    (installs, cents) = subtotal(members, [])
    lines.push(Line { values, installs, cents })
  }

  lines
}

// Compares a / b with c / d as Euclid would, so that it shares nothing with multiplying across.
fn is_less(a: Int, b: Int, c: Int, d: Int) -> Bool {
  if a.floor_div(b) != c.floor_div(d) { return a.floor_div(b) < c.floor_div(d) }
  if a.floor_mod(b) == 0 or c.floor_mod(d) == 0 { return c.floor_mod(d) > 0 }
  is_less(d, c.floor_mod(d), b, a.floor_mod(b))
}

pub fn ranked(groups: [Line], minimum: Int) -> List<Line> {
  large = groups.filter(line => line.installs >= minimum)
  large.sorted_by(line => {
    costlier = large.count(other => is_less(line.cents, line.installs, other.cents, other.installs))
    (costlier, -line.installs, line.values)
  })
}
