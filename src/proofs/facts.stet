// Why gathering rows keeps the totals of each label.
part of facts

spec fn padded(sums: [Int], size: Int) -> [Int] {
  range_list(0, size).map(at => sums.get(at) else 0)
}

// The sums once the first `count` rows have been added at their places.
spec fn with_rows(sums: [Int], places: [u32], rows: [Int], count: Int) -> [Int] {
  require count <= places.size, count <= rows.size

  claim result.size == sums.size

  if count <= 0 { return sums }
  (before, at) = (with_rows(sums, places, rows, count - 1), places[count - 1])
  if at < sums.size { before.with_item_at(at, before[at] + rows[count - 1]) } else { before }
}

proof fn totals_are_kept(label: u64, before: [u64], sums: [Int], labels: [u64], count: Int) {
  require before.is_prefix_of(labels), sums.size == before.size, 0 <= count <= labels.size

  claim total_for(label, labels, padded(sums, labels.size), count)
    == total_for(label, before, sums, min(count, before.size))

  if count > 0 { totals_are_kept(label, before, sums, labels, count - 1) }
}

proof fn one_total_grows(label: u64, labels: [u64], sums: [Int], at: Int, amount: Int, count: Int) {
  require 0 <= at < sums.size, sums.size == labels.size, count <= sums.size

  claim total_for(label, labels, sums.with_item_at(at, sums[at] + amount), count)
    == total_for(label, labels, sums, count)
      + if at < count and labels[at] == label { amount } else { 0 }

  if count > 0 { one_total_grows(label, labels, sums, at, amount, count - 1) }
}

proof fn totals_grow(
  label: u64,
  labels: [u64],
  sums: [Int],
  places: [u32],
  row_labels: [u64],
  rows: [Int],
  count: Int,
) {
  require sums.size == labels.size,
    places.size == rows.size,
    row_labels.size == rows.size,
    count <= rows.size
  require every row, at in places { labels.get(at) == row_labels[row] }

  claim total_for(label, labels, with_rows(sums, places, rows, count), labels.size)
    == total_for(label, labels, sums, labels.size) + total_for(label, row_labels, rows, count)

  if count <= 0 { return }
  totals_grow(label, labels, sums, places, row_labels, rows, count - 1)
  before = with_rows(sums, places, rows, count - 1)
  one_total_grows(label, labels, before, places[count - 1], rows[count - 1], labels.size)
}
