// Adds up the rows that have the same label, and sorts them, on all cores.
//
// A fact is a label (labels.stet) with the totals of some rows that have it. The caller must have
// checked that any choice of the rows can be added up.
import hint
import parallel
import ./ordering
import ./shelf { Shelf }
import ./totals { Money, Totals }

pub inline fn add(edit sum: Totals, more: Totals) {
  sum = sum.plus(more) else panic("any choice of rows can be added up")
}

// Returns the sum if `flag` is 1, and zero if it's 0, without a branch.
pub inline fn kept_if(flag: Int, sum: Totals) -> Totals {
  Totals { installs: sum.installs & -flag, spend: Money.units(sum.spend.units & -flag) }
}

// Facts that one core works on. `labels` has a list for each word.
pub data Run { labels: List<List<u64>>, totals: List<Totals> = [] }

pub fn Run.new(word_count: Size) -> Run { Run { labels: List.filled(word_count, List<u64>()) } }

// Returns the facts in order of label, with one for each label.
pub fn Run.sorted(self) -> Run {
  order = ordering.positions(@labels[0], (a, b) => {
    word = @labels.first_where(word => word[a] != word[b]) else return false
    word[a] < word[b]
  })

  var labels = @labels.map(word => order.map(at => word[Int(at)]))
  var is_first = List.filled(order.size, false)
  for word in labels {
    for i in 1..word.size { is_first[i] |= word[i] != word[i - 1] }
  }

  var totals = List.filled(order.size, Totals {}), last = 0
  for i, at in order {
    last += Int(is_first[i])
    add(edit totals[last], @totals[Int(at)])
  }

  totals.truncate(last + 1)
  for edit word in labels {
    last = 0
    for i in 0..word.size {
      last += Int(is_first[i])
      word[last] = word[i]
    }

    word.truncate(last + 1)
  }

  Run { labels, totals }
}

// Adds a fact to an earlier one with the same label, if it finds one among the latest. Most repeats
// are near each other, so this leaves far fewer facts to keep and to sort.
pub type Gatherer {
  run: Run,
  // By hash, hints at two facts, with the newer one below. A hint is some more bits of the hash,
  // above the fact's position.
  recent: List<u64>,
  hashes: List<u32> = [],
}

const recent_bits = 17
const position_bits = 22
const position_mask = (u32(1) << position_bits) - 1

pub fn Gatherer.new(word_count: Size) -> Gatherer {
  Gatherer { run: Run.new(word_count), recent: List.filled(1 << recent_bits, u64(0)) }
}

pub simd fn Gatherer.add(edit self, rows: Run) {
  size = @run.totals.size
  if rows.labels.size > 1 or size + rows.totals.size > position_mask {
    for i, edit word in @run.labels { word.extend(rows.labels[i]) }
    @run.totals.extend(rows.totals)
    return
  }

  @hashes.grow_to(rows.totals.size + lookahead, 0)
  edit hashes = @hashes[..rows.labels[0].size]
  for row, label in rows.labels[0] {
    hashes[row] = u32(((label ^ (label >> 32)) *% 0x9e37_79b9_7f4a_7c15) >> 32)
  }

  edit labels = @run.labels[0]
  labels.grow_by(rows.totals.size, 0)
  @run.totals.grow_to(labels.size, Totals {})
  new_size = find_places(rows.labels[0], edit @hashes, edit @recent, edit labels, u32(size))
  labels.truncate(new_size)
  @run.totals.truncate(new_size)
  add_at(@hashes[..rows.totals.size], rows.totals, edit @run.totals)
}

pub fn Gatherer.finish(take self) -> Run { take @run }

// How many rows ahead a slot is fetched.
const lookahead = 16

// Replaces each row's hash by the position of its fact, and returns how many facts there then are.
// No branch here depends on whether a label is new.
simd fn find_places(
  row_labels: [u64],
  edit hashes: [u32],
  edit recent: [u64],
  edit labels: [u64],
  old_size: u32,
) -> u32 {
  require hashes.size >= row_labels.size + lookahead, recent.size == 1 << recent_bits

  hint.no_inline()
  var size = old_size
  for row, label in row_labels {
    recent.prefetch(hashes[row + lookahead] % (1 << recent_bits))
    hash = hashes[row]
    pair = recent[hash % (1 << recent_bits)]
    is_older = u32(pair >> 32) ^ hash <= position_mask
    ordered = pair.rotate_left(32 * Int(is_older))
    is_hinted = u32.wrap(ordered) ^ hash <= position_mask
    hinted = if is_hinted { u32.wrap(ordered) & position_mask } else { size }
    labels[size] = label
    at = if labels[hinted] == label { hinted } else { size }
    other = if is_hinted { ordered >> 32 } else { ordered }
    recent[hash % (1 << recent_bits)] = (other <<% 32) | (hash & ~position_mask) | at
    hashes[row] = at
    size += u32(at == size)
  }

  size
}

fn add_at(places: [u32], rows: [Totals], edit sums: [Totals]) {
  require places.size == rows.size

  hint.no_inline()
  for row, at in places { add(edit sums[at], rows[row]) }
}

// Facts in order of label, with one for each label.
pub data Facts { labels: List<Shelf<u64>>, totals: Shelf<Totals> }

pub fn Facts.new(word_count: Size, guess: Size) -> Facts {
  Facts {
    labels: List.filled_by(word_count, _ => Shelf.new(u64(0), guess)),
    totals: Shelf.new(Totals {}, guess),
  }
}

// A guess at how many cells a level of the cube has, if it has this many facts.
pub fn room_for(count: Size) -> Size { count + min(6 * count, 1 << 25) }

// Merges sorted runs, a range of labels at a time.
pub fn merge(runs: [Run], word_count: Size, range_size: Size = 16_384) -> Facts {
  var facts = Facts.new(word_count, room_for(runs.sum(run => run.totals.size)))
  for batch in ranges_of(runs, range_size).chunks(32) {
    merged = parallel.map(batch, range => range.facts_in(runs, word_count).sorted())
    for i, edit word in facts.labels { word.add_all(merged.map(run => run.labels[i][..])) }
    facts.totals.add_all(merged.map(run => run.totals[..]))
  }

  facts
}

// The labels whose first word is in `least..=most`.
data Range { least: u64, most: u64 }

// Chooses ranges that have about `size` facts each, from a sample.
fn ranges_of(runs: [Run], size: Size) -> List<Range> {
  samples_per_range = 32

  step = max(size / samples_per_range, 1)
  var sample = List<u64>()
  for run in runs {
    for i in 0..run.totals.size / step { sample.push(run.labels[0][i * step]) }
  }

  sample.sort()
  var ranges = List<Range>(), least = u64(0)
  for i in 1..=(sample.size - 1) * step / size {
    next = sample[i * size / step]
    if next > least { ranges.push(Range { least, most: next - 1 }) }
    least = next
  }

  ranges + [Range { least, most: u64.max_value() }]
}

fn Range.facts_in(self, runs: [Run], word_count: Size) -> Run {
  var found = Run.new(word_count)
  for run in runs {
    start = run.labels[0].partition_point(word => word < @least)
    end = run.labels[0].partition_point(word => word <= @most)
    for i, edit word in found.labels { word.extend(run.labels[i][start..end]) }
    found.totals.extend(run.totals[start..end])
  }

  found
}
