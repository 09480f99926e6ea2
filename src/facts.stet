// Adds up the rows that have the same label, and sorts them, on all cores.
//
// A fact is a label (labels.stet) with the totals (amounts.stet) of some rows that have it. The
// caller must have checked that any choice of the rows can be added up.
part proofs/facts

import parallel
import ./amounts { Amounts, Form }
import ./labels { Labels }
import ./ordering
import ./shelf { Shelf }

// Facts that one core works on.
pub data Run { labels: Labels, amounts: Amounts }

pub fn Run.new(label_words: Size, amount_words: Size) -> Run {
  Run {
    labels: List.filled(label_words, List<u64>()),
    amounts: List.filled(amount_words, List<Int>()),
  }
}

pub fn Run.size(self) -> Size { @amounts[0].size }

// Returns the facts in order of label, with one for each label.
pub simd fn Run.sorted(self) -> Run {
  order = ordering.positions(@labels[0], @labels.size == 1, (a, b) => {
    word = @labels.first_where(word => word[a] != word[b]) else return false
    word[a] < word[b]
  })

  if order.is_empty() { return self }
  var labels = @labels.map(word => order.map(at => word[at]))
  var is_first = List.filled(order.size, u8(0))
  for word in labels {
    (before, these) = (word[..order.size - 1], word[1..order.size])
    for i, edit flag in is_first[1..order.size] { flag |= u8(these[i] != before[i]) }
  }

  count = 1 + is_first.count(flag => flag != 0)
  if count == order.size {
    return Run { labels, amounts: @amounts.map(word => order.map(at => word[at])) }
  }

  amounts = @amounts.map(word => {
    var sums = List.filled(count, 0), last = 0
    for i, at in order {
      last += is_first[i]
      sums[last] += word[at]
    }

    sums
  })

  for edit word in labels {
    var last = 0
    for i, flag in is_first[..word.size] {
      last += flag
      word[last] = word[i]
    }

    word.truncate(count)
  }

  Run { labels, amounts }
}

// Adds a fact to an earlier one with the same label, if it finds one among the latest. Most repeats
// are near each other, so this leaves far fewer facts to keep and to sort.
pub type Gatherer {
  run: Run,  // Its amounts have two words.
  // By hash, hints at two facts, with the newer one below. A hint is some more bits of the hash,
  // above the fact's position.
  recent: List<u64>,
  hashes: List<u32> = [],
}
  claim if @run.labels.size == 1 { are_hints(@recent, @run.labels[0].size) }

const recent_bits = 17
const position_bits = 22
const position_mask = (u32(1) << position_bits) - 1

// Whether no hint points past the place of the next fact.
spec fn are_hints(recent: [u64], size: Int) -> Bool {
  every pair in recent { is_pair(pair, size) }
}

spec fn is_pair(pair: u64, size: Int) -> Bool {
  u32.wrap(pair) & position_mask <= size and u32.wrap(pair >> 32) & position_mask <= size
}

// One word of the sum of the facts that have a label, if labels are one word.
spec fn Run.total(self, label: u64, word: Int) -> Int {
  labels = @labels.get(0) else []
  total_for(label, labels, @amounts.get(word) else [], labels.size)
}

spec fn total_for(label: u64, labels: [u64], amounts: [Int], count: Int) -> Int {
  if count <= 0 { return 0 }
  own = if labels.get(count - 1) == label { amounts.get(count - 1) else 0 } else { 0 }
  total_for(label, labels, amounts, count - 1) + own
}

pub fn Gatherer.new(word_count: Size) -> Gatherer {
  Gatherer { run: Run.new(word_count, 2), recent: List.filled(1 << recent_bits, u64(0)) }
}

pub fn Gatherer.add(edit self, rows: Run) {
  if @run.labels.size == 1 and @run.labels[0].size + rows.labels[0].size <= position_mask {
    @gather(rows)
    return
  }

  for i, edit word in @run.labels { word.extend(rows.labels[i]) }
  for i, edit word in @run.amounts { word.extend(rows.amounts[i]) }
}

fn Gatherer.gather(edit self, rows: Run) {
  require @run.labels.size == 1 and @run.labels[0].size + rows.labels[0].size <= position_mask

  // Whatever the hashes and the hints are, each label's totals grow by just those of its rows.
  claim every label: u64 {
    every word in 0..2 {
      @run.total(label, word) == (old @run).total(label, word) + rows.total(label, word)
    }
  }

  (count, size) = (rows.labels[0].size, @run.labels[0].size)
  @hashes.grow_to(count + lookahead, 0)
  hash_all(rows.labels[0], edit @hashes[..count])
  edit labels = @run.labels[0]
  spec before = labels
  labels.grow_by(count, 0)
  new_size = find_places(rows.labels[0], edit @hashes, edit @recent, edit labels, u32(size))
  labels.truncate(new_size)
  places = @hashes[..count]
  add_at(places, rows.amounts[0], size, new_size, edit @run.amounts[0])
  add_at(places, rows.amounts[1], size, new_size, edit @run.amounts[1])
  prove every label: u64 {
    every word in 0..2 {
      @run.total(label, word) == (old @run).total(label, word) + rows.total(label, word)
    }
  } by {
    totals_are_kept(label, before, (old @run).amounts[word], @run.labels[0], new_size)
    totals_grow(
      label,
      @run.labels[0],
      padded((old @run).amounts[word], new_size),
      places,
      rows.labels[0],
      rows.amounts[word],
      count,
    )
  }
}

simd fn hash_all(labels: [u64], edit hashes: [u32]) {
  require hashes.size == labels.size

  for row, label in labels {
    hashes[row] = u32(((label ^ (label >> 32)) *% 0x9e37_79b9_7f4a_7c15) >> 32)
  }
}

pub fn Gatherer.finish(take self) -> Run { take @run }

// How many rows ahead a slot is fetched.
const lookahead = 16

// Replaces each row's hash by the position of its fact, and returns how many facts there then are.
// No branch here depends on whether a label is new.
simd fn find_places(
  row_labels: [u64],
  edit hashes: [u32],
  edit recent: [u64],
  edit labels: [u64],
  old_size: u32,
) -> u32 {
  require hashes.size >= row_labels.size + lookahead, recent.size == 1 << recent_bits
  proved require are_hints(recent, old_size)
    and old_size + row_labels.size <= min(Int(position_mask), labels.size)

  claim old_size <= result <= labels.size and labels[..old_size] == (old labels)[..old_size]
  claim every row, label in row_labels { hashes[row] < result and labels[hashes[row]] == label }
  claim are_hints(recent, result)

  var size = old_size
  for row, label in row_labels {
    invariant old_size <= size <= old_size + row and are_hints(recent, size)

    // A hint is only followed if the label there is the row's own.
    invariant every done in 0..row {
      hashes[done] < size and labels[hashes[done]] == row_labels[done]
    }

    recent.prefetch(hashes[row + lookahead] % (1 << recent_bits))
    hash = hashes[row]
    pair = recent[hash % (1 << recent_bits)]
    is_older = u32(pair >> 32) ^ hash <= position_mask
    ordered = pair.rotate_left(32 * Int(is_older))
    prove is_pair(ordered, size)
    is_hinted = u32.wrap(ordered) ^ hash <= position_mask
    hinted = if is_hinted { u32.wrap(ordered) & position_mask } else { size }
    labels[size] = label
    at = if labels[hinted] == label { hinted } else { size }
    other = if is_hinted { ordered >> 32 } else { ordered }
    recent[hash % (1 << recent_bits)] = pair_of(other, hash, at)
    hashes[row] = at
    size += u32(at == size)
  }

  size
}

// The older hint is the lower half of `older`.
inline fn pair_of(older: u64, hash: u32, at: u32) -> u64 {
  claim u32.wrap(result) & position_mask == at & position_mask
  claim u32.wrap(result >> 32) == u32.wrap(older)

  (older <<% 32) | (hash & ~position_mask) | at
}

// Makes room for `size` facts, and adds each row to the one at its place.
fn add_at(places: [u32], rows: [Int], old_size: Size, size: Size, edit sums: List<Int>) {
  require places.size == rows.size, sums.size == old_size, old_size <= size

  claim sums == with_rows(padded(old sums, size), places, rows, rows.size)

  sums.grow_to(size, 0)
  edit room = sums[..]
  for row, at in places { room[at] += rows[row] }
}

// Facts in order of label, with one for each label.
pub data Facts { labels: List<Shelf<u64>>, form: Form, amounts: List<Shelf<Int>> }

pub fn Facts.new(word_count: Size, form: Form, guess: Size) -> Facts {
  Facts {
    labels: List.filled_by(word_count, _ => Shelf.new(u64(0), guess)),
    form,
    amounts: List.filled_by(form.word_count(), _ => Shelf.new(0, guess)),
  }
}

pub fn Facts.size(self) -> Size { @labels[0].size }
pub fn Facts.words(self) -> List<[Int]> { @amounts.map(word => word.items()) }

// A guess at how many cells a level of the cube has, if it has this many facts.
pub fn room_for(count: Size) -> Size { count + min(6 * count, 1 << 25) }

// Deals each run's facts out to ranges of labels, and then sorts each range in the cache.
pub fn merge(
  take runs: List<Run>,
  word_count: Size,
  form: Form,
  range_size: Size = 16_384,
) -> Facts {
  ranges = Ranges.of(runs, range_size)
  var dealt = List<Dealt>()
  for run in take runs { dealt.push(Dealt { run }) }
  dealt.parallel_each((_, edit own) => own.deal(ranges))

  var facts = Facts.new(word_count, form, room_for(dealt.sum(own => own.run.size())))
  for first in 0..ranges.count by 32 {
    merged = parallel.filled_by(
      min(32, ranges.count - first),
      k => facts_in(first + k, dealt, Run.new(word_count, form.word_count())).sorted(),
    )
    for i, edit word in facts.labels { word.add_all(merged.map(run => run.labels[i][..])) }
    for i, edit word in facts.amounts { word.add_all(merged.map(run => run.amounts[i][..])) }
  }

  facts
}

// A label's range goes by its prefix: the first 16 bits in which the labels differ.
data Ranges { count: Size, shift: Int, by_prefix: List<u16> } where 0 <= shift <= 48

inline fn Ranges.prefix(self, label: u64) -> u16 { u16.wrap(label >> @shift) }

// Chooses ranges that have about `size` facts each, from a sample.
fn Ranges.of(runs: [Run], size: Size) -> Ranges {
  if runs.sum(run => run.size()) <= size { return Ranges { count: 1, shift: 0, by_prefix: [] } }

  used = parallel.map(runs, run => bits_used(run.labels[0]))
  var any_label = u64(0), every_label = u64.max_value()
  for (some_have, all_have) in used {
    (any_label, every_label) = (any_label | some_have, every_label & all_have)
  }

  var ranges = Ranges {
    count: 1,
    shift: max((any_label ^ every_label).bit_width() - 16, 0),
    by_prefix: [],
  }

  step = max(size / 64, 1)
  var counts = List.filled(1 << 16, 0)
  for run in runs {
    for i in 0..run.size() by step { counts[ranges.prefix(run.labels[0][i])] += step }
  }

  var filled = 0
  for count in counts {
    if filled > 0 and filled + count > size + size / 2 {
      ranges.count += 1
      filled = 0
    }

    ranges.by_prefix.push(u16(ranges.count - 1))
    filled += count
  }

  ranges
}

// Returns the bits that any word has, and those that every word has.
simd fn bits_used(words: [u64]) -> (u64, u64) {
  var some_have = u64(0), all_have = u64.max_value()
  for word in words { (some_have, all_have) = (some_have | word, all_have & word) }
  (some_have, all_have)
}

// Range n has the run's facts `starts[n]..starts[n + 1]`.
data Dealt { run: Run, starts: List<u32> = [] }

fn Dealt.deal(edit self, ranges: Ranges) {
  if ranges.count == 1 {
    @starts = [0, u32(@run.size())]
    return
  }

  by_prefix = ranges.by_prefix[..1 << 16]
  var places = @run.labels[0].map(label => u32(by_prefix[ranges.prefix(label)]))
  var next = List.filled(ranges.count + 1, u32(0)), total = u32(0)
  for range in places { next[range] += 1 }
  for edit start in next { total += replace(edit start, total) }
  @starts = copy next
  for edit place in places {
    edit start = next[place]
    place = start
    start += 1
  }

  for edit word in @run.labels { word = moved(word, places, 0) }
  for edit word in @run.amounts { word = moved(word, places, 0) }
}

fn moved<T: Plain>(items: [T], places: [u32], zero: T) -> List<T> {
  require items.size == places.size

  var out = List.filled(items.size, zero)
  for i, place in places { out[place] = items[i] }
  out
}

fn facts_in(range: Int, dealt: [Dealt], take found: Run) -> Run {
  size = dealt.sum(own => Int(own.starts[range + 1] - own.starts[range]))
  for edit word in found.labels { word.reserve(size) }
  for edit word in found.amounts { word.reserve(size) }
  for own in dealt {
    (start, end) = (own.starts[range], own.starts[range + 1])
    for i, edit word in found.labels { word.extend(own.run.labels[i][start..end]) }
    for i, edit word in found.amounts { word.extend(own.run.amounts[i][start..end]) }
  }

  found
}
