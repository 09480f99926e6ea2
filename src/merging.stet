// Makes nodes by merging others, some thousands of cells at a time. builder.stet has the plan.
//
// Most merges are tiny, so a loop for each would mostly be missed branches. Instead, the cells of
// many merges' parts are copied to one list of items and sorted by merge and key. Each run of items
// then becomes a cell, in passes that choose by arithmetic: they write a result at the end of a
// list, and add 1 or 0 to its size.
import masks
import sorted/numbers
import ./bits
import ./blocks { ends_node, fresh }
import ./facts { Facts }
import ./labels { Key, Width }
import ./shelf { Shelf }
import ./stretches { Merges, Node, Place, Stretch }

// The nodes of a level that later ones may be merged from.
pub data Parts {
  starts: Shelf<u32>,  // Node n has the cells `starts[n]..starts[n + 1]`.
  cells: Shelf<u64>,   // The key is above the child.
}

pub inline fn cell_of(key: Key, child: Node) -> u64 { (u64(key) << 32) | child }

// The merges `start..end` of one list, whose parts have about `cost` cells.
pub data Span { list: Int, start: Int, end: Int, cost: Int }

// Cuts a list of merges into spans of about `span_size` items.
pub fn spans_of(
  list: Int,
  merges: Merges,
  parts: Parts,
  place: Place,
  span_size: Size,
) -> List<Span> {
  // An item has room for this many merges' numbers above its key.
  most_merges = 1 << (32 - place.field.width)
  starts = parts.starts.items()
  var spans = List<Span>(), start = 0, cost = 0, first_part = 0
  for i, end in merges.ends {
    sample = Int(merges.parts[(first_part + end) / 2])
    cost += (end - first_part) * Int(starts[sample + 1] - starts[sample])
    first_part = end
    if cost >= span_size or i + 1 - start == most_merges or i + 1 == merges.ends.size {
      spans.push(Span { list, start, end: i + 1, cost })
      (start, cost) = (i + 1, 0)
    }
  }

  spans
}

// `below` has the labels of the parts' children, and on the last level their amounts.
pub fn merge(spans: [Span], lists: [Merges], parts: Parts, below: Facts, place: Place) -> Stretch {
  var stretch = Stretch.new(place.layout, below.form), merger = Merger {}
  expected = spans.sum(span => span.cost)
  stretch.keys.reserve(expected)
  stretch.children.reserve(expected)
  stretch.flags.reserve(expected)
  for edit word in stretch.merges.labels { word.reserve(expected / 2) }
  for span in spans {
    merges = lists[span.list]
    labels = merges.labels.map(word => word[span.start..span.end])
    merger.gather(merges, span, parts, place.field.width)
    merger.sort(place.field.width)
    merger.find_runs()
    merger.find_repeats(labels, below, place)
    merger.add_cells(labels, place, edit stretch)
    merger.add_repeats(below, place, edit stretch)
    if place.is_last {
      for i, word in below.amounts {
        merger.add_amounts(word.items(), edit stretch.fresh_amounts[i], edit stretch.all_amounts[i])
      }
    } else {
      merger.add_parts(edit stretch.merges)
      for i, edit word in stretch.node_labels { word.extend(labels[i]) }
    }
  }

  if not place.is_last { stretch.merges = stretch.merges.without_spare_room() }
  stretch
}

// Scratch space. Each list only grows, and has more than the counts say.
type Merger {
  item_count: Size = 0,
  items: List<u64> = [],  // A merge's number in its span, then a key, and then 32 bits of child.
  ends_run: List<u8> = [],
  run_count: Size = 0,
  // For each run.
  run_ends: List<u32> = [],  // These come after a 0.
  last_items: List<u64> = [],
  flags: List<u8> = [],
  closures: List<List<u64>> = [],  // By word, the flags of the categories in which its rows differ.
  sums: List<Int> = [],
  fresh_runs: List<u32> = [],
  // For each part.
  ranges: List<Range> = [],
  // For sorting.
  merge_count: Size = 0,
  merge_starts: List<u32> = [],
  key_starts: List<u32> = [],
  spare: List<u64> = [],
}

// The flag of a run whose rows an earlier child covers.
const repeated = u8(4)

// How many items or parts ahead a label, an amount or a cell is fetched.
const lookahead = 32

// The items are followed by this many more, so that they can be read ahead and in whole words.
const padding = 65

// Copies the cells of a span's parts to `items`.
simd fn Merger.gather(edit self, merges: Merges, span: Span, parts: Parts, key_width: Width) {
  first = merges.start(span.start)
  nodes = merges.parts[first..merges.start(span.end)]
  (starts, ends) = (parts.starts.items()[..parts.starts.size - 1], parts.starts.items()[1..])
  @ranges.grow_to(nodes.size + lookahead, Range {})
  edit ranges = @ranges[..nodes.size]
  var total = u32(0)
  for i, node in nodes {
    if i + lookahead < nodes.size { starts.prefetch(nodes[i + lookahead]) }
    ranges[i] = Range { start: starts[node], size: ends[node] - starts[node], first_item: total }
    total += ranges[i].size
  }

  @merge_count = span.end - span.start
  @merge_starts.grow_to(@merge_count, 0)
  edit merge_starts = @merge_starts[1..@merge_count]
  for i, end in merges.ends[span.start..span.end - 1] {
    edit range = ranges[end - first]
    (merge_starts[i], range.starts_merge) = (range.first_item, 1)
  }

  @merge_starts[0] = 0
  @item_count = total
  @items.grow_to(Int(total) + padding, 0)
  step = (u64(1) << 32) <<% key_width
  all_ranges = @ranges[..nodes.size + lookahead]
  if total == nodes.size {
    copy_cells<1>(all_ranges, parts.cells.items(), step, edit @items)
  } else if total < 4 * nodes.size {
    copy_cells<4>(all_ranges, parts.cells.items(), step, edit @items)
  } else {
    copy_cells<8>(all_ranges, parts.cells.items(), step, edit @items)
  }
}

// A part's cells, and where they go among the items. `starts_merge` is 0 for a span's first part.
data Range { start: u32 = 0, size: u32 = 0, first_item: u32 = 0, starts_merge: u32 = 0 }

// The first `burst` cells are copied at once, even if some are then overwritten.
simd fn copy_cells<burst>(ranges: [Range], cells: [u64], step: u64, edit items: [u64]) {
  var tag = u64(0)
  for i in 0..ranges.size - lookahead {
    cells.prefetch(ranges[i + lookahead].start)
    cells.prefetch(Int(ranges[i + lookahead].start) + burst - 1)
    (start, size, first) = (Int(ranges[i].start), Int(ranges[i].size), Int(ranges[i].first_item))
    tag +%= step *% ranges[i].starts_merge
    if size <= burst and start + burst <= cells.size {
      from = cells[start..start + burst]
      edit to = items[first..first + burst]
      for k in 0..burst { to[k] = from[k] | tag }
    } else {
      from = cells[start..start + size]
      for k, edit item in items[first..first + size] { item = from[k] | tag }
    }
  }
}

// Sorts each merge's items by key. If there aren't too many possible keys, it deals all the items
// out by key, and then back by merge.
simd fn Merger.sort(edit self, key_width: Width) {
  size = @item_count
  var descents = u64(0)
  (items, next) = (@items[..size - 1], @items[1..size])
  for i, item in items { descents |= u64(item >> 32 > next[i] >> 32) }
  key_count = 1 << key_width
  if descents != 0 and key_count > 4 * size {
    numbers.sort_u64s(edit @items[..size])
  } else if descents != 0 {
    @spare.grow_to(@items.size, 0)
    @key_starts.grow_to(key_count, 0)
    find_starts(@items[..size], edit @key_starts[..key_count])
    deal(@items[..size], 32, key_count - 1, edit @key_starts, edit @spare)
    if @merge_count == 1 {
      swap(edit @items, edit @spare)
    } else {
      deal(@spare[..size], 32 + key_width, u32.max_value(), edit @merge_starts, edit @items)
    }
  }

  @items[size] = ~@items[size - 1]
}

// Finds where each key's items will start. The number of keys is a power of two.
fn find_starts(items: [u64], edit starts: [u32]) {
  require starts.size > 0

  starts.fill(0)
  for item in items { starts[Int(item >> 32) & (starts.size - 1)] += 1 }
  var total = u32(0)
  for edit start in starts { total += replace(edit start, total) }
}

simd fn deal(items: [u64], shift: Int, mask: Int, edit starts: [u32], edit out: [u64]) {
  require 32 <= shift < 64, mask >= 0

  for item in items {
    edit next = starts[Int(item >> shift) & mask]
    out[next] = item
    next += 1
  }
}

simd fn Merger.find_runs(edit self) {
  size = @item_count
  @ends_run.grow_to(size, 0)
  @run_ends.grow_to(size + 1, 0)
  @last_items.grow_to(size + 1, 0)
  (items, next) = (@items[..size], @items[1..=size])
  edit ends_run = @ends_run[..size]
  for i in 0..size { ends_run[i] = u8((items[i] ^ next[i]) >> 32 != 0) }

  edit run_ends = @run_ends[1..=size]
  edit last_items = @last_items[..size]
  var count = 0
  for first in 0..size by 64 {
    (these, after) = (@items[first..first + 64], @items[first + 1..first + 65])
    ends =
      masks.bitmask_x64(k => (these[k] ^ after[k]) >> 32 != 0) & bits.low(min(size - first, 64))
    for k in bits.ones(ends) {
      (run_ends[count], last_items[count]) = (u32(first + k + 1), these[k])
      count += 1
    }
  }

  @run_count = count
}

inline fn merge_of(item: u64, place: Place) -> Int { Int((item >> 32) >> place.field.width) }

// Sets each run's flags. A run of several items is fresh, unless its rows all have the same value
// in a category that its merge has ALL for. Then the child that has that value covers them already.
simd fn Merger.find_repeats(edit self, labels: [[u64]], below: Facts, place: Place) {
  count = @run_count
  @flags.grow_to(count, 0)
  edit flags = @flags[..count]
  (starts, ends) = (@run_ends[..count], @run_ends[1..=count])
  (last_items, next) = (@last_items[..count], @last_items[1..=count])
  shift = place.field.width
  for r in 0..count {
    is_last = ((last_items[r] ^ next[r]) >> 32) >> shift != 0
    flags[r] = u8(ends[r] -% starts[r] > 1) | (u8(is_last) << 1)
  }

  flags[count - 1] |= ends_node

  // The parts differ in one of those categories, so if that's the only one, nothing is repeated.
  (all_flags, _) = place.layout.masks_of(0)
  if labels.size == 1 and labels[0].all(label => (label & all_flags).is_power_of_two()) { return }

  @closures.grow_to(labels.size, [])
  for i, edit closures in @closures {
    closures.grow_to(count, 0)
    (flag_bits, key_bits) = place.layout.masks_of(i)
    items = @items[..@item_count + lookahead]
    find_differences(
      items,
      @ends_run[..@item_count],
      below.labels[i].items(),
      flag_bits,
      edit closures,
    )
    own = labels[i]
    for r, edit closure in closures[..count] {
      // Adding carries into the flag above each key that has a difference.
      closure = (((closure & key_bits) +% key_bits) | closure) & flag_bits
      is_narrower = u8(closure != own[merge_of(last_items[r], place)] & flag_bits) & flags[r]
      flags[r] ^= is_narrower * (fresh | repeated)
    }
  }
}

// For each run, finds the bits in which the children's labels differ, and the
// flags that any of them has.
fn find_differences(items: [u64], ends_run: [u8], labels: [u64], flag_bits: u64, edit out: [u64]) {
  require items.size == ends_run.size + lookahead

  var run = 0, found = u64(0), previous = u64(0), continues = u64(0)
  for i, is_end in ends_run {
    labels.prefetch(u32.wrap(items[i + lookahead]))
    label = labels[u32.wrap(items[i])]
    found = ((found | (label ^ previous)) & continues) | (label & flag_bits)
    out[run] = found
    run += is_end
    (previous, continues) = (label, u64(is_end) -% 1)
  }
}

simd fn Merger.add_cells(edit self, labels: [[u64]], place: Place, edit stretch: Stretch) {
  (flags, last_items) = (@flags[..@run_count], @last_items[..@run_count])
  stretch.flags.extend(flags)
  key_mask = u32(bits.low(place.field.width))
  for item in last_items { stretch.keys.push(u32(item >> 32) & key_mask) }
  for r, item in last_items {
    stretch.children.push(u32.wrap(item) & (u32(flags[r] & fresh) -% 1))
  }

  @fresh_runs = stretches.positions_with(flags, fresh)
  stretch.fresh_count += @fresh_runs.size
  for i, edit word in stretch.merges.labels {
    (own, start) = (labels[i], word.size)
    word.grow_by(@fresh_runs.size, 0)
    key_bits = if i == place.field.word { place.field.key_bits() } else { 0 }
    for k, edit label in word[start..start + @fresh_runs.size] {
      item = last_items[@fresh_runs[k]]
      label = own[merge_of(item, place)] | (((item >> 32) <<% place.field.shift) & key_bits)
    }
  }
}

// A repeated child has the label of any of its parts, with ALL wherever they differ.
simd fn Merger.add_repeats(self, below: Facts, place: Place, edit stretch: Stretch) {
  runs = stretches.positions_with(@flags[..@run_count], repeated)
  if runs.is_empty() { return }
  first = stretch.keys.size - @run_count
  for r in runs { stretch.repeats.push(u32(first + r)) }
  for i, edit word in stretch.repeat_labels {
    (labels, closures) = (below.labels[i].items(), @closures[i][..])
    var found = runs.map(r => labels[u32.wrap(@last_items[r])] | closures[r])
    for field in place.layout.fields[..place.depth] {
      if field.word != i { continue }
      (flag, others) = (field.flag(), ~field.key_bits())
      for edit label in found {
        label = if label & flag != 0 { label & others } else { label }
      }
    }

    word.extend(found)
  }
}

// The items of a fresh run are the parts of its child.
fn Merger.add_parts(self, edit merges: Merges) {
  var count = merges.parts.size, end = u32(count), run = 0
  merges.parts.grow_by(@item_count, 0)
  (flags, ends_run) = (@flags[..], @ends_run[..@item_count])
  edit parts = merges.parts[..]
  for i, item in @items[..@item_count] {
    parts[count] = u32.wrap(item)
    count += flags[run] & fresh
    run += ends_run[i]
  }

  merges.parts.truncate(count)
  for r in @fresh_runs {
    end += @run_ends[Int(r) + 1] - @run_ends[r]
    merges.ends.push(end)
  }
}

// Adds one word of the amounts of the fresh children, and of the children for ALL.
fn Merger.add_amounts(edit self, known: [Int], edit fresh_ones: List<Int>, edit alls: List<Int>) {
  @sums.grow_to(@run_count, 0)
  edit sums = @sums[..@run_count]
  add_up_runs(@items[..@item_count + lookahead], @ends_run[..@item_count], known, edit sums)
  for r in @fresh_runs { fresh_ones.push(sums[r]) }
  stretches.add_up_nodes(@flags[..@run_count], sums, edit alls)
}

// Where the run that has this item starts.
spec fn run_start(ends_run: [u8], at: Int) -> Int {
  claim 0 <= result <= max(at, 0)

  if at <= 0 { 0 } else if ends_run.get(at - 1) == 1 { at } else { run_start(ends_run, at - 1) }
}

// The sum of the children's amounts, from the start of an item's run to that item.
spec fn run_sum(items: [u64], ends_run: [u8], known: [Int], last: Int) -> Int {
  require 0 <= last < items.size

  items[run_start(ends_run, last)..last + 1].sum(item => known.get(u32.wrap(item)) else 0)
}

// The sum of each run that ends among the first `count` items.
spec fn run_sums(items: [u64], ends_run: [u8], known: [Int], count: Int) -> [Int] {
  require count <= ends_run.size <= items.size

  if count <= 0 { return [] }
  earlier = run_sums(items, ends_run, known, count - 1)
  if ends_run[count - 1] == 1 {
    earlier + [run_sum(items, ends_run, known, count - 1)]
  } else {
    earlier
  }
}

fn add_up_runs(items: [u64], ends_run: [u8], known: [Int], edit sums: [Int]) {
  spec are_bits = every is_end in ends_run { is_end <= 1 }
  require items.size == ends_run.size + lookahead

  claim if are_bits {
    run_sums(items, ends_run, known, ends_run.size).is_prefix_of(sums)
  }

  var run = 0, sum = 0, continues = 0
  for i, is_end in ends_run {
    invariant if are_bits {
      0 <= run <= sums.size
        and sums[..run] == run_sums(items, ends_run, known, i)
        and if run_start(ends_run, i) == i {
          continues == 0
        } else {
          continues == -1 and sum == run_sum(items, ends_run, known, i - 1)
        }
    }

    known.prefetch(u32.wrap(items[i + lookahead]))
    sum = (sum & continues) + known[u32.wrap(items[i])]
    prove if are_bits { sum == run_sum(items, ends_run, known, i) }
    sums[run] = sum
    run += is_end
    continues = Int(is_end) - 1
  }
}
