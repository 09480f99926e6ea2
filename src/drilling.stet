// Ranks the groups of a drill-down.
import cores
import io
import masks
import ./bits
import ./blocks { Figures }
import ./cube { Cube }
import ./directory { Entry, Sections }
import ./marks { Marks }
import ./old_tree { OldTree }
import ./pages { BadCube, Pages }
import ./question { Question }
import ./ranking { Leaders, Ranking }
import ./totals { Money, Totals }
import ./tree { Tree }

pub data Drilled {
  leaders: Leaders,
  ranked_count: Size,
  minimum: ranking.Minimum,
  unranked_count: Size,
  unranked: Totals,
}

pub fn drill(
  edit source: Cube,
  asked: Question,
  minimum: ranking.Minimum,
  top: ranking.Top,
) -> Drilled {
  empty = Ranking.new(minimum, top)
  match source.nodes {
    :in_blocks(tree) => drill_blocks(tree, edit source.index, asked, empty)
    :in_columns(tree) => drill_columns(tree, edit source.index, asked, empty)
  }
}

fn finish<E>(take groups: Ranking, keys_of: fn([u32]) -> ranking.Keys fails E) -> Drilled {
  // A build refuses rows whose sums could overflow.
  unranked = groups.unranked else fail BadCube.damaged
  (ranked_count, minimum, unranked_count) =
    (groups.ranked_count, groups.minimum, groups.unranked_count)
  Drilled { leaders: groups.leaders(keys_of), ranked_count, minimum, unranked_count, unranked }
}

fn drill_columns(
  source: OldTree,
  edit file: Pages,
  asked: Question,
  take groups: Ranking,
) -> Drilled {
  var keys = List.filled(asked.listed.size, List<u32>())
  var walk = source.walk(edit file, asked.choices)
  while source.next_group(edit file, edit walk) is some(figures) {
    if not groups.offer(u32.of(keys[0].size) else fail BadCube.damaged, figures) { continue }
    for i, depth in asked.listed {
      keys[i].push(u32.of(walk.steps[depth].key) else fail BadCube.damaged)
    }
  }

  finish(groups, ids => keys.map(category => ids.map(id => category[id])))
}

// A group's id is the number of its subtotal, and only the leaders' keys are looked up.
fn drill_blocks(source: Tree, edit index: Pages, asked: Question, take groups: Ranking) -> Drilled {
  marked = source.walk(edit index, asked.choices)
  entries = source.subtotals.covering(edit index, marked)
  shares =
    cores.map(tree.shares_of(entries), share => rank_blocks(index.file, share, marked, groups))
  for share in take shares { groups.join(share) }
  finish(groups, ids => {
    var keys = source.keys_of(edit index, asked.choices, ids)
    asked.listed.map(depth => keys[depth].take())
  })
}

fn rank_blocks(file: io.File, entries: [Entry], marked: Marks, take groups: Ranking) -> Ranking {
  var block = Sections.new(), figures = Figures {}
  for entry in entries {
    block.read(file, entry, false)
    figures.read(block.body())
    rank_block(figures, entry.first_node, marked, edit groups)
  }

  groups
}

// Fewer groups than this among 64 subtotals are quicker to offer one at a time.
const few_groups = 4

simd fn rank_block(figures: Figures, first: u32, marked: Marks, edit groups: Ranking) {
  most_unranked = u32.of(groups.minimum - 1) else u32.max_value()
  var unranked_count = 0, installs_sum = [0; lanes], cents_sum = [0; lanes]
  for word in 0..figures.count.ceil_div(64) {
    invariant lanes_hold(installs_sum, installs_sum.sum()) and installs_sum.sum() <= word << 38
    invariant lanes_hold(cents_sum, cents_sum.sum()) and cents_sum.sum() <= word << 38

    start = 64 * word
    var chosen = marked.bits_from(first + start) & blocks.present(figures.count, word)
    if chosen.count_ones() >= few_groups and not figures.is_wide {
      (installs, cents) = (figures.installs[start..start + 64], figures.cents[start..start + 64])
      unranked = chosen & masks.bitmask_x64(k => installs[k] <= most_unranked)
      if unranked != 0 {
        unranked_count += unranked.count_ones()
        add_chosen(installs, unranked, edit installs_sum)
        add_chosen(cents, unranked, edit cents_sum)
      }

      chosen &= ~unranked
      if chosen != 0 and groups.bar is some(bar) {
        cheaper = chosen & cheaper_than(bar, installs, cents)
        groups.count_cheaper(cheaper.count_ones())
        chosen &= ~cheaper
      }
    }

    for k in bits.ones(chosen) { groups.offer(u32(first + start + k), figures.get(start + k)) }
  }

  spend = Money.units(cents_sum.sum() - unranked_count * Int(blocks.cents_bias))
  groups.count_unranked(unranked_count, Totals { installs: installs_sum.sum(), spend })
}

const lanes = 8
const lane_bits: [u64; lanes] = [1, 2, 4, 8, 16, 32, 64, 128]

// The sum of those of the first `count` numbers whose bits are set.
spec fn chosen_sum(numbers: [u32], chosen: u64, count: Int) -> Int {
  require count <= numbers.size

  claim 0 <= result <= max(count, 0) * (1 << 32)

  if count <= 0 { return 0 }
  chosen_sum(numbers, chosen, count - 1)
    + if has_bit(chosen, count - 1) { Int(numbers[count - 1]) } else { 0 }
}

spec fn lanes_hold(sums: [Int; lanes], total: Int) -> Bool {
  sums.sum() == total and every sum in sums { sum >= 0 }
}

// A block has too few numbers for these sums to wrap.
inline fn add_chosen(numbers: [u32], chosen: u64, edit sums: [Int; lanes]) {
  require numbers.size == 64
  proved require lanes_hold(sums, sums.sum()) and sums.sum() <= 1 << 50

  claim lanes_hold(sums, (old sums).sum() + chosen_sum(numbers, chosen, 64))

  for row in 0..64 / lanes {
    invariant lanes_hold(sums, (old sums).sum() + chosen_sum(numbers, chosen, lanes * row))

    add_row(numbers, chosen, row, edit sums)
  }
}

inline fn add_row(numbers: [u32], chosen: u64, row: Int, edit sums: [Int; lanes]) {
  require numbers.size == 64, 0 <= row < 64 / lanes
  proved require every sum in sums { 0 <= sum <= 1 << 60 }

  claim lanes_hold(
    sums,
    (old sums).sum()
      + chosen_sum(numbers, chosen, lanes * row + lanes)
      - chosen_sum(numbers, chosen, lanes * row),
  )

  own = chosen >> (lanes * row)
  prove every k in 0..8 {
    (own & lane_bits[k] != 0) == has_bit(chosen, lanes * row + k)
  }

  var wide = [0; lanes]
  for k in 0..lanes { wide[k] = numbers[lanes * row + k] }
  for k in 0..lanes {
    sums[k] +%= if own & lane_bits[k] != 0 { wide[k] } else { 0 }
  }

  proof lanes_add_up(old sums, sums, numbers, chosen, lanes * row)
}

proof fn lanes_add_up(before: [Int], after: [Int], numbers: [u32], chosen: u64, first: Int) {
  require before.size == after.size, 0 <= first <= numbers.size - after.size
  require every k, sum in after {
    sum == before[k] + if has_bit(chosen, first + k) { Int(numbers[first + k]) } else { 0 }
  }

  claim after.sum() - before.sum()
    == chosen_sum(numbers, chosen, first + after.size) - chosen_sum(numbers, chosen, first)

  if after.size > 0 {
    lanes_add_up(before[..after.size - 1], after[..after.size - 1], numbers, chosen, first)
  }
}

// This is `costs_more_than` for 64 groups. It finds none unless the products fit in 64 bits.
inline fn cheaper_than(bar: Totals, installs: [u32], cents: [u32]) -> u64 {
  require installs.size == 64, cents.size == 64

  claim every k in 0..64 {
    own_cents = Int(cents[k]) - Int(blocks.cents_bias)
    has_bit(result, k)
      == (bar.installs < 1 << 31
        and -(1 << 31) <= bar.spend.units < 1 << 31
        and bar.spend.units * installs[k] > own_cents * bar.installs)
  }

  bar_installs = i32.of(bar.installs) else return 0
  bar_cents = i32.of(bar.spend.units) else return 0
  masks.bitmask_x64(k => {
    Int(bar_cents) * installs[k] > (Int(cents[k]) - Int(blocks.cents_bias)) * bar_installs
  })
}
