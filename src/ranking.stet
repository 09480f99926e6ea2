// Keeps the groups with the costliest installs, out of any number that are offered.
import parallel
import ./ordering
import ./totals { Totals }

// A group with no installs has no cost per install, so the minimum can't be 0.
pub type Minimum = Int where it >= 1, "must be at least 1"
pub type Top = Int where it >= 1, "must be at least 1"

// How many groups a core sorts at once.
pub type PieceSize = Size where it >= 1

pub data Group { id: u32, totals: Totals } where totals.installs >= 1

// A list for each category that's listed, in the order the user gave them, with a key for each id.
pub type Keys = List<List<u32>>

// Ties go to the group with more installs, and then by name. Neither depends on the order in which
// the groups are found, which changes with the order of the cube's categories.
inline fn ranks_before(a: Group, b: Group, keys: Keys) -> Bool {
  if a.totals == b.totals { is_named_before(a, b, keys) } else { outranks(a, b) }
}

inline fn outranks(a: Group, b: Group) -> Bool {
  if a.totals.costs_more_than(b.totals) { return true }
  if b.totals.costs_more_than(a.totals) { return false }
  a.totals.installs > b.totals.installs
}

inline fn is_named_before(a: Group, b: Group, keys: Keys) -> Bool {
  for category in keys {
    if category[a.id] != category[b.id] { return category[a.id] < category[b.id] }
  }

  false
}

// Whether a's spend / installs is at least b's, in exact arithmetic.
spec fn costs_at_least(a: Group, b: Group) -> Bool {
  a.totals.spend.units * b.totals.installs >= b.totals.spend.units * a.totals.installs
}

// A long list that needn't be cut has been `arranged`, and so is usually in order.
fn costliest(take groups: List<Group>, top: Top, keys: Keys, piece_size: PieceSize) -> List<Group> {
  claim result.size == min(top, (old groups).size)
  claim every group in result { (old groups).has(group) }
  claim every i in 1..result.size { costs_at_least(result[i - 1], result[i]) }

  // Nobody misses a group that costs more than one they were shown.
  claim every group in old groups {
    result.has(group) or every listed in result { costs_at_least(listed, group) }
  }

  if piece_size < groups.size <= top and is_in_order(groups, keys) { return groups }

  // The second sort is stable, so it leaves ties in order of name.
  groups.sort_with((a, b) => is_named_before(a, b, keys))
  groups.sort_with(outranks)
  groups.truncate(top)
  groups
}

fn is_in_order(groups: [Group], keys: Keys) -> Bool {
  claim if result {
    every i in 1..groups.size { costs_at_least(groups[i - 1], groups[i]) }
  }

  if groups.is_empty() { return true }
  swapped = parallel.filled_by(groups.size - 1, i => ranks_before(groups[i + 1], groups[i], keys))
  not swapped.has(true)
}

// Sorts a long list on all cores, by costs that are rounded. That only proposes an order, which
// `costliest` then checks.
fn arranged(groups: [Group], keys: Keys, piece_size: PieceSize) -> List<Group> {
  claim result.size == groups.size
  claim every group in result { groups.has(group) }

  rough_ranks = parallel.map(groups, group => {
    cost = F64(group.totals.spend.units) / F64(group.totals.installs)
    if cost < 0.0 { cost.bits() } else { cost.bits() ^ (u64.max_value() >> 1) }
  })

  order = ordering
    .positions_on_all_cores(
      rough_ranks,
      piece_size,
      (a, b) => ranks_before(groups[a], groups[b], keys),
    )
    .flatten()
  parallel.filled_by(groups.size, i => groups[order[i]])
}

// Does what `costliest` does before the groups' names are known, so it also keeps those that tie
// with the last.
fn contenders(take groups: List<Group>, top: Top) -> List<Group> {
  require top <= groups.size

  claim top <= result.size <= (old groups).size
  claim every group in result { (old groups).has(group) }
  claim every group in old groups {
    result.has(group) or every listed in result { costs_at_least(listed, group) }
  }

  groups.sort_with(outranks)
  var end = top
  while end < groups.size and groups[end].totals == groups[top - 1].totals { end += 1 }
  groups.truncate(end)
  groups
}

// How many groups may wait beyond twice those that were kept, so that a short list isn't sorted too
// often.
const spare_groups = 64

pub type Ranking {
  pub readonly minimum: Minimum,
  top: Top,
  kept: List<Group> = [],
  cut_size: Size = 0,  // How many were kept at the last cut.
  // At least `top` of the kept groups cost this much, so a cheaper one is out.
  pub readonly bar: Totals? = none,
  pub readonly ranked_count: Size = 0,
  pub readonly unranked_count: Size = 0,
  pub readonly unranked: Totals? = Totals {},  // None if it overflowed.
}
  claim every group in @kept { group.totals.installs >= @minimum }
  claim min(@top, @ranked_count) <= @kept.size <= @ranked_count
  claim @bar is none or @kept.size >= @top

pub fn Ranking.new(minimum: Minimum, top: Top) -> Ranking { Ranking { minimum, top } }

// Returns whether the group was kept for now. If not, its id may be used again.
pub inline fn Ranking.offer(edit self, id: u32, figures: Totals) -> ignorable Bool {
  claim @minimum == old @minimum and @top == old @top
  claim @ranked_count == old @ranked_count + Int(figures.installs >= @minimum)

  if figures.installs < @minimum {
    @count_unranked(1, figures)
    return false
  }

  @ranked_count += 1
  if @bar is some(bar) and bar.costs_more_than(figures) { return false }
  @kept.push(Group { id, totals: figures })
  if (@kept.size - spare_groups) / 2 >= max(@top, @cut_size) { @cut() }
  true
}

// Counts groups that are below the minimum, and have this sum, without their being offered.
pub inline fn Ranking.count_unranked(edit self, count: Size, sum: Totals?) {
  @unranked_count += count
  @unranked = if sum is some(more) { @unranked?.plus(more) } else { none }
}

// The same for groups that reach the minimum, but cost less than the bar.
pub inline fn Ranking.count_cheaper(edit self, count: Size) {
  require count == 0 or @bar is not none

  @ranked_count += count
}

fn Ranking.cut(edit self) {
  require @kept.size >= @top

  @kept = contenders(@kept.take(), @top)
  @cut_size = @kept.size
  @bar = @kept[@top - 1].totals
}

// Adds the groups that were offered to another ranking with the same minimum and top.
pub fn Ranking.join(edit self, take other: Ranking) {
  require other.minimum == @minimum, other.top == @top

  @count_unranked(other.unranked_count, other.unranked)
  @ranked_count += other.ranked_count
  if @kept.is_empty() { @kept = take other.kept } else { @kept.append(take other.kept) }
}

pub data Leaders { groups: List<Group>, keys: Keys }

// `keys_of` returns the keys of the groups that have these ids. The leaders get new ids, which are
// positions in those lists.
pub fn Ranking.leaders<E>(
  take self,
  keys_of: fn([u32]) -> Keys fails E,
  piece_size: PieceSize = 1 << 15,
) -> Leaders {
  claim if succeeds { result.groups.size == min(old @top, old @ranked_count) }
  claim if succeeds {
    every group in result.groups { group.totals.installs >= old @minimum }
  }

  claim if succeeds {
    every i in 1..result.groups.size { costs_at_least(result.groups[i - 1], result.groups[i]) }
  }

  (top, was_cut) = (@top, @kept.size > @top or @kept.size < @ranked_count)
  var groups = take @kept
  if groups.size > top { groups = contenders(groups, top) }

  // Names are quickest to find in order of id.
  if was_cut { groups.sort_by_int(group => Int(group.id)) }
  var ids = List.filled(groups.size, u32(0))
  for i, edit group in groups { ids[i] = replace(edit group.id, u32(i)) }
  keys = keys_of(ids)
  if piece_size < groups.size <= top { groups = arranged(groups, keys, piece_size) }
  Leaders { groups: costliest(groups, top, keys, piece_size), keys }
}
