// Keeps the groups with the costliest installs, out of any number that are offered.
import ./totals { Totals }

// A group with no installs has no cost per install, so the minimum can't be 0.
pub type Minimum = Int where it >= 1, "must be at least 1"
pub type Top = Int where it >= 1, "must be at least 1"

// `keys` has the group's value in each category that's listed, in the order the user gave them.
pub data Group { keys: List<Int>, totals: Totals } where totals.installs >= 1

// Ties go to the group with more installs, and then by name. Neither depends on the order in which
// the groups are found, which changes with the order of the cube's categories.
fn ranks_before(a: Group, b: Group) -> Bool {
  if a.totals.costs_more_than(b.totals) { return true }
  if b.totals.costs_more_than(a.totals) { return false }
  if a.totals.installs != b.totals.installs { return a.totals.installs > b.totals.installs }
  a.keys < b.keys
}

// Whether a's spend / installs is at least b's, in exact arithmetic.
spec fn costs_at_least(a: Group, b: Group) -> Bool {
  a.totals.spend.units * b.totals.installs >= b.totals.spend.units * a.totals.installs
}

fn costliest(take groups: List<Group>, top: Top) -> List<Group> {
  claim result.size == min(top, (old groups).size)
  claim every group in result { (old groups).has(group) }
  claim every i in 1..result.size { costs_at_least(result[i - 1], result[i]) }

  // Nobody misses a group that costs more than one they were shown.
  claim every group in old groups {
    result.has(group) or every listed in result { costs_at_least(listed, group) }
  }

  groups.sort_with(ranks_before)
  groups.truncate(top)
  groups
}

// How many groups may wait beyond twice the top, so that a short list isn't sorted too often.
const spare_groups = 64

pub type Ranking {
  pub readonly minimum: Minimum,
  top: Top,
  kept: List<Group> = [],
  // At least `top` of the kept groups cost this much, so a cheaper one is out.
  bar: Totals? = none,
  pub readonly ranked_count: Size = 0,
  pub readonly unranked_count: Size = 0,
  pub readonly unranked: Totals? = Totals {},  // None if it overflowed.
}
  claim every group in @kept { group.totals.installs >= @minimum }
  claim min(@top, @ranked_count) <= @kept.size <= @ranked_count
  claim @bar is none or @kept.size >= @top

pub fn Ranking.new(minimum: Minimum, top: Top) -> Ranking { Ranking { minimum, top } }

pub fn Ranking.offer(edit self, keys: [Int], figures: Totals) {
  claim @minimum == old @minimum and @top == old @top
  claim @ranked_count == old @ranked_count + Int(figures.installs >= @minimum)

  if figures.installs < @minimum {
    @unranked_count += 1
    @unranked = @unranked?.plus(figures)
    return
  }

  @ranked_count += 1
  if @bar is some(bar) and bar.costs_more_than(figures) { return }
  @kept.push(Group { keys, totals: figures })
  if (@kept.size - spare_groups) / 2 >= @top {
    @kept = costliest(@kept.take(), @top)
    @bar = @kept[@top - 1].totals
  }
}

pub fn Ranking.leaders(self) -> List<Group> {
  claim result.size == min(@top, @ranked_count)
  claim every group in result { group.totals.installs >= @minimum }
  claim every i in 1..result.size { costs_at_least(result[i - 1], result[i]) }

  costliest(@kept, @top)
}
