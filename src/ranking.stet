// Keeps the groups with the costliest installs, out of any number that are offered.
part proofs/ranking

import parallel
import ./ordering
import ./totals { Totals }

// A group with no installs has no cost per install, so the minimum can't be 0.
pub type Minimum = Int where it >= 1, "must be at least 1"
pub type Top = Int where it >= 1, "must be at least 1"

// How many groups a core sorts at once.
pub type PieceSize = Size where it >= 1

pub data Group { id: u32, totals: Totals } where totals.installs >= 1

// A list for each category that's listed, in the order the user gave them, with a key for each id.
pub type Keys = List<List<u32>>

// Whether a's spend / installs is at least b's, in exact arithmetic.
spec fn costs_at_least(a: Group, b: Group) -> Bool {
  a.totals.spend.units * b.totals.installs >= b.totals.spend.units * a.totals.installs
}

// Whether a costs more per install than b, or the same with more installs.
pub spec fn beats(a: Totals, b: Totals) -> Bool {
  opaque
  (own, other) = (a.spend.units * b.installs, b.spend.units * a.installs)
  own > other or (own == other and a.installs > b.installs)
}

// The order of a drill-down. Ties go to the group with more installs, and then by name. Neither
// depends on the order in which the groups are found, which changes with that of the categories.
spec fn precedes(a: Group, b: Group, keys: Keys) -> Bool {
  opaque
  beats(a.totals, b.totals) or (a.totals == b.totals and has_lower_name(a.id, b.id, keys, 0))
}

// Whether a has the lower key in the first category, from `start` on, in which the two differ.
spec fn has_lower_name(a: u32, b: u32, keys: Keys, start: Int) -> Bool {
  decreases keys.size - start

  category = keys.get(start) else return false
  (own, other) = (category.get(a) else 0, category.get(b) else 0)
  own < other or (own == other and has_lower_name(a, b, keys, start + 1))
}

spec fn is_ranked(groups: [Group], keys: Keys) -> Bool {
  groups.sorted((a, b) => precedes(a, b, keys))
}

spec fn have_names(groups: [Group], keys: Keys) -> Bool {
  every group in groups { has_name(group, keys) }
}

spec fn has_name(group: Group, keys: Keys) -> Bool {
  every category in keys { group.id < category.size }
}

inline fn ranks_before(a: Group, b: Group, keys: Keys) -> Bool {
  claim result == precedes(a, b, keys)

  if a.totals == b.totals { is_named_before(a, b, keys) } else { outranks(a.totals, b.totals) }
}

inline fn outranks(a: Totals, b: Totals) -> Bool {
  claim result == beats(a, b)

  if a.costs_more_than(b) { return true }
  if b.costs_more_than(a) { return false }
  a.installs > b.installs
}

inline fn is_named_before(a: Group, b: Group, keys: Keys) -> Bool {
  require every category in keys { a.id < category.size and b.id < category.size }

  claim result == has_lower_name(a.id, b.id, keys, 0)

  first = keys.find_where(category => category[a.id] != category[b.id])
  first is some(at) and keys[at][a.id] < keys[at][b.id]
}

fn costliest(take groups: List<Group>, top: Top, keys: Keys, piece_size: PieceSize) -> List<Group> {
  proved require have_names(groups, keys)

  claim result.size == min(top, (old groups).size)
  claim every group in result { (old groups).has(group) }
  claim if (old groups).all_distinct(group => group.id) { result.all_distinct(group => group.id) }
  claim is_ranked(result, keys)

  // Nobody misses a group that should come before one they were shown.
  claim every group in old groups {
    result.has(group) or every listed in result { not precedes(group, listed, keys) }
  }

  if piece_size < groups.size <= top and take arranged(groups, keys, piece_size) is some(ranked) {
    return ranked
  }

  sort(edit groups, keys)
  groups.truncate(top)
  groups
}

fn sort(edit groups: [Group], keys: Keys) {
  proved require have_names(groups, keys)

  claim is_permutation(groups, old groups) and is_ranked(groups, keys)

  proof precedes_is_an_order(groups, keys)
  groups.sort_with((a, b) => ranks_before(a, b, keys))
}

// Sorts a long list on all cores, by costs that are rounded. That only proposes an order, and it
// returns none unless each group then strictly precedes the next, which also rules out a repeat.
fn arranged(groups: [Group], keys: Keys, piece_size: PieceSize) -> List<Group>? {
  claim if result is some(ranked) { is_permutation(ranked, groups) and is_ranked(ranked, keys) }

  order = rough_order(groups, keys, piece_size)
  proposed = parallel.filled_by(groups.size, i => groups[order[i]])
  if not is_in_order(proposed, keys) { return none }
  proof strict_order_has_no_repeat(proposed, keys)
  proof none_is_lost(proposed, groups)
  proposed
}

fn rough_order(groups: [Group], keys: Keys, piece_size: PieceSize) -> List<u32> {
  rough_ranks = parallel.map(groups, group => {
    cost = F64(group.totals.spend.units) / F64(group.totals.installs)
    if cost < 0.0 { cost.bits() } else { cost.bits() ^ (u64.max_value() >> 1) }
  })

  ordering
    .positions_on_all_cores(
      rough_ranks,
      piece_size,
      (a, b) => ranks_before(groups[a], groups[b], keys),
    )
    .flatten()
}

fn is_in_order(groups: [Group], keys: Keys) -> Bool {
  claim if result {
    every i in 1..groups.size { precedes(groups[i - 1], groups[i], keys) }
  }

  if groups.is_empty() { return true }
  pairs = parallel.filled_by(groups.size - 1, i => ranks_before(groups[i], groups[i + 1], keys))
  not pairs.has(false)
}

// The groups that a bar doesn't beat.
spec fn reaching(groups: [Group], bar: Totals?) -> [Group] {
  groups.filter(group => reaches(group, bar))
}

spec fn reaches(group: Group, bar: Totals?) -> Bool {
  not (bar is some(least) and beats(least, group.totals))
}

// Does what `costliest` does before the groups' names are known, so it also keeps those that tie
// with the last.
fn contenders(take groups: List<Group>, top: Top) -> List<Group> {
  require top <= groups.size

  claim top <= result.size <= (old groups).size
  claim every group in result { (old groups).has(group) }
  claim result.sorted((a, b) => beats(a.totals, b.totals))
  claim is_permutation(result, reaching(old groups, result[top - 1].totals))

  sort_by_figures(edit groups)
  var end = top
  while end < groups.size and groups[end].totals == groups[top - 1].totals { end += 1 }

  proof sorted_groups_split(groups, end)
  groups.truncate(end)
  groups
}

fn sort_by_figures(edit groups: [Group]) {
  claim is_permutation(groups, old groups) and groups.sorted((a, b) => beats(a.totals, b.totals))

  proof beats_is_an_order(groups)
  groups.sort_with((a, b) => outranks(a.totals, b.totals))
}

// How many groups may wait beyond twice those that were kept, so that a short list isn't sorted too
// often.
const spare_groups = 64

// A group as proofs remember it, whether or not it reaches the minimum.
pub spec data Offer { id: Int, installs: Int, cents: Int }

pub spec fn offer_of(id: Int, figures: Totals) -> Offer {
  Offer { id, installs: figures.installs, cents: figures.spend.units }
}

spec fn times_offered(group: Group, offers: [Offer]) -> Int {
  offers.count_of(offer_of(group.id, group.totals))
}

spec fn is_sum_of(sum: Totals, offers: [Offer]) -> Bool {
  sum.installs == offers.sum(offer => offer.installs)
    and sum.spend.units == offers.sum(offer => offer.cents)
}

// A build refuses rows that have such groups.
spec fn are_too_large(offers: [Offer]) -> Bool {
  offers.sum(offer => max(offer.installs, 0)) > Int.max_value()
    or offers.sum(offer => max(offer.cents, 0)) > Int.max_value()
    or offers.sum(offer => min(offer.cents, 0)) < Int.min_value()
}

spec fn adds_up(found: Totals?, offers: [Offer]) -> Bool {
  if found is some(sum) { is_sum_of(sum, offers) } else { are_too_large(offers) }
}

spec fn below(offers: [Offer], minimum: Int) -> [Offer] {
  offers.filter(offer => offer.installs < minimum)
}

// Whether the groups are just the offers that reach both the minimum and the bar.
spec fn are_kept(groups: [Group], offers: [Offer], minimum: Int, bar: Totals?) -> Bool {
  every group: Group {
    is_due = group.totals.installs >= minimum and reaches(group, bar)
    groups.count_of(group) == if is_due { times_offered(group, offers) } else { 0 }
  }
}

pub type Ranking {
  pub readonly minimum: Minimum,
  pub readonly top: Top,
  kept: List<Group> = [],
  cut_size: Size = 0,  // How many were kept at the last cut.
  // At least `top` of the kept groups reach this, so one that it beats is out.
  pub readonly bar: Totals? = none,
  pub readonly ranked_count: Size = 0,
  pub readonly unranked_count: Size = 0,
  pub readonly unranked: Totals? = Totals {},  // None if it overflowed.
  // Every group so far, including those that were only counted.
  pub readonly offers: ProofOnly<List<Offer>> = proof_only([]),
}
  claim every group in @kept { group.totals.installs >= @minimum }
  claim min(@top, @ranked_count) <= @kept.size <= @ranked_count
  claim if @bar is some(bar) { @kept.size >= @top and bar.installs >= 1 }
  claim are_kept(@kept, @offers, @minimum, @bar)
  claim @ranked_count + @unranked_count == @offers.size
  claim @unranked_count == below(@offers, @minimum).size
  claim adds_up(@unranked, below(@offers, @minimum))
  claim every method { @minimum == old @minimum and @top == old @top }

pub fn Ranking.new(minimum: Minimum, top: Top) -> Ranking {
  claim result.minimum == minimum and result.top == top and result.offers.is_empty()

  Ranking { minimum, top }
}

// Returns whether the group was kept for now. If not, its id may be used again.
pub inline fn Ranking.offer(edit self, id: u32, figures: Totals) -> ignorable Bool {
  claim @offers == old @offers + [offer_of(id, figures)]
  claim @ranked_count == old @ranked_count + Int(figures.installs >= @minimum)

  if figures.installs < @minimum {
    @count_unranked(1, figures, proof_only([offer_of(id, figures)]))
    return false
  }

  @ranked_count += 1
  @offers = proof_only(@offers + [offer_of(id, figures)])
  if @bar is some(bar) and outranks(bar, figures) { return false }
  @kept.push(Group { id, totals: figures })
  if (@kept.size - spare_groups) / 2 >= max(@top, @cut_size) { @cut() }
  true
}

// Counts groups that are below the minimum, and have this sum, without their being offered.
pub inline fn Ranking.count_unranked(
  edit self,
  count: Size,
  sum: Totals,
  counted: ProofOnly<List<Offer>>,
) {
  proved require count == counted.size and is_sum_of(sum, counted)
  proved require every offer in counted { offer.installs < @minimum }

  claim @offers == old @offers + counted

  prove below(counted, @minimum) == counted
  proof sums_join(@unranked, @offers, sum, counted, @minimum)
  @unranked_count += count
  @unranked = @unranked?.plus(sum)
  @offers = proof_only(@offers + counted)
}

pub spec fn is_cheaper(offer: Offer, bar: Totals?) -> Bool {
  bar is some(least) and offer.cents * least.installs < least.spend.units * offer.installs
}

// The same for groups that reach the minimum, but cost less than the bar.
pub inline fn Ranking.count_cheaper(edit self, count: Size, counted: ProofOnly<List<Offer>>) {
  require count == 0 or @bar is not none
  proved require count == counted.size
  proved require every offer in counted { offer.installs >= @minimum and is_cheaper(offer, @bar) }

  claim @offers == old @offers + counted

  @ranked_count += count
  @offers = proof_only(@offers + counted)
}

fn Ranking.cut(edit self) {
  require @kept.size >= @top

  claim @offers == old @offers and @ranked_count == old @ranked_count

  spec before = @kept
  @kept = contenders(@kept.take(), @top)
  proof bar_can_rise(before, @kept, @offers, @minimum, @bar, @kept[@top - 1].totals)
  @cut_size = @kept.size
  @bar = @kept[@top - 1].totals
}

// Adds the groups that were offered to another ranking with the same minimum and top.
pub fn Ranking.join(edit self, take other: Ranking) {
  require other.minimum == @minimum, other.top == @top

  claim @offers == old @offers + other.offers

  Ranking { kept, bar, ranked_count, unranked_count, unranked, offers, .. } = take other
  var more = kept

  // The higher bar holds for the groups of both.
  if bar is some(theirs) and not (@bar is some(own) and outranks(own, theirs)) {
    spec before = @kept
    drop_beaten(edit @kept, theirs)
    proof bar_can_rise(before, @kept, @offers, @minimum, @bar, theirs)
    @bar = theirs
  } else if @bar is some(own) {
    spec before = more
    drop_beaten(edit more, own)
    proof bar_can_rise(before, more, offers, @minimum, bar, own)
  }

  proof sums_join(@unranked, @offers, unranked, offers, @minimum)
  proof kept_groups_join(@kept, @offers, more, offers, @minimum, @bar)
  if @kept.is_empty() { @kept = more } else { @kept.append(more) }
  @ranked_count += ranked_count
  @unranked_count += unranked_count
  @unranked = if unranked is some(sum) { @unranked?.plus(sum) } else { none }
  @offers = proof_only(@offers + offers)
}

fn drop_beaten(edit groups: List<Group>, bar: Totals) {
  claim groups == reaching(old groups, bar)

  groups.retain(group => not outranks(bar, group.totals))
}

// Returns the groups that may be listed, depending on their names.
fn Ranking.finalists(take self) -> List<Group> {
  claim min(old @top, old @ranked_count) <= result.size <= old @ranked_count
  claim are_finalists(result, old @offers, old @minimum)

  was_cut = @kept.size > @top or @kept.size < @ranked_count
  if @kept.size > @top { @cut() }
  spec (kept, offers, minimum, bar) = (@kept, @offers, @minimum, @bar)
  var groups = take @kept

  // Names are quickest to find in order of id.
  if was_cut { groups.sort_by_int(group => Int(group.id)) }
  proof kept_groups_are_finalists(groups, kept, offers, minimum, bar)
  groups
}

// Whether these are offers that reach the minimum, and each of them beats every other that does.
spec fn are_finalists(groups: [Group], offers: [Offer], minimum: Int) -> Bool {
  every group: Group {
    if groups.has(group) {
      group.totals.installs >= minimum and groups.count_of(group) == times_offered(group, offers)
    } else if group.totals.installs >= minimum and times_offered(group, offers) > 0 {
      every finalist in groups { beats(finalist.totals, group.totals) }
    } else {
      true
    }
  }
}

// A leader's id is a position in each list of keys, and among the finalists, which have their old
// ids.
pub data Leaders { groups: List<Group>, keys: Keys, finalists: ProofOnly<List<Group>> }

// Whether the leaders are the finalists that come first, in order, and with none repeated.
spec fn Leaders.come_first(self) -> Bool {
  @finalists.size <= 1 << 32
    and is_ranked(@groups, @keys)
    and @groups.all_distinct(group => group.id)
    and (every group in @groups { is_finalist(group, @finalists) })
    and every group: Group {
      if is_finalist(group, @finalists) and not @groups.has(group) {
        every listed in @groups { not precedes(group, listed, @keys) }
      }
    }
}

spec fn is_finalist(group: Group, finalists: [Group]) -> Bool {
  group.id < finalists.size and finalists[group.id].totals == group.totals
}

// `keys_of` returns the keys of the groups that have these ids.
pub fn Ranking.leaders<E>(
  take self,
  keys_of: fn([u32]) -> Keys fails E,
  piece_size: PieceSize = 1 << 15,
) -> Leaders {
  claim if succeeds { result.groups.size == min(old @top, old @ranked_count) }
  claim if succeeds {
    every group in result.groups { group.totals.installs >= old @minimum }
  }

  claim if succeeds {
    every i in 1..result.groups.size { costs_at_least(result.groups[i - 1], result.groups[i]) }
  }

  // They're the best of all the offers, however those were cut down, counted and joined.
  claim if succeeds {
    are_finalists(result.finalists, old @offers, old @minimum) and result.come_first()
  }

  // Nobody misses a group that costs more than one they were shown.
  claim if succeeds { result.miss_nothing(old @offers, old @minimum) }

  top = @top
  var groups = @finalists()
  spec finalists = groups
  ids = renumber(edit groups)
  keys = keys_of(ids)
  leaders = Leaders.of(groups, top, keys, piece_size, proof_only(finalists))
  proof leaders_are_costliest(leaders, old @offers, old @minimum)
  leaders
}

spec fn Leaders.miss_nothing(self, offers: [Offer], minimum: Int) -> Bool {
  every group: Group {
    if times_offered(group, offers) > 0 and group.totals.installs >= minimum {
      (any listed in @groups { @finalists.get(listed.id) == group })
        or every listed in @groups { costs_at_least(listed, group) }
    }
  }
}

// Gives each group its position as its id, and returns the old ids.
fn renumber(edit groups: [Group]) -> List<u32> {
  claim result == (old groups).map(group => group.id) and is_renumbered(groups, old groups)

  var ids = List.filled(groups.size, u32(0))
  for i, edit group in groups { ids[i] = replace(edit group.id, u32(i)) }
  ids
}

spec fn is_renumbered(groups: [Group], before: [Group]) -> Bool {
  groups.size == before.size
    and every i, group in groups { group.id == i and group.totals == before[i].totals }
}

fn Leaders.of(
  take groups: List<Group>,
  top: Top,
  take keys: Keys,
  piece_size: PieceSize,
  finalists: ProofOnly<List<Group>>,
) -> Leaders {
  require every category in keys { category.size == groups.size }
  proved require is_renumbered(groups, finalists)

  claim result.finalists == finalists and result.keys == keys
  claim result.groups.size == min(top, finalists.size) and result.come_first()

  proof renumbered_are_finalists(groups, finalists)
  Leaders { groups: costliest(groups, top, keys, piece_size), keys, finalists }
}
