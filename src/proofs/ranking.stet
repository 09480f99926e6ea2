// Why the order of groups is one that they can be sorted by, and what follows from that.
part of ranking

proof fn beats_is_an_order(groups: [Group]) {
  claim is_strict_weak_order(groups, (a, b) => beats(a.totals, b.totals))
}

proof fn groups_are_ordered(a: Group, b: Group, c: Group, keys: Keys) {
  claim not (precedes(a, b, keys) and precedes(b, a, keys))
  claim if precedes(a, c, keys) { precedes(a, b, keys) or precedes(b, c, keys) }
}

proof fn precedes_is_an_order(groups: [Group], keys: Keys) {
  claim is_strict_weak_order(groups, (a, b) => precedes(a, b, keys))

  prove every a in groups {
    every b in groups { not (precedes(a, b, keys) and precedes(b, a, keys)) }
  } by {
    groups_are_ordered(a, b, b, keys)
  }

  prove every a in groups {
    every b in groups {
      every c in groups {
        not precedes(a, c, keys) or precedes(a, b, keys) or precedes(b, c, keys)
      }
    }
  } by {
    groups_are_ordered(a, b, c, keys)
  }
}

proof fn strict_order_has_no_repeat(groups: [Group], keys: Keys) {
  require every i in 1..groups.size { precedes(groups[i - 1], groups[i], keys) }

  claim is_ranked(groups, keys) and groups.all_distinct(group => group)

  prove every j in 0..groups.size {
    every i in 0..j {
      precedes(groups[i], groups[j], keys) and not precedes(groups[j], groups[i], keys)
    }
  } by {
    earlier_precedes(groups, keys, i, j)
  }
}

proof fn earlier_precedes(groups: [Group], keys: Keys, i: Int, j: Int) {
  require every k in 1..groups.size { precedes(groups[k - 1], groups[k], keys) }
  require 0 <= i < j < groups.size

  claim precedes(groups[i], groups[j], keys) and not precedes(groups[j], groups[i], keys)

  groups_are_ordered(groups[i], groups[j], groups[j - 1], keys)
  groups_are_ordered(groups[j - 1], groups[j], groups[j], keys)
  if i < j - 1 { earlier_precedes(groups, keys, i, j - 1) }
}

proof fn none_is_lost(proposed: [Group], groups: [Group]) {
  require proposed.size == groups.size, proposed.all_distinct(group => group)
  require every group in proposed { groups.has(group) }

  claim is_permutation(proposed, groups)

  pigeonhole(proposed, group => group, groups)
}

proof fn sorted_groups_split(groups: [Group], end: Int) {
  require groups.sorted((a, b) => beats(a.totals, b.totals)), 1 <= end <= groups.size
  require end == groups.size or groups[end].totals != groups[end - 1].totals

  claim reaching(groups, groups[end - 1].totals) == groups[..end]

  bar = groups[end - 1].totals
  prove every i in end..groups.size { not reaches(groups[i], bar) }

  prove reaching(groups[..end], bar) == groups[..end]
}

proof fn bar_can_rise(
  before: [Group],
  after: [Group],
  offers: [Offer],
  minimum: Int,
  bar: Totals?,
  higher: Totals,
) {
  require are_kept(before, offers, minimum, bar), is_permutation(after, reaching(before, higher))
  require higher.installs >= 1,
    if bar is some(least) { least.installs >= 1 and not beats(least, higher) }

  claim are_kept(after, offers, minimum, higher)
}

proof fn kept_groups_join(
  own: [Group],
  offers: [Offer],
  more: [Group],
  more_offers: [Offer],
  minimum: Int,
  bar: Totals?,
) {
  require are_kept(own, offers, minimum, bar), are_kept(more, more_offers, minimum, bar)

  claim are_kept(own + more, offers + more_offers, minimum, bar)
}

proof fn kept_groups_are_finalists(
  groups: [Group],
  kept: [Group],
  offers: [Offer],
  minimum: Int,
  bar: Totals?,
) {
  require are_kept(kept, offers, minimum, bar), is_permutation(groups, kept)
  require if bar is some(least) { least.installs >= 1 }

  claim are_finalists(groups, offers, minimum)

  prove every group: Group {
    groups.count_of(group) == kept.count_of(group)
      and groups.has(group) == (groups.count_of(group) > 0)
  }
}

proof fn renumbered_are_finalists(groups: [Group], finalists: [Group]) {
  require is_renumbered(groups, finalists)

  claim groups.all_distinct(group => group.id)
  claim every group: Group { groups.has(group) == is_finalist(group, finalists) }
}

proof fn leaders_are_costliest(leaders: Leaders, offers: [Offer], minimum: Int) {
  spec groups = leaders.groups

  require are_finalists(leaders.finalists, offers, minimum), leaders.come_first()

  claim every group in groups { group.totals.installs >= minimum }

  claim every i in 1..groups.size { costs_at_least(groups[i - 1], groups[i]) }

  claim leaders.miss_nothing(offers, minimum) by {
    prove every group: Group {
      if times_offered(group, offers) > 0 and group.totals.installs >= minimum {
        (any listed in groups { leaders.finalists.get(listed.id) == group })
          or every listed in groups { costs_at_least(listed, group) }
      }
    } by {
      group_is_not_missed(leaders, group)
    }
  }
}

proof fn group_is_not_missed(leaders: Leaders, group: Group) {
  require leaders.come_first(), leaders.finalists.size <= 1 << 32
  require leaders.finalists.has(group)
    or every finalist in leaders.finalists { beats(finalist.totals, group.totals) }

  claim (any listed in leaders.groups { leaders.finalists.get(listed.id) == group })
    or every listed in leaders.groups { costs_at_least(listed, group) }

  if leaders.finalists.find(group) is some(at) {
    renumbered = Group { id: u32(at), totals: group.totals }
    if leaders.groups.has(renumbered) { return }
  }
}

proof fn sums_join(
  own: Totals?,
  offers: [Offer],
  more: Totals?,
  more_offers: [Offer],
  minimum: Int,
) {
  require adds_up(own, below(offers, minimum)), adds_up(more, below(more_offers, minimum))

  claim adds_up(
    if more is some(sum) { own?.plus(sum) } else { none },
    below(offers + more_offers, minimum),
  )

  prove below(offers + more_offers, minimum) == below(offers, minimum) + below(more_offers, minimum)

  sums_are_bounded(below(offers, minimum))
  sums_are_bounded(below(more_offers, minimum))
}

proof fn sums_are_bounded(offers: [Offer]) {
  claim offers.sum(offer => max(offer.installs, 0)) >= max(offers.sum(offer => offer.installs), 0)
  claim offers.sum(offer => max(offer.cents, 0)) >= max(offers.sum(offer => offer.cents), 0)
  claim offers.sum(offer => min(offer.cents, 0)) <= min(offers.sum(offer => offer.cents), 0)

  if offers.size > 0 { sums_are_bounded(offers[..offers.size - 1]) }
}
