// Why the order of groups is one that they can be sorted by, and what follows from that.
part of ranking

proof fn beats_is_total(a: Totals, b: Totals) {
  require a.installs >= 1, b.installs >= 1

  claim Int(beats(a, b)) + Int(beats(b, a)) + Int(a == b) == 1

  unfold beats(a, b)
  unfold beats(b, a)
}

proof fn beats_is_transitive(a: Totals, b: Totals, c: Totals) {
  require a.installs >= 1, b.installs >= 1, c.installs >= 1

  claim if beats(a, c) { beats(a, b) or beats(b, c) }

  unfold beats(a, b)
  unfold beats(b, c)
  unfold beats(a, c)
  prove lead(a, c) * b.installs == lead(a, b) * c.installs + lead(b, c) * a.installs
  signs_add_up(lead(a, c), lead(a, b), lead(b, c), b.installs, c.installs, a.installs)
}

spec fn lead(a: Totals, b: Totals) -> Int {
  a.spend.units * b.installs - b.spend.units * a.installs
}

proof fn signs_add_up(sum: Int, x: Int, y: Int, scale: Int, x_scale: Int, y_scale: Int) {
  require scale >= 1, x_scale >= 1, y_scale >= 1, sum * scale == x * x_scale + y * y_scale

  claim if x <= 0 and y <= 0 { sum < 0 or (sum == 0 and x == 0 and y == 0) }
}

proof fn beats_is_an_order(groups: [Group]) {
  claim is_strict_weak_order(groups, (a, b) => beats(a.totals, b.totals))

  prove every a in groups {
    every b in groups {
      not (beats(a.totals, b.totals) and beats(b.totals, a.totals))
    }
  } by {
    beats_is_total(a.totals, b.totals)
  }

  prove every a in groups {
    every b in groups {
      every c in groups {
        not beats(a.totals, c.totals) or beats(a.totals, b.totals) or beats(b.totals, c.totals)
      }
    }
  } by {
    beats_is_transitive(a.totals, b.totals, c.totals)
  }
}

proof fn names_are_ordered(a: u32, b: u32, c: u32, keys: Keys, start: Int) {
  decreases keys.size - start

  claim not (has_lower_name(a, b, keys, start) and has_lower_name(b, a, keys, start))
  claim if has_lower_name(a, c, keys, start) {
    has_lower_name(a, b, keys, start) or has_lower_name(b, c, keys, start)
  }

  if start < keys.size { names_are_ordered(a, b, c, keys, start + 1) }
}

proof fn groups_are_ordered(a: Group, b: Group, c: Group, keys: Keys) {
  claim not (precedes(a, b, keys) and precedes(b, a, keys))
  claim if precedes(a, c, keys) { precedes(a, b, keys) or precedes(b, c, keys) }

  unfold precedes(a, b, keys)
  unfold precedes(b, a, keys)
  unfold precedes(b, c, keys)
  unfold precedes(a, c, keys)
  beats_is_total(a.totals, b.totals)
  beats_is_transitive(a.totals, b.totals, c.totals)
  names_are_ordered(a.id, b.id, c.id, keys, 0)
}

proof fn precedes_is_an_order(groups: [Group], keys: Keys) {
  claim is_strict_weak_order(groups, (a, b) => precedes(a, b, keys))

  prove every a in groups {
    every b in groups { not (precedes(a, b, keys) and precedes(b, a, keys)) }
  } by {
    groups_are_ordered(a, b, b, keys)
  }

  prove every a in groups {
    every b in groups {
      every c in groups {
        not precedes(a, c, keys) or precedes(a, b, keys) or precedes(b, c, keys)
      }
    }
  } by {
    groups_are_ordered(a, b, c, keys)
  }
}

proof fn costlier_precedes(a: Group, b: Group, keys: Keys) {
  claim costs_at_least(b, a) or precedes(a, b, keys)

  unfold precedes(a, b, keys)
  unfold beats(a.totals, b.totals)
}

proof fn strict_order_has_no_repeat(groups: [Group], keys: Keys) {
  require every i in 1..groups.size { precedes(groups[i - 1], groups[i], keys) }

  claim is_ranked(groups, keys) and groups.all_distinct(group => group)

  prove every j in 0..groups.size {
    every i in 0..j {
      precedes(groups[i], groups[j], keys) and not precedes(groups[j], groups[i], keys)
    }
  } by {
    earlier_precedes(groups, keys, i, j)
  }
}

proof fn earlier_precedes(groups: [Group], keys: Keys, i: Int, j: Int) {
  require every k in 1..groups.size { precedes(groups[k - 1], groups[k], keys) }
  require 0 <= i < j < groups.size

  claim precedes(groups[i], groups[j], keys) and not precedes(groups[j], groups[i], keys)

  groups_are_ordered(groups[i], groups[j], groups[j - 1], keys)
  groups_are_ordered(groups[j - 1], groups[j], groups[j], keys)
  if i < j - 1 { earlier_precedes(groups, keys, i, j - 1) }
}

proof fn none_is_lost(proposed: [Group], groups: [Group]) {
  require proposed.size == groups.size, proposed.all_distinct(group => group)
  require every group in proposed { groups.has(group) }

  claim is_permutation(proposed, groups)

  pigeonhole(proposed, group => group, groups)
  prove every group in proposed + groups { proposed.count_of(group) == groups.count_of(group) } by {
    counted_once(proposed, group)
    counted_once(groups, group)
  }
}

proof fn counted_once(groups: [Group], wanted: Group) {
  require groups.all_distinct(group => group)

  claim groups.count_of(wanted) == Int(groups.has(wanted))

  if groups.size > 0 { counted_once(groups[..groups.size - 1], wanted) }
}

proof fn sorted_groups_split(groups: [Group], end: Int) {
  require groups.sorted((a, b) => beats(a.totals, b.totals)), 1 <= end <= groups.size
  require end == groups.size or groups[end].totals != groups[end - 1].totals

  claim reaching(groups, groups[end - 1].totals) == groups[..end]

  bar = groups[end - 1].totals
  beats_is_total(bar, bar)
  prove every i in 0..end { reaches(groups[i], bar) }
  prove every i in end..groups.size { not reaches(groups[i], bar) } by {
    beats_is_total(bar, groups[end].totals)
    beats_is_transitive(bar, groups[i].totals, groups[end].totals)
  }

  prove reaching(groups[..end], bar) == groups[..end]
  prove reaching(groups[end..], bar).size == 0
  prove groups == groups[..end] + groups[end..]
}

proof fn reaching_ignores_order(a: [Group], b: [Group], bar: Totals?) {
  require is_permutation(a, b)

  claim is_permutation(reaching(a, bar), reaching(b, bar))

  permutation_filter(a, b, group => reaches(group, bar))
}

proof fn named_groups_compare(a: Group, b: Group, keys: Keys) {
  require has_name(a, keys), has_name(b, keys)

  claim ranks_before(a, b, keys) returns _
}

proof fn cheaper_groups_are_out(offers: [Offer], bar: Totals?) {
  require every offer in offers { is_cheaper(offer, bar) }

  claim every group: Group { not reaches(group, bar) or times_offered(group, offers) == 0 } by {
    count_of_positive(offers, offer_of(group.id, group.totals))
    if bar is some(least) { unfold beats(least, group.totals) }
  }
}

proof fn bar_can_rise(
  before: [Group],
  after: [Group],
  offers: [Offer],
  minimum: Int,
  bar: Totals?,
  higher: Totals,
) {
  require are_kept(before, offers, minimum, bar), is_permutation(after, reaching(before, higher))
  require higher.installs >= 1,
    if bar is some(least) { least.installs >= 1 and not beats(least, higher) }

  claim are_kept(after, offers, minimum, higher)

  prove every group: Group {
    after.count_of(group) == (if reaches(group, higher) { before.count_of(group) } else { 0 })
      and (reaches(group, bar) or not reaches(group, higher))
  } by {
    permutation_count_of(after, reaching(before, higher), group)
    count_of_reaching(before, higher, group)
    if bar is some(least) { beats_is_transitive(least, higher, group.totals) }
  }
}

proof fn count_of_reaching(groups: [Group], bar: Totals?, group: Group) {
  claim reaching(groups, bar).count_of(group)
    == if reaches(group, bar) { groups.count_of(group) } else { 0 }

  if groups.size > 0 { count_of_reaching(groups[..groups.size - 1], bar, group) }
}

proof fn kept_groups_join(
  own: [Group],
  offers: [Offer],
  more: [Group],
  more_offers: [Offer],
  minimum: Int,
  bar: Totals?,
) {
  require are_kept(own, offers, minimum, bar), are_kept(more, more_offers, minimum, bar)

  claim are_kept(own + more, offers + more_offers, minimum, bar)
}

proof fn kept_groups_are_finalists(
  groups: [Group],
  kept: [Group],
  offers: [Offer],
  minimum: Int,
  bar: Totals?,
) {
  require are_kept(kept, offers, minimum, bar), is_permutation(groups, kept)
  require if bar is some(least) { least.installs >= 1 }

  claim are_finalists(groups, offers, minimum)

  prove every group: Group {
    groups.count_of(group) == kept.count_of(group)
      and groups.has(group) == (groups.count_of(group) > 0)
  } by {
    permutation_count_of(groups, kept, group)
    count_of_positive(groups, group)
  }

  if bar is some(least) {
    prove every group: Group {
      every finalist in groups { reaches(group, bar) or beats(finalist.totals, group.totals) }
    } by {
      prove groups.has(finalist)
      beats_is_transitive(least, finalist.totals, group.totals)
    }
  }
}

proof fn renumbered_are_finalists(groups: [Group], finalists: [Group]) {
  require is_renumbered(groups, finalists)

  claim groups.all_distinct(group => group.id)
  claim every group: Group { groups.has(group) == is_finalist(group, finalists) } by {
    if is_finalist(group, finalists) { prove groups[group.id] == group }
  }
}

proof fn leaders_are_costliest(leaders: Leaders, offers: [Offer], minimum: Int) {
  spec groups = leaders.groups

  require are_finalists(leaders.finalists, offers, minimum), leaders.come_first()

  claim every group in groups { group.totals.installs >= minimum } by {
    prove leaders.finalists.has(leaders.finalists[group.id])
  }

  claim every i in 1..groups.size { costs_at_least(groups[i - 1], groups[i]) } by {
    costlier_precedes(groups[i], groups[i - 1], leaders.keys)
  }

  claim leaders.miss_nothing(offers, minimum) by {
    prove every group: Group {
      if times_offered(group, offers) > 0 and group.totals.installs >= minimum {
        (any listed in groups { leaders.finalists.get(listed.id) == group })
          or every listed in groups { costs_at_least(listed, group) }
      }
    } by {
      group_is_not_missed(leaders, group)
    }
  }
}

proof fn group_is_not_missed(leaders: Leaders, group: Group) {
  require leaders.come_first(), leaders.finalists.size <= 1 << 32
  require leaders.finalists.has(group)
    or every finalist in leaders.finalists { beats(finalist.totals, group.totals) }

  claim (any listed in leaders.groups { leaders.finalists.get(listed.id) == group })
    or every listed in leaders.groups { costs_at_least(listed, group) }

  if leaders.finalists.find(group) is some(at) {
    renumbered = Group { id: u32(at), totals: group.totals }
    prove is_finalist(renumbered, leaders.finalists)
    if leaders.groups.has(renumbered) { return }
    prove every listed in leaders.groups { costs_at_least(listed, group) } by {
      costlier_precedes(renumbered, listed, leaders.keys)
    }
  } else {
    prove every listed in leaders.groups { costs_at_least(listed, group) } by {
      prove beats(leaders.finalists[listed.id].totals, group.totals)
      unfold beats(listed.totals, group.totals)
    }
  }
}

proof fn sums_join(
  own: Totals?,
  offers: [Offer],
  more: Totals?,
  more_offers: [Offer],
  minimum: Int,
) {
  require adds_up(own, below(offers, minimum)), adds_up(more, below(more_offers, minimum))

  claim adds_up(
    if more is some(sum) { own?.plus(sum) } else { none },
    below(offers + more_offers, minimum),
  )

  prove below(offers + more_offers, minimum) == below(offers, minimum) + below(more_offers, minimum)

  sums_are_bounded(below(offers, minimum))
  sums_are_bounded(below(more_offers, minimum))
}

proof fn sums_are_bounded(offers: [Offer]) {
  claim offers.sum(offer => max(offer.installs, 0)) >= max(offers.sum(offer => offer.installs), 0)
  claim offers.sum(offer => max(offer.cents, 0)) >= max(offers.sum(offer => offer.cents), 0)
  claim offers.sum(offer => min(offer.cents, 0)) <= min(offers.sum(offer => offer.cents), 0)

  if offers.size > 0 { sums_are_bounded(offers[..offers.size - 1]) }
}
