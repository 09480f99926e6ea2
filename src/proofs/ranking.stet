// Why the order of groups is one that they can be sorted by, and what follows from that.
part of ranking

proof fn beats_is_total(a: Totals, b: Totals) {
  require a.installs >= 1, b.installs >= 1

  claim Int(beats(a, b)) + Int(beats(b, a)) + Int(a == b) == 1

  unfold beats(a, b)
  unfold beats(b, a)
}

proof fn beats_is_transitive(a: Totals, b: Totals, c: Totals) {
  require a.installs >= 1, b.installs >= 1, c.installs >= 1

  claim if beats(a, c) { beats(a, b) or beats(b, c) }

  unfold beats(a, b)
  unfold beats(b, c)
  unfold beats(a, c)
  prove lead(a, c) * b.installs == lead(a, b) * c.installs + lead(b, c) * a.installs
  signs_add_up(lead(a, c), lead(a, b), lead(b, c), b.installs, c.installs, a.installs)
}

spec fn lead(a: Totals, b: Totals) -> Int {
  a.spend.units * b.installs - b.spend.units * a.installs
}

proof fn signs_add_up(sum: Int, x: Int, y: Int, scale: Int, x_scale: Int, y_scale: Int) {
  require scale >= 1, x_scale >= 1, y_scale >= 1, sum * scale == x * x_scale + y * y_scale

  claim if x <= 0 and y <= 0 { sum < 0 or (sum == 0 and x == 0 and y == 0) }
}

proof fn beats_is_an_order(groups: [Group]) {
  claim is_strict_weak_order(groups, (a, b) => beats(a.totals, b.totals))

  prove every a in groups {
    every b in groups {
      not (beats(a.totals, b.totals) and beats(b.totals, a.totals))
    }
  } by {
    beats_is_total(a.totals, b.totals)
  }

  prove every a in groups {
    every b in groups {
      every c in groups {
        not beats(a.totals, c.totals) or beats(a.totals, b.totals) or beats(b.totals, c.totals)
      }
    }
  } by {
    beats_is_transitive(a.totals, b.totals, c.totals)
  }
}

proof fn names_are_ordered(a: u32, b: u32, c: u32, keys: Keys, start: Int) {
  decreases keys.size - start

  claim not (has_lower_name(a, b, keys, start) and has_lower_name(b, a, keys, start))
  claim if has_lower_name(a, c, keys, start) {
    has_lower_name(a, b, keys, start) or has_lower_name(b, c, keys, start)
  }

  if start < keys.size { names_are_ordered(a, b, c, keys, start + 1) }
}

proof fn groups_are_ordered(a: Group, b: Group, c: Group, keys: Keys) {
  claim not (precedes(a, b, keys) and precedes(b, a, keys))
  claim if precedes(a, c, keys) { precedes(a, b, keys) or precedes(b, c, keys) }

  unfold precedes(a, b, keys)
  unfold precedes(b, a, keys)
  unfold precedes(b, c, keys)
  unfold precedes(a, c, keys)
  beats_is_total(a.totals, b.totals)
  beats_is_transitive(a.totals, b.totals, c.totals)
  names_are_ordered(a.id, b.id, c.id, keys, 0)
}

proof fn precedes_is_an_order(groups: [Group], keys: Keys) {
  claim is_strict_weak_order(groups, (a, b) => precedes(a, b, keys))

  prove every a in groups {
    every b in groups { not (precedes(a, b, keys) and precedes(b, a, keys)) }
  } by {
    groups_are_ordered(a, b, b, keys)
  }

  prove every a in groups {
    every b in groups {
      every c in groups {
        not precedes(a, c, keys) or precedes(a, b, keys) or precedes(b, c, keys)
      }
    }
  } by {
    groups_are_ordered(a, b, c, keys)
  }
}

proof fn costlier_precedes(a: Group, b: Group, keys: Keys) {
  claim costs_at_least(b, a) or precedes(a, b, keys)

  unfold precedes(a, b, keys)
  unfold beats(a.totals, b.totals)
}

proof fn strict_order_has_no_repeat(groups: [Group], keys: Keys) {
  require every i in 1..groups.size { precedes(groups[i - 1], groups[i], keys) }

  claim is_ranked(groups, keys) and groups.all_distinct(group => group)

  prove every j in 0..groups.size {
    every i in 0..j {
      precedes(groups[i], groups[j], keys) and not precedes(groups[j], groups[i], keys)
    }
  } by {
    earlier_precedes(groups, keys, i, j)
  }
}

proof fn earlier_precedes(groups: [Group], keys: Keys, i: Int, j: Int) {
  require every k in 1..groups.size { precedes(groups[k - 1], groups[k], keys) }
  require 0 <= i < j < groups.size

  claim precedes(groups[i], groups[j], keys) and not precedes(groups[j], groups[i], keys)

  groups_are_ordered(groups[i], groups[j], groups[j - 1], keys)
  groups_are_ordered(groups[j - 1], groups[j], groups[j], keys)
  if i < j - 1 { earlier_precedes(groups, keys, i, j - 1) }
}

proof fn none_is_lost(proposed: [Group], groups: [Group]) {
  require proposed.size == groups.size, proposed.all_distinct(group => group)
  require every group in proposed { groups.has(group) }

  claim is_permutation(proposed, groups)

  pigeonhole(proposed, group => group, groups)
  prove every group in proposed + groups { proposed.count_of(group) == groups.count_of(group) } by {
    counted_once(proposed, group)
    counted_once(groups, group)
  }
}

proof fn counted_once(groups: [Group], wanted: Group) {
  require groups.all_distinct(group => group)

  claim groups.count_of(wanted) == Int(groups.has(wanted))

  if groups.size > 0 { counted_once(groups[..groups.size - 1], wanted) }
}

proof fn sorted_groups_split(groups: [Group], end: Int) {
  require groups.sorted((a, b) => beats(a.totals, b.totals)), 1 <= end <= groups.size
  require end == groups.size or groups[end].totals != groups[end - 1].totals

  claim reaching(groups, groups[end - 1].totals) == groups[..end]

  bar = groups[end - 1].totals
  beats_is_total(bar, bar)
  prove every i in 0..end { reaches(groups[i], bar) }
  prove every i in end..groups.size { not reaches(groups[i], bar) } by {
    beats_is_total(bar, groups[end].totals)
    beats_is_transitive(bar, groups[i].totals, groups[end].totals)
  }

  prove reaching(groups[..end], bar) == groups[..end]
  prove reaching(groups[end..], bar).size == 0
  prove groups == groups[..end] + groups[end..]
}

proof fn reaching_ignores_order(a: [Group], b: [Group], bar: Totals?) {
  require is_permutation(a, b)

  claim is_permutation(reaching(a, bar), reaching(b, bar))

  permutation_filter(a, b, group => reaches(group, bar))
}

proof fn named_groups_compare(a: Group, b: Group, keys: Keys) {
  require has_name(a, keys), has_name(b, keys)

  claim ranks_before(a, b, keys) returns _
}
