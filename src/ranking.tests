import random
import ./totals { Money }

fn ranking_of(figures: [(Int, Int)], minimum: Minimum, top: Top) -> Ranking {
  var ranking = Ranking.new(minimum, top)
  for key, (installs, cents) in figures {
    ranking.offer(u32(key), Totals { installs, spend: Money.units(cents) })
  }

  ranking
}

// Each group's one key is its id.
fn Ranking.keys(self) -> List<Int> {
  leaders = @leaders(ids => [ids])
  expect @leaders(ids => [ids], piece_size: 7).groups == leaders.groups
  leaders.groups.map(group => Int(leaders.keys[0][group.id]))
}

test "ties go to more installs, and then to the lower key" {
  expect ranking_of([(3, 100), (6, 200), (3, 100), (3, 101), (1, -5), (1, 0)], 1, 9).keys()
    == [3, 1, 0, 2, 5, 4]
}

test "a group at the minimum is ranked, and one below it is only counted" {
  ranking = ranking_of([(9, 900), (10, 1), (0, 50)], 10, Int.max_value())
  expect ranking.keys() == [1]
  expect ranking.unranked_count == 2
  expect ranking.unranked == Totals { installs: 9, spend: 9.50 }
}

test "costs that a float can't tell apart are ranked" {
  large = 1 << 60
  expect ranking_of([(large, large + 1), (large - 1, large)], 1, 1).keys() == [1]
}

type Few = Int where 1 <= it <= 6

// There are enough groups for the list to be cut down several times, and many of them tie. Every
// count of installs divides 60, so the model can sort by whole sixtieths of a cent.
test "it agrees with sorting all the groups" (seed: u16, minimum: Few, top: Few) {
  var rng = random.new(seed)
  figures = List.filled_by(400, _ => (rng.below(7), rng.below(20) - 3))
  expected = List
    .filled_by(400, key => key)
    .filter(key => figures[key].0 >= minimum)
    .sorted_by(key => (-figures[key].1 * 60 / figures[key].0, -figures[key].0, key))

  var order = List.filled_by(400, key => key), ranking = Ranking.new(minimum, top * top)
  rng.shuffle(edit order)
  for share in order.chunks(each(400, 180)) {
    var own = Ranking.new(minimum, top * top)
    for key in share {
      own.offer(u32(key), Totals { installs: figures[key].0, spend: Money.units(figures[key].1) })
    }

    ranking.join(own)
  }

  expect ranking.keys() == expected.first_items(top * top)
  expect ranking.ranked_count == expected.size
}

test "names decide among any number of groups that tie" {
  var ranking = Ranking.new(1, 2)
  for key in reverse u32(0)..1000 { ranking.offer(key, Totals { installs: 1 }) }
  expect ranking.keys() == [0, 1]
}

// Giving up would keep every claim, and only make a long listing slow.
test "ordinary figures are arranged, ties included" {
  groups = List.filled_by(300, i => Group {
    id: u32(i),
    totals: Totals { installs: i % 7 + 1, spend: Money.units(i % 20 - 3) },
  })

  expect arranged(groups, [groups.map(group => 299 - group.id)], 16) is not none
}

test "names are compared in the order that their categories were listed" {
  names: Keys = [[1, 0, 1, 0], [0, 1, 1, 0]]
  leaders = ranking_of([(1, 5); 4], 1, each(3, 4)).leaders(_ => names, piece_size: each(1, 9))
  expect leaders.groups[..3].map(group => group.id) == [3, 1, 0]
}

// These figures round as floats, so the order that's proposed is wrong, even among equal costs.
test "a long ranking is exact, though it's arranged by rounded costs" {
  large = (1 << 58) + 33
  figures = List.filled_by(20, i => (large + 37 * i, 3 * (large + 37 * i) - Int(i % 2 == 0)))
  expect ranking_of(figures, 1, 99).keys()
    == [19, 17, 15, 13, 11, 9, 7, 5, 3, 1, 18, 16, 14, 12, 10, 8, 6, 4, 2, 0]
}
