// Ranks the groups of a drill-down.
import cores
import io
import ./blocks { Figures }
import ./cube { Cube }
import ./directory { Entry, Sections }
import ./grouping { Groups }
import ./marks { Marks }
import ./old_tree { OldTree }
import ./pages { BadCube, Pages }
import ./question { Question }
import ./ranking { Leaders, Ranking }
import ./sifting
import ./totals { Totals }
import ./tree { Tree }

pub data Drilled {
  leaders: Leaders,
  ranked_count: Size,
  minimum: ranking.Minimum,
  unranked_count: Size,
  unranked: Totals,
}

pub fn drill(
  edit source: Cube,
  asked: Question,
  minimum: ranking.Minimum,
  top: ranking.Top,
) -> Drilled {
  empty = Ranking.new(minimum, top)
  if asked.has_parts() {
    return rank_groups(whole_groups(edit source, asked), asked, empty)
  }

  match source.nodes {
    :in_blocks(tree) => drill_blocks(tree, edit source.index, asked, empty)
    :in_columns(tree) => drill_columns(tree, edit source.index, asked, empty)
  }
}

fn finish<E>(take groups: Ranking, keys_of: fn([u32]) -> ranking.Keys fails E) -> Drilled {
  // A build refuses rows whose sums could overflow.
  unranked = groups.unranked else fail BadCube.damaged
  (ranked_count, minimum, unranked_count) =
    (groups.ranked_count, groups.minimum, groups.unranked_count)
  Drilled { leaders: groups.leaders(keys_of), ranked_count, minimum, unranked_count, unranked }
}

fn whole_groups(edit source: Cube, asked: Question) -> Groups {
  var groups = Groups.new()
  match source.nodes {
    :in_blocks(tree) => tree.each_subtotal(
      edit source.index,
      asked.choices,
      asked.listed,
      (name, part) => add_part(edit groups, asked, name, part),
    )
    :in_columns(tree) => {
      var walk = tree.walk(edit source.index, asked.choices)
      while tree.next_group(edit source.index, edit walk) is some(part) {
        name = asked.listed.map(depth => u32.of(walk.steps[depth].key) else fail BadCube.damaged)
        add_part(edit groups, asked, name, part)
      }
    }
  }

  groups
}

// `keys` are the part's own, in each listed category.
inline fn add_part(edit groups: Groups, asked: Question, keys: [u32], part: Totals) fails BadCube {
  // The part goes to one group, whose keys are its own but for that of its region.
  claim if succeeds { Groups.add.calls.size == 1 }
  claim before Groups.add(_, name, added) {
    added == part and name.size == keys.size and every i, key in keys {
      name[i]
        == if asked.by_region is some((column, naming)) and i == column {
          naming.keys[key]
        } else {
          key
        }
    }
  }

  some((column, naming)) = asked.by_region else return groups.add(keys, part)
  name = List.filled_by(keys.size, i => if i == column { naming.key_for(keys[i]) } else { keys[i] })
  groups.add(name, part)
}

// A group's id is its position in the Map.
fn offer_all(whole: Groups, edit groups: Ranking) {
  // The ranking gets each group just once, with its whole total, and nothing else.
  claim if succeeds {
    groups.offers
      == old groups.offers + range_list(0, whole.by_name.size)
        .map(id => ranking.offer_of(id, whole.by_name.value_at(id)))
  }

  for id in 0..whole.by_name.size {
    groups.offer(u32.of(id) else fail BadCube.damaged, whole.by_name.value_at(id))
  }
}

fn rank_groups(whole: Groups, asked: Question, take groups: Ranking) -> Drilled {
  offer_all(whole, edit groups)
  finish(groups, ids => {
    List.filled_by(asked.listed.size, i => ids.map(id => whole.by_name.key_at(id)[i]))
  })
}

fn drill_columns(
  source: OldTree,
  edit file: Pages,
  asked: Question,
  take groups: Ranking,
) -> Drilled {
  var keys = List.filled(asked.listed.size, List<u32>())
  var walk = source.walk(edit file, asked.choices)
  while source.next_group(edit file, edit walk) is some(figures) {
    if not groups.offer(u32.of(keys[0].size) else fail BadCube.damaged, figures) { continue }
    for i, depth in asked.listed {
      keys[i].push(u32.of(walk.steps[depth].key) else fail BadCube.damaged)
    }
  }

  finish(groups, ids => keys.map(category => ids.map(id => category[id])))
}

// A group's id is the number of its subtotal, and only the leaders' keys are looked up.
fn drill_blocks(source: Tree, edit index: Pages, asked: Question, take groups: Ranking) -> Drilled {
  marked = source.walk(edit index, asked.choices)
  entries = source.subtotals.covering(edit index, marked)
  shares =
    cores.map(tree.shares_of(entries), share => rank_blocks(index.file, share, marked, groups))
  for share in take shares { groups.join(share) }
  finish(groups, ids => source.keys_of(edit index, asked.listed, ids))
}

fn rank_blocks(file: io.File, entries: [Entry], marked: Marks, take groups: Ranking) -> Ranking {
  var block = Sections.new(), figures = Figures {}
  for entry in entries {
    block.read(file, entry, false)
    figures.read(block.body())
    sifting.rank_block(figures, entry.first_node, marked, edit groups)
  }

  groups
}
