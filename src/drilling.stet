// Ranks the groups of a drill-down.
import cores
import io
import ./blocks { Figures }
import ./cube { Cube }
import ./directory { Entry, Sections }
import ./marks { Marks }
import ./old_tree { OldTree }
import ./pages { BadCube, Pages }
import ./question { Question }
import ./ranking { Leaders, Ranking }
import ./sifting
import ./totals { Totals }
import ./tree { Tree }

pub data Drilled {
  leaders: Leaders,
  ranked_count: Size,
  minimum: ranking.Minimum,
  unranked_count: Size,
  unranked: Totals,
}

pub fn drill(
  edit source: Cube,
  asked: Question,
  minimum: ranking.Minimum,
  top: ranking.Top,
) -> Drilled {
  empty = Ranking.new(minimum, top)
  match source.nodes {
    :in_blocks(tree) => drill_blocks(tree, edit source.index, asked, empty)
    :in_columns(tree) => drill_columns(tree, edit source.index, asked, empty)
  }
}

fn finish<E>(take groups: Ranking, keys_of: fn([u32]) -> ranking.Keys fails E) -> Drilled {
  // A build refuses rows whose sums could overflow.
  unranked = groups.unranked else fail BadCube.damaged
  (ranked_count, minimum, unranked_count) =
    (groups.ranked_count, groups.minimum, groups.unranked_count)
  Drilled { leaders: groups.leaders(keys_of), ranked_count, minimum, unranked_count, unranked }
}

fn drill_columns(
  source: OldTree,
  edit file: Pages,
  asked: Question,
  take groups: Ranking,
) -> Drilled {
  var keys = List.filled(asked.listed.size, List<u32>())
  var walk = source.walk(edit file, asked.choices)
  while source.next_group(edit file, edit walk) is some(figures) {
    if not groups.offer(u32.of(keys[0].size) else fail BadCube.damaged, figures) { continue }
    for i, depth in asked.listed {
      keys[i].push(u32.of(walk.steps[depth].key) else fail BadCube.damaged)
    }
  }

  finish(groups, ids => keys.map(category => ids.map(id => category[id])))
}

// A group's id is the number of its subtotal, and only the leaders' keys are looked up.
fn drill_blocks(source: Tree, edit index: Pages, asked: Question, take groups: Ranking) -> Drilled {
  marked = source.walk(edit index, asked.choices)
  entries = source.subtotals.covering(edit index, marked)
  shares =
    cores.map(tree.shares_of(entries), share => rank_blocks(index.file, share, marked, groups))
  for share in take shares { groups.join(share) }
  finish(groups, ids => {
    var keys = source.keys_of(edit index, asked.choices, ids)
    asked.listed.map(depth => keys[depth].take())
  })
}

fn rank_blocks(file: io.File, entries: [Entry], marked: Marks, take groups: Ranking) -> Ranking {
  var block = Sections.new(), figures = Figures {}
  for entry in entries {
    block.read(file, entry, false)
    figures.read(block.body())
    sifting.rank_block(figures, entry.first_node, marked, edit groups)
  }

  groups
}
