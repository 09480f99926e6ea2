// Lays out answers as tables.
import unicode { Align }
import ./cube { Cube }
import ./pages { BadCube }
import ./ranking { Ranking }
import ./totals { Totals }

const figure_names: List<Text> = ["installs", "spend", "per install"]
const figure_alignments: List<Align> = [:right, :right, :right]

fn figures(group: Totals) -> List<Text> { ["{group.installs}", "{group.spend}", group.cost_text()] }

pub fn subtotal(group: Totals) -> Text {
  unicode.format_table([figure_names, figures(group)], figure_alignments)
}

// `listed` has the level of each of a group's keys.
pub fn drill_down(edit source: Cube, listed: [Int], groups: Ranking) -> Text {
  leaders = groups.leaders()
  var lines: List<List<Text>> = [listed.map(depth => source.levels[depth].category) + figure_names]
  for group in leaders {
    values = List.filled_by(listed.size, i => source.value_of(listed[i], group.keys[i]))
    lines.push(values + figures(group.totals))
  }

  var text = unicode.format_table(lines, List.filled(listed.size, Align.left) + figure_alignments)
  ranked = groups.ranked_count.with_noun("ranked group", "ranked groups")
  text.add("\nListed {leaders.size.with_commas()} of {ranked}.\n")
  if groups.unranked_count > 0 { text.add(unranked_line(groups)) }
  text
}

fn unranked_line(groups: Ranking) -> Text {
  // A build refuses rows whose sums could overflow.
  sum = groups.unranked else fail BadCube.damaged
  count = groups.unranked_count.with_noun("group", "groups")
  minimum = groups.minimum.with_noun("install", "installs")
  installs = sum.installs.with_noun("install", "installs")
  "Not ranked: {count} below {minimum}, with {installs} for {sum.spend} in all.\n"
}

pub fn levels(source: Cube) -> Text {
  var lines: List<List<Text>> = [["category", "values", "nodes"]]
  for level in source.levels {
    lines.push([level.category, "{level.value_count()}", "{level.node_count()}"])
  }

  unicode.format_table(lines, [:left, :right, :right])
}
