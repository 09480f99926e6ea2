// Lays out answers as tables.
import unicode { Align }
import ./cube { Cube }
import ./drilling { Drilled }
import ./totals { Totals }

pub const figure_names: List<Text> = ["installs", "spend", "per install"]
pub const figure_alignments: List<Align> = [:right, :right, :right]

pub fn figures(group: Totals) -> List<Text> {
  claim result.size == 3
    and result[0] == signed_decimal(group.installs)
    and result[1] == fixed_point_text(group.spend.units, 2)
    and result[2] == group.spelled_cost()

  ["{group.installs}", "{group.spend}", group.cost_text()]
}

pub fn subtotal(group: Totals) -> Text {
  unicode.format_table([figure_names, figures(group)], figure_alignments)
}

// The lines below a drill-down's table.
pub fn footer(found: Drilled) -> Text {
  ranked = found.ranked_count.with_noun("ranked group", "ranked groups")
  listed = "\nListed {found.leaders.groups.size.with_commas()} of {ranked}.\n"
  if found.unranked_count == 0 { return listed }
  count = found.unranked_count.with_noun("group", "groups")
  minimum = found.minimum.with_noun("install", "installs")
  installs = found.unranked.installs.with_noun("install", "installs")
  "{listed}Not ranked: {count} below {minimum}, with {installs} for {found.unranked.spend} in all.\n"
}

pub fn levels(source: Cube) -> Text {
  var lines: List<List<Text>> = [["category", "values", "nodes"]]
  for level in source.levels {
    lines.push([level.category, "{level.value_count()}", "{level.node_count}"])
  }

  unicode.format_table(lines, [:left, :right, :right])
}
