// Lays out answers as tables.
import unicode { Align }
import ./cube { Cube }
import ./totals { Totals }

const figure_names: List<Text> = ["installs", "spend", "per install"]
const figure_alignments: List<Align> = [:right, :right, :right]

fn figures(group: Totals) -> List<Text> { ["{group.installs}", "{group.spend}", group.cost_text()] }

pub fn subtotal(group: Totals) -> Text {
  unicode.format_table([figure_names, figures(group)], figure_alignments)
}

pub fn levels(source: Cube) -> Text {
  var lines: List<List<Text>> = [["category", "values", "nodes"]]
  for level in source.levels {
    lines.push([level.category, "{level.value_count()}", "{level.node_count()}"])
  }

  unicode.format_table(lines, [:left, :right, :right])
}
