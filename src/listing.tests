import sim
import ./ranking { Ranking }
import ./totals { Money }

const odd_values: List<Text> = [
  "",
  " ",
  "US ",
  "a|",
  "日本語",
  "e\u{301}",
  "\u{1b}[2J\n",
  "\u{200e}x\u{2028}",
  "👩\u{200d}👧",
  "a value that's longer than two bursts of sixteen bytes",
]

data Line { keys: [u8; 2], installs: u64, cents: Int, scale: u8 }

fn Line.totals(self) -> Totals {
  Totals {
    installs: max(Int(@installs >> 1) >> (@scale % 64), 1),
    spend: Money.units(@cents >> (@scale / 4)),
  }
}

fn expect_plain_table(lines: [(List<u32>, Totals)], top: ranking.Top) {
  var groups = Ranking.new(1, top)
  for id, (_, figures) in lines { groups.offer(u32(id), figures) }
  leaders = groups.leaders(ids => List.filled_by(2, i => ids.map(id => lines[id].0[i])))

  names: List<Text> = ["país", "ad set"]
  var rows: List<List<Text>> = [names + report.figure_names]
  for group in leaders.groups {
    rows.push(leaders.keys.map(keys => odd_values[keys[group.id]]) + report.figures(group.totals))
  }

  var printed = List<u8>()
  listing = Listing.new(leaders, names, [odd_values.size; 2], (_, key) => odd_values[key])
  listing.print(bytes => printed.extend(bytes), 3)
  expect printed.into_text()
    == unicode.format_table(rows, List.filled(2, unicode.Align.left) + report.figure_alignments)
}

test "it prints what the library's table does" (lines: List<Line>, top: u8) {
  expect_plain_table(
    lines.map(line => (line.keys.map(key => u32(key % odd_values.size)), line.totals())),
    Int(top) + 1,
  )
}

test "so it does for small figures, whose costs round in every way" {
  var lines = List<(List<u32>, Totals)>()
  for installs in [1, 3, 8, 200, 201, 400] {
    for cents in -3..12 {
      lines.push(([2, 4], Totals { installs, spend: Money.units(cents) }))
    }
  }

  expect_plain_table(lines, 1000)
}

test "a group that tied but wasn't listed doesn't widen a column" {
  expect_plain_table([([2, 2], Totals { installs: 1 }), ([9, 9], Totals { installs: 1 })], 1)
}

// Lists a group for each value.
fn expect_memory_in_proportion(values: [Text]) {
  var groups = Ranking.new(1, Int.max_value())
  for id in 0..values.size { groups.offer(u32(id), Totals { installs: 1 }) }
  leaders = groups.leaders(ids => [ids.list()])
  listing = Listing.new(leaders, ["campaign"], [values.size], (_, key) => values[key])

  var printed = 0
  allocated = sim.bytes_allocated(() => listing.print(bytes => { printed += bytes.size }))
  expect allocated <= 2 * printed + 1024
}

test "one value with many accents doesn't take room in every line" {
  expect_memory_in_proportion(List.filled(100, Text("US")) + ["e{"\u{301}".repeat(1000)}"])
}

test "printing takes memory in proportion to what's printed" (values: List<(Text, u16)>) {
  unseen = each("\u{301}", "\u{200b}")
  expect_memory_in_proportion(values.map(((text, count)) => text + unseen.repeat(count % 2000)))
}
