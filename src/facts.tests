import ./totals { Money }

type Word = Int where 0 <= it <= 3
data Row { words: [Word; 2], installs: u8, cents: i8 }

// The words differ in their highest and lowest bits, so a sort can't fit them beside a position.
fn Row.label(self, word_count: Size) -> List<u64> {
  @words[..word_count].map(word => (u64(word / 2) << 63) | u64(word % 2))
}

fn Row.totals(self) -> Totals { Totals { installs: @installs, spend: Money.units(@cents) } }

fn run_of(rows: [Row], word_count: Size) -> Run {
  Run {
    labels: List.filled_by(word_count, i => rows.map(row => row.label(word_count)[i])),
    totals: rows.map(row => row.totals()),
  }
}

test "merging agrees with a Map" (pieces: List<List<List<Row>>>, range_size: u8) {
  word_count = each(1, 2)
  runs = pieces.map(batches => {
    var gatherer = Gatherer.new(word_count)
    for rows in batches { gatherer.add(run_of(rows, word_count)) }
    gatherer.finish()
  })

  var model = Map<List<u64>, Totals>()
  for row in pieces.flatten().flatten() {
    add(edit model.get_or_insert(row.label(word_count), Totals {}), row.totals())
  }

  facts = merge(runs, word_count, range_size % 8 + 1)
  found = List.filled_by(
    facts.totals.size,
    i => (facts.labels.map(word => word.items()[i]), facts.totals.items()[i]),
  )

  expect found == model.map((label, sum) => (label, sum)).sorted_by(fact => fact.0)
}

test "nearly all nearby repeats are gathered" {
  var gatherer = Gatherer.new(1)
  for batch in 0..7 {
    labels = List.filled_by(20_000, i => u64(batch * 10_000 + i % 10_000) << 30)
    gatherer.add(Run { labels: [labels], totals: List.filled(20_000, Totals { installs: 1 }) })
  }

  run = gatherer.finish()
  expect run.totals.size < 71_000
  expect run.sorted().totals == List.filled(70_000, Totals { installs: 2 })
}
