type Word = Int where 0 <= it <= 3
data Row { words: [Word; 2], installs: u8, cents: i8 }

// The words differ in their highest and lowest bits, so a sort can't fit them beside a position.
fn Row.label(self, word_count: Size) -> List<u64> {
  @words[..word_count].map(word => (u64(word / 2) << 63) | u64(word % 2))
}

fn run_of(rows: [Row], word_count: Size) -> Run {
  Run {
    labels: List.filled_by(word_count, i => rows.map(row => row.label(word_count)[i])),
    amounts: [rows.map(row => Int(row.installs)), rows.map(row => Int(row.cents))],
  }
}

test "merging agrees with a Map" (pieces: List<List<List<Row>>>, range_size: u8) {
  word_count = each(1, 2)
  runs = pieces.map(batches => {
    var gatherer = Gatherer.new(word_count)
    for rows in batches { gatherer.add(run_of(rows, word_count)) }
    gatherer.finish()
  })

  var model = Map<List<u64>, List<Int>>()
  for row in pieces.flatten().flatten() {
    edit sums = model.get_or_insert(row.label(word_count), [0, 0])
    sums[0] += row.installs
    sums[1] += row.cents
  }

  facts = merge(runs, word_count, :two_words, range_size % 8 + 1)
  found = List.filled_by(
    facts.size(),
    i => (facts.labels.map(word => word.items()[i]), facts.words().map(word => word[i])),
  )

  expect found == model.map((label, sums) => (label, sums)).sorted_by(fact => fact.0)
}

test "nearly all nearby repeats are gathered" {
  var gatherer = Gatherer.new(1)
  for batch in 0..7 {
    labels = List.filled_by(20_000, i => u64(batch * 10_000 + i % 10_000) << 30)
    gatherer.add(Run {
      labels: [labels],
      amounts: [List.filled(20_000, 1), List.filled(20_000, -3)],
    })
  }

  run = gatherer.finish()
  expect run.size() < 71_000
  expect run.sorted().amounts == [List.filled(70_000, 2), List.filled(70_000, -6)]
}

test "rows are still kept once there are too many facts for a hint to name" {
  var gatherer = Gatherer.new(1)
  sizes = [3, Int(position_mask), 3]
  for size in sizes {
    gatherer.add(Run {
      labels: [List.filled(size, u64(size))],
      amounts: [List.filled(size, 1), List.filled(size, 2)],
    })
  }

  run = gatherer.finish()
  expect run.amounts.map(word => word.sum()) == [sizes.sum(), 2 * sizes.sum()]
  expect run.labels[0].size == run.size() and run.labels[0].last() == 3
}
