test "a block of cells, worked by hand" {
  flags = [fresh | ends_node, 0, fresh, fresh | ends_node, 0]
  block = pack_cells([7, 7, 7, 7, 7], flags, [4, 4], true)
  expect block.bytes == concat([
    [u8(5), 0, 1],
    u64(0b01001).le_bytes(),
    u64(0b01101).le_bytes(),
    [u8(4), 0, 0, 0, 0],
    [u8(7), 0, 0, 0, 0],
  ])

  expect block.body_size == 24 and not block.ends_node
  expect (block.node_count, block.fresh_count, block.all_count) == (2, 3, 1)
}

type Flags = u8 where it < 4

test "a shape reads back" (pattern: List<Flags>, starts_node: Bool, size: u16) {
  cycle = pattern.map(flags => u8(flags)) + [ends_node]
  flags = List.filled_by(size % 200 + 1, i => cycle[i % cycle.size])
  block = pack_cells(flags.map(_ => u32(0)), flags, [], starts_node)
  var shape = Shape {}, all_count = 0
  expect shape.read(block.bytes[..block.body_size]).is_empty()
  expect shape.count == flags.size
  for i, cell in flags {
    is_first = if i == 0 { starts_node } else { flags[i - 1] & ends_node != 0 }
    is_last = cell & ends_node != 0
    found =
      [shape.ends, shape.singles, shape.fresh].map(words => (words[i / 64] >> (i % 64)) & 1 == 1)
    expect found == [is_last, is_first and is_last, cell & fresh != 0]
    all_count += Int(is_last and not is_first)
  }

  expect block.all_count == all_count
}

fn read_back(subtotals: [Totals]) -> List<Totals> {
  var figures = Figures {}
  figures.read(
    pack_subtotals(
      subtotals.map(both => Int(both.installs)),
      subtotals.map(both => both.spend.units),
    ).bytes
  )
  List.filled_by(figures.count, i => figures.get(i))
}

test "subtotals read back" (subtotals: List<Totals>) {
  expect read_back(subtotals.first_items(capacity)) == subtotals.first_items(capacity)
}

test "so do those at the edges of 32 and 64 bits" {
  installs = each(0, (1 << 31) - 1, 1 << 31, 1 << 32, Int.max_value())
  cents = each(Int.min_value(), -(1 << 31) - 1, -(1 << 31), (1 << 31) - 1, 1 << 31, Int.max_value())
  subtotals = [Totals {}, Totals { installs, spend: Money.units(cents) }]
  expect read_back(subtotals) == subtotals
}
