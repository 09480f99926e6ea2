// Remembers the node that each list of nodes was merged into.
//
// A merge is filed under its newest part. That part is in few merges, and has often just been made,
// so a lookup is shorter than a hash table's and seldom leaves the cache.

pub type Merges {
  latest: List<u32> = [],  // By node: the number of the last merge that was filed under it, or 0.
  merges: List<Merge> = [Merge { previous: 0, node: 0, parts_end: 0 }],  // Numbers start at 1.
  parts: List<u32> = [],
}

// A merge's parts start where those of the one before it in the list end.
type Merge { previous: u32, node: u32, parts_end: Size }

pub fn Merges.new() -> Merges { Merges {} }

pub fn Merges.find(self, parts: [u32]) -> u32? {
  var number = try @latest.get(newest(parts))
  while number != 0 {
    merge = @merges[number]
    if @parts[@merges[number - 1].parts_end..merge.parts_end] == parts { return merge.node }
    number = merge.previous
  }

  none
}

pub fn Merges.add(edit self, parts: [u32], node: u32) {
  @latest.grow_to(newest(parts) + 1, 0)
  previous = replace(edit @latest[newest(parts)], u32(@merges.size))
  @parts.extend(parts)
  @merges.push(Merge { previous, node, parts_end: @parts.size })
}

fn newest(parts: [u32]) -> Int { parts.max() else panic("a merge has parts") }

type FewNodes = u32 where it < 3

test "it agrees with a Map" (steps: List<(FewNodes, List<FewNodes>)>) {
  var merges = Merges.new(), model = Map<List<u32>, u32>()
  for node, (first, rest) in steps {
    parts = [u32(first)] + rest.map(part => u32(part))
    expect merges.find(parts) == model.get(parts)
    merges.add(parts, u32(node))
    model[parts] = u32(node)
  }
}
