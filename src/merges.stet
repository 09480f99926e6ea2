// Remembers the node that each list of nodes was merged into. It's a hash table with linear
// probing, and all its lists share one allocation, where a Map would make one for each.
import splitmix

pub type Merges {
  slots: List<Slot> = List.filled(8, Slot {}),              // The size is a power of two.
  merges: List<Merge> = [Merge { node: 0, parts_end: 0 }],  // Numbers start at 1.
  parts: List<u32> = [],
}

// A slot is empty if its number is 0.
type Slot { hash: u32 = 0, number: u32 = 0 }

// A merge's parts start where those of the one before it end.
type Merge { node: u32, parts_end: Size }

pub fn Merges.new() -> Merges { Merges {} }

pub fn Merges.find(self, parts: [u32]) -> u32? {
  hash = hash_of(parts)
  var at = hash & (@slots.size - 1)
  while @slots[at].number != 0 {
    slot = @slots[at]
    if slot.hash == hash and @parts_of(slot.number) == parts { return @merges[slot.number].node }
    at = (at + 1) & (@slots.size - 1)
  }

  none
}

// The parts mustn't have been added before.
pub fn Merges.add(edit self, parts: [u32], node: u32) {
  if 4 * @merges.size > 3 * @slots.size {
    for slot in replace(edit @slots, List.filled(2 * @slots.size, Slot {})) {
      if slot.number != 0 { insert(edit @slots, slot) }
    }
  }

  insert(edit @slots, Slot { hash: hash_of(parts), number: u32(@merges.size) })
  @parts.extend(parts)
  @merges.push(Merge { node, parts_end: @parts.size })
}

fn Merges.parts_of(self, number: u32) -> [u32] {
  @parts[@merges[number - 1].parts_end..@merges[number].parts_end]
}

fn insert(edit slots: [Slot], slot: Slot) {
  var at = slot.hash & (slots.size - 1)
  while slots[at].number != 0 { at = (at + 1) & (slots.size - 1) }
  slots[at] = slot
}

fn hash_of(parts: [u32]) -> u32 {
  var hash = u64(parts.size)
  for part in parts { hash = (hash.rotate_left(29) ^ part) *% splitmix.increment }
  u32.wrap(splitmix.mix(hash))
}

type FewNodes = u32 where it < 3

test "it agrees with a Map" (steps: List<(FewNodes, List<FewNodes>)>) {
  var merges = Merges.new(), model = Map<List<u32>, u32>()
  for node, (first, rest) in steps {
    parts = [u32(first)] + rest.map(part => u32(part))
    expect merges.find(parts) == model.get(parts)
    if model.has(parts) { continue }
    merges.add(parts, u32(node))
    model[parts] = u32(node)
  }
}

// Among this many lists, some have the same 32-bit hash.
test "lists with the same hash are told apart" {
  var merges = Merges.new(), hashes = Set<u32>()
  for n in u32(0)..200_000 {
    hashes.add(hash_of([n, n + 1]))
    merges.add([n, n + 1], n)
  }

  expect hashes.size < 200_000
  for n in u32(0)..200_000 { expect merges.find([n, n + 1]) == n }
}
