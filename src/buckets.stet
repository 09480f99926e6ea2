// Groups items by key with a counting sort. One value is used again for every merge at a level, so
// it allocates nothing once it has grown, and its work depends on the items and not on the number
// of possible keys.
import ./labels { Key }

pub type Buckets {
  added: List<(Key, u32)> = [],
  pub readonly keys: List<Key> = [],  // The keys that have items, in order.
  items: List<u32> = [],
  ends: List<u32>,  // By key. It's the bucket's size until `sort`, and then its end in `items`.
}

pub fn Buckets.new(key_count: Size) -> Buckets { Buckets { ends: List.filled(key_count, u32(0)) } }

pub fn Buckets.clear(edit self) {
  for key in @keys { @ends[key] = 0 }
  @keys.clear()
  @added.clear()
}

pub fn Buckets.add(edit self, key: Key, item: u32) {
  if @ends[key] == 0 { @keys.push(key) }
  @ends[key] += 1
  @added.push((key, item))
}

// Call this once, after the last `add`. The items of a bucket stay in the order they were added.
pub fn Buckets.sort(edit self) {
  @keys.sort()
  var start = u32(0)
  for key in @keys { start += replace(edit @ends[key], start) }

  @items.grow_to(@added.size, 0)
  for (key, item) in @added {
    @items[@ends[key]] = item
    @ends[key] += 1
  }
}

// The items that were added with `keys[index]`.
pub fn Buckets.items_at(self, index: Int) -> [u32] {
  start = if index == 0 { 0 } else { @ends[@keys[index - 1]] }
  @items[start..@ends[@keys[index]]]
}

type FewKeys = u32 where it < 5

test "each use groups its own items, in the order they came" (uses: List<List<(FewKeys, u32)>>) {
  var buckets = Buckets.new(5)
  for pairs in uses {
    buckets.clear()
    for (key, item) in pairs { buckets.add(key, item) }
    buckets.sort()

    expect buckets.keys == Set.of(pairs.map(pair => Key(pair.0))).keys().sorted()
    for index, key in buckets.keys {
      expect buckets.items_at(index) == pairs.filter(pair => pair.0 == key).map(pair => pair.1)
    }
  }
}
