// Decides which of a category's values its filters keep. It goes by keys, which are in the order of
// their values.
must not panic

pub data Selection {
  named: Set<u32>? = none,  // The plain values that some row has, or none if none were given.
  excepted: Set<u32> = Set(),
  start: u32 = 0,  // Only the keys `start..end` may be kept.
  end: u32,
  last: Int? = none,  // How many of the latest to take, of those that the other fields keep.
}

// Whether a key passes every filter but `:last`.
spec fn Selection.passes(self, key: u32) -> Bool {
  is_named = if @named is some(keys) { keys.has(key) } else { true }
  is_named and not @excepted.has(key) and @start <= key < @end
}

// Returns the kept keys, with the latest first.
pub fn Selection.kept_keys(self) -> List<u32> {
  claim every key in result { @passes(key) }
  claim every i in 1..result.size { result[i - 1] > result[i] }
  claim if @last is some(count) { result.size <= max(count, 0) }

  // A key that passes is left out only if `:last` has taken its fill of later ones.
  claim every key: u32 {
    if @passes(key) and not result.has(key) {
      @last is some(count) and result.size >= count and every later in result { later > key }
    }
  }

  (start, end) = @span()
  var kept = List<u32>()
  for key in reverse start..end {
    if @last is some(count) and kept.size >= count { break }
    if (@named?.has(key) else true) and not @excepted.has(key) { kept.push(key) }
  }

  kept
}

// Narrows the keys to those around the named ones, so that one value is quick to find among
// millions.
fn Selection.span(self) -> (u32, u32) {
  keys = @named?.keys() else return (@start, @end)
  (some(least), some(most)) = (keys.min(), keys.max()) else return (0, 0)
  (max(@start, least), if most < @end { most + 1 } else { @end })
}
