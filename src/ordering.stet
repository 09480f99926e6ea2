// Sorts things by a 64-bit key, as plain numbers, which vector instructions do several times
// faster.
import masks
import sorted/numbers
import ./bits

// Returns the positions of the keys, in order of key. `before` must agree with the keys, and
// decides between equal ones, unless `is_whole_key` says that any order will do for those.
pub simd fn positions(keys: [u64], is_whole_key: Bool, before: fn(u32, u32) -> Bool) -> List<u32> {
  require keys.size <= u32.max_value()

  // Each number is as many of a key's varying bits as fit, and then its position.
  first_key = keys.first() else return []
  var varying = u64(0)
  for key in keys { varying |= key ^ first_key }
  (shift, position_bits) = ((varying | 1).leading_zeros(), bits.low(keys.size.bit_width()))
  var sorted = List.filled_by(keys.size, i => ((keys[i] <<% shift) & ~position_bits) | u64(i))
  numbers.sort_u64s(edit sorted)

  var order = sorted.map(number => u32.wrap(number & position_bits))
  if is_whole_key and (varying <<% shift) & position_bits == 0 { return order }

  // These come after the last number, so that whole words of them can be compared.
  sorted.grow_by(64, ~sorted[keys.size - 1])
  var end = 0
  for first in 0..keys.size by 64 {
    (these, next) = (sorted[first..first + 64], sorted[first + 1..first + 65])
    bits.for_each(masks.bitmask_x64(k => these[k] ^ next[k] <= position_bits), k => {
      start = first + k
      if start < end or start >= keys.size { return }
      end = start + 2
      while sorted[end] ^ sorted[start] <= position_bits { end += 1 }
      order[start..end].sort_with(before)
    })
  }

  order
}

test "it agrees with a plain sort" (items: List<(u64, u8)>, mask: u64) {
  kept = each(mask, 0x8000_0000_0000_0003, 0)
  masked = items.map(((key, tie)) => (key & kept, tie))
  keys = masked.map(item => item.0)
  order = positions(keys, false, (a, b) => masked[a] < masked[b])
  expect order.map(at => masked[at]) == masked.sorted()
  expect positions(keys, true, (a, b) => keys[a] < keys[b]).map(at => keys[at]) == keys.sorted()
}
