// Sorts things by a 64-bit key, as plain numbers, which vector instructions do several times
// faster.
import sorted/numbers
import ./bits

// Returns the positions of the keys, in order of key. `before` must agree with the keys, and
// decides between equal ones.
pub inline fn positions(keys: [u64], before: fn(Int, Int) -> Bool) -> List<u64> {
  // Each number is as many of a key's varying bits as fit, and then its position.
  var varying = u64(1)
  for key in keys { varying |= key ^ keys[0] }
  position_bits = bits.low(keys.size.bit_width())
  var order = List.filled_by(
    keys.size,
    i => ((keys[i] <<% varying.leading_zeros()) & ~position_bits) | u64(i),
  )

  numbers.sort_u64s(edit order)
  var start = 0
  for end in 1..=order.size {
    if end < order.size and order[end] ^ order[start] <= position_bits { continue }
    for edit number in order[start..end] { number &= position_bits }
    if end - start > 1 {
      order[start..end].sort_with((a, b) => before(Int(a), Int(b)))
    }

    start = end
  }

  order
}

test "it agrees with a plain sort" (items: List<(u64, u8)>, mask: u64) {
  masked = items.map(((key, tie)) => (key & (mask | (1 << 63)), tie))
  order = positions(masked.map(item => item.0), (a, b) => masked[a] < masked[b])
  expect order.map(at => masked[Int(at)]) == masked.sorted()
}
