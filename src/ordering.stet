// Sorts things by a 64-bit key, as plain numbers, which vector instructions do several times
// faster.
import masks
import parallel
import sorted/numbers
import ./bits

// Returns the positions of the keys, in order of key. `before` must agree with the keys, and
// decides between equal ones, unless `is_whole_key` says that any order will do for those.
pub fn positions(keys: [u64], is_whole_key: Bool, before: fn(u32, u32) -> Bool) -> List<u32> {
  packing = Packing.of(keys)
  sorted = packing.sorted(keys, 0)
  if is_whole_key and packing.is_exact { return packing.positions_in(sorted) }
  packing.with_ties_broken(sorted, before)
}

// The same on all cores. It sorts pieces of the list, and then each range of keys from all of them.
pub fn positions_on_all_cores(
  keys: [u64],
  piece_size: Size,
  before: pure fn(u32, u32) -> Bool,
) -> List<List<u32>> {
  packing = Packing.of(keys)
  count = keys.size.ceil_div(piece_size)
  pieces =
    parallel.filled_by(count, k => packing.sorted(keys.chunk_up_to(k, piece_size), k * piece_size))
  sample = pieces.flat_map(piece => List.filled_by(32, i => piece[i * piece.size / 32])).sorted()
  start_in = List.filled_by(count + 1, range => pieces.map(piece => {
    if range == count { return piece.size }
    least = if range == 0 { 0 } else { sample[32 * range] & ~packing.position_bits }
    piece.partition_point(number => number < least)
  }))

  parallel.filled_by(count, range => {
    var sorted = List<u64>()
    for k, piece in pieces {
      sorted.extend(piece[start_in[range][k]..start_in[range + 1][k]])
    }

    numbers.sort_u64s(edit sorted)
    packing.with_ties_broken(sorted, before)
  })
}

// Each number is as many of a key's varying bits as fit, and then its position.
data Packing { shift: masks.Lane64, position_bits: u64, is_exact: Bool }

simd fn Packing.of(keys: [u64]) -> Packing {
  require keys.size <= u32.max_value()

  first = keys.first() else 0
  var varying = u64(0)
  for key in keys { varying |= key ^ first }
  (shift, position_bits) = ((varying | 1).leading_zeros(), bits.low(keys.size.bit_width()))
  Packing { shift, position_bits, is_exact: (varying <<% shift) & position_bits == 0 }
}

simd fn Packing.sorted(self, keys: [u64], first: Size) -> List<u64> {
  (shift, key_bits) = (@shift, ~@position_bits)
  var sorted = List.filled_by(keys.size, i => ((keys[i] <<% shift) & key_bits) | u64(first + i))
  numbers.sort_u64s(edit sorted)
  sorted
}

simd fn Packing.positions_in(self, sorted: [u64]) -> List<u32> {
  sorted.map(number => u32.wrap(number & @position_bits))
}

simd fn Packing.with_ties_broken(
  self,
  take sorted: List<u64>,
  before: fn(u32, u32) -> Bool,
) -> List<u32> {
  var order = @positions_in(sorted), end = 0
  last = sorted.last() else return []

  // These come after the last number, so that whole words of them can be compared.
  sorted.grow_by(64, ~last)
  for first in 0..order.size by 64 {
    (these, next) = (sorted[first..first + 64], sorted[first + 1..first + 65])
    ties = masks.bitmask_x64(k => these[k] ^ next[k] <= @position_bits)
    for k in bits.ones(ties) {
      start = first + k
      if start < end or start >= order.size { continue }
      end = start + 2
      while sorted[end] ^ sorted[start] <= @position_bits { end += 1 }
      order[start..end].sort_with(before)
    }
  }

  order
}

test "it agrees with a plain sort" (items: List<(u64, u8)>, mask: u64, piece_size: u8) {
  kept = each(mask, 0x8000_0000_0000_0003, 0)
  masked = items.map(((key, tie)) => (key & kept, tie))
  keys = masked.map(item => item.0)
  order = positions(keys, false, (a, b) => masked[a] < masked[b])
  expect order.map(at => masked[at]) == masked.sorted()
  ranges = positions_on_all_cores(keys, piece_size % 9 + 1, (a, b) => masked[a] < masked[b])
  expect ranges.flatten().map(at => masked[at]) == masked.sorted()
  expect positions(keys, true, (a, b) => keys[a] < keys[b]).map(at => keys[at]) == keys.sorted()
}
