// Tricks on words of 64 bits, each of which stands for a byte, a cell or a node.
must not panic

import masks

// Returns a word whose lowest `count` bits are set.
pub inline fn low(count: Int) -> u64 {
  require 0 <= count <= 64

  if count == 64 { u64.max_value() } else { (u64(1) << count) - 1 }
}

// Sets each bit that has an odd number of set bits at or below it.
pub inline fn running_parity(word: u64) -> u64 {
  var parity = word ^ (word <<% 1)
  parity ^= parity <<% 2
  parity ^= parity <<% 4
  parity ^= parity <<% 8
  parity ^= parity <<% 16
  parity ^ (parity <<% 32)
}

// Calls `visit` with the position of each set bit, from the lowest up.
pub inline fn for_each<E>(word: u64, visit: fn(masks.Lane64) fails E) {
  var rest = word
  while rest != 0 {
    visit(masks.first_set_bit(rest))
    rest = masks.clear_first_set_bit(rest)
  }
}
