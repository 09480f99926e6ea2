// Tricks on words of 64 bits, each of which stands for a byte, a cell or a node.
must not panic

import masks

// Returns a word whose lowest `count` bits are set.
pub inline fn low(count: Int) -> u64 {
  require 0 <= count <= 64

  if count == 64 { u64.max_value() } else { (u64(1) << count) - 1 }
}

// Sets each bit that has an odd number of set bits at or below it.
pub inline fn running_parity(word: u64) -> u64 {
  var parity = word ^ (word <<% 1)
  parity ^= parity <<% 2
  parity ^= parity <<% 4
  parity ^= parity <<% 8
  parity ^= parity <<% 16
  parity ^ (parity <<% 32)
}

// Returns the bits of `word` that are under `mask`, moved together to the bottom.
pub inline fn extract(word: u64, mask: u64) -> u64 {
  if word & mask == mask { return low(mask.count_ones()) }
  if mask == u64.max_value() { return word }
  var packed = u64(0)
  for at in ones(word & mask) { packed |= u64(1) << ((mask & low(at)).count_ones() % 64) }
  packed
}

// The reverse of `extract`: spreads the lowest bits of `word` over the places that `mask` has.
pub inline fn deposit(word: u64, mask: u64) -> u64 {
  if mask == u64.max_value() { return word }
  var spread = u64(0), places = mask, rest = word & low(mask.count_ones())
  while rest != 0 {
    spread |= places & (0 -% places) & (0 -% (rest & 1))
    (places, rest) = (masks.clear_first_set_bit(places), rest >> 1)
  }

  spread
}

// The positions of a word's set bits, from the lowest up.
pub type Ones { pub readonly rest: u64 }

pub inline fn ones(word: u64) -> Ones { Ones { rest: word } }

pub Ones is Iterator {
  inline fn next(edit self) -> masks.Lane64? {
    claim if result is some(at) {
      has_bit(old @rest, at)
        and (every k in 0..at { not has_bit(old @rest, k) })
        and every k in 0..64 { has_bit(@rest, k) == (has_bit(old @rest, k) and k != at) }
    } else {
      old @rest == 0 and @rest == 0
    }

    if @rest == 0 { return none }
    at = masks.first_set_bit(@rest)
    @rest = masks.clear_first_set_bit(@rest)
    at
  }
}

test "extract and deposit agree with a loop over the bits" (word: u64, some_bits: u64) {
  mask = each(some_bits, some_bits & word, 0, u64.max_value())
  var packed = u64(0), spread = u64(0), count = 0
  for at in 0..64 {
    if (mask >> at) & 1 == 0 { continue }
    packed |= ((word >> at) & 1) << count
    spread |= ((word >> count) & 1) << at
    count += 1
  }

  expect extract(word, mask) == packed and deposit(word, mask) == spread
}
