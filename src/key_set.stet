// The values of a category that a question keeps, as a set of their keys. Keys are in the order of
// their values.
must not panic

import masks
import ./bits

// It has a flag for each key from its least to its greatest, so one key takes no more room in a
// category of millions.
pub type KeySet { pub readonly start: u32, flags: List<Bool>, has_gaps: Bool }
  claim @has_gaps or every flag in @flags { flag }
  claim @start + @flags.size <= 1 << 32

// The keys may be in any order.
pub fn KeySet.of(keys: [u32]) -> KeySet {
  claim every key: u32 { result.has(key) == keys.has(key) }

  (some(least), some(most)) = (keys.min(), keys.max())
    else return KeySet { start: 0, flags: [], has_gaps: false }
  var flags = List.filled(Int(most) - least + 1, false)
  for key in keys { flags[key - least] = true }
  KeySet { start: least, has_gaps: flags.has(false), flags }
}

// Every key is in `start..end`.
pub inline fn KeySet.end(self) -> Int { @start + @flags.size }

pub inline fn KeySet.has(self, key: Int) -> Bool { @start <= key < @end() and @flags[key - @start] }

pub fn KeySet.has_several(self) -> Bool {
  claim result or every a: Int, b: Int {
    if @has(a) and @has(b) { a == b }
  }

  @flags.size > 1
}

// Returns the bits of `chosen` whose keys are in the set.
pub inline fn KeySet.among(self, keys: [u32], chosen: u64) -> u64 {
  require keys.size == 64

  claim every k in 0..64 { has_bit(result, k) == (has_bit(chosen, k) and @has(keys[k])) }

  least = @start
  most = u32.of(@end() - 1) else return 0
  var found = chosen & masks.bitmask_x64(k => (least <= keys[k]) & (keys[k] <= most))
  if @has_gaps {
    for k in bits.ones(found) {
      invariant every i in 0..64 {
        is_left = has_bit(_rest.rest, i)
        has_bit(found, i) == (is_left or (has_bit(chosen, i) and @has(keys[i])))
          and (not is_left or has_bit(chosen, i))
      }

      found &= ~(u64(not @has(keys[k])) << k)
    }
  }

  found
}

test "it has just its keys" (keys: List<u8>, chosen: u64) {
  set = KeySet.of(keys.map(key => u32(key)))
  for key in -1..=256 { expect set.has(key) == keys.any(own => own == key) }
  for first in 0..256 by 64 {
    found = set.among(List.filled_by(64, k => u32(first + k)), chosen)
    for k in 0..64 {
      expect ((found >> k) & 1 == 1) == ((chosen >> k) & 1 == 1 and set.has(first + k))
    }
  }
}
