// A label names a group. It has a field for each category, which holds either a value's key or a
// flag that means ALL.
//
// The first category has the highest bits of the first word, so labels that have the same flags
// compare as their keys do. Most cubes need just one word. A list of labels is kept as a list for
// each word, so that a loop can do one word of many labels.
import ./bits

// A value's position among its category's sorted values, so keys compare as their values do.
pub type Key = u32

type Shift = Int where 0 <= it < 64
type Width = Int where 0 <= it <= 32

// The key is `width` bits, from bit `shift` up, and the flag is the bit above them.
pub data Field { word: Size, shift: Shift, width: Width } where shift + width < 64

pub inline fn Field.flag(self) -> u64 { u64(1) << (@shift + @width) }
pub inline fn Field.key_bits(self) -> u64 { bits.low(@width) <<% @shift }
pub inline fn Field.holding(self, key: Key) -> u64 { u64(key) <<% @shift }
pub inline fn Field.key_in(self, word: u64) -> Key { Key((word >> @shift) & bits.low(@width)) }

pub data Layout { fields: List<Field>, word_count: Size }

// Each category's keys get `spare_bits` more than its values need.
pub fn Layout.of(value_counts: [Int], spare_bits: Size = 0) -> Layout {
  var fields = List<Field>(), word: Size = 0, free = 64
  for count in value_counts {
    width = min(max(count - 1, 0).bit_width() + spare_bits, 32)
    if free < width + 1 { (word, free) = (word + 1, 64) }
    free -= width + 1
    fields.push(Field { word, shift: free, width })
  }

  Layout { fields, word_count: word + 1 }
}

// The same, with as much room for more values as fits in the same number of words.
pub fn Layout.roomy(value_counts: [Int]) -> Layout {
  tight = Layout.of(value_counts)
  for spare_bits in reverse 1..=8 {
    roomy = Layout.of(value_counts, spare_bits)
    if roomy.word_count == tight.word_count { return roomy }
  }

  tight
}

pub fn Layout.has_room_for(self, value_counts: [Int]) -> Bool {
  for i, field in @fields {
    if value_counts[i] > 1 << field.width { return false }
  }

  true
}

test "fields fill a word from the top, and never cross into the next" {
  expect Layout.of([150, 1, 1 << 32, 1 << 21]) == Layout {
    fields: [
      Field { word: 0, shift: 55, width: 8 },
      Field { word: 0, shift: 54, width: 0 },
      Field { word: 0, shift: 21, width: 32 },
      Field { word: 1, shift: 42, width: 21 },
    ],
    word_count: 2,
  }
}

test "keys read back from a label" (keys: List<Key>) {
  counts = keys.map(key => Int(key) + 1)
  layout = if each(true, false) { Layout.of(counts) } else { Layout.roomy(counts) }
  var label = List.filled(layout.word_count, u64(0))
  for i, field in layout.fields { label[field.word] |= field.holding(keys[i]) | field.flag() }
  expect layout.fields.map(field => field.key_in(label[field.word])) == keys
  expect layout.has_room_for(counts)
}
