// A label names a group. It has a field for each category, which holds either a value's key or a
// flag that means ALL.
//
// The first category has the highest bits of the first word, so labels that have the same flags
// compare as their keys do. Most cubes need just one word. A list of labels is kept as a list for
// each word, so that a loop can do one word of many labels.
import ./bits

// A value's position among its category's sorted values, so keys compare as their values do.
pub type Key = u32

type Shift = Int where 0 <= it < 64
pub type Width = Int where 0 <= it <= 32

// The key is `width` bits, from bit `shift` up, and the flag is the bit above them.
pub data Field { word: Size, shift: Shift, width: Width } where shift + width < 64

pub inline fn Field.flag(self) -> u64 { u64(1) << (@shift + @width) }
pub inline fn Field.key_bits(self) -> u64 { bits.low(@width) <<% @shift }
pub inline fn Field.holding(self, key: Key) -> u64 { u64(key) <<% @shift }
pub inline fn Field.key_in(self, word: u64) -> Key { Key((word >> @shift) & bits.low(@width)) }

pub data Layout { fields: List<Field>, word_count: Size }

// Each category's keys get `spare_bits` more than its values need.
pub fn Layout.of(value_counts: [Int], spare_bits: Size = 0) -> Layout {
  var fields = List<Field>(), word: Size = 0, free = 64
  for count in value_counts {
    width = min(max(count - 1, 0).bit_width() + spare_bits, 32)
    if free < width + 1 { (word, free) = (word + 1, 64) }
    free -= width + 1
    fields.push(Field { word, shift: free, width })
  }

  Layout { fields, word_count: word + 1 }
}

// The same, with as much room for more values as fits in the same number of words.
pub fn Layout.roomy(value_counts: [Int]) -> Layout {
  tight = Layout.of(value_counts)
  for spare_bits in reverse 1..=8 {
    roomy = Layout.of(value_counts, spare_bits)
    if roomy.word_count == tight.word_count { return roomy }
  }

  tight
}

// Returns the flags of the fields in one word, and their keys' bits.
pub fn Layout.masks_of(self, word: Int) -> (u64, u64) {
  var flags = u64(0), key_bits = u64(0)
  for field in @fields {
    if field.word == word {
      (flags, key_bits) = (flags | field.flag(), key_bits | field.key_bits())
    }
  }

  (flags, key_bits)
}

pub fn Layout.has_room_for(self, value_counts: [Int]) -> Bool {
  for i, field in @fields {
    if value_counts[i] > 1 << field.width { return false }
  }

  true
}

// Labels, as a list for each word.
pub type Labels = List<List<u64>>

pub fn Layout.no_labels(self) -> Labels { List.filled(@word_count, List<u64>()) }

// A level's nodes are in order of their flags, where a later category's counts for more, and then
// of their keys. Returns the position of each wanted label among `known`, which must have it.
pub fn find_all(layout: Layout, known: [[u64]], wanted: Labels) -> List<u32> {
  flags = List.filled_by(known.size, word => layout.masks_of(word).0)
  if known.size == 1 { return find_words(known[0], wanted[0], flags[0]) }
  List.filled_by(wanted[0].size, k => {
    var start = 0, size = known[0].size
    while size > 1 {
      half = size / 2
      if not is_label_before(wanted, k, known, start + half, flags) { start += half }
      size -= half
    }

    u32(start)
  })
}

// Compares label `a` of the first list with label `b` of the second.
fn is_label_before(first: Labels, a: Int, second: [[u64]], b: Int, flags: [u64]) -> Bool {
  for i in reverse 0..flags.size {
    (own, other) = (first[i][a] & flags[i], second[i][b] & flags[i])
    if own != other { return is_before(own, other, flags[i]) }
  }

  for i, word in first {
    if word[a] != second[i][b] { return word[a] < second[i][b] }
  }

  false
}

inline fn is_before(a: u64, b: u64, flags: u64) -> Bool {
  different = (a ^ b) & flags
  (different & (0 -% different) & b != 0) | ((different == 0) & (a < b))
}

// The labels that have the same flags are searched for in step, so that their reads overlap.
fn find_words(known: [u64], wanted: [u64], flags: u64) -> List<u32> {
  var found = List.filled(wanted.size, u32(0)), groups = Map<u64, List<u32>>()
  for k, label in wanted { groups.get_or_insert(label & flags, []).push(u32(k)) }
  for _, members in groups {
    var least = u64.max_value(), most = u64(0)
    labels = members.map(k => wanted[k])
    for label in labels { (least, most) = (min(least, label), max(most, label)) }
    start = known.partition_point(label => is_before(label, least, flags))
    end = known.partition_point(label => not is_before(most, label, flags))
    for i, at in search_in_step(known[start..end], labels) { found[members[i]] = u32(start + at) }
  }

  found
}

fn search_in_step(sorted: [u64], wanted: [u64]) -> List<Int> {
  var starts = List.filled(wanted.size, 0), size = sorted.size
  while size > 1 {
    half = size / 2
    for k, edit start in starts { start += half & -Int(sorted[start + half] <= wanted[k]) }
    size -= half
  }

  starts
}

test "fields fill a word from the top, and never cross into the next" {
  expect Layout.of([150, 1, 1 << 32, 1 << 21]) == Layout {
    fields: [
      Field { word: 0, shift: 55, width: 8 },
      Field { word: 0, shift: 54, width: 0 },
      Field { word: 0, shift: 21, width: 32 },
      Field { word: 1, shift: 42, width: 21 },
    ],
    word_count: 2,
  }
}

test "keys read back from a label" (keys: List<Key>) {
  counts = keys.map(key => Int(key) + 1)
  layout = if each(true, false) { Layout.of(counts) } else { Layout.roomy(counts) }
  var label = List.filled(layout.word_count, u64(0))
  for i, field in layout.fields { label[field.word] |= field.holding(keys[i]) | field.flag() }
  expect layout.fields.map(field => field.key_in(label[field.word])) == keys
  expect layout.has_room_for(counts)
}
