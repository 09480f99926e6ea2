// Numbers the cells of one column, in the order that they first appear.
//
// It's a hash table with linear probing. An entry has a cell's first and last eight bytes, so most
// cells are found by comparing three words.
import arrays
import hint
import splitmix
import ./bits

pub type Dictionary {
  slots: List<u32> = List.filled(64, u32(0)),  // 0 if empty, or else a number plus 1.
  outlines: List<Outline> = [],
  pub readonly cells: List<List<u8>> = [],
}

// It's all of a cell that has at most 16 bytes.
type Outline { head: u64, tail: u64, size: Int }

const byte_masks = arrays.map([0, 1, 2, 3, 4, 5, 6, 7, 8], count => bits.low(8 * count))

pub fn Dictionary.new() -> Dictionary { Dictionary {} }

// Returns the number of the cell `text[start..end]`, which at least 8 more bytes must follow.
pub inline fn Dictionary.number(edit self, text: [u8], start: Int, end: Int) -> u32 {
  outline = outline_of(text, start, end)
  var at = hash_of(text, start, outline) & (@slots.size - 1)
  while @slots[at] != 0 {
    number = @slots[at] - 1
    known = @outlines[number]
    is_alike =
      (known.head == outline.head) & (known.tail == outline.tail) & (known.size == outline.size)
    if is_alike and (outline.size <= 16 or @cells[number] == text[start..end]) { return number }
    at = (at + 1) & (@slots.size - 1)
  }

  @add(text[start..end], outline, at)
}

inline fn outline_of(text: [u8], start: Int, end: Int) -> Outline {
  size = end - start
  mask = byte_masks[min(size, 8)]
  Outline {
    head: text.load_le64(start) & mask,
    tail: text.load_le64(max(start, end - 8)) & mask,
    size,
  }
}

inline fn hash_of(text: [u8], start: Int, outline: Outline) -> Int {
  var hash = outline.head *% splitmix.increment
  if outline.size > 16 {
    for at in start + 8..start + outline.size - 8 by 8 { hash = mix(hash, text.load_le64(at)) }
  }

  Int(mix(hash +% u64.wrap(outline.size), outline.tail) >> 16)
}

inline fn mix(hash: u64, word: u64) -> u64 {
  both = hash ^ word
  both.mul_high(0xbf58_476d_1ce4_e5b9) ^ (both *% 0xbf58_476d_1ce4_e5b9)
}

fn Dictionary.add(edit self, cell: [u8], outline: Outline, slot: Int) -> u32 {
  hint.no_inline()
  @outlines.push(outline)
  @cells.push(cell)
  @slots[slot] = u32(@cells.size)

  // A table that fits in the cache is kept nearly empty, since a collision is a missed branch.
  slots_per_cell = if @slots.size < 1 << 16 { 16 } else { 2 }
  if @cells.size * slots_per_cell > @slots.size { @grow() }
  u32(@cells.size - 1)
}

fn Dictionary.grow(edit self) {
  @slots = List.filled(2 * @slots.size, u32(0))
  for number, outline in @outlines {
    var at = hash_of(@cells[number], 0, outline) & (@slots.size - 1)
    while @slots[at] != 0 { at = (at + 1) & (@slots.size - 1) }
    @slots[at] = u32(number + 1)
  }
}

// Each cell is a run of zeros with one other byte, so many have the same outline.
test "it agrees with a Map" (steps: List<(u8, u8)>) {
  var dictionary = Dictionary.new(), model = Map<List<u8>, u32>()
  for (size, place) in steps + steps {
    cell = List.filled_by(size % 40, at => u8(at == place % 40))
    text = concat(["before", cell, "and after"])
    expect dictionary.number(text, 6, 6 + cell.size) == model.get_or_insert(cell, u32(model.size))
  }

  expect dictionary.cells == model.keys()
}
