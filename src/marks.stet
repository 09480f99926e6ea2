// A set of a level's nodes, as a bit for each. Only the pages that have a mark take memory.
must not panic

import ./pages { BadCube }

const page_words = 512
const page_bits = 64 * page_words

pub type Marks { pages: List<Box<[u64; page_words]>?>, pub readonly size: u32 }

// The nodes are `0..size`.
pub fn Marks.new(size: u32) -> Marks {
  Marks { pages: List.filled_by(Int(size).ceil_div(page_bits), _ => none), size }
}

// Nodes come from the file, so one that's out of range means that it's damaged.
pub inline fn Marks.add(edit self, node: u32) fails BadCube {
  if node >= @size { fail :damaged }
  @add_to_word(node / 64, u64(1) << (node % 64))
}

// Marks the node `first + k` for each bit k that's set.
pub inline fn Marks.add_bits(edit self, first: Size, word: u64) fails BadCube {
  if word == 0 { return }
  if first + word.bit_width() > @size { fail :damaged }
  @add_to_word(first / 64, word <<% (first % 64))
  rest = (word >> 1) >> (63 - first % 64)
  if rest != 0 { @add_to_word(first / 64 + 1, rest) }
}

inline fn Marks.add_to_word(edit self, index: Size, word: u64) fails BadCube {
  edit slot = @pages.get(index / page_words) else fail :damaged
  if slot is none { slot = new_page() }
  if edit slot is some(page) { page[index % page_words] |= word }
}

fn new_page() -> Box<[u64; page_words]> { Box.of([u64(0); page_words]) }

pub spec fn Marks.has(self, node: Int) -> Bool {
  opaque
  0 <= node <= 1 << 57 and has_bit(@word(node / 64), node % 64)
}

// Returns a bit for each of the 64 nodes from `first` on.
pub inline fn Marks.bits_from(self, first: Size) -> u64 {
  claim every k in 0..64 { has_bit(result, k) == @has(first + k) }

  (@word(first / 64) >> (first % 64)) | ((@word(first / 64 + 1) <<% 1) <<% (63 - first % 64))
}

inline fn Marks.word(self, index: Size) -> u64 {
  some(some(page)) = @pages.get(index / page_words) else return 0
  page[index % page_words]
}

// Returns the first marked node from `first` on.
pub fn Marks.next(self, first: u32) -> u32? {
  for number in Int(first) / page_bits..@pages.size {
    some(page) = @pages[number] else continue
    for index in max(Int(first) / 64 - number * page_words, 0)..page_words {
      start = number * page_bits + 64 * index
      word = if start < first {
        page[index] & (u64.max_value() <<% (first % 64))
      } else {
        page[index]
      }

      if word != 0 { return u32.of(start + word.trailing_zeros()) }
    }
  }

  none
}

pub simd fn Marks.add_all(edit self, take other: Marks) {
  for number in 0..min(@pages.size, other.pages.size) {
    more = other.pages[number].take() else continue
    if edit @pages[number] is some(page) {
      for index in 0..page_words { page[index] |= more[index] }
    } else {
      @pages[number] = more
    }
  }
}

test "it agrees with a Set" (nodes: List<u16>, words: List<(u16, u64)>, probes: List<u16>) {
  var marks = Marks.new(200_000), other = Marks.new(200_000), model = Set<Int>()
  for node in nodes {
    marks.add(3 * u32(node))
    model.add(3 * Int(node))
  }

  for (first, word) in words {
    other.add_bits(first, word)
    for k in 0..64 {
      if (word >> k) & 1 == 1 { model.add(first + k) }
    }
  }

  marks.add_all(other)
  for first in probes + words.map(pair => pair.0) {
    expect marks.next(first).map(node => Int(node))
      == model.keys().filter(node => node >= first).min()
    for k in 0..64 {
      expect ((marks.bits_from(first) >> k) & 1 == 1) == model.has(first + k)
    }
  }
}

test "a node that's out of range is damage" {
  var marks = Marks.new(70)
  expect marks.add(70) fails :damaged
  expect marks.add_bits(68, 0b100) fails :damaged
}
