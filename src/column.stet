// Packs a list of numbers into words, so that any one of them can be read without the others.
//
// The numbers go in blocks of 128. Each is stored as its distance above the least in its block, in
// as few bits as the block's largest distance needs. A column is these words:
//
//   1 word          how many numbers there are
//   1 word          how many words of distances there are
//   2 words a block its least number, and then (its first word among the distances << 7) + its width
//   the rest        the distances, lowest bit first, with each block padded to a whole word
must not panic

import ./pages { BadCube, Pages }

const block_size = 128

type Width = Int where 0 <= it <= 64

// Adds a column that has the number of each item.
pub fn pack<T>(edit words: List<u64>, items: [T], number_of: fn(T) -> Int) {
  var directory = List<u64>(), distances = List<u64>()
  var numbers = [0; block_size]
  for first in 0..items.size by block_size {
    block = items[first..min(first + block_size, items.size)]
    var least = Int.max_value(), most = Int.min_value()
    for i, item in block {
      numbers[i] = number_of(item)
      (least, most) = (min(least, numbers[i]), max(most, numbers[i]))
    }

    width = distance(least, most).bit_width()
    directory.extend([u64.wrap(least), u64(distances.size * 128 + width)])
    pack_block(edit distances, numbers[..block.size], least, width)
  }

  words.extend([u64(items.size), u64(distances.size)])
  words.extend(directory)
  words.extend(distances)
}

// Any two Ints are less than 2^64 apart, so wrapping gives the true distance.
fn distance(least: Int, number: Int) -> u64 {
  claim number_at(least, result) == number by bits

  u64.wrap(number) -% u64.wrap(least)
}

fn number_at(least: Int, distance: u64) -> Int { Int.wrap(u64.wrap(least) +% distance) }

fn pack_block(edit words: List<u64>, numbers: [Int], least: Int, width: Width) {
  var pending = u64(0), used = 0
  for number in numbers {
    bits = distance(least, number)
    pending |= bits <<% used
    used += width
    if used >= 64 {
      words.push(pending)
      used -= 64
      pending = if used == 0 { 0 } else { bits >> (width - used) }
    }
  }

  if used > 0 { words.push(pending) }
}

// Where a column is among a file's words.
pub type Column { pub readonly size: Size, directory: Size, distances: Size }

// Finds the column that starts at word `at`, and moves `at` to the word after it.
pub fn Column.next(edit file: Pages, edit at: Size) -> Column {
  size = Size.of(file.word(at)) else fail BadCube.damaged
  distance_words = Size.of(file.word(at + 1)) else fail BadCube.damaged
  directory = at + 2
  distances = directory + 2 * size.ceil_div(block_size)
  end = distances + distance_words
  if end > file.word_count { fail BadCube.damaged }

  at = end
  Column { size, directory, distances }
}

// Indexes come from the file, so one that's out of range means that it's damaged.
pub fn Column.get(self, edit file: Pages, index: Int) -> Int {
  claim if succeeds { 0 <= index < @size }

  if index < 0 or index >= @size { fail BadCube.damaged }
  entry = @directory + 2 * (index / block_size)
  least = Int.wrap(file.word(entry))
  place = file.word(entry + 1)
  width = Width.of(place % 128) else fail BadCube.damaged
  if width == 0 { return least }

  first_bit = (index % block_size) * width
  at = @distances + Int(place / 128) + first_bit / 64
  shift = first_bit % 64
  var bits = file.word(at) >> shift
  if shift + width > 64 { bits |= file.word(at + 1) <<% (64 - shift) }
  number_at(least, bits & (u64.max_value() >> (64 - width)))
}

// For a column of starting positions, returns where one item starts and ends. The two may be equal.
pub fn Column.span(self, edit file: Pages, index: Int) -> (Size, Size) {
  claim if succeeds { result.0 <= result.1 }

  start = Size.of(@get(edit file, index)) else fail BadCube.damaged
  end = Size.of(@get(edit file, index + 1)) else fail BadCube.damaged
  if end < start { fail BadCube.damaged }
  (start, end)
}

// A binary search for the first index in `start..end` that isn't too low, or else `end`.
pub inline fn search<E>(start: Size, end: Size, is_too_low: fn(Int) -> Bool fails E) -> Size {
  var low = start, high = end
  while low < high {
    middle = (low + high) / 2
    if is_too_low(middle) { low = middle + 1 } else { high = middle }
  }

  low
}
