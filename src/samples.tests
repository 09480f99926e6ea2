// Inputs and cubes that several modules' tests use.
import random
import ./blocks
import ./builder { Sizes }
import ./model
import ./pages
import ./plain_rows
import ./writer

// Sizes so small that a few rows make several spans, stretches, waves and blocks.
pub fn tiny_sizes(seed: u16) -> Sizes {
  Sizes { span: seed % 7 + 1, stretch: seed % 11 + 1, wave: seed % 3 + 1, block: seed % 5 + 1 }
}

// Each category has the given number of values, but often follows from the one before it.
pub fn random_rows(seed: u16, row_count: Int, value_counts: [Int]) -> (Text, List<Text>) {
  var rng = random.new(seed)
  names = List.filled_by(value_counts.size, i => "c{i}")
  var text = "{names.join(",")},installs,spend\n"
  for _ in 0..row_count {
    var value = 0
    for count in value_counts {
      value = if rng.below(3) == 0 { value % count } else { rng.below(count) }
      text.add("{value},")
    }

    text.add("{rng.below(20)},{model.money_text(rng.below(9000) - 100)}\n")
  }

  // With these figures, the sums of all the rows don't fit in one word.
  if seed % 3 == 0 {
    text.add("{"0,".repeat(names.size)}5000000000,-90000000.01\n")
  }

  (text, names)
}

// Returns the contents of a cube's file.
pub fn cube_of(text: Str, names: [Text], sizes: Sizes = Sizes {}) -> List<u8> {
  var contents = List<u8>()
  summary = writer.write(plain_rows.read_fast(text, names), sizes, bytes => contents.extend(bytes))
  expect summary.file_size == contents.size
  contents
}

// Flips a bit of a cube whose index is one page, and mends the checksums.
pub fn forged(contents: [u8], position: u16, bit: u8) -> List<u8> {
  is_old = not contents.starts_with(pages.blocks_magic)
  start = if is_old { 0 } else { Int(contents.load_le64(contents.size - 8)) }
  end = contents.size - if is_old { 8 } else { 16 }
  var changed = copy contents
  changed[8 + position % (end - 8)] ^= u8(1) << (bit % 8)
  var words = changed[start + pages.file_size(0)..end].load_le64s(word => word)

  // A directory's entry is recognized by its body's checksum.
  for at in 0..words.size - 3 {
    if words[at] >= start or words[at + 3] >> 48 != 0 { continue }
    keys_start = Int(words[at]) + u32.wrap(words[at + 3])
    keys_end = keys_start + Int(words[at + 3] >> 32)
    if keys_end > start or words[at + 1] != blocks.checksum(contents[Int(words[at])..keys_start]) {
      continue
    }

    words[at + 1] = blocks.checksum(changed[Int(words[at])..keys_start])
    words[at + 2] = blocks.checksum(changed[keys_start..keys_end])
  }

  concat([changed[..start], pages.encode(words), changed[end + 8..]])
}
