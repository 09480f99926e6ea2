// Inputs and cubes that several modules' tests use.
import random
import ./builder { Sizes }
import ./model
import ./plain_rows
import ./writer

// Sizes so small that a few rows make several spans, stretches, waves and blocks.
pub fn tiny_sizes(seed: u16) -> Sizes {
  Sizes { span: seed % 7 + 1, stretch: seed % 11 + 1, wave: seed % 3 + 1, block: seed % 5 + 1 }
}

// Each category has the given number of values, but often follows from the one before it.
pub fn random_rows(seed: u16, row_count: Int, value_counts: [Int]) -> (Text, List<Text>) {
  var rng = random.new(seed)
  names = List.filled_by(value_counts.size, i => "c{i}")
  var text = "{names.join(",")},installs,spend\n"
  for _ in 0..row_count {
    var value = 0
    for count in value_counts {
      value = if rng.below(3) == 0 { value % count } else { rng.below(count) }
      text.add("{value},")
    }

    text.add("{rng.below(20)},{model.money_text(rng.below(9000) - 100)}\n")
  }

  (text, names)
}

// Returns the contents of a cube's file.
pub fn cube_of(text: Str, names: [Text], sizes: Sizes = Sizes {}) -> List<u8> {
  var contents = List<u8>()
  summary = writer.write(plain_rows.read_fast(text, names), sizes, bytes => contents.extend(bytes))
  expect summary.file_size == contents.size
  contents
}
