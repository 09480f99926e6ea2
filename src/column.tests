import io
import system { FakeDisk }

with Fs, Disk, FileInfo, FileControl = FakeDisk.new()

fn packed(numbers: [Int]) -> List<u64> {
  var words = List<u64>()
  pack(edit words, numbers, number => number)
  words
}

fn read_columns(words: [u64]) -> List<List<Int>> {
  io.save("cube", pages.encode(words))
  var file = pages.open("cube"), at: Size = 0, columns = List<List<Int>>()
  while at < file.word_count {
    column = Column.next(edit file, edit at)
    columns.push(List.filled_by(column.size, index => column.get(edit file, index)))
  }

  columns
}

test "the format, worked by hand" {
  expect packed([]) == [0, 0]
  expect packed([9, 9, 9]) == [3, 0, 9, 0]
  expect packed([13, 10, 15]) == [3, 1, 10, 3, 0b101_000_011]
}

test "columns read back, one after another" (columns: List<List<Int>>) {
  expect read_columns(columns.flat_map(numbers => packed(numbers))) == columns
}

// Generated lists seldom end just at a block's edge, or need one particular width.
test "every width, at the edges of a block" {
  for width in 1..=64 {
    for size in [2, 127, 128, 129, 300] {
      numbers = List.filled_by(size, i => {
        noise = if i == 1 { u64.max_value() } else { u64(i) *% 0x9e37_79b9_7f4a_7c15 }
        Int(i128(Int.min_value()) + (noise >> (64 - width)))
      })

      expect packed(numbers)[3] == u64(width)
      expect read_columns(packed(numbers)) == [numbers]
    }
  }
}

test "an impossible size or width is damage" {
  expect read_columns([3, 1, 10, 3]) fails BadCube.damaged
  expect read_columns([1 << 50, 0, 9, 0]) fails BadCube.damaged
  expect read_columns([1, 2, 9, 65, 0, 0]) fails BadCube.damaged
}
