import csv
import system { FakeDisk }

with Fs, Disk, FileInfo, FileControl = FakeDisk.new()

fn numbered(count: Size) -> List<u64> {
  List.filled_by(count, i => u64(i) *% 0x9e37_79b9_7f4a_7c15)
}

fn opened(contents: [u8]) -> Pages {
  io.save("cube", contents)
  open("cube")
}

fn read_back(contents: [u8]) -> List<u64> {
  var pages = opened(contents)
  List.filled_by(pages.word_count, at => pages.word(at))
}

test "words read back, at the edges of a page" {
  words = numbered(each(0, 1, 511, 512, 513, 1024, 1500))
  expect encode(words).size == file_size(words.size)
  expect read_back(encode(words)) == words
}

test "a position outside the file is damage" {
  var pages = opened(encode(numbered(3)))
  expect pages.word(each(-1, 3, Int.max_value())) fails BadCube.damaged
}

test "a change to any byte is noticed" {
  contents = encode(numbered(20))
  for at in 0..contents.size {
    var changed = copy contents
    changed[at] ^= u8(1) << (at % 8)
    expect read_back(changed) fails BadCube(_)
  }
}

test "a file that's cut short or too long is refused" {
  contents = encode(numbered(513))
  expect opened(contents[..each(0, 23)]) fails BadCube.not_a_cube
  expect opened(contents[..each(24, file_size(512), contents.size - 1)]) fails BadCube.damaged
  expect opened(contents + [0]) fails BadCube.damaged
}

test "a page from another place or another cube is refused" {
  contents = encode(numbered(1024))
  other = encode(List.filled(1024, u64(7)))
  middle = file_size(512)
  expect read_back(concat([
    contents[..middle],
    contents[header_size..middle],
  ])) fails BadCube.damaged
  expect read_back(concat([contents[..middle], other[middle..]])) fails BadCube.damaged
}

test "no rows look like a cube, however much of one's start they have" (rest: Text) {
  magic_bytes = each(magic, blocks_magic)
  name = "{magic_bytes[..each(0..=magic_bytes.size)]}{rest}"
  var rows = csv.Writer.for_programs(',', each(:lf, :crlf))
  rows.write_row([name, "installs", "spend"])
  io.save("rows.csv", rows.take_text())
  expect not looks_like_a_cube("rows.csv")
}

test "a cube of any version looks like one, whatever has become of the rest" (rest: List<u8>) {
  io.save("cube", concat(["DWARF0{each(1..=9)}\n", rest]))
  expect looks_like_a_cube("cube")
}

test "only the page that's needed is read" {
  var contents = encode(numbered(1024))
  contents[header_size] ^= 1
  var pages = opened(contents)
  expect pages.word(600) == numbered(1024)[600]
  expect pages.word(511) fails BadCube.damaged
}
