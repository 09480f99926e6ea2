// Keeps a list of 64-bit words in a file, so that a reader can fetch and check just the ones that
// it needs. Every number is little-endian.
//
//   8 bytes   "DWARF01\n"
//   8 bytes   the number of words
//   8 bytes   a fingerprint, which is the XXH64 of all the words
//   the rest  pages of 512 words, of which the last may be short, each followed by its checksum
//
// A checksum is the page's XXH64, seeded with the fingerprint plus the page's number. So it also
// catches a page that has moved, or that's left over from another cube.
//
// That's the whole of a cube of version 1. In version 2 it's the index, and the file is:
//
//   8 bytes   "DWARF02\n"
//   blocks    which the index lists, with their checksums (directory.stet)
//   the index
//   8 bytes   where the index starts
must not panic

import io
import xxh

const signature = "DWARF0"
const magic = "DWARF01\n"
pub const blocks_magic = "DWARF02\n"
const header_size = 24
const page_words = 512

pub type BadCube = not_a_cube | damaged

pub BadCube is Shown {
  fn text(self) -> Text {
    match self {
      :not_a_cube => "it isn't a cube that this version can read"
      :damaged => "the cube is damaged, so build it again"
    }
  }
}

// Returns the contents of a file that holds these words.
pub fn encode(words: [u64]) -> List<u8> {
  var body = List<u8>()
  body.put_le64s(words, word => word)
  fingerprint = xxh.xxh64(body)

  var file = copy magic.bytes
  file.put_le64(u64(words.size))
  file.put_le64(fingerprint)
  for number, page in body.chunks(8 * page_words).list() {
    file.extend(page)
    file.put_le64(checksum(page, number, fingerprint))
  }

  file
}

fn checksum(page: [u8], number: Size, fingerprint: u64) -> u64 {
  xxh.xxh64(page, seed: fingerprint +% u64(number))
}

pub fn file_size(word_count: Size) -> Int {
  header_size + 8 * (word_count + word_count.ceil_div(page_words))
}

pub type Pages {
  pub readonly file: io.File,
  pub readonly start: Size,  // Where the header is in the file.
  pub readonly word_count: Size,
  fingerprint: u64,
  cache: List<List<u64>>,  // A page is empty until it has been read and checked.
}
  claim @cache.size == @word_count.ceil_div(page_words)
  claim every number, page in @cache {
    page.is_empty() or page.size == min(page_words, @word_count - number * page_words)
  }

pub fn open(path: Path) -> Pages fails BadCube | io.Error {
  file = io.open(path)
  var header = file.read_exact(0, header_size) else fail BadCube.not_a_cube
  var start: Size = 0, end = file.size()
  if header.starts_with(blocks_magic) {
    end = Size.of(end - 8) else fail BadCube.damaged
    start = Size.of((file.read_exact(end, 8) else fail BadCube.damaged).load_le64(0))
      else fail BadCube.damaged
    header = file.read_exact(start, header_size) else fail BadCube.damaged
    if not header.starts_with(magic) { fail BadCube.damaged }
  }

  if not header.starts_with(magic) { fail BadCube.not_a_cube }
  word_count = Size.of(header.load_le64(8)) else fail BadCube.damaged
  if end - start != file_size(word_count) { fail BadCube.damaged }

  cache = List.filled(word_count.ceil_div(page_words), List<u64>())
  Pages { file, start, word_count, fingerprint: header.load_le64(16), cache }
}

// Whether a file starts as a cube does, of this version or another, even if the rest is damaged.
// The whole first line is compared, since no rows have a header of one column.
pub fn looks_like_a_cube(path: Path) -> Bool {
  start = io.open(path).read_exact(0, magic.size) else return false
  start.strip_prefix(signature) is some([version, '\n']) and version.is_digit()
}

// Positions come from the file, so one that's out of range means that it's damaged.
pub fn Pages.word(edit self, at: Int) -> u64 fails BadCube | io.Error {
  if at < 0 or at >= @word_count { fail BadCube.damaged }
  if @cache[at / page_words].is_empty() { @cache[at / page_words] = @read_page(at / page_words) }
  @cache[at / page_words][at % page_words]
}

fn Pages.read_page(self, number: Size) -> List<u64> fails BadCube | io.Error {
  require number * page_words < @word_count

  size = 8 * min(page_words, @word_count - number * page_words)
  bytes =
    @file.read_exact(@start + file_size(number * page_words), size + 8) else fail BadCube.damaged
  if bytes.load_le64(size) != checksum(bytes[..size], number, @fingerprint) { fail BadCube.damaged }

  bytes[..size].load_le64s(word => word)
}
