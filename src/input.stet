// The bytes of the CSV, which any core can read at any offset.
import io

pub type Input = file(io.File, size: Size) | bytes(List<u8>)

// A large file is read as it's needed. Anything else, such as a pipe, is read whole.
pub fn open(path: Path?) -> Input fails io.Error {
  if path is none and take io.open_stdin() is some(file) { return of_file(file) }
  reader = io.reader_or_stdin(path)
  if path is some(name) and reader.size() is not none { return of_file(io.open(name)) }
  :bytes(reader.read_all())
}

const small_file = 1 << 16

// Unlike a Reader's, a File's `read_all` starts again if the file changes.
fn of_file(take file: io.File) -> Input fails io.Error {
  size = file.size()
  if size > small_file { :file(file, size) } else { :bytes(file.read_all()) }
}

pub fn Input.size(self) -> Size {
  match self {
    :file(_, size) => size
    :bytes(bytes) => bytes.size
  }
}

// Calls `read`, and fails if a file was written to meanwhile, since its parts may then not belong
// together.
pub fn Input.fail_if_changed<T: Owned, E>(self, read: fn() -> T fails E | io.Error) -> T
    fails E | io.Error {
  :file(file, size) = self else return read()
  file.fail_if_changed(() => {
    if file.size() != size { fail file.error(:changed) }
    read()
  })
}

// Fails if a file has become too short to fill the buffer.
pub fn Input.fill(self, at: Int, edit buffer: [u8]) fails io.Error {
  match self {
    :file(file, _) => if file.read_at(at, edit buffer) < buffer.size { fail file.error(:changed) }
    :bytes(bytes) => buffer.copy_from(bytes[at..at + buffer.size])
  }
}

// Returns `size` bytes, or fewer at the end of the input.
pub fn Input.read(self, at: Int, size: Int) -> List<u8> fails io.Error {
  var bytes = List.filled(min(size, @size() - at), u8(0))
  @fill(at, edit bytes)
  bytes
}

// Reads more and more from `at` on, until `find_end` says how much it wants or the input ends.
pub fn Input.read_until(self, at: Int, find_end: fn([u8]) -> Int?) -> List<u8> fails io.Error {
  var size = 256
  loop {
    var bytes = @read(at, size)
    if find_end(bytes) is some(end) {
      bytes.truncate(end)
      return bytes
    }

    if bytes.size < size { return bytes }
    size *= 2
  }
}

// Returns the offset after the next LF, or else the end of the input.
pub fn Input.next_line(self, at: Int) -> Int fails io.Error {
  at + @read_until(at, bytes => bytes.find('\n').map(feed => feed + 1)).size
}

const step = 1 << 20

// Returns the number of the line that has this offset, counting from 1.
pub fn Input.line_at(self, offset: Int) -> Int fails io.Error {
  var line = 1
  for at in 0..offset by step {
    line += @read(at, min(step, offset - at)).count(byte => byte == '\n')
  }

  line
}

// Returns the offset of the first byte from `start` on that isn't UTF-8.
pub fn Input.find_invalid_utf8(self, start: Int) -> Int? fails io.Error {
  var at = start
  while at < @size() {
    end = @next_line(min(at + step, @size()))
    if @read(at, end - at).find_invalid_utf8() is some(offset) { return at + offset }
    at = end
  }

  none
}
