// Packs a list of texts as two columns: where each text starts, followed by where the last one
// ends, and then all of their bytes.
must not panic

import ./column { Column }
import ./pages { BadCube, Pages }

pub fn pack(edit words: List<u64>, texts: [Text]) {
  var starts: List<Int> = [0], bytes = List<u8>()
  for text in texts {
    bytes.extend(text)
    starts.push(bytes.size)
  }

  column.pack(edit words, starts, start => start)
  column.pack(edit words, bytes, byte => Int(byte))
}

pub type Texts { pub readonly size: Size, starts: Column, bytes: Column }

// Finds the texts that start at word `at`, and moves `at` to the word after them.
pub fn Texts.next(edit file: Pages, edit at: Size) -> Texts {
  starts = Column.next(edit file, edit at)
  bytes = Column.next(edit file, edit at)
  Texts { size: Size.of(starts.size - 1) else fail BadCube.damaged, starts, bytes }
}

pub fn Texts.get(self, edit file: Pages, index: Int) -> Text {
  (start, end) = @starts.span(edit file, index)
  var bytes = List<u8>()
  for at in start..end {
    bytes.push(u8.of(@bytes.get(edit file, at)) else fail BadCube.damaged)
  }

  bytes.into_text() else fail BadCube.damaged
}

// Returns the position of the first text that isn't too low, in a list that's sorted.
pub fn Texts.search(self, edit file: Pages, is_too_low: fn(Str) -> Bool) -> Size {
  column.search(0, @size, at => is_too_low(@get(edit file, at)))
}

// Finds a text in a list that's sorted.
pub fn Texts.find(self, edit file: Pages, wanted: Str) -> Int? {
  index = @search(edit file, text => text < wanted)
  if index < @size and @get(edit file, index) == wanted { index } else { none }
}
