// A list that all cores fill at once.
//
// It starts as a guess's worth of zeros, which cost no memory until they're written. A List that
// grew would be cleared and paged in by one core.
import parallel

pub type Shelf<T: Plain> { room: List<T>, zero: T, pub readonly size: Size = 0 }
  where size <= room.size

pub fn Shelf.new<T: Plain>(zero: T, guess: Size) -> Shelf<T> {
  Shelf { room: List.filled(guess, zero), zero }
}

pub inline fn Shelf.items<T: Plain>(self) -> [T] { @room[..@size] }

pub fn Shelf.add_all<T: Plain>(edit self, lists: [[T]]) {
  @add_parts(lists.map(list => list.size), (k, edit room) => room.copy_from(lists[k]))
}

// Adds `sizes[k]` items for each k in turn, which `fill` writes.
pub fn Shelf.add_parts<T: Plain>(edit self, sizes: [Int], fill: pure fn(Int, edit [T])) {
  var bounds: List<Int> = [@size]
  for k, size in sizes { bounds.push(bounds[k] + size) }
  @room.grow_to(bounds[sizes.size], @zero)
  parallel.parts(edit @room, bounds, fill)
  @size = bounds[sizes.size]
}

test "parts are added in order, however low the guess" (batches: List<List<List<u8>>>, guess: u8) {
  var shelf = Shelf.new(u8(0), guess)
  for parts in batches { shelf.add_all(parts.map(part => part[..])) }

  expect shelf.items() == batches.flatten().flatten()
}
