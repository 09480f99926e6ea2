fn expect_numbered_in_order(
  spellings: [Text],
  values: [Text],
  take dictionary: Dictionary = Dictionary {},
) {
  lines = spellings.map(spelling => "x,{spelling}\n").join("")
  text = concat([lines, [u8(0); cells.padding]])
  var found = Cells.new(2), model = Map<Text, u32>()
  expect found.find(text, lines.size)

  var numbers = List.filled(values.size, u32(0))
  dictionary.number_all(found, text, 1, edit numbers)
  expect numbers == values.map(value => model.get_or_insert(value, u32(model.size)))
  expect dictionary.numbers.keys() == model.keys()
}

// Each value is a run of zeros with one other byte, so many begin alike, and look like padding.
test "it agrees with a Map, however a value is spelled" (steps: List<(u8, u8)>, longest: u8) {
  var spellings = List<Text>(), values = List<Text>()
  for i, (size, place) in steps + steps + steps {
    value =
      List.filled_by(size % (longest % 80 + 1), at => u8(at == place % 80)).into_text() else never
    spellings.push([copy value, "\"{value}\"", "{value}\r", copy value][i % 4])
    values.push(value)
  }

  expect_numbered_in_order(spellings, values)
}

test "so it does when values share slots" {
  set_time_limit(120s)
  values = List.filled_by(24_000, i => "v{i * i % 7919}")
  expect_numbered_in_order(values, values)
}

test "so it does when the cache is full" {
  var dictionary = Dictionary.new()
  dictionary.start_cache(1)
  dictionary.entries.grow_to(2 * (slot_count - 1), no_spelling)
  values = List.filled_by(20, i => "v{i % 7}")
  expect_numbered_in_order(values, values, dictionary)
}
