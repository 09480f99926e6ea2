import system { FakeDisk }
import ./builder { Sizes }
import ./plain_dwarf
import ./regions
import ./samples

with Fs, Disk, FileInfo, FileControl = FakeDisk.new()

// Returns what a drill-down would print, as a list of values.
fn answer(
  path: Path,
  filters: [Text],
  split_by: [Text],
  minimum: ranking.Minimum,
  top: ranking.Top,
  given: regions.Regions? = none,
) -> Text {
  var source = cube.open(path)
  var asked = question.ask(edit source, filters, split_by)
  if given is some(own) { asked.list_by_region(edit source, own) }
  found = drill(edit source, asked, minimum, top)
  lines = found.leaders.groups.map(group => {
    keys = found.leaders.keys.map(category => category[group.id])
    (List.filled_by(keys.size, i => asked.text_of(edit source, i, keys[i])), group.totals)
  })

  "{lines} {found.ranked_count} {found.unranked_count} {found.unranked}"
}

// Version 1 is walked a group at a time, and every group is offered.
test "counting 64 groups at a time changes no answer" {
  set_time_limit(120s)
  (rows, names) = samples.random_rows(7, 1200, [4, 60, 3, 9])
  text = rows + each("", "0,0,0,0,3000000000,90000000000.00\n", "0,0,0,0,1,-21474000.00\n")
  io.save("old", plain_dwarf.old_cube_of(text, names))
  io.save("new", samples.cube_of(text, names, Sizes { block: each(20, 4096) }))
  questions: List<(List<Text>, List<Text>)> = [
    ([], ["c3", "c1", "c0", "c2"]),
    ([], ["c1", "c3"]),
    (["c2=1"], ["c0", "c1"]),
    (["c0=0"], ["c3"]),
    (["c1:not=7", "c3:last=4"], ["c3", "c1", "c0"]),
    (["c0=0", "c0=2", "c3:from=2"], ["c2", "c1"]),
  ]

  for (filters, split_by) in questions {
    for (minimum, top) in [(1, 3), (12, 10), (25, 5000), (1 << 40, 1)] {
      expect answer("new", filters, split_by, minimum, top)
        == answer("old", filters, split_by, minimum, top)
    }
  }
}

test "a changed byte gives an error or the right answer, and never a wrong one" {
  set_time_limit(120s)
  (text, names) = samples.random_rows(4, 6, [2, 3])
  contents = samples.cube_of(text, names)
  io.save("cube", contents)
  questions: List<(List<Text>, List<Text>, regions.Regions?)> = [
    ([], names, none),
    (["c1:last=2"], ["c0"], none),
    ([], names, regions.parse("c1,region\n0,a\n2,a\n")),
  ]

  (filters, split_by, given) = each(questions)
  expected = answer("cube", filters, split_by, 1, 9, given)
  var noticed = 0
  for at in 0..contents.size {
    var changed = copy contents
    changed[at] ^= u8(1) << (at % 8)
    io.save("cube", changed, durable: false)
    found = answer("cube", filters, split_by, 1, 9, given) catch BadCube(_) {
      noticed += 1
      continue
    }

    expect found == expected
  }

  expect noticed > contents.size / 2
}

test "a cube that's cut short or too long is refused" {
  (text, names) = samples.random_rows(4, 6, [2, 3])
  contents = samples.cube_of(text, names)
  io.save(
    "cube",
    each(
      contents[..contents.size - 1],
      contents[..contents.size - 8],
      contents[..30],
      contents + [0],
    ),
  )
  expect cube.open("cube") fails BadCube.damaged
}

test "a forged bit in any place is answered or refused" {
  set_time_limit(120s)
  (text, names) = samples.random_rows(5, 6, [2, 2, 2])
  contents = samples.cube_of(text, names)
  for position in 0..u16(contents.size) {
    io.save("cube", samples.forged(contents, position, u8(position % 7)), durable: false)
    _ = answer("cube", ["c1=0"], ["c2"], 1, 9) catch _ { "" }
  }
}

test "so it is when a group's parts are added up" {
  set_time_limit(120s)
  (text, names) = samples.random_rows(5, 9, [2, 4, 2])
  contents = samples.cube_of(text, names)
  io.save("cube", contents)
  var source = cube.open("cube")
  expect question.ask(edit source, ["c1:last=2"], ["c0", "c2"]).has_parts()
  for position in 0..u16(contents.size) {
    io.save("cube", samples.forged(contents, position, u8(position % 7)), durable: false)
    _ = answer("cube", ["c1:last=2"], ["c0", "c2"], 1, 9) catch _ { "" }
  }
}

test "and when a category is listed by region, in either version" {
  set_time_limit(120s)
  (text, names) = samples.random_rows(5, 9, [2, 4])
  contents = each(samples.cube_of(text, names), plain_dwarf.old_cube_of(text, names))
  given = regions.parse("c1,region\n0,a\n2,a\n")
  for position in 0..u16(contents.size) {
    io.save("cube", samples.forged(contents, position, u8(position % 7)), durable: false)
    _ = answer("cube", [], names, 1, 9, given) catch _ { "" }
  }
}
