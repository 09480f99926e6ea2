import io
import system { FakeDisk }
import xxh
import ./key_set { KeySet }
import ./model { Row }
import ./plain_dwarf
import ./samples
import ./totals { Money }

with Fs, Disk, FileInfo, FileControl = FakeDisk.new()

// Cubes of the first version must still open.
fn contents_for(text: Str, names: [Text]) -> List<u8> {
  if each(1, 2) == 1 { plain_dwarf.old_cube_of(text, names) } else { samples.cube_of(text, names) }
}

fn opened(contents: [u8]) -> Cube {
  io.save("cube", contents)
  open("cube")
}

fn Cube.choice_of(edit self, depth: Size, values: [Text]) -> Choice {
  :only(KeySet.of(values.filter_map(value => @key_of(depth, value))))
}

fn Cube.choices_for(edit self, group: [Int?]) -> List<Choice> {
  List.filled_by(group.size, depth => match group[depth] {
    none => Choice.all
    some(value) => @choice_of(depth, [model.value_name(value)])
  })
}

test "every subtotal in the file is the sum of its rows" (sample: List<Row>) {
  var cube = opened(contents_for(model.csv_of(sample), model.category_names))
  expect cube.levels.map(level => level.category) == model.category_names
  for group in model.all_groups(4) {
    found = cube.subtotal(cube.choices_for(group))
    expect (Int(found.installs), found.spend.units) == model.subtotal(sample, group)
  }
}

test "so is the subtotal of any values in each category" (
  sample: List<Row>,
  kept: [List<model.Value>?; 4],
) {
  var cube = opened(contents_for(model.csv_of(sample), model.category_names))
  choices = List.filled_by(4, depth => match kept[depth] {
    none => Choice.all
    some(values) => cube.choice_of(depth, values.map(value => model.value_name(value)))
  })

  inside = sample.filter(row => [0, 1, 2, 3].all(i => kept[i]?.has(row.values[i]) else true))
  found = cube.subtotal(choices)
  expect (Int(found.installs), found.spend.units) == model.subtotal(inside, [])
}

test "a node that spans blocks and pages is searched" {
  var text = "campaign,installs,spend\n"
  for n in 0..3000 by 2 { text.add("é{n},{n},{n}.01\n") }
  var cube = opened(contents_for(text, ["campaign"]))
  for n in 0..3000 {
    expected = Totals { installs: n, spend: Money.units(100 * n + 1) }
    found = cube.subtotal([cube.choice_of(0, ["é{n}"])])
    expect found == if n % 2 == 0 { expected } else { Totals {} }
  }
}

test "the largest figures are kept exactly" {
  (most, least) = (Money.units(Int.max_value()), Money.units(Int.min_value()))
  text = "week,installs,spend\na,{Int.max_value()},{most}\nb,0,{least}\n"
  var cube = opened(contents_for(text, ["week"]))
  expect cube.subtotal([:only(KeySet.of([0]))]) == Totals { installs: Int.max_value(), spend: most }
  expect cube.subtotal([:only(KeySet.of([1]))]) == Totals { installs: 0, spend: least }
  expect cube.subtotal([each(Choice.all, :only(KeySet.of([0, 1])))])
    == Totals { installs: Int.max_value(), spend: Money.units(-1) }
}

test "version 1, worked by hand" {
  names: List<u64> = [2, 1, 0, 1, 0b1_0] + [1, 0, 'w', 0]
  figures: List<u64> = [3, 1, 1, 2, 0b10_01_00] + [3, 1, 5, 3, 0b110_001_000]
  values: List<u64> = [3, 1, 0, 2, 0b10_01_00] + [2, 1, 'a', 1, 0b1_0]
  starts: List<u64> = [2, 1, 0, 2, 0b11_00]
  counting: List<u64> = [3, 1, 0, 2, 0b10_01_00]
  expect plain_dwarf.old_cube_of("w,installs,spend\nb,2,0.06\na,1,0.05\n", ["w"])
    == pages.encode(names + figures + values + starts + counting + counting)
}

// If this changes, so must the version in the file's header, or older cubes would be misread.
test "version 2, worked by hand" {
  zero_one = concat([[u8(0), 0, 0, 0, 1], [u8(0), 0, 0, 0, 1], [u8(0); 59]])
  fresh =
    concat([[u8(2), 0, 0], [u8(1), 0, 0, 0], zero_one[4..], [u8(5), 0, 0, 0x80], zero_one[4..]])
  all: List<u8> = [1, 0, 0] + [3, 0, 0, 0, 0] + [11, 0, 0, 0x80, 0]
  cells = concat([[u8(2), 0, 1], u64(0b10).le_bytes(), u64(0b11).le_bytes()])

  names: List<u64> = [2, 1, 0, 1, 0b1_0] + [1, 0, 'w', 0]
  values: List<u64> = [3, 1, 0, 2, 0b10_01_00] + [2, 1, 'a', 1, 0b1_0]
  level: List<u64> = [(2 << 32) | 1, 1, 0]
    + [162, xxh.xxh64(cells), xxh.xxh64(zero_one), (69 << 32) | 19, 0, 0, 1 << 32]
  subtotals: List<u64> = [3, 2, 2]
    + [8, xxh.xxh64(fresh), 0, 141, 1 << 32, 0, 0]
    + [149, xxh.xxh64(all), 0, 13, (2 << 32) | 2, 0, 0]
  index = pages.encode(names + values + level + subtotals)
  expect samples.cube_of("w,installs,spend\nb,2,0.06\na,1,0.05\n", ["w"])
    == concat(["DWARF02\n", fresh, all, cells, zero_one, index, u64(250).le_bytes()])
}
