// These tests run the real main on a simulated machine.
import csv
import file_details
import random
import sim
import unix { FileInfo }
import server/scenarios {
  CommandResult, check_all_or_nothing, check_concurrent, main_host, start_command, read_file,
  read_file_bytes, run_command, write_file,
}

import ./model
import ./plain_dwarf
import ./samples

const sample = """
  country,campaign,device,week,installs,spend
  US,dragons,ios,W01,100,250.00
  US,dragons,android,W01,300,100.00
  US,castles,ios,W02,3,1.00
  DE,dragons,ios,W01,2,40.10
  DE,knights,android,W02,0,9.99
  """

// Runs a test's commands on a machine that has the sample in rows.csv, and its cube in cube.
fn with_cube(scene: fn()) {
  scenarios.run(main, autostart: false, files: [("rows.csv", sample)], () => {
    expect run_command("build rows.csv -o cube").exit_code == 0
    scene()
  })
}

const not_replaced = "--out names a file that isn't a cube, so it won't be replaced"

fn failure(exit_code: u8, message: Str) -> CommandResult {
  CommandResult { exit_code, stderr: "cube: {message}\n" }
}

fn all_files() -> Map<Text, List<u8>> { main_host().edit_disk(disk => copy disk.files) }

test "a build says what it stored, from a file or from standard input" with scenarios {
  with_cube(() => {
    expect run_command("build - -o piped", input: sample)
      == CommandResult { stdout: "5 rows, 26 nodes, 15 distinct subtotals, 3,098 bytes\n" }
    expect read_file_bytes("piped") == read_file_bytes("cube")
  })
}

test "a build that's refused leaves the rows and the earlier cube alone" with scenarios {
  with_cube(() => {
    before = read_file_bytes("cube")
    write_file("bad.csv", "{sample}\nUS,dragons,ios,W03,1,0.125\n")
    expect run_command("build bad.csv -o cube")
      == failure(1, `bad.csv: line 7: "0.125" isn't an amount in whole cents, such as 12.50`)
    expect run_command("build rows.csv -o cube --categories city")
      == failure(1, `rows.csv: the header has no column named "city"`)
    expect run_command("build rows.csv -o cube --categories week,week")
      == failure(2, `the category "week" is named twice`)
    expect run_command("build x -o cube") == failure(2, `"x": no such file or folder`)
    expect run_command("build {each("rows.csv", "-")} -o ./rows.csv", input: sample)
      == failure(2, not_replaced)
    expect run_command("build rows.csv -o nowhere/cube").exit_code == 3

    expect read_file_bytes("cube") == before
    expect read_file("rows.csv") == sample
  })
}

test "a file that's shorter than a cube's signature isn't built over" with scenarios {
  with_cube(() => {
    contents = each("x", "DWARF")
    write_file("note", contents)
    expect run_command("build rows.csv -o note") == failure(2, not_replaced)
    expect read_file("note") == contents
  })
}

test "rows whose header begins like a cube aren't built over" with scenarios {
  with_cube(() => {
    contents = "DWARF0_id,week,installs,spend\n7,W01,1,1\n"
    write_file("ids.csv", contents)
    expect run_command("build ids.csv -o ids.csv --categories week") == failure(2, not_replaced)
    expect read_file("ids.csv") == contents
  })
}

// The simulated machine has no block devices, so this reports one of its files as of another kind.
// Like a real device, it then has a size of 0 whatever it holds.
type Disguise { inode: Int, kind: system.FileKind }

Disguise is FileInfo {
  fn stat(self, at: system.At, follow: Bool) -> FileInfo.stat {
    match FileInfo.stat(at, follow) {
      :ok(found) if found.inode == @inode => :ok(unix.Metadata { ..found, kind: @kind, size: 0 })
      other => other
    }
  }

  forward stat_of, id_of, open_parent, read_folder, read_names, read_link_in, disk_space
  forward get_attribute, read_attributes, check_access, has_writer_in, real_path_of, take_cause
  forward forget_causes, are_new_files_private
}

// Runs a test's commands on a machine with the sample in rows.csv, and a link that leads to
// /dev/thing, which is of this kind.
fn with_special_file(kind: system.FileKind, contents: [u8], scene: fn()) {
  scenarios.run(
    () => {
      inode = ((io.stat("/dev/thing") catch _ { none }) else never).inode
      with FileInfo = Disguise { inode, kind } { main() }
    },
    autostart: false,
    files: [("rows.csv", sample), ("/dev/thing", contents)],
    () => {
      main_host().run_function(() => file_details.make_symlink("/dev/thing", "link"))
      scene()
    },
  )
}

test "a disk isn't built over" with scenarios {
  with_special_file(:block_device, "my files", () => {
    expect run_command("build rows.csv -o {each("/dev/thing", "link")}") == failure(2, not_replaced)
    expect read_file("/dev/thing") == "my files"
  })
}

// Regular files and folders need no disguise, and have tests of their own.
test "a special file is written to only if it's a stream, whatever it holds" with scenarios {
  kind = each(system.FileKind.all.filter(kind => kind is not :file | :folder))
  contents = each(List<u8>(), copy sample.bytes, pages.encode([]))
  with_special_file(kind, contents, () => {
    expect run_command("build rows.csv -o cube").exit_code == 0
    before = all_files()
    result = run_command("build rows.csv -o {each("/dev/thing", "link")}")
    if kind is :pipe | :socket | :char_device {
      expect result.exit_code == 0
      expect read_file_bytes("/dev/thing") == contents + (read_file_bytes("cube") else never)
    } else {
      expect result == failure(2, not_replaced) and all_files() == before
    }
  })
}

test "rows that are still being copied to --out aren't built over" with scenarios {
  with_cube(() => {
    // This is `export | tee copy.csv | cube build - -o copy.csv`.
    write_file("copy.csv", "")
    process = start_command("build - -o copy.csv")
    expect process.wait_for_exit(1s) is none
    write_file("copy.csv", sample)
    process.type_text(sample)
    process.close_input()

    expect process.wait_for_exit(1m) == 2 and process.stderr() == failure(2, not_replaced).stderr
    expect read_file("copy.csv") == sample
  })
}

test "rows whose sums don't fit are refused, and the earlier cube stays" with scenarios {
  with_cube(() => {
    before = read_file_bytes("cube")
    write_file("big.csv", "{sample}\nUS,dragons,ios,W03,{Int.max_value()},0\n")
    expect run_command("build big.csv -o cube")
      == failure(1, "big.csv: the installs or the spending add up to more than 64 bits can hold")
    expect read_file_bytes("cube") == before
  })
}

test "an empty file or a damaged cube can be built over" with scenarios {
  with_cube(() => {
    write_file("old", each("", "DWARF01\ncut short"))
    expect run_command("build rows.csv -o old").exit_code == 0
    expect read_file_bytes("old") == read_file_bytes("cube")
  })
}

test "whatever fails, the cube is the old one or the new one" with scenarios {
  with_cube(() => check_all_or_nothing("build rows.csv -o cube --categories week"))
}

// The figures that `total` prints.
fn total_of(arguments: Str) -> Text {
  result = run_command("total {arguments}")
  expect result.exit_code == 0 and result.stderr == ""
  result.stdout.lines()[1].words().list().join(" ")
}

test "subtotals" with scenarios {
  with_cube(() => {
    expect run_command("total cube")
      == CommandResult { stdout: "installs   spend  per install\n     405  401.09       0.9903\n" }
    expect total_of("cube country=US") == "403 351.00 0.8710"
    expect total_of("cube device=ios campaign=dragons") == "102 290.10 2.8441"
    expect total_of("cube campaign=knights") == "0 9.99 -"
    expect total_of("cube country=US campaign=knights") == "0 0.00 -"
  })
}

test "a value that no row has gives zero, with a warning" with scenarios {
  with_cube(() => {
    expect run_command("total cube country=us") == CommandResult {
      stdout: "installs  spend  per install\n       0   0.00            -\n",
      stderr: "cube: no row has country=us\n",
    }
  })
}

test "values that look special are ordinary" with scenarios {
  with_cube(() => {
    input = "ad set,installs,spend\n,1,0\nALL,2,0\n*,4,0\na=b,8,0\n"
    expect run_command("build - -o odd --categories 'ad set'", input).exit_code == 0
    for (value, installs) in [("", 1), ("ALL", 2), ("*", 4), ("a=b", 8)] {
      expect total_of("odd 'ad set={value}'") == "{installs} 0.00 0.0000"
    }
  })
}

test "a cube of no rows has a total of zero" with scenarios {
  with_cube(() => {
    expect run_command("build - -o empty", input: sample.lines()[0]).exit_code == 0
    expect total_of("empty") == "0 0.00 -"
  })
}

test "a question that can't be answered is refused" with scenarios {
  with_cube(() => {
    expect run_command("total cube US") == failure(2, `expected CATEGORY=VALUE, but got "US"`)
    expect run_command("total cube city=Oslo")
      == failure(2, `there's no category "city", only campaign, country, device, week`)
    expect run_command("total x") == failure(2, `"x": no such file or folder`)
    expect run_command("total rows.csv")
      == failure(1, "rows.csv: it isn't a cube that this version can read")

    var contents = read_file_bytes("cube") else never
    contents[contents.size - 100] ^= 1
    write_file("cube", contents)
    expect run_command("total cube") == failure(1, "cube: the cube is damaged, so build it again")
  })
}

test "info lists the levels" with scenarios {
  with_cube(() => {
    expect run_command("info cube").stdout == """
      category  values  nodes
      country        2      1
      campaign       3      3
      device         2      8
      week           2     14

      """
  })
}

test "a question asked during a build sees the old cube or the new one" with scenarios {
  with_cube(() => {
    write_file("new.csv", "{sample}\nFR,dragons,ios,W03,1,1\n")
    build_line = "build new.csv -o cube"
    (first, second) = each((build_line, "total cube"), ("total cube", build_line))
    check_concurrent(first, second)
  })
}

// With a few dozen of these rows, a file is large enough to be read in blocks.
fn long_rows(count: Int, spend: Int) -> Text {
  "week,note,installs,spend\n{"W01,{"x".repeat(2000)},1,{spend}\n".repeat(count)}"
}

test "rows that are rewritten during a build are never mixed with the old ones" with scenarios {
  set_time_limit(120s)
  with_cube(() => {
    count = each(40, 6)
    new_count = count + each(0, 5, -5)
    write_file("long.csv", long_rows(count, 1))
    operation = each(1..=40)
    (built, rewrite) = sim.pause_at_file_operation(
      operation,
      1m,
      () => run_command("build long.csv -o cube --categories week"),
      _ => write_file("long.csv", long_rows(new_count, 2)),
    )

    if operation == 40 { expect rewrite is none }  // So no operation was left out.
    if built.exit_code == 0 {
      expect total_of("cube") == "{count} {count}.00 1.0000"
        or total_of("cube") == "{new_count} {2 * new_count}.00 2.0000"
    } else {
      expect rewrite is not none
      expect built == failure(2, `"long.csv": it has changed since it was read`)
      expect total_of("cube") == "405 401.09 0.9903"
    }
  })
}

test "a reader that goes away ends the tool with 141" with scenarios {
  with_cube(() => {
    process = start_command("total cube")
    process.close_output()
    expect process.wait_for_exit(1m) == 141
  })
}

test "a build that has replaced the cube succeeds, even if its summary is lost" with scenarios {
  with_cube(() => {
    process = start_command("build - -o cube")
    process.close_output()
    process.type_text("{sample}\nFR,dragons,ios,W03,1,1\n")
    process.close_input()

    expect process.wait_for_exit(1m) == 0
    expect process.stderr().starts_with("cube: the cube was saved, but its summary was lost: ")
    expect total_of("cube") == "406 402.09 0.9904"
  })
}

test "a drill-down lists the costliest groups, and says what it left out" with scenarios {
  with_cube(() => {
    expect run_command("drill cube --by campaign").stdout == """
      campaign  installs   spend  per install
      dragons        402  390.10       0.9704
      castles          3    1.00       0.3333

      Listed 2 of 2 ranked groups.
      Not ranked: 1 group below 1 install, with 0 installs for 9.99 in all.

      """
    expect run_command("drill cube --by device,campaign country=US --top 2").stdout == """
      device   campaign  installs   spend  per install
      ios      dragons        100  250.00       2.5000
      android  dragons        300  100.00       0.3333

      Listed 2 of 3 ranked groups.

      """
    expect run_command("drill cube --by country --min-installs 404").stdout == """
      country  installs  spend  per install

      Listed 0 of 0 ranked groups.
      Not ranked: 2 groups below 404 installs, with 405 installs for 401.09 in all.

      """
  })
}

test "a drill-down that makes no sense is refused" with scenarios {
  with_cube(() => {
    expect run_command("drill cube week=W01 --by week,week")
      == failure(2, `the category "week" is named twice`)
    for option in ["--min-installs", "--top"] {
      expect run_command("drill cube --by week {option} 0")
        == failure(2, "{option}: must be at least 1 (see --help)")
    }
  })
}

const example_rows = """
  country,campaign,device,week,installs,spend
  US,dragons,ios,2026-W51,420,1386.00
  US,dragons,android,2026-W51,910,1547.35
  US,dragons,ios,2026-W52,385,1424.50
  US,castles,ios,2026-W52,120,612.10
  US,knights,android,2026-W52,4,88.00
  DE,dragons,android,2026-W51,300,402.99
  DE,castles,ios,2026-W52,75,228.75
  JP,knights,ios,2026-W52,0,35.00

  """

// Runs a test's commands on a machine that has README.md's example in rows.csv and installs.cube.
fn with_example(scene: fn()) {
  scenarios.run(main, autostart: false, files: [("rows.csv", example_rows)], () => {
    expect run_command("build rows.csv -o installs.cube")
      == CommandResult { stdout: "8 rows, 36 nodes, 27 distinct subtotals, 3,559 bytes\n" }
    scene()
  })
}

fn given_twice(option: Str) -> CommandResult { failure(2, "{option} was given twice (see --help)") }

test "an option that's given twice is refused" with scenarios {
  with_example(() => {
    before = read_file_bytes("installs.cube")
    for (line, option) in [
      ("drill installs.cube --by week --by country", "--by"),
      ("drill installs.cube --by country --min-installs 400 --min-installs 1", "--min-installs"),
      ("drill installs.cube --top=3 --by country --top 3", "--top"),
      ("build rows.csv -o installs.cube --categories country --categories week", "--categories"),
      ("build rows.csv -o other.cube --out installs.cube --categories week", "--out"),
    ] {
      expect run_command(line) == given_twice(option)
    }

    expect read_file_bytes("installs.cube") == before and read_file_bytes("other.cube") is none
  })
}

// An option as --help lists it: its names, with the long one last, and the word for its value.
data ListedOption { names: List<Text>, value_word: Text }

fn options_of(command: Str) -> List<ListedOption> {
  lines = run_command("{command} --help").stdout.lines()
  lines.filter(line => line.starts_with("  -") and line != "  -h, --help").map(line => {
    (names, value_word) = line.trim().cut_text("  ").0.cut_last(' ')
    ListedOption {
      names: names.split_text(", ").map(name => "{name}"),
      value_word: value_word else "",
    }
  })
}

// Two values that an option would accept.
table values_for(value_word: Str) -> [Str; 2] {
  "CUBE" => ["cube", "other"]
  "A,B"  => ["week", "country"]
  "FILE" => ["weeks.csv", "countries.csv"]
  else   => ["1", "2"]
}

fn ListedOption.spellings(self, value: Str) -> List<Text> {
  @names.map(name => "{name} {value}")
    + @names.map(name => if name.starts_with("--") { "{name}={value}" } else { "{name}{value}" })
}

// The options come from --help, so that one that's added later is tried too.
test "any option is taken once and refused twice, however it's spelled" with scenarios {
  with_cube(() => {
    (command, operand) =
      each(("build", "rows.csv"), ("total", "cube"), ("drill", "cube"), ("info", "cube"))
    write_file("weeks.csv", "week,region\n")
    write_file("countries.csv", "country,region\n")
    options = options_of(command)
    expect options.is_empty() == (command is "total" | "info")
    for option in options {
      others = options.filter(other => other != option)
      rest = others.map(other => other.spellings(values_for(other.value_word)[0])[0]).join(" ")
      values = values_for(option.value_word)
      for first in option.spellings(values[0]) {
        before = all_files()
        for second in values.flat_map(value => option.spellings(value)) {
          expect run_command("{command} {first} {operand} {rest} {second}")
            == given_twice(option.names.last() else never)
          expect all_files() == before
        }

        expect run_command("{command} {first} {operand} {rest}").exit_code == 0
      }
    }
  })
}

test "a list in one option, or several filters, aren't repeats" with scenarios {
  with_example(() => {
    listing = """
      week      country  installs    spend  per install
      2026-W52  US            509  2124.60       4.1741
      2026-W52  DE             75   228.75       3.0500
      2026-W51  US           1330  2933.35       2.2055
      2026-W51  DE            300   402.99       1.3433

      Listed 4 of 4 ranked groups.
      Not ranked: 1 group below 1 install, with 0 installs for 35.00 in all.

      """
    expect run_command("drill installs.cube --by week,country") == CommandResult { stdout: listing }
    expect run_command("total installs.cube country=US device=ios") == CommandResult {
      stdout: "installs    spend  per install\n     925  3422.60       3.7001\n",
    }
  })
}

const weeks_rows = """
  country,campaign,device,week,installs,spend
  US,dragons,ios,2026-W49,40,200.00
  US,dragons,ios,2026-W50,30,180.00
  US,dragons,android,2026-W51,30,170.00
  US,castles,ios,2026-W48,500,400.00
  US,castles,ios,2026-W51,120,360.00
  CA,dragons,ios,2026-W50,20,90.00
  CA,castles,android,2026-W52,60,150.50
  GB,knights,ios,2026-W52,0,35.00
  GB,castles,ios,2027-W01,10,95.00
  DE,dragons,android,2026-W51,300,402.99
  "US,CA",knights,ios,2026-W49,5,20.00

  """

// Runs a test's commands on a machine that has a cube of those rows in weeks.cube, of each version.
fn with_weeks(scene: fn()) {
  scenarios.run(main, autostart: false, files: [("weeks.csv", weeks_rows)], () => {
    expect run_command("build weeks.csv -o weeks.cube")
      == CommandResult { stdout: "11 rows, 45 nodes, 32 distinct subtotals, 3,793 bytes\n" }
    if each(1, 2) == 1 {
      write_file("weeks.cube", plain_dwarf.old_cube_of(weeks_rows, model.category_names))
    }

    scene()
  })
}

const zero_total = "installs  spend  per install\n       0   0.00            -\n"

test "a filter can keep several values, or all but some" with scenarios {
  with_weeks(() => {
    expect run_command("total weeks.cube country=US country=CA country=US") == CommandResult {
      stdout: "installs    spend  per install\n     800  1550.50       1.9381\n",
    }

    expect total_of("weeks.cube country:not=US country:not=DE country:not=US") == "95 390.50 4.1105"
    expect total_of("weeks.cube country=US country=CA country:not=US") == "80 240.50 3.0063"
    listing = """
      campaign  installs  spend  per install
      knights          5  55.00      11.0000
      castles         10  95.00       9.5000

      Listed 2 of 2 ranked groups.

      """
    filters = "country=US,CA country=GB country=FR campaign:not=dragons"
    expect run_command("drill weeks.cube {filters} --by campaign")
      == CommandResult { stdout: listing, stderr: "cube: no row has country=FR\n" }
  })
}

test "a span's values are added together before the minimum and the ranking" with scenarios {
  with_weeks(() => {
    listing = """
      country  campaign  installs   spend  per install
      US       dragons        100  550.00       5.5000
      US       castles        120  360.00       3.0000
      DE       dragons        300  402.99       1.3433

      Listed 3 of 3 ranked groups.
      Not ranked: 2 groups below 100 installs, with 25 installs for 110.00 in all.

      """
    span = "week:from=2026-W49 week:to=2026-W51"
    expect run_command("drill weeks.cube {span} --by country,campaign --min-installs 100")
      == CommandResult { stdout: listing }
  })
}

test "a span goes by bytes, and its ends needn't be in any row" with scenarios {
  with_cube(() => {
    input = "w,installs,spend\n,1,0\nW10,2,0\nW9,4,0\nZ,8,0\na,16,0\né,32,0\n😀,64,0\n"
    expect run_command("build - -o odd --categories w", input).exit_code == 0
    for (filters, installs) in [
      ("w:from=", 127),
      ("w:to=", 1),
      ("w:from=W9 w:to=W9", 4),
      ("w:from=W w:to=W2", 2),
      ("w:to=Z", 15),
      ("w:from=z", 96),
      ("w:from=é w:to=\u{ffff}", 32),
      ("w:to={system.decode_file_name([0xc4])}", 63),
    ] {
      expect total_of("odd {filters}") == "{installs} 0.00 0.0000"
    }
  })
}

test ":last takes the latest values that its category's other filters keep" with scenarios {
  with_weeks(() => {
    listing = """
      week      installs   spend  per install
      2026-W51       150  530.00       3.5333
      2026-W52        60  185.50       3.0917

      Listed 2 of 2 ranked groups.

      """
    expect run_command("drill weeks.cube week:last=2 country:not=DE week:to=2026-W53 --by week")
      == CommandResult {
        stdout: listing,
        stderr: "cube: week:last=2 keeps 2 values, from 2026-W51 to 2026-W52\n",
      }

    for (filters, note) in [
      ("week:last=1", "week:last=1 keeps 1 value, from 2027-W01 to 2027-W01"),
      ("week:last=9", "week:last=9 keeps 6 values, from 2026-W48 to 2027-W01"),
      ("week:last=2 week:not=2026-W52", "week:last=2 keeps 2 values, from 2026-W51 to 2027-W01"),
      (
        "week:last=3 week=2026-W50 week=2026-W48",
        "week:last=3 keeps 2 values, from 2026-W48 to 2026-W50",
      ),
    ] {
      expect run_command("total weeks.cube {filters}").stderr == "cube: {note}\n"
    }
  })
}

test ":last goes by the whole cube, whatever the filters on other categories" with scenarios {
  with_weeks(() => {
    expect run_command("total weeks.cube country=US week:last=2") == CommandResult {
      stdout: zero_total,
      stderr: "cube: week:last=2 keeps 2 values, from 2026-W52 to 2027-W01\n",
    }
  })
}

test ":last takes just the numbers that --top does" with scenarios {
  with_weeks(() => {
    good: List<Text> = ["1", "+2", "03", "{Int.max_value()}"]
    bad: List<Text> = [
      "", "0", "-1", " 2", "2.0", "1e1", "1_0", "1,000", "0x2", "9223372036854775808",
    ]
    for number in good + bad {
      result = run_command("total weeks.cube 'week:last={number}'")
      expect result.exit_code
        == run_command("drill weeks.cube --by week '--top={number}'").exit_code
      expect bad.has(number)
        == (result
          == failure(2, "week:last has to be an integer that's at least 1 and fits in 64 bits"))
    }
  })
}

test "each value that's in no row gets one warning" with scenarios {
  with_weeks(() => {
    result = run_command("total weeks.cube week:not=x country=FR country=US country=FR week:not=x")
    expect result == CommandResult {
      stdout: run_command("total weeks.cube country=US").stdout,
      stderr: "cube: no row has week=x\ncube: no row has country=FR\n",
    }
  })
}

test "filters that keep no value get a warning that names their category" with scenarios {
  with_weeks(() => {
    filters = each(
      "device=ios device:not=ios",
      "device:not=ios device:not=android",
      "device:from=b device:to=c",
      "device:to=",
      "device:from=j device:last=1",
      "device:from=j",
      "device=android device:from=b",
    )
    stderr = "cube: the filters on device keep no value\n"
    expect run_command("total weeks.cube {filters}") == CommandResult { stdout: zero_total, stderr }
    for by in ["device", "week"] {
      stdout = "{by}  installs  spend  per install\n\nListed 0 of 0 ranked groups.\n"
      expect run_command("drill weeks.cube {filters} --by {by}") == CommandResult { stdout, stderr }
    }
  })
}

test "a category's name may look like a filter" with scenarios {
  with_cube(() => {
    input = "week,week:not,a:b,installs,spend\nx,y,:not=,1,0\ny,x,c,2,0\ny,y,c,4,0\n"
    expect run_command("build - -o odd --categories week,week:not,a:b", input).exit_code == 0
    for (filter, installs) in [
      ("week:not=x", 2),
      ("week:not:not=x", 5),
      ("a:b=:not=", 1),
      ("a:b:not=:not=", 6),
    ] {
      expect total_of("odd {filter}") == "{installs} 0.00 0.0000"
    }
  })
}

test "a filter that makes no sense is refused" with scenarios {
  with_weeks(() => {
    command = each("total weeks.cube country=FR", "drill weeks.cube country=FR --by country")
    for (filters, message) in [
      ("week:since=2026-W50", `there's no filter "week:since", only :not, :from, :to and :last`),
      ("week:=2026-W50", `there's no filter "week:", only :not, :from, :to and :last`),
      ("week:from=a week:from=a", "week:from was given twice"),
      ("week:last=2 week:last=2", "week:last was given twice"),
      ("week:to=b country:to=b week:to=a", "week:to was given twice"),
      ("week:from=2026-W52 week:to=2026-W49", "week:from=2026-W52 is later than week:to=2026-W49"),
      ("week:to=x week:from=y", "week:from=y is later than week:to=x"),
      ("week:not", `expected CATEGORY=VALUE, but got "week:not"`),
      ("city:not=Oslo", `there's no category "city:not", only campaign, country, device, week`),
    ] {
      expect run_command("{command} {filters}") == failure(2, message)
    }
  })
}

test "--help shows the filters, unless it's for a command that takes none" with scenarios {
  with_cube(() => {
    command = each("", "total", "drill", "build", "info")
    result = run_command("{command} --help")
    expect result.exit_code == 0
      and result.stderr == ""
      and result.stdout.starts_with("usage: cube")
    for filter in ["country=US country=CA", ":not=", ":from=", ":to=", ":last="] {
      expect result.stdout.contains(filter) == (command is "" | "total" | "drill")
    }
  })
}

const markets_rows = """
  country,campaign,device,week,installs,spend
  US,dragons,iphone,2026-W50,100,300.00
  US,castles,android,2026-W51,60,120.00
  CA,dragons,ipad,2026-W51,20,90.50
  DE,dragons,iphone,2026-W50,30,150.00
  FR,dragons,android,2026-W51,25,100.25
  DE,castles,ipad,2026-W51,10,20.00
  IT,castles,android,2026-W50,0,12.00
  JP,dragons,iphone,2026-W51,55,250.25
  NA,castles,android,2026-W51,4,3.00

  """

const markets_regions = """
  country,region
  DE,Western Europe
  US,North America
  FR,Western Europe
  CA,North America
  IT,Western Europe

  """

// Runs a test's commands on a machine that has those regions in regions.csv, and a cube of those
// rows in markets.cube, of each version.
fn with_markets(scene: fn()) {
  scenarios.run(main, autostart: false, files: [("markets.csv", markets_rows)], () => {
    write_file("regions.csv", markets_regions)
    expect run_command("build markets.csv -o markets.cube")
      == CommandResult { stdout: "9 rows, 41 nodes, 25 distinct subtotals, 3,580 bytes\n" }
    if each(1, 2) == 1 {
      write_file("markets.cube", plain_dwarf.old_cube_of(markets_rows, model.category_names))
    }

    scene()
  })
}

test "a region's values are added together before the minimum and the ranking" with scenarios {
  with_markets(() => {
    stdout = """
      country         installs   spend  per install
      JP                    55  250.25       4.5500
      Western Europe        65  282.25       4.3423
      North America        180  510.50       2.8361

      Listed 3 of 3 ranked groups.
      Not ranked: 1 group below 50 installs, with 4 installs for 3.00 in all.

      """
    line = "drill markets.cube --by country --min-installs 50"
    expect run_command("{line} --regions regions.csv") == CommandResult { stdout }
    expect run_command("{line} --regions -", input: markets_regions) == CommandResult { stdout }
  })
}

test "ties go by the names that are listed" with scenarios {
  with_markets(() => {
    stdout = """
      campaign  country         installs   spend  per install
      dragons   JP                    55  250.25       4.5500
      dragons   Western Europe        55  250.25       4.5500
      dragons   North America        120  390.50       3.2542
      castles   North America         60  120.00       2.0000

      Listed 4 of 4 ranked groups.
      Not ranked: 2 groups below 50 installs, with 14 installs for 35.00 in all.

      """
    line = "drill markets.cube --by campaign,country --regions regions.csv --min-installs 50"
    expect run_command(line) == CommandResult { stdout }
    expect table_of(run_command("{line} --top 1"), 2) == ["dragons JP"]
  })
}

test "filters take the cube's own values, and come before the regions" with scenarios {
  with_markets(() => {
    stdout = """
      country         installs   spend  per install
      JP                    55  250.25       4.5500
      Western Europe        25  100.25       4.0100
      North America         80  210.50       2.6313
      NA                     4    3.00       0.7500

      Listed 4 of 4 ranked groups.

      """
    options = "--by country --regions regions.csv"
    expect run_command("drill markets.cube country:not=DE week:last=1 {options}") == CommandResult {
      stdout,
      stderr: "cube: week:last=1 keeps 1 value, from 2026-W51 to 2026-W51\n",
    }

    expect run_command("drill markets.cube 'country=North America' {options}") == CommandResult {
      stdout: "country  installs  spend  per install\n\nListed 0 of 0 ranked groups.\n",
      stderr: "cube: no row has country=North America\n",
    }
  })
}

test "any category can have regions, and one warning covers the values in no row" with scenarios {
  with_markets(() => {
    stdout = """
      device    installs   spend  per install
      iOS, all       215  810.75       3.7709
      android         89  235.25       2.6433

      Listed 2 of 2 ranked groups.

      """
    ios = `"iOS, all"`
    text = "device,region\r\niphone,{ios}\r\nipod,{ios}\r\nipad,{ios}\r\nandroid,android"
    (more, count) = each(("", 1), ("\nAndroid,android\nipod,{ios}\n", 2))
    write_file("devices.csv", "{text}{more}")
    expect run_command("drill markets.cube --by device --regions devices.csv") == CommandResult {
      stdout,
      stderr: "cube: no row has {count} of the values in --regions, starting with device=ipod\n",
    }
  })
}

test "a file of regions with just its header changes nothing" with scenarios {
  with_markets(() => {
    write_file("none.csv", "country,region\n")
    line = "drill markets.cube {each("", "week:last=1")} --by {each("country", "device,country")}"
    expect run_command("{line} --regions none.csv") == run_command(line)
  })
}

test "regions that can't be used are refused, whatever the filters" with scenarios {
  with_markets(() => {
    line = "drill markets.cube {each("", "country=US country=XX")}"
    expect run_command("{line} --by campaign --regions regions.csv")
      == failure(2, `--regions is for "country", which isn't in --by`)
    expect run_command("{line} --by country --regions x")
      == failure(2, `"x": no such file or folder`)

    europe = "DE,Western Europe\nFR,Western Europe\n"
    for (text, message) in [
      (
        "country,region\nUS,NA\nCA,NA\n",
        `the region "NA" couldn't be told from country=NA, which is in no region`,
      ),
      (
        "country,region\nUS,North America\nCA,North America\n{europe}JP,Asia\nIT\n",
        "bad.csv: {csv.ParseError { line: 7, kind: :wrong_cell_count }}",
      ),
      (
        "country,region\n{europe}DE,DACH\n",
        `bad.csv: line 4: "DE" is already in the region "Western Europe"`,
      ),
      (europe, "bad.csv: line 1: expected the header CATEGORY,region"),
      ("city,region\n", `--regions is for "city", which isn't in --by`),
    ] {
      write_file("bad.csv", text)
      expect run_command("{line} --by country --regions bad.csv") == failure(2, message)
    }
  })
}

test "drill --help shows a file of regions" with scenarios {
  with_cube(() => {
    command = each("total", "drill")
    help = run_command("{command} --help").stdout
    for text in ["--regions FILE", "country,region", "DE,Western Europe"] {
      expect help.contains(text) == (command == "drill")
    }
  })
}

test "a value can't send control codes to the terminal" with scenarios {
  with_cube(() => {
    input = "week,installs,spend\n\"\u{1b}[2J\n\",1,1\n"
    expect run_command("build - -o odd --categories week", input).exit_code == 0
    expect run_command("drill odd --by week").stdout.lines()[1].starts_with("\u{fffd}[2J\u{fffd} ")
  })
}

type Use = add_up | filter(model.Value) | list

// Each row has so few cents that costs often tie.
test "answers match the model, whatever the file's version or the order of the categories" (
  generated: List<model.Row>,
  uses: [Use; 4],
  minimum: model.Few,
  seed: u8,
) with scenarios {
  sample_rows = generated.map(row => model.Row { ..row, cents: row.cents % 4 })
  var rng = random.new(seed), filters = "", filter = List<Int?>(), listed = List<Int>()
  for category, use in uses {
    filter.push(if use is :filter(value) { Int(value) } else { none })
    if use is :filter(value) { filters.add(" {model.category_names[category]}=v{value}") }
    if use is :list { listed.push(category) }
  }

  rng.shuffle(edit listed)
  by = listed.map(category => model.category_names[category]).join(",")
  questions = [
    "total cube{filters}",
    "drill cube{filters} --by {by} --top 99 --min-installs {minimum + 1}",
  ]
  scenarios.run(main, autostart: false, files: [("rows.csv", model.csv_of(sample_rows))], () => {
    expect run_command("build rows.csv -o cube").exit_code == 0
    answers = questions.map(line => run_command(line))

    (installs, cents) = model.subtotal(sample_rows, filter)
    expect table_of(answers[0], 2) == ["{installs} {model.money_text(cents)}"]
    if not listed.is_empty() {
      expected = model.ranked(model.groups_of(sample_rows, filter, listed), minimum + 1)
      expect table_of(answers[1], listed.size + 2) == expected.map(line => {
        values = line.values.map(value => model.value_name(value)).join(" ")
        "{values} {line.installs} {model.money_text(line.cents)}"
      })
    }

    write_file("cube", plain_dwarf.old_cube_of(model.csv_of(sample_rows), model.category_names))
    expect questions.map(line => run_command(line)) == answers

    var order = copy model.category_names
    rng.shuffle(edit order)
    expect run_command("build rows.csv -o cube --categories {order.join(",")}").exit_code == 0
    expect questions.map(line => run_command(line)) == answers
  })
}

test "any filters, in any order, give what a cube of just the kept rows would" (seed: u16)
    with scenarios {
  set_time_limit(120s)
  var rng = random.new(seed), names = copy model.category_names
  sample_rows = model.random_rows(edit rng)
  filters = names.map(_ => model.random_filters(edit rng))
  var arguments = List.filled_by(4, i => filters[i].arguments(names[i])).flatten()
  rng.shuffle(edit names)
  by = names[..=rng.below(4)].join(",")
  commands: List<Text> = [
    "total",
    "drill --by {by} --min-installs {1 + rng.below(12)} --top {1 + rng.below(9)}",
  ]
  (text, kept) = (model.csv_of(sample_rows), model.csv_of(model.kept_rows(sample_rows, filters)))
  scenarios.run(main, autostart: false, files: [("rows.csv", text), ("kept.csv", kept)], () => {
    expect run_command("build kept.csv -o kept").exit_code == 0
    expected = commands.map(command => run_command("{command} kept").stdout)

    rng.shuffle(edit names)
    write_file("old", plain_dwarf.old_cube_of(text, names))
    expect run_command("build rows.csv -o usual").exit_code == 0
    expect run_command("build rows.csv -o other --categories {names.join(",")}").exit_code == 0
    var notes = Set<List<Text>>()
    for file in ["usual", "other", "old"] {
      for i, command in commands {
        rng.shuffle(edit arguments)
        result = run_command("{command} {file} {arguments.join(" ")}")
        expect result.exit_code == 0 and result.stdout == expected[i]
        notes.add(result.stderr.lines().map(line => "{line}").sorted())
      }
    }

    expect notes.size == 1
  })
}

test "regions give what a cube would whose kept rows had the regions' names" (seed: u16)
    with scenarios {
  set_time_limit(120s)
  var rng = random.new(seed), names = copy model.category_names
  var sample_rows = model.random_rows(edit rng)
  if rng.below(2) == 0 {
    // Now groups also tie in their installs.
    sample_rows = sample_rows.first_items(6).map(row => model.Row { ..row, installs: 6, cents: 1 })
  }

  filters = names.map(_ => model.random_filters(edit rng))
  arguments = List.filled_by(4, i => filters[i].arguments(names[i])).flatten().join(" ")
  rng.shuffle(edit names)
  by = copy names[..=rng.below(4)]
  category = by[rng.below(by.size)]
  given = model.random_regions(edit rng, model.category_names.find(category) else never)
  drill = "drill --by {by.join(",")} --min-installs {1 + rng.below(9)} --top {1 + rng.below(9)}"
  text = model.csv_of(sample_rows)
  scenarios.run(main, autostart: false, files: [("rows.csv", text)], () => {
    write_file("regions.csv", given.text())
    write_file("renamed.csv", given.renamed(model.kept_rows(sample_rows, filters)))
    rng.shuffle(edit names)
    write_file("old", plain_dwarf.old_cube_of(text, names))
    expect run_command("build renamed.csv -o renamed").exit_code == 0
    expect run_command("build rows.csv -o usual").exit_code == 0
    expect run_command("build rows.csv -o other --categories {names.join(",")}").exit_code == 0

    var expected = run_command("{drill} renamed")
    expected.stderr = run_command("{drill} usual {arguments}").stderr
    absent = given.absent(sample_rows)
    if absent.first() is some(first) {
      expected.stderr += "cube: no row has {absent.size} of the values in --regions, "
      expected.stderr += "starting with {category}={first}\n"
    }

    if given.ambiguous_name(sample_rows) is some(name) {
      reason = "couldn't be told from {category}={name}, which is in no region"
      expected = failure(2, "the region \"{name}\" {reason}")
    }

    for file in ["usual", "other", "old"] {
      expect run_command("{drill} {file} {arguments} --regions regions.csv") == expected
    }
  })
}

test "a region has the figures that total gives for its values together" (
  sample_rows: List<model.Row>,
  is_inside: [Bool; 3],
  place: u8,
) with scenarios {
  category = model.category_names[place % 4]
  present = [0, 1, 2].filter(value => sample_rows.any(row => row.values[place % 4] == value))
  values = present.filter(value => is_inside[value]).map(value => model.value_name(value))
  if values.is_empty() { return }
  scenarios.run(main, autostart: false, files: [("rows.csv", model.csv_of(sample_rows))], () => {
    write_file("regions.csv", "{category},region\n{values.map(value => "{value},R\n").join("")}")
    expect run_command("build rows.csv -o cube").exit_code == 0
    figures = total_of("cube {values.map(value => "{category}={value}").join(" ")}")
    lines = table_of(run_command("drill cube --by {category} --regions regions.csv"), 4)
    expect lines.filter_map(line => line.strip_prefix("R ").map(rest => Text(rest)))
      == if figures.starts_with("0 ") { [] } else { [figures] }
  })
}

// The first cells of each line below a table's header.
fn table_of(result: CommandResult, cell_count: Int) -> List<Text> {
  expect result.exit_code == 0
  lines = result.stdout.cut_text("\n\n").0.lines()
  lines[1..].map(line => line.words().list().first_items(cell_count).join(" "))
}

test "all 24 orders give the same answers, in files of several sizes" with scenarios {
  with_cube(() => {
    questions = ["total cube week=W01 country=US", "drill cube --by week,device,campaign"]
    answers = questions.map(line => run_command(line))
    var sizes = Set<Int>()
    for order in orders_of(model.category_names) {
      expect run_command("build rows.csv -o cube --categories {order.join(",")}").exit_code == 0
      expect questions.map(line => run_command(line)) == answers
      sizes.add((read_file_bytes("cube") else never).size)
    }

    expect sizes.size > 1
  })
}

fn orders_of(names: [Text]) -> List<List<Text>> {
  if names.is_empty() { return [[]] }
  names.flat_map(
    first => orders_of(names.filter(name => name != first)).map(rest => [first] + rest)
  )
}

// A forged cube can say anything, so all that's asked is that the program ends in one of its own
// ways.
test "a changed bit with valid checksums doesn't crash or hang the program" (position: u16, bit: u8)
    with scenarios {
  set_time_limit(120s)
  with_cube(() => {
    contents = read_file_bytes("cube") else never
    old_contents = plain_dwarf.old_cube_of(sample, model.category_names)
    write_file("cube", samples.forged(each(contents, old_contents), position, bit))
    expect run_command("drill cube country=US --by week,campaign").exit_code <= 2
    expect run_command("drill cube campaign:not=dragons week:last=2 --by device,week").exit_code
      <= 2
    expect run_command("total cube campaign:not=dragons country:from=A").exit_code <= 2
  })
}
