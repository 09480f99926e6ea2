// These tests run the real main on a simulated machine.
import server/scenarios {
  CommandResult, check_all_or_nothing, read_file, read_file_bytes, run_command, write_file,
}

const sample = """
  country,campaign,device,week,installs,spend
  US,dragons,ios,W01,100,250.00
  US,dragons,android,W01,300,100.00
  US,castles,ios,W02,3,1.00
  DE,dragons,ios,W01,2,40.10
  DE,knights,android,W02,0,9.99
  """

// Runs a test's commands on a machine that has the sample in rows.csv, and its cube in cube.
fn with_cube(scene: fn()) {
  scenarios.run(main, autostart: false, files: [("rows.csv", sample)], () => {
    expect run_command("build rows.csv -o cube").exit_code == 0
    scene()
  })
}

fn failure(exit_code: u8, message: Str) -> CommandResult {
  CommandResult { exit_code, stderr: "cube: {message}\n" }
}

test "a build says what it stored, from a file or from standard input" with scenarios {
  with_cube(() => {
    expect run_command("build - -o piped", input: sample)
      == CommandResult { stdout: "5 rows, 26 nodes, 15 distinct subtotals, 1,072 bytes\n" }
    expect read_file_bytes("piped") == read_file_bytes("cube")
  })
}

test "a build that's refused leaves the rows and the earlier cube alone" with scenarios {
  with_cube(() => {
    before = read_file_bytes("cube")
    write_file("bad.csv", "{sample}\nUS,dragons,ios,W03,1,0.125\n")
    expect run_command("build bad.csv -o cube")
      == failure(1, `bad.csv: line 7: "0.125" isn't an amount in whole cents, such as 12.50`)
    expect run_command("build rows.csv -o cube --categories city")
      == failure(1, `rows.csv: the header has no column named "city"`)
    expect run_command("build rows.csv -o cube --categories week,week")
      == failure(2, `the category "week" is named twice`)
    expect run_command("build x -o cube") == failure(2, `"x": no such file or folder`)
    expect run_command("build rows.csv -o ./rows.csv") == failure(2, "--out is the file of rows")
    expect run_command("build rows.csv -o nowhere/cube").exit_code == 3

    expect read_file_bytes("cube") == before
    expect read_file("rows.csv") == sample
  })
}

test "whatever fails, the cube is the old one or the new one" with scenarios {
  with_cube(() => check_all_or_nothing("build rows.csv -o cube --categories week"))
}
