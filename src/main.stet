// The command line, and the files that it names.
import cli
import io
import system
import ./categories
import ./dwarf
import ./rows
import ./writer

// Precomputes every subtotal of a game's installs and spending, and answers questions from them.
type Command =
  | build(rows: cli.FileOrDash, Build)  // turn a CSV of rows, or - for standard input, into a cube

data Build {
  out: cli.File,                        // where to save the cube
  categories: Text = categories.usual,  // the columns to group by, from the top level down
}

Command is cli.Cli
Build is cli.Cli { out as "-o --out CUBE", categories as "--categories A,B" }

// The ways that a run can fail. Each one holds the message for the user.
type Failure = bad_data(Text) | bad_request(Text) | write_failed(Text)

fn build(input: Path?, input_name: Str, out: Path, category_list: Str) -> Text fails Failure {
  names = categories.parse(category_list) catch e { fail :bad_request("{e}") }
  source = rows.read(read_input(input, out), names) catch rows.BadRows(e) {
    fail :bad_data("{input_name}: {e}")
  }

  tree = dwarf.build(source) catch e { fail :bad_data("{e}") }
  contents = writer.encode(source.categories, tree)
  io.save(out, contents) catch e { fail :write_failed("{e}") }

  nodes = tree.levels.sum(level => level.starts.size - 1)
  counts = [
    source.totals.size.with_noun("row", "rows"),
    nodes.with_noun("node", "nodes"),
    tree.subtotals.size.with_noun("distinct subtotal", "distinct subtotals"),
    contents.size.with_noun("byte", "bytes"),
  ]

  "{counts.join(", ")}\n"
}

fn read_input(input: Path?, out: Path) -> List<u8> fails Failure {
  {
    if input is some(path) and io.is_same_file(path, out) {
      fail Failure.bad_request("--out is the file of rows")
    }

    io.reader_or_stdin(input).read_all()
  } catch io.Error(e) {
    fail :bad_request("{e}")
  }
}

fn run(command: Command) fails Failure {
  output = match command {
    :build(input, options) =>
      build(input.path(), input.text(), options.out.path(), options.categories)
  }

  io.with_stdout(add => add(output)) catch e { fail :write_failed("the output is incomplete: {e}") }
}

// Prints the message on standard error, with any control characters escaped, and returns the code.
fn report_error(exit_code: u8, message: Str) -> u8 {
  io.report(exit_code, "cube: {system.unquoted_line(message)}")
}

fn main() -> u8 {
  command = cli.read<Command>("cube") catch e { return cli.report(e) }
  run(command) catch failure {
    return match failure {
      :bad_data(message) => report_error(1, message)
      :bad_request(message) => report_error(2, message)
      :write_failed(message) => report_error(3, message)
    }
  }

  0
}
