// The command line, and the files that it names.
import cli
import cores
import file_changes
import io
import system
import ./categories
import ./cube { Cube }
import ./builder
import ./drilling
import ./listing { Listing }
import ./input
import ./pages { BadCube }
import ./question { BadQuestion, Question }
import ./ranking
import ./regions { BadRegions, Regions }
import ./report
import ./rows
import ./writer

// Precomputes every subtotal of a game's installs and spending, and answers questions from them.
type Command =
  // turn a CSV of rows, or - for standard input, into a cube
  | build(rows: cli.FileOrDash, Build)
  // print one subtotal, with filters like country=US
  | total(cube: cli.File, filters: List<Text>)
  // list the groups with the costliest installs
  | drill(cube: cli.File, filters: List<Text>, Drill)
  // list the cube's categories, from the top level down
  | info(cube: cli.File)

data Build {
  out: cli.File,                        // where to save the cube
  categories: Text = categories.usual,  // the columns to group by, from the top level down
}

data Drill {
  by: Text,                           // the categories whose values make the groups
  min_installs: ranking.Minimum = 1,  // don't rank a group with fewer installs
  top: ranking.Top = 10,              // how many groups to list
  regions: cli.FileOrDash?,           // a CSV that puts a category's values in regions
}

Command is cli.Cli
Build is cli.Cli { out as "-o --out CUBE", categories as "--categories A,B" }

Drill is cli.Cli {
  by as "--by A,B",
  min_installs as "--min-installs N",
  top as "--top N",
  regions as "--regions FILE"
}

const filters_help = """

  filters, for any category, whose values are ordered by their bytes:
    country=US country=CA  any of these values
    country:not=US         every value but this; it may be repeated
    week:from=2026-W40     this value and later ones
    week:to=2026-W43       this value and earlier ones
    week:last=4            the four latest values that its other filters keep
  """

const regions_help = """

  a file of regions, for one category in --by:
    country,region         the header is the category's name, and then region
    DE,Western Europe      each later line puts a value in a region
    FR,Western Europe      a region's values are added together, after the filters
  """

// A build replaces nothing until it has accepted every row, and has then looked at what's there.
claim before save(out, _) {
  read_rows returned _ and after read_rows returned _ { last would_lose_data(out) returned false }
}

claim never uses files except [files.read, save]

// The ways that a run can fail. Each one holds the message for the user.
type Failure = bad_data(Text) | bad_request(Text) | write_failed(Text)

fn build(path: Path?, input_name: Str, out: Path, category_list: Str) fails Failure {
  names = category_names(category_list)
  check_out(out)
  source = read_rows(path, names) catch e {
    fail match e {
      rows.BadRows(problem) => Failure.bad_data("{input_name}: {problem}")
      io.Error(problem) => Failure.bad_request("{problem}")
    }
  }

  // The rows may have taken long to come, and may have been copied to `out` on their way.
  check_out(out)
  is_printed = is_standard_output(out)
  written = save(out, source) catch e {
    fail match e {
      builder.TooLarge(problem) => Failure.bad_data("{problem}")
      io.Error(problem) => Failure.write_failed("{problem}")
    }
  }

  // On the cube's own stream, a summary would damage it.
  if is_printed { return }
  io.write_stdout(summary(written)) catch e {
    Log.line("cube: the cube was saved, but its summary was lost: {e}")
  }
}

// The cube is written as it's built, to a hidden file that then replaces `out`.
fn save(out: Path, take source: rows.Rows) -> writer.Summary {
  var unused: rows.Rows? = source, written: writer.Summary? = none
  file_changes.save_by_writer(out, (edit file) => {
    written = writer.write(unused.take() else never, builder.Sizes {}, bytes => file.add(bytes))
  }) catch io.Error(e) {
    // A device such as /dev/null can't be replaced, and so is written directly.
    whole = unused.take() else fail e
    var contents = List<u8>()
    written = writer.write(whole, builder.Sizes {}, bytes => contents.extend(bytes))
    io.save(out, contents)
  }

  written else never
}

fn summary(written: writer.Summary) -> Text {
  counts = [
    written.row_count.with_noun("row", "rows"),
    written.node_count.with_noun("node", "nodes"),
    written.subtotal_count.with_noun("distinct subtotal", "distinct subtotals"),
    written.file_size.with_noun("byte", "bytes"),
  ]

  "{counts.join(", ")}\n"
}

fn read_rows(path: Path?, names: [Text]) -> rows.Rows {
  source = input.open(path)

  // These save a large build some time, and would only cost a small one memory.
  if source.size() > 64 << 20 { cores.use_huge_pages() }
  source.fail_if_changed(() => rows.read(source, names, rows.Sizes.usual()))
}

// `out` has just been looked at, so if standard output can't be, it's some other file.
fn is_standard_output(out: Path) -> Bool {
  io.is_same_file(out, "/dev/stdout") catch _ { false }
}

fn check_out(out: Path) fails Failure {
  if would_lose_data(out) catch e { fail :write_failed("{e}") } {
    fail :bad_request("--out names a file that isn't a cube, so it won't be replaced")
  }
}

// This goes by what the file holds and not by its name, since the rows may come through a pipe.
fn would_lose_data(out: Path) -> Bool {
  // A disk never passes, whatever it holds.
  claim if succeeds and not result {
    last io.stat(out) returned found and found?.kind is not some(:block_device)
  }

  existing = io.stat(out) else return false
  match existing.kind {
    :file => existing.size > 0 and not pages.looks_like_a_cube(out)
    :pipe | :socket | :char_device => false  // A stream, such as /dev/null, holds nothing.
    :folder => false                         // Saving fails, and says why.
    :block_device | :link | :unknown => true
  }
}

// Opens a cube for `answer`, and words its failures.
fn answer_from<T: Owned>(
  file: cli.File,
  answer: fn(edit Cube) -> T fails BadCube | BadQuestion | io.Error,
) -> T fails Failure {
  {
    var source = cube.open(file.path())
    answer(edit source)
  } catch e {
    fail match e {
      BadCube(problem) => Failure.bad_data("{file.text()}: {problem}")
      BadQuestion(problem) => Failure.bad_request("{problem}")
      io.Error(problem) => Failure.bad_request("{problem}")
    }
  }
}

fn total(edit source: Cube, filters: [Text]) -> Text {
  asked = question.ask(edit source, filters)
  print_notes(asked)
  report.subtotal(source.subtotal(asked.choices))
}

// Returns the table, and the lines below it.
fn drill(file: cli.File, filters: [Text], options: Drill) -> (Listing, Text) fails Failure {
  split_by = category_names(options.by)
  given = options.regions.map(regions_file => read_regions(regions_file))
  answer_from(file, (edit source) => {
    var asked = question.ask(edit source, filters, split_by)
    if given is some(own) { asked.list_by_region(edit source, own) }
    print_notes(asked)
    found = drilling.drill(edit source, asked, options.min_installs, options.top)
    footer = report.footer(found)
    key_counts = List.filled_by(split_by.size, i => asked.key_count(source, i))
    table = Listing.new(
      take found.leaders,
      split_by,
      key_counts,
      (i, key) => asked.text_of(edit source, i, key),
    )
    (table, footer)
  })
}

fn read_regions(file: cli.FileOrDash) -> Regions fails Failure {
  {
    source = input.open(file.path())
    regions.parse(source.fail_if_changed(() => source.read(0, source.size())))
  } catch e {
    fail match e {
      BadRegions(problem) => Failure.bad_request("{file.text()}: {problem}")
      io.Error(problem) => Failure.bad_request("{problem}")
    }
  }
}

fn category_names(list: Str) -> List<Text> fails Failure {
  categories.parse(list) catch e { fail :bad_request("{e}") }
}

fn print_notes(asked: Question) {
  for note in asked.notes { Log.line("cube: {system.unquoted_line(note)}") }
}

fn run(command: Command) fails Failure {
  match command {
    :build(file, options) => build(file.path(), file.text(), options.out.path(), options.categories)
    :total(file, filters) =>
      print(none, answer_from(file, (edit source) => total(edit source, filters)))
    :drill(file, filters, options) => {
      (table, footer) = drill(file, filters, options)
      print(table, footer)
    }
    :info(file) => print(none, answer_from(file, (edit source) => report.levels(source)))
  }
}

fn print(take table: Listing?, text: Str) fails Failure {
  io.with_stdout(add => {
    if table is some(lines) { lines.print(bytes => Stdout.write(bytes)) }
    add(text)
  }) catch e {
    fail :write_failed("the output is incomplete: {e}")
  }
}

// Prints the message on standard error, with any control characters escaped, and returns the code.
fn report_error(exit_code: u8, message: Str) -> u8 {
  io.report(exit_code, "cube: {system.unquoted_line(message)}")
}

fn main() -> u8 {
  // Once the cube has been saved, nothing makes the build fail.
  claim not save returned _ or result == 0

  // A command that's refused as a bad request has changed no file.
  claim if result == 2 { save never called }

  command = cli.read<Command>("cube", reject_repeats: true, prints_help: false) catch e {
    exit_code = cli.report(e)
    if e.reason is :help and e.command is "" | "total" | "drill" { Console.print(filters_help) }
    if e.reason is :help and e.command == "drill" { Console.print(regions_help) }
    return exit_code
  }

  run(command) catch failure {
    return match failure {
      :bad_data(message) => report_error(1, message)
      :bad_request(message) => report_error(2, message)
      :write_failed(message) => report_error(3, message)
    }
  }

  0
}
