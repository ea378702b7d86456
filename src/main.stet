// framecheck [--types] FILE...
//
// Exits with 0 if the files pass, 1 if they have problems, and 2 if they couldn't be checked.
import cli
import error
import io
import ./report { Report }

// Checks the frames and time steps in vehicle geometry code, and suggests missing conversions.
data Options {
  files: Files,  // read in order, as one program. - is standard input
  types: Bool,   // also print the type of each value
}

type Files = List<cli.FileOrDash> where it.size > 0

Options is cli.Cli { files as "FILE" }

fn read_source(file: cli.FileOrDash) -> Text {
  if file.path() is some(path) { return io.read_text(path) }
  io.read_stdin().into_text() else fail error.other("standard input isn't UTF-8")
}

// Every file is read first, so that a missing one doesn't leave half a report.
fn run(options: Options) -> u8 {
  sources = options.files.map(file => read_source(file))
  var report = Report.new(options.types)
  io.with_stdout(print => {
    for i, file in options.files {
      report.add_file(file.text(), sources[i], text => print(text))
    }

    print(report.summary())
  })

  if report.problem_count == 0 { 0 } else { 1 }
}

fn main() -> u8 {
  options = cli.read<Options>("framecheck") catch e { return cli.report(e) }
  run(options) catch e { io.report(2, "framecheck: {e}") }
}
