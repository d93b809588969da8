import cli
import io
import system
import ./description
import ./report { Report }
import ./search
import ./study

// Finds where a satellite points itself, and the boom length or trim mass that best aims its
// camera. Exits with 0 if a design is recommended, with 1 if none is, and with 2 on an error.
data Options {
  file: cli.FileOrDash,  // the satellite's description, in JSON
  starts: Size = 1000,   // orientations to search from, besides the 24 that are square to the orbit
}

Options is cli.Cli { file as "FILE", starts as "--starts N" }

fn complain(message: Str) -> u8 { io.report(2, "satpoint: {system.unquoted_line(message)}") }

fn main() -> u8 {
  options = cli.read<Options>("satpoint") catch e { return cli.report(e) }
  source = io.reader_or_stdin(options.file.path()).read_all() catch e { return complain("{e}") }
  satellite = description.parse(source) catch e { return complain("{options.file.text()}: {e}") }
  studies = study.study_all(satellite, search.starting_attitudes(options.starts)) catch e {
    return complain("{e.message}. Check the units.")
  }

  report = Report(satellite, studies)
  io.with_stdout(print => print(report.text())) catch e {
    return complain("the output is incomplete: {e}")
  }

  if report.has_recommendation { 0 } else { 1 }
}
