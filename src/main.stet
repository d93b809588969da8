import cli
import io
import system
import ./description
import ./excerpt { RowLimit, most_rows }
import ./report { Report, has_passing_design }
import ./search
import ./study
import ./release_flight

const most_starts = 1_000_000

type Starts = Int where 0 <= it <= most_starts

// Finds where a satellite points itself, and the boom length or trim mass that best aims its
// camera. Exits with 0 if a design is recommended, with 1 if none is, and with 2 on an error.
data Options {
  // the satellite's description, in JSON
  file: cli.FileOrDash,
  // orientations to search from, besides the 24 that are square to the orbit
  starts: Starts = 1000,
  // show only the first N rows of each table of balances, and count the rest
  rows: RowLimit?,
}

Options is cli.Cli { file as "FILE", starts as "--starts N", rows as "--rows N" }

// A number that's too large for an Int is only called out of range, so it's told the limit here.
fn with_limit(e: cli.Error) -> cli.Error {
  if e.reason is :invalid and e.name == "--starts" {
    cli.invalid("satpoint", "--starts must be 0 to {most_starts}")
  } else if e.reason is :invalid | :bad_number and e.name == "--rows" {
    cli.invalid("satpoint", "--rows must be a whole number from 1 to {most_rows}")
  } else {
    e
  }
}

fn complain(message: Str) -> u8 { io.report(2, "satpoint: {system.unquoted_line(message)}") }

// Nothing else can print, since a child program or a write to /dev/stdout wouldn't be counted.
claim never uses programs
claim never uses files except [files.read]

// Nothing is searched or flown outside a study.
claim never uses search.find_rests except [study.study_all]
claim never uses release_flight.widest_errors except [study.study_all]

// No study begins in air that's too thick to orbit in, or with too many designs or starts.
claim before study.study_all(studied, starts) {
  (every density in studied.densities_kg_m3 { density <= 1e-9 })
    and studied.designs().size <= 10_000
    and starts.size <= 24 + 1_000_000
}

fn main() -> u8 {
  // The satellite in the file is studied once, from as many starts as were asked for.
  claim study.study_all.calls.size <= 1
  claim description.parse never returned _ or study.study_all called
  claim before study.study_all(studied, starts) {
    (any io.Reader.read_all(_, _) returned bytes {
      any description.parse(text) returned parsed { text == bytes and identical(parsed, studied) }
    })
      and any cli.read<Options>(_, _, _, _, _) returned given {
        identical(starts, search.starting_attitudes(given.starts))
          and (given.rows is not some(rows) or 1 <= rows <= 1000)
      }
  }

  // There's no verdict without a study, and no report.
  claim if result != 2 { cli.read<Options> failed or study.study_all returned _ }
  claim if study.study_all never called { cli.read<Options> failed or io.printed() == [] }

  // Unless output is lost, it's the whole report on those studies, and the exit code agrees.
  claim every study.study_all(studied, _) returned results {
    if io.with_stdout failed {
      result == 2
    } else {
      (every cli.read<Options>(_, _, _, _, _) returned given {
        io.printed() == Report(studied, results, given.rows).sections.join("\n").bytes
      }) and result == if has_passing_design(studied, results) { 0 } else { 1 }
    }
  }

  // A design that's too extreme to calculate with is an error, and so is a file that can't be used.
  claim if study.study_all failed { result == 2 and io.printed() == [] }
  claim if io.Reader.read_all failed or description.parse failed or io.reader_or_stdin failed {
    result == 2
  }

  options = cli.read<Options>("satpoint") catch e { return cli.report(with_limit(e)) }
  source = io.reader_or_stdin(options.file.path()).read_all() catch e { return complain("{e}") }
  satellite = description.parse(source) catch e { return complain("{options.file.text()}: {e}") }
  studies = study.study_all(satellite, search.starting_attitudes(options.starts)) catch e {
    return complain("{e.message}. Check the units.")
  }

  report = Report(satellite, studies, options.rows)
  io.with_stdout(print => print(report.text())) catch e {
    return complain("the output is incomplete: {e}")
  }

  if report.has_recommendation { 0 } else { 1 }
}
