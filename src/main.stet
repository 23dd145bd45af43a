// The command: reads a sketch, prints its caption and key, and lists any queries on standard error.
import cli
import io
import system
import ./report
import ./sketch
import ./stated
import ./view { Span, View }

const exit_queried = 1
const exit_bad_input = 2
const exit_output_lost = 3

// Writes a caption and a numbered key for a group portrait, from a typed sketch of it.
//
// In the sketch, @ is a head and * is a child who's held. Type each name beside its head, or join
// the two with a line of - | / \ and +. With no SKETCH, it's read from standard input.
//
// To say who is in which row, add a line for each, from the back, as in "= seated: Sy; 4/16; Bo".
// Give each person's name, or their head's line/column.
data Options {
  file: cli.FileOrDash?,
  columns: Span?,  // crop to these columns of the sketch, as in 5-40, 5- or -40
  lines: Span?,    // crop to these lines of the sketch
  mirror: Bool,    // the print is flipped left to right
  rows: Bool,      // print just the sketch's rows, as lines to correct and add to it
}
  where not rows or (columns is none and lines is none and not mirror),
    "--rows can't be used with a crop or --mirror"

Options is cli.Cli {
  file as "SKETCH", columns as "--columns RANGE", lines as "--lines RANGE"
}

fn main() -> u8 {
  options = cli.read<Options>("caption") catch e { return cli.report(e) }
  bytes = io.reader_or_stdin(options.file?.path()).read_all() catch e {
    return stop(exit_bad_input, "{e}")
  }

  typed = bytes.utf8() else return stop(exit_bad_input, "the sketch isn't UTF-8 text")
  view = View {
    columns: options.columns else Span {},
    lines: options.lines else Span {},
    is_mirrored: options.mirror,
  }

  made = (if options.rows { report.draft_rows(typed) } else { report.make(typed, view) }) catch e {
    return match e {
      sketch.Mistake(mistake) => stop(exit_bad_input, mistake.message())
      stated.BadEntry(entry) => stop(exit_bad_input, entry.message())
      report.EmptyPrint(_) => stop(exit_bad_input, "the crop leaves nobody in the print")
    }
  }

  for query in made.queries { io.print_error("query: {query}") }
  io.with_stdout(add => add(made.text)) catch e {
    return stop(exit_output_lost, "the output is incomplete: {e}")
  }

  if made.queries.is_empty() { 0 } else { exit_queried }
}

fn stop(exit_code: u8, message: Str) -> u8 {
  io.report(exit_code, "caption: {system.unquoted_line(message)}")
}
