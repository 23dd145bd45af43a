// The command: reads a sketch, prints its caption and key, and lists any queries on standard error.
import cli
import io
import system
import ./report

const exit_queried = 1
const exit_bad_input = 2
const exit_output_lost = 3

// Writes a caption and a numbered key for a group portrait, from a typed sketch of it.
//
// In the sketch, @ is a head and * is a child who's held. Type each name beside its head, or join
// the two with a line of - | / \ and +. With no SKETCH, it's read from standard input.
data Options { sketch: cli.FileOrDash? }

Options is cli.Cli { sketch as "SKETCH" }

fn main() -> u8 {
  options = cli.read<Options>("caption") catch e { return cli.report(e) }
  bytes = io.reader_or_stdin(options.sketch?.path()).read_all() catch e {
    return stop(exit_bad_input, "{e}")
  }

  typed = bytes.utf8() else return stop(exit_bad_input, "the sketch isn't UTF-8 text")
  made = report.make(typed) catch mistake { return stop(exit_bad_input, mistake.message()) }
  for query in made.queries { io.print_error("query: {query}") }
  io.with_stdout(add => add(made.text)) catch e {
    return stop(exit_output_lost, "the output is incomplete: {e}")
  }

  if made.queries.is_empty() { 0 } else { exit_queried }
}

fn stop(exit_code: u8, message: Str) -> u8 {
  io.report(exit_code, "caption: {system.unquoted_line(message)}")
}
