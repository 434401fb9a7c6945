// clean-room [FILE]
//
// Exits with 1 if the hotel is invalid, 2 if it can't be read, and 3 if output was lost.
import cli
import io
import json
import system
import ./hotel { Hotel }
import ./planner
import ./report

// Reads a hotel as JSON, from FILE or standard input, and prints who gets which room and who cleans
// what.
data Options { file: cli.File? }

Options is cli.Cli { file as "FILE" }

fn complain(exit_code: u8, message: Str) -> u8 {
  io.report(exit_code, "clean-room: {system.unquoted_line(message)}")
}

fn main() -> u8 {
  options = cli.read<Options>("clean-room") catch e { return cli.report(e) }
  input = io.reader_or_stdin(options.file?.path()).read_all() catch e { return complain(2, "{e}") }

  // A misspelled "promised" that was skipped would lose a promise, so unknown fields are refused.
  hotel = json.decode_strict<Hotel>(input) catch e { return complain(1, "{e}") }
  plan = planner.plan(hotel) catch problem { return complain(1, problem.text()) }
  io.write_stdout(report.render(hotel, plan)) catch e { return complain(3, "output was lost: {e}") }

  0
}
