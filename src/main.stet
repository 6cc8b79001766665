// rhythm [FILE]
//
// Prints a piece's bars on standard output, and its mistakes on standard error.
import cli
import io
import ./report
import ./source { Source }

const exit_mistakes: u8 = 1
const exit_unreadable: u8 = 2
const exit_output_lost: u8 = 3

// Checks that each bar of a rhythm is filled exactly, and prints its beam groups.
data Options {
  file: cli.FileOrDash?,  // the piece, which is read from standard input if this is - or left out
}

Options is cli.Cli { file as "FILE" }

fn main() -> u8 {
  options = cli.read<Options>("rhythm") catch e { return cli.report(e) }
  file = options.file?.file()
  bytes = io.reader_or_stdin(file?.path()).read_all() catch e {
    return io.report(exit_unreadable, "rhythm: {e}")
  }

  source = Source(bytes)
  checked = report.check(source)
  io.with_stdout(add => add(checked.listing)) catch e {
    return io.report(exit_output_lost, "rhythm: the output is incomplete: {e}")
  }

  name: Text = if file is some(named) { named.text() } else { "<stdin>" }
  for problem in checked.problems { io.print_error(source.describe(name, problem)) }
  if checked.problems.is_empty() { 0 } else { exit_mistakes }
}
