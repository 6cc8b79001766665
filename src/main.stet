// rhythm [--respell] [FILE]
//
// Prints a piece's bars on standard output, or else the piece respelled, and its mistakes on
// standard error.
import cli
import io
import system { raw_name_bytes }
import ./report
import ./respelling
import ./source { Problem, Source }

const exit_mistakes: u8 = 1
const exit_unreadable: u8 = 2
const exit_output_lost: u8 = 3

// Checks that each bar of a rhythm is filled exactly, and prints its beam groups.
data Options {
  respell: Bool,  // in place of the beam groups, print the piece with its notes and rests respelled
  file: cli.FileOrDash?,  // the piece, which is read from standard input if this is - or left out
}

Options is cli.Cli { file as "FILE" }

fn main() -> u8 {
  // The code is 0 just when the piece has no mistake, unless the output was lost.
  claim every cli.read<Options>(_, _, _, _, _) returned given {
    every io.Reader.read_all(_, _) returned bytes {
      result == if io.with_stdout failed _ { 3 } else if is_right(given, bytes) { 0 } else { 1 }
    }
  }

  // So that and the claims below cover every run that reads a piece.
  claim before io.Reader.read_all(_, _) { cli.read<Options> returned _ }

  // If no piece was read, the code is 0 only for help that was asked for and written.
  claim if not io.Reader.read_all returned _ {
    if any cli.read<Options>(_, _, _, _, _) failed e { e.reason is :help } {
      result == if io.with_stdout failed _ { 3 } else { 0 }
    } else {
      result == 2
    }
  }

  // It only gives up on a command line that's wrong, or on input that it tried and failed to read.
  claim if result == 2 {
    cli.read<Options> failed _ or io.reader_or_stdin failed _ or io.Reader.read_all failed _
  }

  // These claims are about what main returns, so nothing else may end the program. cli.read
  // would, if it printed the help.
  claim never uses Exit except [cli.read]
  claim before cli.read<Options>(_, _, _, _, prints_help) { not prints_help }

  // The runtime turns 0 into 101 if output was lost, so main has to have seen that none was.
  claim if result == 0 { io.with_stdout returned _ }

  // What's printed is the piece's own report or respelling, and all of it.
  claim every cli.read<Options>(_, _, _, _, _) returned given {
    every io.Reader.read_all(_, _) returned bytes {
      result == 3
        or io.printed()
          == if given.respell {
            respelling.respell(Source(bytes)).piece
          } else {
            report.check(Source(bytes)).listing.bytes
          }
    }
  }

  claim before print_problems(source, _, problems, _) {
    any cli.read<Options>(_, _, _, _, _) returned given {
      any io.Reader.read_all(_, _) returned bytes {
        source == Source(bytes)
          and problems
            == if given.respell {
              respelling.respell(source).problems
            } else {
              report.check(source).problems
            }
      }
    }
  }

  // Messages name the file as it was given.
  claim before print_problems(_, name, _, _) {
    any cli.read<Options>(_, _, _, _, _) returned given {
      if given.file?.file() is some(named) { name == named.text() } else { name == "<stdin>" }
    }
  }

  // The first message starts its own line, even if both streams go to one terminal.
  claim before Stderr.write(bytes) {
    Stderr.write.calls.size > 0
      or (io.printed() is some(output) and (is_whole_lines(output) or bytes.starts_with("\n")))
  }

  claim before print_problems(_, _, _, output) { io.printed() == output }
  claim if result == 1 { print_problems.calls.size == 1 }
  claim never uses Stderr except [print_problems]

  options = cli.read<Options>("rhythm", prints_help: false) catch e {
    if e.reason is not :help { return cli.report(e) }
    io.with_stdout(add => for line in e.help { add("{line}\n") }) catch lost {
      return report_lost_output(lost)
    }

    return 0
  }

  file = options.file?.file()
  bytes = io.reader_or_stdin(file?.path()).read_all() catch e {
    return io.report(exit_unreadable, "rhythm: {e}")
  }

  source = Source(bytes)
  (output, problems) = if options.respell {
    respelled = respelling.respell(source)
    (respelled.piece, respelled.problems)
  } else {
    checked = report.check(source)
    (checked.listing.into_bytes(), checked.problems)
  }

  io.with_stdout(add => add(output)) catch e { return report_lost_output(e) }

  name: Text = if file is some(named) { named.text() } else { "<stdin>" }
  print_problems(source, name, problems, output)
  if problems.is_empty() { 0 } else { exit_mistakes }
}

spec fn is_right(options: Options, bytes: [u8]) -> Bool {
  if options.respell {
    respelling.respell(Source(bytes)).problems.is_empty()
  } else {
    report.is_right(Source(bytes))
  }
}

spec fn is_whole_lines(text: [u8]) -> Bool { text.size == 0 or text[text.size - 1] == '\n' }

fn report_lost_output(error: io.Error) -> u8 {
  io.report(exit_output_lost, "rhythm: the output is incomplete: {error}")
}

// io.print_error would escape a name that has a direction mark or isn't UTF-8. `describe` has
// already replaced what isn't safe. If a write fails, there's nowhere left to report it.
fn print_problems(source: Source, name: Str, problems: [Problem], output: [u8]) {
  claim Stderr.write.calls.size == problems.size
  claim before Stderr.write(bytes) {
    at = Stderr.write.calls.size
    gap = if at == 0 and not is_whole_lines(output) { "\n" } else { "" }
    at < problems.size
      and bytes == gap.bytes + raw_name_bytes(source.describe(name, problems[at]) + "\n")
  }

  for at, problem in problems {
    var message = raw_name_bytes(source.describe(name, problem) + "\n")

    // On a terminal, the first message would otherwise join the output's last line.
    if at == 0 and output.last() is some(byte) and byte != '\n' { message.insert(0, '\n') }
    _ = Stderr.write(message)
  }
}
