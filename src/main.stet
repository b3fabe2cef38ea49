// whoruns [FILE]
//
// Runs a monitor program under three wakeup disciplines, and reports how they differ.
import cli
import io
import scan
import system
import ./program { compile }
import ./report { report }

// Runs a monitor program under immediate handoff, signal-and-continue and automatic rechecking, and
// shows where they differ. With no FILE, it reads standard input.
data Options { file: cli.FileOrDash? }

Options is cli.Cli { file as "FILE" }

// The ways that a run can fail. Each one holds the message for the user.
type Failure = bad_program(Text) | read_failed(Text) | write_failed(Text)

fn read_source(file: cli.FileOrDash?) -> Text {
  bytes = io.reader_or_stdin(file?.path()).read_all() catch e { fail Failure.read_failed("{e}") }

  // Only comments may go beyond ASCII, so their encoding doesn't matter.
  bytes.utf8_lossy().trim_prefix("\u{feff}")
}

fn run(options: Options) {
  program = compile(read_source(options.file)) catch scan.ParseError(e) {
    fail Failure.bad_program("line {e.line}, column {e.column}: {e.message}")
  }

  text = report(program) catch e {
    counter = program.counter_names[e.counter]
    fail Failure.bad_program(
      "line {e.line}: `{counter}` overflows 64 bits at step {e.step} under {e.discipline.title}"
    )
  }

  io.with_stdout(add => add(text)) catch e {
    fail Failure.write_failed("the output is incomplete: {e.text()}")
  }
}

// Prints the message on standard error, with any control characters escaped, and returns the code.
fn report_error(exit_code: u8, message: Str) -> u8 {
  io.report(exit_code, "whoruns: {system.unquoted_line(message)}")
}

fn main() -> u8 {
  options = cli.read<Options>("whoruns") catch e { return cli.report(e) }
  run(options) catch failure {
    return match failure {
      :bad_program(message) => report_error(1, message)
      :read_failed(message) => report_error(2, message)
      :write_failed(message) => report_error(3, message)
    }
  }

  0
}
