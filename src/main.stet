// whoruns [--trace] [--order NAMES] [FILE]
// whoruns --search [FILE]
//
// Runs a monitor program under three wakeup disciplines, and reports how they differ.
import cli
import io
import scan
import system
import ./machine { Overflow }
import ./order { UnknownTask, parse_order }
import ./program { Program, compile }
import ./report { report }
import ./search_report { write_search }
import ./trace { write_trace }

// Runs a monitor program under immediate handoff, signal-and-continue and automatic rechecking, and
// shows where they differ. With no FILE, it reads standard input.
data Options {
  file: cli.FileOrDash?,
  trace: Bool,   // first list every step, side by side
  order: Text?,  // give the turns to these tasks, as in ann,cook,bob
  search: Bool,  // instead, try every order and list those that lead to trouble
} where not (search and (trace or order is not none)), "--search can't go with --order or --trace"

Options is cli.Cli { file as "FILE", order as "--order NAMES" }

// The ways that a run can fail. Each one holds the message for the user.
type Failure = bad_program(Text) | bad_order(Text) | read_failed(Text) | write_failed(Text)

fn read_options() -> Options {
  // A flag may still be repeated, since that loses nothing.
  cli.read<Options>("whoruns", reject_repeats: true) catch e {
    fail if e.reason is :repeated {
      cli.invalid("whoruns", "{e.name} can only be given once")
    } else {
      e
    }
  }
}

fn read_source(file: cli.FileOrDash?) -> Text {
  bytes = io.reader_or_stdin(file?.path()).read_all() catch e { fail Failure.read_failed("{e}") }

  // Only comments may go beyond ASCII, so their encoding doesn't matter.
  bytes.utf8_lossy().trim_prefix("\u{feff}")
}

fn run(options: Options) {
  program = compile(read_source(options.file)) catch scan.ParseError(e) {
    fail Failure.bad_program("line {e.line}, column {e.column}: {e.message}")
  }

  turns = options.order.map(names => parse_order(program, names)) catch UnknownTask { name } {
    problem = if name.is_empty() { "a name is empty" } else { "there's no task `{name}`" }
    fail Failure.bad_order("--order: {problem}")
  }

  io.with_stdout(add => {
    if options.search { return write_search(program, add) }
    if options.trace { write_trace(program, turns else [], add) }
    add(report(program, turns else []))
  }) catch e {
    fail match e {
      Overflow(overflow) => Failure.bad_program(overflow_message(program, overflow))
      io.Error(lost) => Failure.write_failed("the output is incomplete: {lost.text()}")
    }
  }
}

fn overflow_message(program: Program, overflow: Overflow) -> Text {
  Overflow { discipline, step, line, counter } = overflow
  name = program.counter_names[counter]
  "line {line}: `{name}` overflows 64 bits at step {step} under {discipline.title}"
}

// Prints the message on standard error, with any control characters escaped, and returns the code.
fn report_error(exit_code: u8, message: Str) -> u8 {
  io.report(exit_code, "whoruns: {system.unquoted_line(message)}")
}

fn main() -> u8 {
  options = read_options() catch e { return cli.report(e) }
  run(options) catch failure {
    return match failure {
      :bad_program(message) => report_error(1, message)
      :bad_order(message) | :read_failed(message) => report_error(2, message)
      :write_failed(message) => report_error(3, message)
    }
  }

  0
}
