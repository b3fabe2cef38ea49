import ./sketch { Sketch }

fn operations(body: Str) -> List<Operation> {
  program = compile("counter a = 0 counter b = 0 condition c: a > 0 task t \{ {body} }")
  program.code.map(instruction => instruction.operation)
}

pub fn complaint(text: Str) -> Text {
  _ = compile(text) catch e { return "{e.line}:{e.column}: {e.message}" }
  "none"
}

// Returns the line and column that come just after this text.
fn place_after(text: Str) -> Text {
  "{text.count("\n") + 1}:{text.size - (text.find_last('\n') else -1)}"
}

test "declarations keep their order, and instructions their lines" {
  program =
    compile("counter a = -2\ncounter b = 7\ntask x, y \{\nenter \{\n}\n}\ntask z \{ enter \{} }")
  expect program.counter_names.values() == ["a", "b"] and program.layout.initial_values == [-2, 7]
  expect program.task_names == ["x", "y", "z"] and program.starts == [0, 0, 3]
  expect program.code.map(instruction => instruction.line) == [4, 5, 6, 7, 7, 7]
}

test "subtracting a sum flips each of its signs" {
  expect operations("enter \{ a -= b - 2 }")[1]
    == :assign(0, Sum { constant: 2, added: [0], subtracted: [1] })
}

test "an if jumps over the part that it doesn't take" {
  expect operations("enter \{ if a > 0 \{ signal c } else \{ wait until c } }")[..]
    is [:enter, :branch(_, 4), :signal(0), :jump(5), :wait(0, :until), :leave, :stop]
}

test "a repeat that does nothing is dropped" {
  expect operations("repeat 2 \{ enter \{ repeat 0 \{ a = 1 }; repeat 9 \{ repeat 9 \{} } } }")
    == [:begin_repeat(2), :enter, :leave, :end_repeat(1), :stop]
}

test "mistakes are reported where they are" {
  expect complaint("") == "1:1: there are no tasks"
  expect complaint("monitor m") == "1:1: expected `counter`, `condition`, `invariant` or `task`"
  expect complaint("counter a = 0\ntask a") == "2:6: `a` is already the name of a counter"
  expect complaint("task t \{}") == "1:6: this task never enters the monitor"
  expect complaint("task t \{\n enter \{}") == "1:8: this `\{` is never closed"
  expect complaint("task t \{ enter \{ enter") == "1:18: the task is already inside the monitor"
  expect complaint("task t \{ repeat -1") == "1:17: expected a number"
  expect complaint("counter a = 0 task t \{ enter \{ a++") == "1:33: expected `=`, `+=` or `-=`"
  expect complaint("counter a = 0 task t \{ a = 1 }")
    == "1:24: expected `enter` or `repeat`, since the task is outside the monitor"
  expect complaint("task t \{ enter \{ wait c")
    == "1:23: expected `unless`, to test once, or `until`, to test again after waking"
  expect complaint("task t \{" + "repeat 1 \{".repeat(2000)).ends_with("nested more than 1000 deep")
}

test "a product is refused at its sign" {
  expect complaint("counter n = 1\ntask ann \{ enter \{ n = n * 2 } }\n")
    == "2:26: a sum has only `+` and `-`"
}

// The word at the end of `before` is a number or a counter, and it's in a sum.
fn ends_in_term(before: Str, after: Str) -> Bool {
  line = before.split('\n').last() else ""
  [.., previous, last] = line.words().list() else return false
  last.trim_chars("(").trim_prefix("n").parse_digits(10) is not none
    and not line.starts_with("counter")
    and previous != "repeat"
    and after.words().first() is not some("=" | "+=" | "-=")
}

test "another sign after any term of any sum is refused at that sign" {
  source = Sketch(u64(each(0..10))).source()
  ends = List
    .filled_by(source.size, at => at)
    .filter(at => not source[at].is_digit() and ends_in_term(source[..at], source[at..]))
  expect ends.size > 0

  (gap, sign) = (each("", " # a comment\n  "), each("*", "/", "%"))
  for end in ends {
    before = "{source[..end]}{gap}"
    expect complaint("{before}{sign} 2{source[end..]}")
      == "{place_after(before)}: a sum has only `+` and `-`"
  }
}

test "a while loop is refused with what to write instead" {
  text =
    "counter n = 0\ncondition c: n > 0\n" + `task ann { enter { while n == 0 { wait unless c } } }`
  expect complaint(text) == "3:20: there's no `while`: use `wait until` or `repeat`"
}

test "`while` is refused in place of any statement, inside the monitor or outside it" {
  made_up = Sketch(u64(each(0..10))).source()
  source = each("", "condition while: 0 < 1\n", "task while \{ enter \{} }\n") + made_up
  openings = ["enter", "repeat", "if", "wait", "signal", "broadcast", "}"]
  starts = List
    .filled_by(source.size, at => at)
    .filter(at => openings.any(word => source[at..].starts_with(word)))
  expect starts.size > 0

  for start in starts {
    expect complaint("{source[..start]}while n0 == 0 \{} {source[start..]}")
      == "{place_after(source[..start])}: there's no `while`: use `wait until` or `repeat`"
  }
}

test "a counter may be called `while`, or begin with it" {
  source = Sketch(u64(each(0..30))).source()
  original = compile(source)
  renamed = compile(source.replace("n0", each("while", "while_1")))
  expect Program { ..renamed, counter_names: original.counter_names } == original
}

test "an invariant that's false at the start is refused at its name" {
  text = "counter items = -1\ninvariant stock: items >= 0\n" + `task cook { enter { items += 1 } }`
  expect complaint(text) == "2:11: `stock` is false at the start"
  expect compile(text.replace("-1", "0")).invariant_names == ["stock"]
}

test "an invariant shares the one set of names, and isn't a condition" {
  expect complaint("counter n = 0 invariant n: n == 0")
    == "1:25: `n` is already the name of a counter"
  expect complaint("invariant i: 0 < 1 task i") == "1:25: `i` is already the name of an invariant"
  expect complaint("invariant: 0 < 1") == "1:10: expected the name of an invariant"
  expect complaint(`invariant i: 0 < 1 task t { enter { wait until i } }`)
    == "1:48: `i` is an invariant, not a condition"
}

test "anything may be called `invariant` or `waiting`" {
  text = `
    counter N = 0 condition C: 0 < N invariant I: N >= 0
    task T { enter { N += 1 N = N wait until C } }
    `

  expect compile(text.replace(each("N", "C", "I", "T"), each("invariant", "waiting"))).code
    == compile(text).code
}

test "spaces, line breaks and comments are free inside a count of sleepers" {
  gap = each("", " ", "\n", " # a comment\n")
  expect operations("enter \{ a -= waiting{gap}({gap}c{gap}) - b + waiting(c) }")[1]
    == :assign(0, Sum { added: [1, 0], subtracted: [2, 2] })
}

test "a count of anything but a condition above gets the complaint that `signal` does" {
  // The name begins its own line, so that both complaints have the same place.
  before = "counter n = 0 invariant i: n == 0 task t \{ enter \{"
  name = each("n", "i", "t", "later", "nothing", "wait", "3", "")
  after = "\n{name}) } } condition later: n > 0"
  expect complaint("{before} n = waiting({after}") == complaint("{before} signal {after}")
}

test "a condition can't count its own sleepers, though what comes after it can" {
  expect complaint("counter n = 0\ncondition full: waiting(full) >= 2")
    == "2:25: `full` can't count its own sleepers"
  expect complaint(
    "condition c: 0 < 1 condition waiting: not (waiting(c) < 1 - waiting(\n waiting ))"
  ) == "2:2: `waiting` can't count its own sleepers"

  next = each("condition", "invariant")
  expect complaint("condition c: 0 < 1 {next} d: waiting(c) == 0 task t \{ enter \{} }") == "none"
}

test "a count of sleepers is only a term, and starts at 0" {
  start = "counter waiting = 1 condition c: waiting > 0\n"
  expect complaint(start + `task t { enter { waiting(c) = 1 } }`)
    == "2:25: expected `=`, `+=` or `-=`"
  expect complaint(start + "invariant i: waiting(c > 0") == "2:24: expected `)`"
  expect complaint(start + "invariant i: waiting(c) * 2") == "2:25: a sum has only `+` and `-`"
  expect complaint(start + "invariant i: waiting(c) > 0") == "2:11: `i` is false at the start"
}

test "only a count that's read takes a place among the values, and counters may follow it" {
  program = compile(`
    counter a = 4 condition c: a > 0 condition d: waiting(c) > 0
    counter b = 5 task t { enter { b = waiting(c) } }
    `)

  expect program.layout.initial_values == [4, 0, 5]
  expect program.counter_names.keys() == [0, 2]
}
