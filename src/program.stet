// Compiles a monitor program's text to flat instructions. README.md describes the language.
import ./counters { Condition }
import ./expression { Counter, Sum, Test }
import ./layout { Layout }
import ./syntax { Reader }

// An instruction's position in the program's code.
pub type Address = Size

// An `if`'s position among all those in the program's text.
pub type Choice = Size

// `wait unless` tests its condition once, like an if. `wait until` tests it again after waking.
pub type WaitStyle = unless | until

pub type Operation =
  | enter
  | leave
  | assign(Counter, Sum)
  | branch(Choice, otherwise: Address)
  | wait(Condition, WaitStyle)
  | signal(Condition)
  | broadcast(Condition)
  // The rest only steer the task, and don't count as steps.
  | jump(Address)
  | begin_repeat(rounds: Int)
  | end_repeat(body: Address)
  | stop

pub data Instruction { operation: Operation, line: Int }

pub data Program {
  counter_names: Map<Counter, Text> = Map(),  // A tally has none.
  layout: Layout = Layout(),
  condition_names: List<Text> = [],
  condition_tests: List<Test> = [],
  choice_tests: List<Test> = [],
  invariant_names: List<Text> = [],
  invariant_tests: List<Test> = [],
  task_names: List<Text> = [],
  starts: List<Address> = [],
  code: List<Instruction> = [],
}

type Compiler { reader: Reader, program: Program }

type Place = outside | inside

pub fn compile(text: Str) -> Program {
  // The scanner only knows LF as a line end, both for comments and for counting lines.
  source = text.replace("\r\n", "\n").replace("\r", "\n")
  var compiler = Compiler { reader: Reader(source), program: Program {} }
  while not compiler.reader.is_at_end() { compiler.declaration() }
  if compiler.program.task_names.is_empty() { fail compiler.reader.error("there are no tasks") }
  compiler.program.layout = compiler.reader.layout
  compiler.program
}

fn Compiler.declaration(edit self) {
  if @reader.eat_keyword("counter") {
    counter = @reader.layout.initial_values.size
    @program.counter_names[counter] = @reader.declare(:counter, counter)
    @reader.demand("=")
    is_negative = @reader.eat("-")
    @reader.layout.add_counter(@reader.number(is_negative))
  } else if @reader.eat_keyword("condition") {
    condition = @program.condition_names.size
    @program.condition_names.push(@reader.declare(:condition, condition))
    @reader.demand(":")
    @program.condition_tests.push(@reader.condition_test(condition))
  } else if @reader.eat_keyword("invariant") {
    @invariant_declaration()
  } else if @reader.eat_keyword("task") {
    @tasks()
  } else {
    fail @reader.error("expected `counter`, `condition`, `invariant` or `task`")
  }

  _ = @reader.eat(";")
}

fn Compiler.invariant_declaration(edit self) {
  offset = @reader.mark()
  name = @reader.declare(:invariant, @program.invariant_tests.size)
  @reader.demand(":")
  formula = @reader.formula()
  if not formula.evaluate(@reader.layout.initial_values) {
    fail @reader.error_at(offset, "`{name}` is false at the start")
  }

  @program.invariant_names.push(name)
  @program.invariant_tests.push(formula)
}

// The tasks in one declaration share its code.
fn Compiler.tasks(edit self) {
  offset = @reader.mark()
  start = @program.code.size
  loop {
    @program.task_names.push(@reader.declare(:task, @program.task_names.size))
    @program.starts.push(start)
    if not @reader.eat(",") { break }
  }

  end_line = @block(:outside, 0)
  if @program.code.size == start {
    fail @reader.error_at(offset, "this task never enters the monitor")
  }

  @emit(:stop, end_line)
}

// Returns the line of the closing brace.
fn Compiler.block(edit self, place: Place, depth: Int) -> ignorable Int {
  opening = @reader.mark()
  @reader.demand("\{")
  loop {
    if @reader.is_at_end() { fail @reader.error_at(opening, "this `\{` is never closed") }
    line = @reader.line_at(@reader.mark())
    if @reader.eat("}") { return line }
    @statement(place, depth + 1)
    _ = @reader.eat(";")
  }
}

fn Compiler.statement(edit self, place: Place, depth: Int) {
  offset = @reader.mark()
  line = @reader.line_at(offset)
  @reader.check_nesting(depth)

  // This isn't a keyword, so it may be a counter's name.
  if not @reader.is_counter("while") and @reader.eat_keyword("while") {
    fail @reader.error_at(offset, "there's no `while`: use `wait until` or `repeat`")
  }

  if @reader.eat_keyword("repeat") {
    @repetition(place, depth, line)
  } else if @reader.eat_keyword("enter") {
    if place is :inside {
      fail @reader.error_at(offset, "the task is already inside the monitor")
    }

    @emit(:enter, line)
    end_line = @block(:inside, depth)
    @emit(:leave, end_line)
  } else if place is :outside {
    fail @reader.error("expected `enter` or `repeat`, since the task is outside the monitor")
  } else if @reader.eat_keyword("if") {
    @choice(depth, line)
  } else {
    operation = @simple_statement()
    @emit(operation, line)
  }
}

fn Compiler.simple_statement(edit self) -> Operation {
  if @reader.eat_keyword("signal") { return :signal(@reader.look_up(:condition)) }
  if @reader.eat_keyword("broadcast") { return :broadcast(@reader.look_up(:condition)) }
  if @reader.eat_keyword("wait") {
    for style in WaitStyle.all {
      if @reader.eat_keyword(style.name) { return :wait(@reader.look_up(:condition), style) }
    }

    fail @reader.error("expected `unless`, to test once, or `until`, to test again after waking")
  }

  counter = @reader.look_up(:counter)
  if @reader.eat("=") { return :assign(counter, @reader.sum()) }
  is_subtraction = @reader.eat("-=")
  if not is_subtraction and not @reader.eat("+=") {
    fail @reader.error("expected `=`, `+=` or `-=`")
  }

  var sum = @reader.sum()
  if is_subtraction {
    sum = Sum { constant: -sum.constant, added: sum.subtracted, subtracted: sum.added }
  }

  sum.added.push(counter)
  :assign(counter, sum)
}

fn Compiler.repetition(edit self, place: Place, depth: Int, line: Int) {
  rounds = @reader.number()
  begin = @emit(:begin_repeat(rounds), line)
  end_line = @block(place, depth)

  // Dropping a loop that does nothing means that every round of the others takes a step.
  if rounds == 0 or @program.code.size == begin + 1 {
    @program.code.truncate(begin)
  } else {
    @emit(:end_repeat(begin + 1), end_line)
  }
}

// Compiles the rest of an `if`. Its branch and jump are filled in once their targets are known.
fn Compiler.choice(edit self, depth: Int, line: Int) {
  choice = @program.choice_tests.size
  @program.choice_tests.push(@reader.formula())
  branch = @emit(:stop, line)
  end_line = @block(:inside, depth)
  if not @reader.eat_keyword("else") {
    @program.code[branch].operation = :branch(choice, @program.code.size)
    return
  }

  jump = @emit(:stop, end_line)
  @program.code[branch].operation = :branch(choice, @program.code.size)
  @block(:inside, depth)
  @program.code[jump].operation = :jump(@program.code.size)
}

fn Compiler.emit(edit self, take operation: Operation, line: Int) -> ignorable Address {
  @program.code.push(Instruction { operation, line })
  @program.code.size - 1
}
