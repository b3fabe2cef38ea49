// Makes up small programs in which tasks often get in each other's way, and writes them as text.
import random
import ./model { State, holds }

pub const counter_count = 3
pub const condition_count = 3

pub type Operand = number(Int) | counter(Size) | waiting(condition: Size)
pub data Term { is_negative: Bool = false, operand: Operand }

pub table Comparison | sign: Str {
  equal              | "=="
  unequal            | "!="
  less               | "<"
  at_most            | "<="
  greater            | ">"
  at_least           | ">="
}

pub table Store | sign: Str {
  set           | "="
  add           | "+="
  subtract      | "-="
}

pub type Formula =
  | compare(List<Term>, Comparison, List<Term>)
  | all_of(List<Formula>)
  | one_of(List<Formula>)
  | opposite(Formula)

pub data Statement { line: Int, deed: Deed }

pub type Deed =
  | visit(List<Statement>, end_line: Int)
  | rounds(Int, List<Statement>)
  | choose(choice: Size, List<Statement>, List<Statement>)
  | assign(counter: Size, Store, List<Term>)
  | wait(condition: Size, retests: Bool)
  | signal(condition: Size)
  | broadcast(condition: Size)

// Tasks that are declared together, and share their code.
pub data Team { tasks: List<Size>, body: List<Statement> }

pub data Sketch {
  values: List<Int>,
  conditions: List<Formula>,
  teams: List<Team>,
  choices: List<Formula>,  // These are the tests of the `if`s, in the order that they're written.
  invariants: List<Formula> = [],
}

type Artist {
  rng: random.Rng,
  has_counts: Bool,                   // Its sums may have `waiting(c)`.
  countable: Size = condition_count,  // This many conditions are declared above.
  task_count: Size = 0,
  choices: List<Formula> = [],
  line: Int = counter_count + condition_count + 1,
}

pub fn Sketch.new(seed: u64, has_counts: Bool = false) -> Sketch {
  var artist = Artist { rng: random.new(seed), has_counts }
  team_count = artist.rng.between(2, 9)
  Sketch {
    values: List.filled_by(counter_count, _ => artist.initial_value()),
    conditions: artist.conditions(are_flags: false),
    teams: List.filled_by(team_count, _ => artist.team()),
    choices: artist.choices,
  }
}

// In most made-up programs the conditions share counters, so each wait ends what the last one let a
// task assume. In these they're mostly apart, and tasks often wait for one while assuming another.
pub fn Sketch.with_several_waits(seed: u64, has_counts: Bool = false) -> Sketch {
  var artist = Artist { rng: random.new(seed), has_counts }
  team_count = artist.rng.between(4, 9)
  Sketch {
    values: List.filled(counter_count, 1),
    conditions: artist.conditions(are_flags: true),
    teams: List.filled_by(team_count, _ => artist.waiting_team()),
    choices: artist.choices,
  }
}

pub type SketchKind = plain | several_waits

pub fn Sketch.of_kind(kind: SketchKind, seed: u64, has_counts: Bool) -> Sketch {
  match kind {
    :plain => Sketch(seed, has_counts)
    :several_waits => Sketch.with_several_waits(seed, has_counts)
  }
}

// These have few enough orders to try one by one: three or four tasks, which enter once or twice.
pub fn Sketch.small(seed: u64, has_counts: Bool = false) -> Sketch {
  var artist = Artist { rng: random.new(seed), has_counts }
  plans: List<List<(Size, Int)>> = [
    [(1, 1), (1, 1), (1, 1), (1, 1)],
    [(2, 1), (1, 2)],
    [(1, 2), (1, 1), (1, 2)],
    [(1, 1), (3, 1)],
  ]
  plan = plans[artist.rng.below(plans.size)]
  Sketch {
    values: List.filled_by(counter_count, _ => if artist.rng.below(2) == 0 {
      1
    } else {
      artist.initial_value()
    }),
    conditions: artist.conditions(are_flags: true),
    teams: plan.map(((size, rounds)) => artist.small_team(size, rounds)),
    choices: artist.choices,
  }.with_invariants(seed, has_counts)
}

fn Artist.small_team(edit self, size: Size, rounds: Int) -> Team {
  line = @next_line()
  block = if @rng.below(2) == 0 { @waiting_block(@waiting_plan()) } else { @block(0) }
  visit = Statement { line, deed: :visit(block, @next_line()) }
  Team { tasks: @new_tasks(size), body: [Statement { line, deed: :rounds(rounds, [visit]) }] }
}

// Adds up to three invariants, which are true at the start.
pub fn Sketch.with_invariants(self, seed: u64, has_counts: Bool = false) -> Sketch {
  var artist = Artist { rng: random.new(~seed), has_counts }
  start = State { entry: [], values: @values }
  count = artist.rng.below(4)
  invariants = List<Formula>.filled_by(count, _ => {
    formula = artist.formula(0)
    if holds(formula, start) { formula } else { :opposite(formula) }
  })

  Sketch { ..self, invariants }
}

// Makes up a list of its tasks, which often has names to drop, and often runs out.
pub fn Sketch.made_up_order(self, seed: u64) -> List<Size> {
  var rng = random.new(seed)
  tasks = @teams.flat_map(team => team.tasks)
  size = rng.between(1, 4 * tasks.size)
  List.filled_by(size, _ => tasks[rng.below(tasks.size)])
}

fn Artist.conditions(edit self, are_flags: Bool) -> List<Formula> {
  formulas = List.filled_by(condition_count, condition => {
    @countable = condition
    if are_flags { @flag_test(condition) } else { @formula(0) }
  })

  @countable = condition_count
  formulas
}

fn Artist.flag_test(edit self, counter: Size) -> Formula {
  is_set: Formula =
    :compare([Term { operand: :counter(counter) }], :greater, [Term { operand: :number(0) }])

  // This reads the flag, but only the sleepers decide it, so they're what breaks an assumption.
  if @has_counts and @countable > 0 {
    (flag, count) =
      (Term { operand: :counter(counter) }, Term { operand: :waiting(@rng.below(@countable)) })
    comparison: Comparison = if @rng.below(2) == 0 { :unequal } else { :at_most }
    return :compare([flag, count], comparison, [flag, Term { operand: :number(@rng.below(3)) }])
  }

  if @rng.below(5) == 0 { :one_of([is_set, @formula(2)]) } else { is_set }
}

fn Artist.waiting_team(edit self) -> Team {
  plan = @waiting_plan()
  line = @next_line()
  visit = Statement { line, deed: :visit(@waiting_block(plan), @next_line()) }
  Team { tasks: @tasks(), body: [Statement { line, deed: :rounds(@rng.between(1, 3), [visit]) }] }
}

// A task waits for some flags and lowers them. Then it raises one, so that others can go on.
fn Artist.waiting_plan(edit self) -> List<Deed> {
  if @has_counts { return @counting_plan() }
  flag_count = @rng.below(4)
  flags = List.filled_by(flag_count, _ => Size(@rng.below(condition_count)))
  raised = @rng.below(condition_count)
  flags.map(flag => Deed.wait(flag, @rng.below(6) > 0))
    + flags.map(flag => set_flag(flag, 0))
    + [set_flag(raised, 1), Deed.broadcast(raised)]
}

// Some tasks queue at the first flag, while they assume a condition that counts sleepers. Others
// raise that flag, and wake them.
fn Artist.counting_plan(edit self) -> List<Deed> {
  flag = Size(1 + @rng.below(condition_count - 1))
  match @rng.below(6) {
    0 => [set_flag(0, 1), :signal(0), :signal(flag)]
    1 => [set_flag(0, 1), :broadcast(0), :broadcast(flag)]
    else => [:wait(flag, @rng.below(2) == 0), :wait(0, true), set_flag(flag, 0), set_flag(0, 0)]
  }
}

fn Artist.waiting_block(edit self, plan: [Deed]) -> List<Statement> {
  var block = List<Statement>()
  for deed in plan {
    if @rng.below(6) == 0 {
      block.push(Statement {
        line: @next_line(),
        deed: if @rng.below(2) == 0 { @choice(2) } else { @deed(2) },
      })
    }

    block.push(Statement { line: @next_line(), deed })
  }

  block
}

fn set_flag(flag: Size, value: Int) -> Deed {
  :assign(flag, :set, [Term { operand: :number(value) }])
}

// Favoring the first counter and the first condition makes tasks meet more often.
fn Artist.favorite(edit self, count: Int) -> Size { min(@rng.below(count), @rng.below(count)) }

// A few counters start close to overflowing.
fn Artist.initial_value(edit self) -> Int {
  match @rng.below(30) {
    0 => Int.max_value() - @rng.below(3)
    1 => Int.min_value() + @rng.below(3)
    else => @rng.between(-1, 1)
  }
}

fn Artist.formula(edit self, depth: Int) -> Formula {
  part_count = @rng.between(2, 3)
  match @rng.below(if depth < 2 { 8 } else { 5 }) {
    0..=4 => {
      left = @sum(:counter(@favorite(counter_count)))
      comparison = Comparison.all[@rng.below(Comparison.all.size)]
      :compare(left, comparison, @sum(@operand()))
    }
    5 => :all_of(List.filled_by(part_count, _ => @formula(depth + 1)))
    6 => :one_of(List.filled_by(part_count, _ => @formula(depth + 1)))
    else => :opposite(@formula(depth + 1))
  }
}

fn Artist.sum(edit self, first: Operand) -> List<Term> {
  var operands: List<Operand> = [first]
  while @rng.below(4) == 0 { operands.push(@operand()) }
  operands.map(operand => Term { is_negative: @rng.below(4) == 0, operand })
}

fn Artist.operand(edit self) -> Operand {
  if @has_counts and @countable > 0 and @rng.below(2) == 0 {
    return :waiting(@favorite(@countable))
  }

  if @rng.below(4) == 0 { :counter(@favorite(counter_count)) } else { :number(@rng.below(3)) }
}

fn Artist.tasks(edit self) -> List<Size> { @new_tasks(max(1, @rng.below(4))) }

fn Artist.new_tasks(edit self, size: Size) -> List<Size> {
  tasks = List.filled_by(size, at => Size(@task_count + at))
  @task_count += size
  tasks
}

fn Artist.team(edit self) -> Team {
  tasks = @tasks()
  var body = List<Statement>()
  for _ in 0..@rng.between(1, 2) {
    line = @next_line()
    visit = Statement { line: @next_line(), deed: :visit(@block(0), @next_line()) }
    rounds = Statement { line, deed: :rounds(@rng.between(1, 3), [visit]) }
    body.push(if @rng.below(3) == 0 { visit } else { rounds })
  }

  Team { tasks, body }
}

fn Artist.block(edit self, depth: Int) -> List<Statement> {
  size = @rng.below(8 - 3 * depth)
  List.filled_by(size, _ => Statement { line: @next_line(), deed: @deed(depth) })
}

// A statement may share a line with the one before it, or come after a blank one.
fn Artist.next_line(edit self) -> Int {
  @line += @rng.below(3)
  @line
}

fn Artist.deed(edit self, depth: Int) -> Deed {
  condition = @favorite(condition_count)
  match @rng.below(if depth < 2 { 12 } else { 10 }) {
    0..=3 => {
      store = Store.all[@rng.below(Store.all.size)]
      :assign(@favorite(counter_count), store, @sum(@operand()))
    }
    4..=6 => :wait(condition, @rng.below(3) == 0)
    7..=8 => :signal(condition)
    9 => :broadcast(condition)
    10 => :rounds(@rng.below(3), @block(depth + 1))
    else => @choice(depth + 1)
  }
}

fn Artist.choice(edit self, depth: Int) -> Deed {
  choice = @choices.size
  formula = @formula(0)
  @choices.push(formula)
  :choose(choice, @block(depth), @block(depth))
}

pub fn Sketch.source(self) -> Text {
  var text = ""
  for at, value in @values { text.add("counter n{at} = {value}\n") }
  for at, formula in @conditions { text.add("condition c{at}: {formula.source()}\n") }
  var page = Page { line: text.count("\n") + 1, text, choices: @choices }
  for team in @teams {
    page.text.add(" task {team.tasks.map(task => "t{task}").join(", ")}")
    page.add_block(team.body)
  }

  for at, formula in @invariants { page.text.add("\ninvariant i{at}: {formula.source()}") }
  page.text
}

// The text so far, and the line that it ends on.
type Page { text: Text, line: Int, choices: [Formula] }

fn Page.move_down_to(edit self, line: Int) {
  while @line < line {
    @text.add("\n")
    @line += 1
  }
}

fn Page.add_block(edit self, block: [Statement], end_line: Int = 0) {
  @text.add(" \{")
  for statement in block {
    @move_down_to(statement.line)
    @text.add(" " + statement.deed.opening(@choices))
    match statement.deed {
      :visit(body, closing_line) => @add_block(body, closing_line)
      :rounds(_, body) | :choose(_, body, []) => @add_block(body)
      :choose(_, first, second) => {
        @add_block(first)
        @text.add(" else")
        @add_block(second)
      }
      else => {}
    }
  }

  @move_down_to(end_line)
  @text.add(" }")
}

// Returns the statement's text, as far as its first block.
fn Deed.opening(self, choices: [Formula]) -> Text {
  match self {
    :visit(_, _) => "enter"
    :rounds(count, _) => "repeat {count}"
    :choose(choice, _, _) => "if {choices[choice].source()}"
    :assign(counter, store, terms) => "n{counter} {store.sign} {sum_source(terms)}"
    :wait(condition, retests) => "wait {if retests { "until" } else { "unless" }} c{condition}"
    :signal(condition) => "signal c{condition}"
    :broadcast(condition) => "broadcast c{condition}"
  }
}

// Parentheses are written only where they're needed, so the parser has to know what binds first.
fn Formula.source(self) -> Text {
  match self {
    :compare(left, comparison, right) => "{sum_source(left)} {comparison.sign} {sum_source(right)}"
    :one_of(parts) => parts.map(part => part.source()).join(" or ")
    :all_of(parts) => parts.map(part => part.enclosed_if(part is :one_of(_))).join(" and ")
    :opposite(inner) => "not " + inner.enclosed_if(inner is :one_of(_) | :all_of(_))
  }
}

fn Formula.enclosed_if(self, is_needed: Bool) -> Text {
  if is_needed { "({@source()})" } else { @source() }
}

fn sum_source(terms: [Term]) -> Text {
  parts = terms.map(term => {
    sign = if term.is_negative { "-" } else { "+" }
    match term.operand {
      :number(number) => "{sign} {number}"
      :counter(counter) => "{sign} n{counter}"
      :waiting(condition) => "{sign} waiting(c{condition})"
    }
  })

  parts.join(" ").trim_prefix("+ ")
}
