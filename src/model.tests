// A slow, plain monitor. It has no compiler, masks or remembered answers, and shares only types
// with the real one.
import ./branch { Trouble }
import ./invariants { Violation }
import ./lapses { Lapse }
import ./machine { Action, Event, Overflow }
import ./monitor { Discipline }
import ./sketch { Deed, Formula, Operand, Sketch, Statement, Term, condition_count, counter_count }
import ./summary { Totals }

pub data Nap { task: Size, condition: Size, since: Int }

pub data State {
  inside: Size? = none,
  urgent: List<Size> = [],
  entry: List<Size>,
  naps: List<Nap> = [],  // These are all the sleepers, oldest first.
  values: List<Int>,
}

// A step, and the state after it. A task is `waiting` from when it sleeps until it next runs.
pub data Frame { event: Event, state: State, waiting: List<Size> }

// The first step of a turn, the task that had it, and all those that could have.
pub data Fork { step: Int, task: Size, allowed: List<Size> }

pub data History {
  frames: List<Frame> = [],
  forks: List<Fork> = [],
  rechecks_made: Int = 0,
  rechecks_saved: Int = 0,
  overflow: Overflow? = none,  // If there's one, it ended the run.
  is_stopped: Bool = false,
}

data TooLarge { counter: Size }

// Something that a task has yet to do.
data Chore { line: Int, work: Work }

type Work =
  | run(Deed)
  | leave
  | take_back
  | wake(condition: Size, retests: Bool)
  | rouse(condition: Size, List<Nap>)

type Model {
  sketch: Sketch,
  discipline: Discipline,
  state: State,
  chores: List<List<Chore>>,
  order: List<Size>,  // These are the names that haven't been used up.
  changed: List<Operand> = [],
  history: History = History {},
}

pub fn history(
  sketch: Sketch,
  discipline: Discipline,
  order: [Size] = [],
  max_steps: Size = 10_000_000,
) -> History {
  tasks = sketch.teams.flat_map(team => team.tasks)
  state = State { entry: tasks, values: sketch.values }
  chores = sketch.teams.flat_map(team => List.filled(team.tasks.size, unrolled(team.body)))
  var model = Model { sketch, discipline, state, chores, order }
  while (model.state.inside else model.choose_next()) is some(task) {
    model.state.inside = task
    Chore { line, work } = model.chores[task].remove(0)
    step = model.history.frames.size + 1
    action = model.act(task, line, work) catch TooLarge { counter } {
      return History { ..model.history, overflow: Overflow { discipline, step, line, counter } }
    }

    event = Event { step, task, line, action }
    waiting = tasks.filter(other => model.is_waiting(other))
    model.history.frames.push(Frame { event, state: model.state, waiting })
    if step == max_steps and model.can_run() {
      return History { ..model.history, is_stopped: true }
    }
  }

  model.history
}

pub fn History.end(self) -> read Frame { @frames[@frames.size - 1] }

pub fn History.totals(self) -> Totals {
  Totals {
    steps: @frames.size,
    switches: @frames.chunks_by(frame => frame.event.task).size - 1,
    wakeups: @frames.count(frame => frame.event.action is :woke(_, _)),
    slept_again: @frames.count(frame => frame.event.action is :woke(_, :slept_again)),
    ran_on: @frames.count(frame => frame.event.action is :woke(_, :ran_on)),
    rechecks_made: @rechecks_made,
    rechecks_saved: @rechecks_saved,
  }
}

// Lists each of a run's troubles with the step at which it shows.
pub fn all_troubles(sketch: Sketch, run: History) -> List<(Trouble, Int)> {
  var found = List<(Trouble, Int)>()
  for violation in all_violations(sketch, run.frames) {
    found.push((:broken_invariant, violation.event.step))
  }

  for frame in run.frames {
    if frame.event.action is :woke(_, :ran_on) {
      found.push((:broken_assumption, frame.event.step))
    }
  }

  for lapse in lapses_after_waiting(sketch, run.frames) {
    found.push((:broken_assumption, lapse.end.step))
  }

  end = run.end().state
  if run.overflow is some(overflow) {
    found.push((:overflow, overflow.step))
  } else if end.naps.any(nap => holds(sketch.conditions[nap.condition], end)) {
    found.push((:lost_wakeup, run.frames.size))
  } else if end.naps.size > 0 {
    found.push((:asleep_forever, run.frames.size))
  }

  found
}

// The tasks that had the turns, as far as the one that has this step.
pub fn History.order_through(self, step: Int) -> List<Size> {
  @forks.filter(fork => fork.step <= step).map(fork => fork.task)
}

// Finds each invariant that's false after a step whose task is then no longer inside.
pub fn all_violations(sketch: Sketch, frames: [Frame]) -> List<Violation> {
  var found = List<Violation>()
  for frame in frames {
    if frame.state.inside == frame.event.task { continue }
    for broken, formula in sketch.invariants {
      if not holds(formula, frame.state) { found.push(Violation { broken, event: frame.event }) }
    }
  }

  found
}

// Finds every lapse by looking through a whole run, and returns them earliest first.
pub fn all_lapses(sketch: Sketch, frames: [Frame]) -> List<Lapse> {
  found = lapses_before_waking(sketch, frames) + lapses_after_waiting(sketch, frames)
  found.sorted_by(lapse => (lapse.cause.step, lapse.end.step))
}

pub fn is_run_on(lapse: Lapse) -> Bool { lapse.end.action is :woke(_, :ran_on) | :assigned(_, _) }

fn lapses_before_waking(sketch: Sketch, frames: [Frame]) -> List<Lapse> {
  var found = List<Lapse>()
  for start, frame in frames {
    :signaled(condition, :handed_to(task) | :readied(task)) = frame.event.action else continue
    delay = frames[start..].find_where(later => later.event.task == task) else continue
    end = start + delay
    wakeup = frames[end].event
    :woke(_, awakening) = wakeup.action else panic("a signaled task's next step is to wake")
    formula = sketch.conditions[condition]
    broken = frames[start..end].first_where(later => not holds(formula, later.state)) else continue
    found.push(Lapse {
      condition,
      start: frame.event,
      cause: broken.event,
      end: wakeup,
      ending: :woke(awakening),
    })
  }

  found
}

fn lapses_after_waiting(sketch: Sketch, frames: [Frame]) -> List<Lapse> {
  var found = List<Lapse>()
  for start, frame in frames {
    :passed(condition) | :woke(condition, :held) = frame.event.action else continue
    formula = sketch.conditions[condition]
    later = frames[start + 1..]
    end = later.find_where(other => {
      other.event.task == frame.event.task and ends_assumption(sketch, other.event.action, formula)
    }) else continue

    if later[end].event.action is not :assigned(_, _) { continue }
    if holds(formula, frames[start + end].state) { continue }

    broken = later.first_where(other => not holds(formula, other.state))
      else panic("it was false just before the assignment")
    found.push(Lapse {
      condition,
      start: frame.event,
      cause: broken.event,
      end: later[end].event,
      ending: :assigned,
    })
  }

  found
}

fn ends_assumption(sketch: Sketch, action: Action, assumed: Formula) -> Bool {
  match action {
    :left => true
    :assigned(counter, _) => names(assumed, :counter(counter))
    :branched(choice, _) => share_a_reading(assumed, sketch.choices[choice])
    :passed(condition) | :slept(condition) | :woke(condition, _) =>
      share_a_reading(assumed, sketch.conditions[condition])
    :entered | :returned | :signaled(_, _) => false
  }
}

fn share_a_reading(one: Formula, other: Formula) -> Bool {
  counters = List.filled_by(counter_count, at => Operand.counter(at))
  counts = List.filled_by(condition_count, at => Operand.waiting(at))
  (counters + counts).any(operand => names(one, operand) and names(other, operand))
}

pub fn holds(formula: Formula, state: State) -> Bool {
  match formula {
    :all_of(parts) => parts.all(part => holds(part, state))
    :one_of(parts) => parts.any(part => holds(part, state))
    :opposite(inner) => not holds(inner, state)
    :compare(left_terms, comparison, right_terms) => {
      (left, right) = (worth(left_terms, state), worth(right_terms, state))
      match comparison {
        :equal => left == right
        :unequal => left != right
        :less => left < right
        :at_most => left <= right
        :greater => left > right
        :at_least => left >= right
      }
    }
  }
}

fn worth(terms: [Term], state: State) -> i128 {
  terms.sum(term => {
    amount: i128 = match term.operand {
      :number(number) => number
      :counter(counter) => state.values[counter]
      :waiting(condition) => state.naps.count(nap => nap.condition == condition)
    }

    if term.is_negative { -amount } else { amount }
  })
}

fn names(formula: Formula, operand: Operand) -> Bool {
  match formula {
    :all_of(parts) | :one_of(parts) => parts.any(part => names(part, operand))
    :opposite(inner) => names(inner, operand)
    :compare(left, _, right) => (left + right).any(term => term.operand == operand)
  }
}

fn unrolled(block: [Statement]) -> List<Chore> {
  var chores = List<Chore>()
  for statement in block {
    if statement.deed is :rounds(count, body) {
      for _ in 0..count { chores += unrolled(body) }
    } else {
      chores.push(Chore { line: statement.line, work: :run(statement.deed) })
    }
  }

  chores
}

fn Model.is_met(self, condition: Size) -> Bool { holds(@sketch.conditions[condition], @state) }

fn Model.can_run(self) -> Bool {
  @state.inside is not none
    or not (@state.urgent + @state.entry).is_empty()
    or (@discipline is :automatic and @state.naps.any(nap => @is_met(nap.condition)))
}

fn Model.choose_next(edit self) -> Size? {
  if @discipline is :automatic {
    @count_rechecks()
    if @state.naps.find_where(nap => @is_met(nap.condition)) is some(at) {
      @changed.push(:waiting(@state.naps[at].condition))
      return @state.naps.remove(at).task
    }
  }

  if @state.urgent.size > 0 { return @state.urgent.remove(0) }
  first_woken = @state.entry.first_where(task => @is_waiting(task))
  allowed = @state.entry.filter(task => not @is_waiting(task) or task == first_woken)
  while @order.size > 0 and not allowed.has(@order[0]) { @order.remove(0) }
  next = if @order.size > 0 { @order.remove(0) } else { try @state.entry.first() }
  @state.entry.retain(task => task != next)
  @history.forks.push(Fork { step: @history.frames.size + 1, task: next, allowed })
  next
}

fn Model.is_waiting(self, task: Size) -> Bool { @chores[task].first()?.work is some(:wake(_, _)) }

fn Model.count_rechecks(edit self) {
  for condition in 0..condition_count {
    if not @state.naps.any(nap => nap.condition == condition) { continue }
    formula = @sketch.conditions[condition]
    is_affected = @changed.any(operand => names(formula, operand))
    if is_affected { @history.rechecks_made += 1 } else { @history.rechecks_saved += 1 }
  }

  @changed.clear()
}

fn Model.act(edit self, task: Size, line: Int, work: Work) -> Action {
  match work {
    :run(:visit(body, end_line)) => {
      @chores[task] = unrolled(body) + [Chore { line: end_line, work: :leave }] + @chores[task]
      :entered
    }
    :run(:rounds(_, _)) => panic("loops are unrolled")
    :run(:choose(choice, first, second)) => {
      answer = holds(@sketch.choices[choice], @state)
      @chores[task] = unrolled(if answer { first } else { second }) + @chores[task]
      :branched(choice, answer)
    }
    :run(:assign(counter, store, terms)) => {
      (before, amount) = (@state.values[counter], worth(terms, @state))
      exact: i128 = match store {
        :set => amount
        :add => before + amount
        :subtract => before - amount
      }

      value = Int.of(exact) else fail TooLarge { counter }
      @state.values[counter] = value
      if value != before { @changed.push(:counter(counter)) }
      :assigned(counter, value)
    }
    :run(:wait(condition, retests)) => {
      if @is_met(condition) { return :passed(condition) }
      @nap(task, line, condition, retests)
      :slept(condition)
    }
    :wake(condition, retests) => {
      if @is_met(condition) { return :woke(condition, :held) }
      if not retests { return :woke(condition, :ran_on) }
      @nap(task, line, condition, retests)
      :woke(condition, :slept_again)
    }
    :run(:signal(condition)) =>
      @rouse(task, line, condition, copy @naps_on(condition).first_items(1))
    :run(:broadcast(condition)) => @rouse(task, line, condition, @naps_on(condition))
    :rouse(condition, naps) =>
      @rouse(task, line, condition, naps.filter(nap => @state.naps.has(nap)))
    :take_back => {
      if @chores[task][0].work is :rouse(_, naps) and not naps.any(nap => @state.naps.has(nap)) {
        @chores[task].remove(0)
      }

      :returned
    }
    :leave => {
      @state.inside = none
      if @chores[task].size > 0 { @state.entry.push(task) }
      :left
    }
  }
}

fn Model.naps_on(self, condition: Size) -> List<Nap> {
  @state.naps.filter(nap => nap.condition == condition)
}

fn Model.nap(edit self, task: Size, line: Int, condition: Size, retests: Bool) {
  @state.naps.push(Nap { task, condition, since: @history.frames.size })
  @changed.push(:waiting(condition))
  @state.inside = none
  @chores[task].insert(0, Chore { line, work: :wake(condition, retests) })
}

// Signals the first of these sleepers, and leaves the rest for the task's later steps.
fn Model.rouse(edit self, task: Size, line: Int, condition: Size, naps: List<Nap>) -> Action {
  [first, ..] = naps else return :signaled(condition, :nobody)
  if @discipline is :automatic { return :signaled(condition, :ignored) }
  if naps.size > 1 {
    @chores[task].insert(0, Chore { line, work: :rouse(condition, copy naps[1..]) })
  }

  @state.naps.retain(nap => nap != first)
  @changed.push(:waiting(condition))
  if @discipline is :signal_and_continue {
    @state.entry.push(first.task)
    return :signaled(condition, :readied(first.task))
  }

  @state.inside = first.task
  @state.urgent.push(task)
  @chores[task].insert(0, Chore { line, work: :take_back })
  :signaled(condition, :handed_to(first.task))
}
