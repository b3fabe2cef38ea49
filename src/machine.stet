// Runs a program's tasks through a monitor, one step at a time.
import ./counters { Condition }
import ./expression { Counter, is_true, total }
import ./layout { Layout }
import ./monitor { Discipline, Monitor, Signaled, Sleeper, Task, Turn, is_among }
import ./program { Address, Choice, Operation, Program }

// What a woken task found. If its condition was false, it either `ran_on` or `slept_again`.
pub type Awakening = held | ran_on | slept_again

pub type Action =
  | entered
  | returned
  | woke(Condition, Awakening)
  | assigned(Counter, value: Int)
  | branched(Choice, answer: Bool)
  | passed(Condition)
  | slept(Condition)
  | signaled(Condition, Signaled)
  | left

// Steps are counted from 1.
pub data Event { step: Int, task: Task, line: Int, action: Action }

// The only counter or tally that this step may have changed.
pub fn Action.target(self, layout: Layout) -> Counter? {
  match self {
    :assigned(counter, _) => counter
    :slept(condition) | :woke(condition, _) | :signaled(condition, _) => layout.tally_of(condition)
    :entered | :returned | :branched(_, _) | :passed(_) | :left => none
  }
}

pub spec fn changes_at_most(target: Counter?, was: [Int], now: [Int]) -> Bool {
  counter = target else return now == was
  counter < was.size and now.size == was.size and now == was.with_item_at(counter, now[counter])
}

// The turn that this step promises to a sleeper, if it's a signal that wakes one.
pub spec fn Action.promised_turn(self) -> Turn? {
  :signaled(condition, :handed_to(task) | :readied(task)) = self else return none
  Turn { task, reason: :woken(condition) }
}

// How a step changes the tasks that were woken and have yet to run. A signal adds one at the
// back, and only the one at the front can take a step, which is to wake.
pub spec fn wakes_in_order(was: [Turn], event: Event, now: [Turn]) -> Bool {
  if event.action is :woke(condition, _) and was.size > 0 {
    return was[0] == Turn { task: event.task, reason: :woken(condition) } and now == was[1..]
  }

  was.count(turn => turn.task == event.task) == 0
    and now == if event.action.promised_turn() is some(promised) { was + [promised] } else { was }
}

// How a step changes one condition's queue. A task joins the back by sleeping on that condition,
// and the one at the front leaves by being woken. Nothing else moves a sleeper.
spec fn sleeps_in_order(
  discipline: Discipline,
  condition: Int,
  was: [Sleeper],
  event: Event,
  now: [Sleeper],
) -> Bool {
  match event.action {
    :slept(named) | :woke(named, :slept_again) if named == condition =>
      now.size == was.size + 1 and now[..was.size] == was and now[was.size].task == event.task
    :signaled(named, :handed_to(task) | :readied(task)) if named == condition =>
      was.size > 0 and was[0].task == task and now == was[1..]
    :woke(named, _) if named == condition and discipline is :automatic =>
      was.size > 0 and was[0].task == event.task and now == was[1..]
    else => now == was
  }
}

// An assignment's result didn't fit in a counter.
pub data Overflow { discipline: Discipline, step: Int, line: Int, counter: Counter }

// A task's saved registers.
data Context {
  at: Address,  // A sleeping task stays at its `wait`, and one that's outside at its `enter`.
  last_line: Int = 0,
  rounds_left: List<Int> = [],  // There's one for each `repeat` that the task is in.
  broadcast_end: Int? = none,   // A broadcast that's under way wakes the tickets below this.
}

pub type Machine {
  program: read Program,
  pub readonly monitor: Monitor,
  contexts: List<Context>,
  pub readonly steps: Int = 0,
}

pub fn Machine.new(program: Program, discipline: Discipline) -> Machine {
  claim result.monitor.discipline == discipline,
    result.monitor.counters.tests == program.condition_tests
  claim result.monitor.counters.values == program.layout.initial_values
  claim identical(result.monitor.layout, program.layout)
  claim result.steps == 0, result.monitor.woken().size == 0, result.monitor.goes_to_entry()

  var contexts = program.starts.map(start => Context { at: start })
  for edit context in contexts { context.go_to(program, context.at) }
  monitor = Monitor(discipline, contexts.size, program.layout, program.condition_tests)
  Machine { program, monitor, contexts }
}

// Takes the next step, or returns none if no task can run. If the step begins a turn, the chosen
// task has that if it may.
pub fn Machine.step(edit self, chosen: Task? = none) -> Event? {
  claim @monitor.discipline == old @monitor.discipline,
    @monitor.task_count == old @monitor.task_count
  claim @monitor.counters.tests == old @monitor.counters.tests
  claim identical(@monitor.layout, old @monitor.layout)

  claim if succeeds and result is some(event) { event.step == @steps and @steps == old @steps + 1 }

  // A run ends exactly when no task can run, so the entry and urgent queues are then empty.
  claim (succeeds and result is none) == (old @monitor).is_idle()
  claim if succeeds and result is none {
    @monitor.is_idle()
      and @steps == old @steps
      and identical(@monitor.sleepers, old @monitor.sleepers)
      and @monitor.finished == old @monitor.finished
  }

  claim if succeeds and result is some(event) { (old @monitor).respects(chosen, event.task) }

  // While a task is active, no other takes a step. While none is, no counter changes.
  claim if old @monitor.owner is :active(task) {
    if succeeds { result is some(event) and event.task == task }
  } else {
    @monitor.layout.same_counters(old @monitor.counters.values, @monitor.counters.values)
  }

  // A task only gets the monitor by entering, waking or taking it back, while nobody is active.
  claim if succeeds and result is some(event) {
    (event.action is :entered | :woke(_, _) | :returned) == (old @monitor.owner is not :active(_))
  }

  // It then keeps the monitor until it leaves, sleeps or hands it over.
  claim if succeeds and result is some(event) {
    match event.action {
      :left | :slept(_) | :woke(_, :slept_again) => @monitor.owner is :free
      :signaled(_, :handed_to(_)) => @monitor.owner is :handed(_)
      else => @monitor.owner == :active(event.task)
    }
  }

  // Only an assignment changes a declared counter, and just as it says.
  claim if succeeds and result is some(event) {
    if event.action is :assigned(counter, value) {
      counter < old @monitor.counters.values.size
        and @monitor.counters.values == (old @monitor.counters.values).with_item_at(counter, value)
    } else {
      @monitor.layout.same_counters(old @monitor.counters.values, @monitor.counters.values)
    }
  }

  claim if succeeds and result is some(event) {
    changes_at_most(
      event.action.target(@monitor.layout),
      old @monitor.counters.values,
      @monitor.counters.values,
    )
  }

  // Tasks wake in the order that they were signaled, and none does anything else first.
  claim if succeeds and result is some(event) {
    wakes_in_order((old @monitor).woken(), event, @monitor.woken())
  }

  // A step fails only on an assignment whose exact result doesn't fit in a counter.
  claim if fails {
    old @monitor.owner is :active(task)
      and (old @contexts).get(task) is some(context)
      and @program.code.get(context.at)?.operation is some(:assign(_, sum))
      and not (Int.min_value() <= total(sum, old @monitor.counters.values) <= Int.max_value())
  }

  // A task gets past a `wait` if its condition is true, and otherwise sleeps.
  claim if succeeds
      and result is some(event)
      and event.action is :passed(condition) | :slept(condition) {
    @monitor.counters.tests.get(condition) is some(formula)
      and (event.action is :passed(_)) == is_true(formula, @monitor.counters.values)
  }

  // A task that's asleep takes no step, unless automatic rechecking wakes it for its own condition.
  claim every condition, queue in old @monitor.sleepers {
    if succeeds and result is some(event) and is_among(event.task, queue) {
      @monitor.discipline is :automatic
        and event.action is :woke(found, :held)
        and found == condition
    }
  }

  // A task that sleeps is last in the queue of the condition that it waits for.
  claim if succeeds
      and result is some(event)
      and event.action is :slept(condition) | :woke(condition, :slept_again) {
    @monitor.sleepers[condition].items().last() is some(sleeper) and sleeper.task == event.task
  }

  // It stays there, in its turn, until it's woken.
  claim every condition, was in old @monitor.sleepers {
    if succeeds and result is some(event) {
      sleeps_in_order(
        @monitor.discipline,
        condition,
        was.items(),
        event,
        @monitor.sleepers[condition].items(),
      )
    }
  }

  // Under handoff, a signal never leaves the task that it wakes in a queue.
  claim if succeeds and result is some(event) and event.action is :signaled(_, outcome) {
    @monitor.discipline is not :handoff or outcome is :nobody | :handed_to(_)
  }

  // A signal finds nobody only if nobody sleeps on its condition. Otherwise it wakes the first
  // sleeper, in the way that the discipline says. That goes for each step of a broadcast too.
  claim if succeeds and result is some(event) and event.action is :signaled(condition, outcome) {
    outcome == match ((old @monitor.sleepers)[condition].items().first(), @monitor.discipline) {
      (none, _) => Signaled.nobody
      (some(first), :handoff) => :handed_to(first.task)
      (some(first), :signal_and_continue) => :readied(first.task)
      (some(_), :automatic) => :ignored
    }
  }

  // A signal that hands the monitor over changes no counter, and the next step is the sleeper's.
  claim if succeeds
      and result is some(event)
      and event.action is :signaled(condition, :handed_to(task)) {
    @monitor.owner == :handed(Turn { task, reason: :woken(condition) })
      and @monitor.layout.same_counters(old @monitor.counters.values, @monitor.counters.values)
  }

  claim if old @monitor.owner is :handed(turn) and turn.reason is :woken(condition) {
    succeeds
      and result is some(event)
      and event.task == turn.task
      and event.action is :woke(found, _)
      and found == condition
  }

  // That task runs on with just the values that the signal left, tallies and all.
  claim if old @monitor.owner is :handed(_) and @monitor.owner is :active(_) {
    @monitor.counters.values == old @monitor.counters.values
  }

  // A wakeup is called true exactly when it is, and under automatic rechecking it always is.
  claim if succeeds and result is some(event) and event.action is :woke(condition, awakening) {
    condition < @monitor.counters.tests.size
      and (awakening is :held)
        == is_true(@monitor.counters.tests[condition], @monitor.counters.values)
      and (awakening is :held or @monitor.discipline is not :automatic)
  }

  // Under automatic rechecking, a free monitor goes to a sleeper if any sleeper's condition is
  // true.
  claim every condition, queue in old @monitor.sleepers {
    if old @monitor.discipline is :automatic
        and old @monitor.owner is :free
        and queue.size > 0
        and is_true((old @monitor.counters.tests)[condition], old @monitor.counters.values) {
      succeeds and result is some(event) and event.action is :woke(_, :held)
    }
  }

  if @monitor.owner is :active(task) {
    line = @program.code[@contexts[task].at].line
    action = @execute(task)
    return @record(task, line, action)
  }

  turn = try @monitor.dispatch(chosen)
  proof @monitor.woken_once(turn.task)
  context = @contexts[turn.task]
  line = if turn.reason is :returning { context.last_line } else { @program.code[context.at].line }
  action = @begin(turn)
  @record(turn.task, line, action)
}

// The task's address, and the rounds that are left of each `repeat` that it's in.
pub fn Machine.progress(self, task: Task) -> (Address, [Int]) {
  (@contexts[task].at, @contexts[task].rounds_left)
}

fn Machine.record(edit self, task: Task, line: Int, action: Action) -> Event {
  @steps += 1
  @contexts[task].last_line = line
  Event { step: @steps, task, line, action }
}

// Takes the first step of a task that has just been given the monitor.
fn Machine.begin(edit self, turn: Turn) -> Action {
  program = @program
  edit context = @contexts[turn.task]
  match turn.reason {
    :returning => {
      // While it was away, others may have woken the rest of those that it was going to.
      context.end_spent_broadcast(program, @monitor)
      :returned
    }
    :entering => {
      context.advance(program)
      :entered
    }
    :woken(condition) => {
      holds = @monitor.check(condition)
      if not holds and context.operation(program) is :wait(_, :until) {
        @monitor.sleep(condition)
        return :woke(condition, :slept_again)
      }

      context.advance(program)
      :woke(condition, if holds { :held } else { :ran_on })
    }
  }
}

// Runs the active task's next instruction.
fn Machine.execute(edit self, task: Task) -> Action {
  proved require @monitor.owner == :active(task)
  spec was = (old @monitor).woken()
  claim if succeeds {
    result is not :woke(_, _)
      and @monitor.woken() == if result.promised_turn() is some(turn) { was + [turn] } else { was }
  }

  program = @program
  edit context = @contexts[task]
  match context.operation(program) {
    :assign(counter, sum) => {
      value = Int.of(sum.evaluate(@monitor.counters.values)) else fail Overflow {
        discipline: @monitor.discipline,
        step: @steps + 1,
        line: program.code[context.at].line,
        counter,
      }

      @monitor.set(counter, value)
      context.advance(program)
      :assigned(counter, value)
    }
    :branch(choice, otherwise) => {
      answer = program.choice_tests[choice].evaluate(@monitor.counters.values)
      context.go_to(program, if answer { context.at + 1 } else { otherwise })
      :branched(choice, answer)
    }
    :wait(condition, _) => {
      if not @monitor.check(condition) {
        @monitor.sleep(condition)
        return :slept(condition)
      }

      context.advance(program)
      :passed(condition)
    }
    :signal(condition) => {
      context.advance(program)
      :signaled(condition, @monitor.signal(condition))
    }
    :broadcast(condition) => {
      // It takes a step for each signal, and only wakes those who were asleep when it began.
      context.broadcast_end = context.broadcast_end else @monitor.next_ticket
      outcome = @monitor.signal(condition)
      context.end_spent_broadcast(program, @monitor)
      :signaled(condition, outcome)
    }
    :leave => {
      context.advance(program)
      @monitor.leave(comes_back: context.operation(program) is :enter)
      :left
    }
    :enter | :jump(_) | :begin_repeat(_) | :end_repeat(_) | :stop => {
      panic("an active task is at a step inside an `enter` block")
    }
  }
}

// Moves past a broadcast that's under way, if it has nobody left to wake.
fn Context.end_spent_broadcast(edit self, program: Program, monitor: Monitor) {
  end = @broadcast_end else return
  :broadcast(condition) = @operation(program) else panic("a task stays at its broadcast")
  has_sleeper = monitor.sleepers[condition].first() is some(first) and first.ticket < end
  if has_sleeper and monitor.discipline is not :automatic { return }

  @broadcast_end = none
  @advance(program)
}

fn Context.operation(self, program: Program) -> read Operation { program.code[@at].operation }

fn Context.advance(edit self, program: Program) { @go_to(program, @at + 1) }

// Moves to an address, and follows jumps and loops as far as the next step or the task's end.
fn Context.go_to(edit self, program: Program, address: Address) {
  @at = address
  loop {
    match program.code[@at].operation {
      :jump(target) => @at = target
      :begin_repeat(rounds) => {
        @rounds_left.push(rounds)
        @at += 1
      }
      :end_repeat(body) => {
        rounds = @rounds_left.pop() else panic("a loop's end comes after its beginning")
        if rounds > 1 { @rounds_left.push(rounds - 1) }
        @at = if rounds > 1 { body } else { @at + 1 }
      }
      else => return
    }
  }
}
