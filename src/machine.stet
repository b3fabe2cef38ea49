// Runs a program's tasks through a monitor, one step at a time.
part step_rules

import ./counters { Condition }
import ./expression { Counter, is_true, total }
import ./layout { Layout }
import ./monitor { Discipline, Monitor, Signaled, Sleeper, Task, Turn, is_among }
import ./program { Address, Choice, Operation, Program }

// What a woken task found. If its condition was false, it either `ran_on` or `slept_again`.
pub type Awakening = held | ran_on | slept_again

pub type Action =
  | entered
  | returned
  | woke(Condition, Awakening)
  | assigned(Counter, value: Int)
  | branched(Choice, answer: Bool)
  | passed(Condition)
  | slept(Condition)
  | signaled(Condition, Signaled)
  | left

// Steps are counted from 1.
pub data Event { step: Int, task: Task, line: Int, action: Action }

// The only counter or tally that this step may have changed.
pub fn Action.target(self, layout: Layout) -> Counter? {
  match self {
    :assigned(counter, _) => counter
    :slept(condition) | :woke(condition, _) | :signaled(condition, _) => layout.tally_of(condition)
    :entered | :returned | :branched(_, _) | :passed(_) | :left => none
  }
}

// The turn that this step promises to a sleeper, if it's a signal that wakes one.
pub spec fn Action.promised_turn(self) -> Turn? {
  :signaled(condition, :handed_to(task) | :readied(task)) = self else return none
  Turn { task, reason: :woken(condition) }
}

// An assignment's result didn't fit in a counter.
pub data Overflow { discipline: Discipline, step: Int, line: Int, counter: Counter }

// A task's saved registers.
data Context {
  at: Address,  // A sleeping task stays at its `wait`, and one that's outside at its `enter`.
  last_line: Int = 0,
  rounds_left: List<Int> = [],  // There's one for each `repeat` that the task is in.
  broadcast_end: Int? = none,   // A broadcast that's under way wakes the tickets below this.
}

pub type Machine {
  program: read Program,
  pub readonly monitor: Monitor,
  contexts: List<Context>,
  pub readonly steps: Int = 0,
}

pub fn Machine.new(program: Program, discipline: Discipline) -> Machine {
  claim result.monitor.discipline == discipline,
    result.monitor.counters.tests == program.condition_tests
  claim result.monitor.counters.values == program.layout.initial_values
  claim identical(result.monitor.layout, program.layout)
  claim result.steps == 0, result.monitor.woken().size == 0, result.monitor.goes_to_entry()

  var contexts = program.starts.map(start => Context { at: start })
  for edit context in contexts { context.go_to(program, context.at) }
  monitor = Monitor(discipline, contexts.size, program.layout, program.condition_tests)
  Machine { program, monitor, contexts }
}

// Takes the next step, or returns none if no task can run. If the step begins a turn, the chosen
// task has that if it may. step_rules.stet defines the rules that it obeys.
pub fn Machine.step(edit self, chosen: Task? = none) -> Event? {
  spec was = old @monitor
  claim @monitor.discipline == was.discipline, @monitor.task_count == was.task_count
  claim @monitor.counters.tests == was.counters.tests, identical(@monitor.layout, was.layout)
  claim if succeeds and result is some(event) { event.step == @steps and @steps == old @steps + 1 }

  // Who may take the step, and which values it may change.
  claim if succeeds and result is some(event) { was.respects(chosen, event.task) }
  claim if succeeds and result is some(event) { obeys_lock_rules(was, event, @monitor) }
  claim if succeeds and result is some(event) { obeys_counter_rules(was, event, @monitor) }

  // How tasks sleep.
  claim if succeeds and result is some(event) { obeys_wait_rule(event, @monitor) }
  claim if succeeds and result is some(event) { obeys_sleep_rule(was, event) }
  claim if succeeds and result is some(event) { obeys_queue_rule(was, event, @monitor) }

  // How they're woken.
  claim if succeeds and result is some(event) { obeys_signal_rule(was, event) }
  claim if succeeds and result is some(event) { obeys_wakeup_rule(event, @monitor) }
  claim if succeeds and result is some(event) { obeys_handoff_rules(was, event, @monitor) }
  claim if succeeds and result is some(event) { obeys_recheck_rules(was, event) }
  claim if succeeds and result is some(event) {
    wakes_in_order(was.woken(), event, @monitor.woken())
  }

  // A run ends exactly when no task can run, so the entry and urgent queues are then empty.
  claim (succeeds and result is none) == was.is_idle()
  claim if succeeds and result is none {
    @monitor.is_idle()
      and @steps == old @steps
      and @monitor.layout.same_counters(was.counters.values, @monitor.counters.values)
      and identical(@monitor.sleepers, was.sleepers)
      and @monitor.finished == was.finished
  }

  // A step fails only on an assignment whose exact result doesn't fit in a counter.
  claim if fails {
    was.owner is :active(task)
      and (old @contexts).get(task) is some(context)
      and @program.code.get(context.at)?.operation is some(:assign(_, sum))
      and not (Int.min_value() <= total(sum, was.counters.values) <= Int.max_value())
  }

  if @monitor.owner is :active(task) {
    prove every queue in @monitor.sleepers { not is_among(task, queue) }
    line = @program.code[@contexts[task].at].line
    action = @execute(task)
    return @record(task, line, action)
  }

  turn = try @monitor.dispatch(chosen)
  proof @monitor.woken_once(turn.task)
  context = @contexts[turn.task]
  line = if turn.reason is :returning { context.last_line } else { @program.code[context.at].line }
  action = @begin(turn)
  @record(turn.task, line, action)
}

// The task's address, and the rounds that are left of each `repeat` that it's in.
pub fn Machine.progress(self, task: Task) -> (Address, [Int]) {
  (@contexts[task].at, @contexts[task].rounds_left)
}

fn Machine.record(edit self, task: Task, line: Int, action: Action) -> Event {
  @steps += 1
  @contexts[task].last_line = line
  Event { step: @steps, task, line, action }
}

// Takes the first step of a task that has just been given the monitor.
fn Machine.begin(edit self, turn: Turn) -> Action {
  program = @program
  edit context = @contexts[turn.task]
  match turn.reason {
    :returning => {
      // While it was away, others may have woken the rest of those that it was going to.
      context.end_spent_broadcast(program, @monitor)
      :returned
    }
    :entering => {
      context.advance(program)
      :entered
    }
    :woken(condition) => {
      holds = @monitor.check(condition)
      if not holds and context.operation(program) is :wait(_, :until) {
        @monitor.sleep(condition)
        return :woke(condition, :slept_again)
      }

      context.advance(program)
      :woke(condition, if holds { :held } else { :ran_on })
    }
  }
}

// Runs the active task's next instruction.
fn Machine.execute(edit self, task: Task) -> Action {
  proved require @monitor.owner == :active(task)
  spec was = (old @monitor).woken()
  claim if succeeds {
    result is not :woke(_, _)
      and @monitor.woken() == if result.promised_turn() is some(turn) { was + [turn] } else { was }
  }

  program = @program
  edit context = @contexts[task]
  match context.operation(program) {
    :assign(counter, sum) => {
      value = Int.of(sum.evaluate(@monitor.counters.values)) else fail Overflow {
        discipline: @monitor.discipline,
        step: @steps + 1,
        line: program.code[context.at].line,
        counter,
      }

      @monitor.set(counter, value)
      context.advance(program)
      :assigned(counter, value)
    }
    :branch(choice, otherwise) => {
      answer = program.choice_tests[choice].evaluate(@monitor.counters.values)
      context.go_to(program, if answer { context.at + 1 } else { otherwise })
      :branched(choice, answer)
    }
    :wait(condition, _) => {
      if not @monitor.check(condition) {
        @monitor.sleep(condition)
        return :slept(condition)
      }

      context.advance(program)
      :passed(condition)
    }
    :signal(condition) => {
      context.advance(program)
      :signaled(condition, @monitor.signal(condition))
    }
    :broadcast(condition) => {
      // It takes a step for each signal, and only wakes those who were asleep when it began.
      context.broadcast_end = context.broadcast_end else @monitor.next_ticket
      outcome = @monitor.signal(condition)
      context.end_spent_broadcast(program, @monitor)
      :signaled(condition, outcome)
    }
    :leave => {
      context.advance(program)
      @monitor.leave(comes_back: context.operation(program) is :enter)
      :left
    }
    :enter | :jump(_) | :begin_repeat(_) | :end_repeat(_) | :stop => {
      panic("an active task is at a step inside an `enter` block")
    }
  }
}

// Moves past a broadcast that's under way, if it has nobody left to wake.
fn Context.end_spent_broadcast(edit self, program: Program, monitor: Monitor) {
  end = @broadcast_end else return
  :broadcast(condition) = @operation(program) else panic("a task stays at its broadcast")
  has_sleeper = monitor.sleepers[condition].first() is some(first) and first.ticket < end
  if has_sleeper and monitor.discipline is not :automatic { return }

  @broadcast_end = none
  @advance(program)
}

fn Context.operation(self, program: Program) -> read Operation { program.code[@at].operation }

fn Context.advance(edit self, program: Program) { @go_to(program, @at + 1) }

// Moves to an address, and follows jumps and loops as far as the next step or the task's end.
fn Context.go_to(edit self, program: Program, address: Address) {
  @at = address
  loop {
    match program.code[@at].operation {
      :jump(target) => @at = target
      :begin_repeat(rounds) => {
        @rounds_left.push(rounds)
        @at += 1
      }
      :end_repeat(body) => {
        rounds = @rounds_left.pop() else panic("a loop's end comes after its beginning")
        if rounds > 1 { @rounds_left.push(rounds - 1) }
        @at = if rounds > 1 { body } else { @at + 1 }
      }
      else => return
    }
  }
}
