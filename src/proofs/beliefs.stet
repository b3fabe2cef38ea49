// Why Beliefs finds each task that's misled. `open_belief` says what it holds after each
// step, and the lemmas lead from that to `is_misled`.
part of beliefs

data Belief { condition: Condition, wait: Event, cause: Event? = none }

spec fn lists_reads(lists: [List<Counter>], tests: [Test]) -> Bool {
  lists.size == tests.size and every at, formula in tests {
    every counter: Counter { lists[at].has(counter) == reads(formula, counter) }
  }
}

spec fn holds(program: Program, condition: Int, values: [Int]) -> Bool {
  program.condition_tests.get(condition) is some(formula) and is_true(formula, values)
}

spec fn Ledger.index(self, task: Int, counter: Counter) -> Condition? {
  (try @latest.get(task)).get(counter)
}

spec fn Ledger.entry(self, task: Task, condition: Condition) -> Belief? {
  holders = try @holders.get(condition)
  if holders.unbroken.get(task) is some(wait) { return Belief { condition, wait } }
  (wait, cause) = try holders.broken.get(task)
  Belief { condition, wait, cause }
}

spec fn Ledger.about(self, task: Task, counter: Counter) -> Belief? {
  @entry(task, try @index(task, counter))
}

// A belief can be found by each counter that its condition reads, and by no other.
spec fn Ledger.is_indexed(self, program: Program) -> Bool {
  every task: Task {
    every counter: Counter {
      every condition: Condition {
        if @index(task, counter) == condition {
          depends_on(program, condition, counter)
        } else {
          not depends_on(program, condition, counter) or @entry(task, condition) is none
        }
      }
    }
  }
}

spec fn unless_ended(program: Program, was: Belief?, task: Int, event: Event) -> Belief? {
  belief = try was
  if event.task == task and lets_go(program, event.action, belief.condition) { none } else { was }
}

spec fn broken_if(is_false: Bool, was: Belief?, cause: Event) -> Belief? {
  belief = try was
  if is_false and belief.cause is none { Belief { ..belief, cause } } else { was }
}

// What the task believes about this counter just after the step.
spec fn open_belief(run: RunSpec, task: Int, counter: Counter, step: Int) -> Belief? {
  if step <= 0 { return none }
  event = try run.event(step)
  if event.task == task
      and event.action is :passed(condition) | :woke(condition, :held)
      and depends_on(run.program, condition, counter) {
    return Belief { condition, wait: event }
  }

  kept = try unless_ended(run.program, open_belief(run, task, counter, step - 1), task, event)
  is_false = event.action.target(run.program.layout) is some(target)
    and depends_on(run.program, kept.condition, target)
    and not run.is_met(kept.condition, step)
  broken_if(is_false, kept, event)
}

spec fn false_belief(run: RunSpec, task: Int, counter: Counter, step: Int) -> BrokenBelief? {
  Belief { condition, wait, cause } = try open_belief(run, task, counter, step)
  if run.is_met(condition, step) {
    none
  } else {
    BrokenBelief { condition, wait, cause: try cause }
  }
}

// The broken belief that ends in an assignment at this step.
pub spec fn broken_belief_at(run: RunSpec, step: Int) -> BrokenBelief? {
  event = try run.event(step)
  :assigned(counter, _) = event.action else return none
  false_belief(run, event.task, counter, step - 1)
}

proof fn only_its_counters_change_it(run: RunSpec, condition: Condition, step: Int) {
  require run.event(step) is not none
  claim if run.is_met(condition, step) != run.is_met(condition, step - 1) {
    run.event(step) is some(event)
      and event.action.target(run.program.layout) is some(counter)
      and depends_on(run.program, condition, counter)
  }

  run.values_follow(step)
  if run.event(step) is some(event)
      and event.action.target(run.program.layout) is some(counter)
      and run.program.condition_tests.get(condition) is some(formula)
      and not reads(formula, counter) {
    unread_counter_is_ignored(formula, run.values(step - 1), counter, run.values(step)[counter])
  }
}

proof fn open_belief_is_real(run: RunSpec, task: Task, counter: Counter, step: Int) {
  require run.reaches(step)
  decreases step
  claim if open_belief(run, task, counter, step) is some(Belief { condition, wait, cause }) {
    1 <= wait.step <= step
      and run.has(wait)
      and wait.task == task
      and gets_past(wait.action, condition)
      and depends_on(run.program, condition, counter)
      and keeps_believing(run, task, condition, wait.step, step)
      and if cause is some(breaker) {
        run.has(breaker)
          and breaker.step <= step
          and run.first_fails(condition, wait.step, breaker.step)
      } else {
        every between in wait.step..=step { run.is_met(condition, between) }
      }
  }

  if step > 0 {
    run.step_is_orderly(step)
    run.wait_ends_when_met(step)
    open_belief_is_real(run, task, counter, step - 1)
    if open_belief(run, task, counter, step - 1) is some(earlier) {
      only_its_counters_change_it(run, earlier.condition, step)
    }
  }
}

proof fn belief_stays_open(
  run: RunSpec,
  wait: Event,
  condition: Condition,
  counter: Counter,
  step: Int,
) {
  require run.has(wait), wait.step <= step, run.reaches(step), gets_past(wait.action, condition)
  require depends_on(run.program, condition, counter)
  require keeps_believing(run, wait.task, condition, wait.step, step)
  decreases step
  claim open_belief(run, wait.task, counter, step) is some(open)
    and open.wait == wait
    and open.condition == condition

  if step > wait.step { belief_stays_open(run, wait, condition, counter, step - 1) }
}

pub proof fn broken_belief_is_real(run: RunSpec, step: Int) {
  claim if broken_belief_at(run, step) is some(BrokenBelief { condition, wait, cause }) {
    run.has(wait)
      and run.has(cause)
      and cause.step < step
      and run.first_fails(condition, wait.step, cause.step)
      and is_misled(run, condition, wait.step, step)
  }

  if run.event(step) is some(event) and event.action is :assigned(counter, _) {
    open_belief_is_real(run, event.task, counter, step - 1)
  }
}

pub proof fn broken_belief_is_found(run: RunSpec, condition: Condition, start: Int, end: Int) {
  require is_misled(run, condition, start, end)
  claim broken_belief_at(run, end) is some(broken_belief)
    and broken_belief.condition == condition
    and broken_belief.wait == run.event(start)

  run.step_is_orderly(start)
  if run.event(start) is some(wait) and run.event(end)?.action is some(:assigned(counter, _)) {
    belief_stays_open(run, wait, condition, counter, end - 1)
    open_belief_is_real(run, wait.task, counter, end - 1)
  }
}

proof fn same_past_same_belief(
  run: RunSpec,
  other: RunSpec,
  task: Int,
  counter: Counter,
  step: Int,
) {
  require run.agrees_with(other, step)
  decreases step
  claim open_belief(run, task, counter, step) == open_belief(other, task, counter, step)

  if step > 0 { same_past_same_belief(run, other, task, counter, step - 1) }
}

pub proof fn Beliefs.has_seen_both(self, run: RunSpec, other: RunSpec, step: Int) {
  require step >= 0, @has_seen(run, step), run.agrees_with(other, step)
  claim @has_seen(other, step)

  prove every task in 0..@ledger.latest.size {
    every counter: Counter {
      @ledger.about(task, counter) == open_belief(other, task, counter, step)
    }
  } by {
    same_past_same_belief(run, other, task, counter, step)
  }
}
