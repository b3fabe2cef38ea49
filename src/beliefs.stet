// A belief is what a task goes on assuming once it's past a `wait`. The other kind of assumption is
// a signal's promise, and lapses.stet watches both.
part proofs/beliefs

import ./counters { Condition }
import ./expression { Counter, Test, is_true, reads, unread_counter_is_ignored }
import ./machine { Action, Event }
import ./monitor { Discipline, Task }
import ./program { Program }
import ./run_spec { RunSpec }

// At step `start` a task got past a wait, and at step `end` it assigns a counter that the condition
// reads. It has believed the condition all along, though that's now false.
pub spec fn is_misled(run: RunSpec, condition: Condition, start: Int, end: Int) -> Bool {
  run.event(start) is some(wait)
    and run.event(end) is some(assignment)
    and start < end
    and gets_past(wait.action, condition)
    and assignment.task == wait.task
    and assignment.action is :assigned(counter, _)
    and depends_on(run.program, condition, counter)
    and keeps_believing(run, wait.task, condition, start, end - 1)
    and not run.is_met(condition, end - 1)
}

spec fn gets_past(action: Action, condition: Int) -> Bool {
  action is :passed(found) | :woke(found, :held) and found == condition
}

// None of the task's steps after `start`, up to and including `end`, ends its belief.
spec fn keeps_believing(run: RunSpec, task: Int, condition: Int, start: Int, end: Int) -> Bool {
  every step in start + 1..=end {
    not (run.event(step) is some(event)
      and event.task == task
      and lets_go(run.program, event.action, condition))
  }
}

// The step leaves the monitor, or tests or assigns a counter that the condition reads.
spec fn lets_go(program: Program, action: Action, condition: Int) -> Bool {
  action is :left or any counter: Counter {
    depends_on(program, condition, counter) and touches(program, action, counter)
  }
}

spec fn touches(program: Program, action: Action, counter: Counter) -> Bool {
  match action {
    :assigned(assigned, _) => assigned == counter
    :passed(condition) | :slept(condition) | :woke(condition, _) =>
      depends_on(program, condition, counter)
    :branched(choice, _) =>
      program.choice_tests.get(choice) is some(formula) and reads(formula, counter)
    :entered | :returned | :signaled(_, _) | :left => false
  }
}

spec fn depends_on(program: Program, condition: Int, counter: Counter) -> Bool {
  program.condition_tests.get(condition) is some(formula) and reads(formula, counter)
}

// A task's wait, and the first step since then after which its condition was false.
pub data BrokenBelief { condition: Condition, wait: Event, cause: Event }

pub type Beliefs {
  program: read Program,
  condition_reads: Frozen<List<List<Counter>>>,
  choice_reads: Frozen<List<List<Counter>>>,
  // For each counter, these are the conditions that read it.
  readers: Frozen<List<List<Condition>>>,
  values: List<Int>,  // These are the counters just before the next step.
  ledger: Ledger,
}
  claim lists_reads(@condition_reads, @program.condition_tests)
  claim lists_reads(@choice_reads, @program.choice_tests)
  claim every counter, conditions in @readers {
    every condition: Condition {
      conditions.has(condition) == depends_on(@program, condition, counter)
    }
  }

// A wait ends whatever its task believed about the counters that it reads. So a task has at most
// one belief about each counter, and a step only has to look up the counters that it names.
type Ledger {
  // By task and counter, the last condition that it got past, though it may no longer believe it.
  latest: List<Map<Counter, Condition>>,
  holders: List<Holders>,  // Each condition has its own.
}

// The tasks that believe a condition, each with its wait, and the cause too once that's broken.
type Holders { unbroken: Map<Task, Event> = Map(), broken: Map<Task, (Event, Event)> = Map() }

// It has been given the run's steps up to this one.
pub spec fn Beliefs.has_seen(self, run: RunSpec, step: Int) -> Bool {
  identical(@program, run.program)
    and @values == run.values(step)
    and @ledger.is_indexed(@program)
    and every task in 0..@ledger.latest.size {
      every counter: Counter {
        @ledger.about(task, counter) == open_belief(run, task, counter, step)
      }
    }
}

pub fn Beliefs.new(program: Program) -> Beliefs {
  condition_reads = counters_read(program.condition_tests)
  var readers = List.filled(program.layout.initial_values.size, List<Condition>())
  for condition, counters in condition_reads {
    invariant every counter, conditions in readers {
      every other: Condition {
        conditions.has(other) == (other < condition and depends_on(program, other, counter))
      }
    }

    for at, counter in counters {
      invariant every read_counter, conditions in readers {
        every other: Condition {
          conditions.has(other)
            == if other == condition {
              counters[..at].has(read_counter)
            } else {
              other < condition and depends_on(program, other, read_counter)
            }
        }
      }

      readers[counter].push(condition)
    }
  }

  Beliefs {
    program,
    condition_reads: Frozen.of(condition_reads),
    choice_reads: Frozen.of(counters_read(program.choice_tests)),
    readers: Frozen.of(readers),
    values: program.layout.initial_values,
    ledger: Ledger {
      latest: List.filled(program.task_names.size, Map()),
      holders: List.filled(program.condition_tests.size, Holders {}),
    },
  }
}

fn counters_read(tests: [Test]) -> List<List<Counter>> {
  tests.map(formula => formula.mask().list())
}

// Takes each step in turn, with the counters as it left them. If it's an assignment by a task
// that's misled, returns the broken belief.
pub fn Beliefs.observe(
  edit self,
  event: Event,
  values: [Int],
  run: ProofOnly<RunSpec>,
) -> BrokenBelief? {
  proved require run.has(event), @has_seen(run, event.step - 1), values == run.values(event.step)
  claim @has_seen(run, event.step), result == broken_belief_at(run, event.step)

  proof run.step_is_orderly(event.step)
  proof run.values_follow(event.step)
  broken_belief = if event.action is :assigned(counter, _) {
    proof open_belief_is_real(run, event.task, counter, event.step - 1)
    @broken_belief(event.task, counter)
  } else {
    none
  }

  @end_beliefs(event)
  if event.action.target(@program.layout) is some(counter) {
    @values[counter] = values[counter]
    @check_readers(counter, event)
  }

  if event.action is :passed(condition) | :woke(condition, :held) {
    @ledger.believe(event, condition, @condition_reads[condition])
  }

  broken_belief
}

// Lists the conditions that the task believes, in the order that they're declared.
pub fn Beliefs.held_by(self, task: Task) -> List<Condition> {
  var held = List<Condition>()
  for _, condition in @ledger.latest[task] {
    holders = @ledger.holders[condition]
    if holders.unbroken.has(task) or holders.broken.has(task) { held.push(condition) }
  }

  held.sort()
  held.dedup()
  held
}

// Returns the task's belief about this counter, if that's false now.
fn Beliefs.broken_belief(self, task: Task, counter: Counter) -> BrokenBelief? {
  condition = try @ledger.latest[task].get(counter)
  (wait, cause) = try @ledger.holders[condition].broken.get(task)
  if @is_met(condition) { none } else { BrokenBelief { condition, wait, cause } }
}

fn Beliefs.end_beliefs(edit self, event: Event) {
  proved require @ledger.is_indexed(@program)
  claim identical(@program, old @program), @values == old @values
  claim @ledger.is_indexed(@program), @ledger.latest.size == old @ledger.latest.size
  claim every task: Task {
    every counter: Counter {
      @ledger.about(task, counter)
        == unless_ended(@program, (old @ledger).about(task, counter), task, event)
    }
  }

  match event.action {
    :assigned(counter, _) => @ledger.release(event.task, [counter])
    :passed(condition) | :slept(condition) | :woke(condition, _) =>
      @ledger.release(event.task, @condition_reads[condition])
    :branched(choice, _) => @ledger.release(event.task, @choice_reads[choice])
    :left => @ledger.release_all(event.task)
    :entered | :returned | :signaled(_, _) => {}
  }
}

// These are the observer's tests and not the monitor's, so they don't count as rechecks.
fn Beliefs.check_readers(edit self, counter: Counter, event: Event) {
  claim identical(@program, old @program), @values == old @values
  claim identical(@ledger.latest, old @ledger.latest)
  claim every task: Task {
    every condition: Condition {
      @ledger.entry(task, condition) == broken_if(
        depends_on(@program, condition, counter) and not holds(@program, condition, @values),
        (old @ledger).entry(task, condition),
        event,
      )
    }
  }

  for at, condition in @readers[counter] {
    invariant every task: Task {
      every other: Condition {
        @ledger.entry(task, other) == broken_if(
          @readers[counter][..at].has(other) and not holds(@program, other, @values),
          (old @ledger).entry(task, other),
          event,
        )
      }
    }

    if not @ledger.holders[condition].unbroken.is_empty() and not @is_met(condition) {
      @ledger.holders[condition].break_all(event)
    }
  }
}

fn Beliefs.is_met(self, condition: Condition) -> Bool {
  @program.condition_tests[condition].evaluate(@values)
}

fn Ledger.believe(edit self, wait: Event, condition: Condition, counters: [Counter]) {
  claim @latest.size == old @latest.size
  claim every task: Task {
    every counter: Counter {
      @index(task, counter)
        == if task == wait.task and counters.has(counter) {
          some(condition)
        } else {
          (old self).index(task, counter)
        }
    }
  }

  claim every task: Task {
    every other: Condition {
      @entry(task, other)
        == if task == wait.task and other == condition {
          some(Belief { condition, wait })
        } else {
          (old self).entry(task, other)
        }
    }
  }

  for counter in counters {
    invariant @latest.size == old @latest.size

    @latest[wait.task][counter] = condition
  }

  @holders[condition].unbroken[wait.task] = wait
}

// Ends the task's beliefs about these counters.
fn Ledger.release(edit self, task: Task, counters: [Counter]) {
  claim identical(@latest, old @latest)
  claim every other: Task {
    every condition: Condition {
      is_ended = other == task and any counter in counters { @index(task, counter) == condition }
      @entry(other, condition) == if is_ended { none } else { (old self).entry(other, condition) }
    }
  }

  if @latest[task].is_empty() { return }
  for at, counter in counters {
    invariant identical(@latest, old @latest)
    invariant every other: Task {
      every condition: Condition {
        is_ended = other == task and any done in counters[..at] { @index(task, done) == condition }
        @entry(other, condition) == if is_ended { none } else { (old self).entry(other, condition) }
      }
    }

    if @latest[task].get(counter) is some(condition) { @holders[condition].remove(task) }
  }
}

fn Ledger.release_all(edit self, task: Task) {
  claim @latest.size == old @latest.size
  claim every other: Task {
    every counter: Counter {
      @index(other, counter) == if other == task { none } else { (old self).index(other, counter) }
    }
  }

  claim every other: Task {
    every condition: Condition {
      other == task or @entry(other, condition) == (old self).entry(other, condition)
    }
  }

  claim every counter: Counter {
    if (old self).index(task, counter) is some(condition) { @entry(task, condition) is none }
  }

  claim every condition: Condition {
    if (old self).entry(task, condition) is none { @entry(task, condition) is none }
  }

  latest = @latest[task]
  for _, condition in latest {
    invariant every counter: Counter {
      if not _rest.has(counter) and @index(task, counter) is some(done) {
        @entry(task, done) is none
      }
    }

    @holders[condition].remove(task)
  }

  @latest[task].clear()
}

fn Holders.remove(edit self, task: Task) {
  @unbroken.swap_remove(task)
  @broken.swap_remove(task)
}

fn Holders.break_all(edit self, cause: Event) {
  claim @unbroken.is_empty()
  claim every task: Task {
    @broken.get(task)
      == if (old @unbroken).get(task) is some(wait) {
        some((wait, cause))
      } else {
        (old @broken).get(task)
      }
  }

  for task, wait in @unbroken { @broken[task] = (wait, cause) }
  @unbroken.clear()
}
