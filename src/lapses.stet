// Watches a run for lapses, which are broken assumptions of either kind. A signal promises a
// sleeper that its condition is true, and that promise is broken by the first step from then until
// the sleeper runs after which it isn't. A task that gets past a `wait` has a belief, and that's
// broken if the task is misled by it (beliefs.stet).
part proofs/lapses

import ./beliefs {
  Beliefs, BrokenBelief, broken_belief_at, broken_belief_is_found, broken_belief_is_real, is_misled,
}
import ./counters { Condition, Counters }
import ./expression { is_true }
import ./layout { Layout }
import ./machine { Awakening, Event }
import ./monitor { Task, Turn }
import ./program { Program }
import ./run_spec { RunSpec, nothing_follows_the_end }

// A promise ends when its task wakes. A belief only makes a lapse if it ends in an assignment.
pub type Ending = woke(Awakening) | assigned

// The steps at which an assumption began, broke and ended. The cause is the start itself if the
// condition was false even then.
pub data Lapse { condition: Condition, start: Event, cause: Event, end: Event, ending: Ending }

// The signal at step `start` woke a task that still hasn't run after `step`, when its condition is
// false.
pub spec fn is_broken_at(run: RunSpec, start: Int, step: Int) -> Bool {
  run.event(start) is some(signal)
    and signal.action is :signaled(condition, :handed_to(task) | :readied(task))
    and start <= step
    and run.reaches(step)
    and run.rests(task, start, step)
    and not run.is_met(condition, step)
}

// The run has these three steps, and the cause is the first from the start on after which the
// condition is false. A signal's lapse ends at the woken task's next step.
pub spec fn is_lapse(run: RunSpec, lapse: Lapse) -> Bool {
  Lapse { condition, start, cause, end, ending } = lapse
  run.has(start)
    and run.has(cause)
    and run.has(end)
    and run.first_fails(condition, start.step, cause.step)
    and cause.step < end.step
    and match ending {
      :woke(awakening) => start.action.promised_turn()
          == Turn { task: end.task, reason: :woken(condition) }
        and end.action == :woke(condition, awakening)
        and run.rests(end.task, start.step, end.step - 1)
      :assigned => is_misled(run, condition, start.step, end.step)
    }
}

pub spec type Kind = any_lapse | ran_on

// Of the run's lapses of this kind that have ended by step `last`, this is the first. It's none
// only if there are none.
pub spec fn is_first(run: RunSpec, kind: Kind, last: Int, found: Lapse?) -> Bool {
  if found is some(lapse) and not counts(run, kind, last, lapse) { return false }
  every other: Lapse {
    if counts(run, kind, last, other) { found is some(first) and first.is_no_later_than(other) }
  }
}

spec fn counts(run: RunSpec, kind: Kind, last: Int, lapse: Lapse) -> Bool {
  is_lapse(run, lapse) and lapse.is_of(kind) and lapse.end.step <= last
}

spec fn Lapse.is_of(self, kind: Kind) -> Bool {
  kind is :any_lapse or @ending is :woke(:ran_on) | :assigned
}

spec fn Lapse.is_no_later_than(self, other: Lapse) -> Bool {
  @cause.step < other.cause.step
    or (@cause.step == other.cause.step and @end.step <= other.end.step)
}

data Promise { signal: Event, broken_by: Event? = none }

pub type Watch {
  layout: read Layout,
  promises: List<Promise?>,     // A task has one from when it's signaled until it runs.
  unbroken: List<Deque<Task>>,  // For each condition, these are in the order that they'll run.
  beliefs: Beliefs,             // These take over once a task is past its wait.
  pub readonly first: Lapse? = none,
  pub readonly first_ran_on: Lapse? = none,  // The first whose task went on without its condition.
}
  // A condition's queue has just the tasks whose promise of it is unbroken, oldest promise first.
  claim every condition, queue in @unbroken {
    every task: Task {
      queue.items().has(task) == is_unbroken(@promises, task, condition)
    }
  }
  claim every queue in @unbroken {
    every later in 0..queue.size {
      every earlier in 0..later {
        signal_step(@promises, queue.items()[earlier])
          < signal_step(@promises, queue.items()[later])
      }
    }
  }

// It has been given the run's steps up to this one.
pub spec fn Watch.has_seen(self, run: RunSpec, step: Int) -> Bool {
  identical(@layout, run.program.layout)
    and @unbroken.size == run.program.condition_tests.size
    and @beliefs.has_seen(run, step)
    and @first == kept_lapse(run, :any_lapse, step)
    and @first_ran_on == kept_lapse(run, :ran_on, step)
    and every task, promise in @promises { promise == open_promise(run, task, step) }
}

pub fn Watch.new(program: Program) -> Watch {
  Watch {
    layout: program.layout,
    promises: List.filled(program.task_names.size, none),
    unbroken: List.filled(program.condition_tests.size, Deque()),
    beliefs: Beliefs(program),
  }
}

// Takes each step in turn, with the counters as it left them.
pub fn Watch.observe(edit self, event: Event, counters: Counters, run: ProofOnly<RunSpec>) {
  proved require run.has(event), @has_seen(run, event.step - 1)
  proved require counters.values == run.values(event.step)
  proved require every condition: Int {
    is_met(counters, condition) == run.is_met(condition, event.step)
  }

  claim @has_seen(run, event.step)

  proof run.step_is_orderly(event.step)
  proof @is_ready_for(run, event)
  match event.action {
    :signaled(condition, :handed_to(task) | :readied(task)) => {
      @promises[task] = Promise { signal: event }
      @unbroken[condition].push_back(task)
      @check(condition, event, counters)
    }
    :woke(condition, awakening) => @settle(condition, event, awakening)
    else => {}
  }

  if event.action.target(@layout) is not none {
    spec unchecked = @promises
    for condition in 0..@unbroken.size {
      invariant every task, was in unchecked {
        @promises[task] == checked(was, 0, condition, event, counters)
      }

      @check(condition, event, counters)
    }
  }

  if @beliefs.observe(event, counters.values, run)
      is some(BrokenBelief { condition, wait, cause }) {
    lapse = Lapse { condition, start: wait, cause, end: event, ending: :assigned }
    keep_earlier(edit @first, lapse)
    keep_earlier(edit @first_ran_on, lapse)
  }
}

// This is the observer's test and not the monitor's, so it doesn't count as a recheck.
fn Watch.check(edit self, condition: Condition, event: Event, counters: Counters) {
  claim @promises.size == old @promises.size, @unbroken.size == old @unbroken.size
  claim every task, was in old @promises {
    @promises[task] == checked(was, condition, condition + 1, event, counters)
  }

  if @unbroken[condition].is_empty() or counters.tests[condition].evaluate(counters.values) {
    return
  }

  spec queue = @unbroken[condition].items()
  spec var done = 0
  while @unbroken[condition].pop_front() is some(task) {
    invariant @promises.size == old @promises.size, @unbroken.size == old @unbroken.size
    invariant every other in 0..@unbroken.size {
      other == condition or @unbroken[other].items() == (old @unbroken)[other].items()
    }

    invariant 0 <= done <= queue.size and @unbroken[condition].items() == queue[done..]
    invariant every other, was in old @promises {
      @promises[other] == if queue[..done].has(other) { broken(was, event) } else { was }
    }

    spec done += 1
    edit promise = @promises[task] else panic("a signaled task has a promise until it runs")
    promise.broken_by = event
  }
}

fn Watch.settle(edit self, condition: Condition, wakeup: Event, awakening: Awakening) {
  proved require @is_next(wakeup.task, condition)

  // Automatic rechecking wakes a task with no signal.
  promise = @promises[wakeup.task].take() else return
  cause = promise.broken_by else {
    @unbroken[condition].pop_front()
    return
  }

  lapse = Lapse { condition, start: promise.signal, cause, end: wakeup, ending: :woke(awakening) }
  keep_earlier(edit @first, lapse)
  if awakening is :ran_on { keep_earlier(edit @first_ran_on, lapse) }
}

// Lapses needn't end in the order that they broke. In a tie, the first to end is kept.
fn keep_earlier(edit kept: Lapse?, lapse: Lapse) {
  if kept is some(earlier) and earlier.cause.step <= lapse.cause.step { return }
  kept = lapse
}
