// Runs a program to its end or its limit under one discipline, and keeps what the report needs.
import ./beliefs { is_misled }
import ./counters { Condition }
import ./expression
import ./invariants { Violation, is_first_violation, keep_first_violation }
import ./lapses { Lapse, Watch, is_broken_at, is_first }
import ./machine { Event }
import ./monitor { Discipline, Monitor, Task }
import ./program { Program }
import ./run_spec { RunSpec }
import ./runner { Runner, step_limit }

pub data Totals {
  steps: Int = 0,
  switches: Int = 0,  // A switch is a step by another task than the one that took the last.
  wakeups: Int = 0,
  slept_again: Int = 0,
  ran_on: Int = 0,
  rechecks_made: Int = 0,
  rechecks_saved: Int = 0,
}

// The tasks that were still asleep on a condition when nothing was left to run.
pub data Stranded { condition: Condition, tasks: List<Task>, is_true: Bool }

pub data Summary {
  discipline: Discipline,
  is_stopped: Bool,  // A task could still run when the limit was reached.
  totals: Totals,
  values: List<Int>,
  stranded: List<Stranded>,
  first_lapse: Lapse?,
  first_ran_on: Lapse?,
  first_violation: Violation?,
}

pub fn summarize(
  program: Program,
  discipline: Discipline,
  order: [Task] = [],
  max_steps: Size = step_limit,
) -> Summary {
  spec run = RunSpec { program, discipline, order }

  // The lapses that it reports really happened, and are the first among the steps that it took.
  claim if succeeds {
    is_first(run, :any_lapse, result.totals.steps, result.first_lapse)
      and is_first(run, :ran_on, result.totals.steps, result.first_ran_on)
  }

  // No woken task's condition is false before the step that it reports, or ever if it reports none.
  // In a run that's stopped, such a task may have yet to wake, and then its lapse doesn't count.
  claim every start: Int {
    every step: Int {
      if succeeds and not result.is_stopped and is_broken_at(run, start, step) {
        result.first_lapse is some(lapse) and lapse.cause.step <= step
      }
    }
  }

  // Whenever a task assigns on the strength of a condition that has become false since its wait,
  // a lapse that a task runs on is reported, from before that assignment.
  claim every condition: Condition {
    every start: Int {
      every end: Int {
        if succeeds
            and is_misled(run, condition, start, end)
            and (end <= max_steps or not result.is_stopped) {
          result.first_ran_on is some(lapse) and lapse.cause.step < end
        }
      }
    }
  }

  // The broken invariant that it reports really was, and is the first.
  claim if succeeds {
    is_first_violation(run, result.totals.steps, result.first_violation)
  }

  // It never passes its limit, and is only stopped there.
  claim if succeeds {
    if result.is_stopped {
      result.totals.steps == max_steps
    } else {
      result.totals.steps <= max_steps
    }
  }

  // It's called stopped exactly if a task could still run. It reports the counters that are left,
  // and the sleepers too unless it's stopped.
  claim if succeeds {
    run.reaches(result.totals.steps)
      and run.stage(result.totals.steps)?.machine.monitor is some(end)
      and result.is_stopped != end.is_idle()
      and result.values == end.counters.values
      and if result.is_stopped {
        result.stranded.is_empty()
      } else {
        lists_sleepers(result.stranded, end)
      }
  }

  // At a run's end, a task is called asleep forever, and just once, exactly if it hasn't finished.
  claim if succeeds
      and not result.is_stopped
      and run.stage(result.totals.steps)?.machine.monitor is some(end) {
    every task in 0..program.starts.size {
      times_listed(result.stranded, task) + end.finished.count(done => done == task) == 1
    }
  }

  // Automatic rechecking never loses a wakeup.
  claim if succeeds and discipline is :automatic {
    every group in result.stranded { not group.is_true }
  }

  var runner = Runner(program, discipline, order, max_steps), watch = Watch(program)
  var totals = Totals {}, last_task: Task? = none, first_violation: Violation? = none
  while runner.step() is some(event) {
    invariant run.reaches(runner.machine.steps), run.is_at(runner.machine.steps, runner)
    invariant runner.machine.monitor.counters.tests == program.condition_tests,
      runner.machine.steps >= 0
    invariant runner.machine.monitor.discipline == discipline,
      runner.machine.monitor.task_count == program.starts.size
    invariant watch.has_seen(run, runner.machine.steps)
    invariant is_first_violation(run, runner.machine.steps, first_violation)

    if last_task is some(last) and last != event.task { totals.switches += 1 }
    last_task = event.task
    totals.count_wakeup(event)
    watch.observe(event, runner.machine.monitor.counters, proof_only(run))
    keep_first_violation(
      edit first_violation,
      program,
      event,
      runner.machine.monitor.counters.values,
      proof_only(run),
    )
  }

  proof watch.has_the_first(run, :any_lapse, runner.machine.steps)
  proof watch.has_the_first(run, :ran_on, runner.machine.steps)
  proof watch.has_missed_nothing(run, runner.machine.steps)
  proof lapses.nobody_is_misled_unseen(run, runner.machine.steps, watch.first_ran_on)

  counters = runner.machine.monitor.counters
  totals.steps = runner.machine.steps
  totals.rechecks_made = counters.rechecks_made
  totals.rechecks_saved = counters.rechecks_saved
  is_stopped = runner.is_stopped()
  Summary {
    discipline,
    is_stopped,
    totals,
    values: counters.values,
    stranded: if is_stopped { [] } else { stranded(runner.machine.monitor) },
    first_lapse: watch.first,
    first_ran_on: watch.first_ran_on,
    first_violation,
  }
}

fn Totals.count_wakeup(edit self, event: Event) {
  :woke(_, awakening) = event.action else return
  @wakeups += 1
  match awakening {
    :held => {}
    :slept_again => @slept_again += 1
    :ran_on => @ran_on += 1
  }
}

// Each group is all of one condition's sleepers, in order, with whether that condition is true.
spec fn lists_sleepers(groups: [Stranded], monitor: Monitor) -> Bool {
  every group in groups {
    monitor.sleepers.get(group.condition) is some(queue)
      and queue.size > 0
      and group.tasks == queue.items().map(sleeper => sleeper.task)
      and group.is_true
        == expression.is_true(monitor.counters.tests[group.condition], monitor.counters.values)
  }
}

spec fn times_listed(groups: [Stranded], task: Int) -> Int {
  groups.sum(group => group.tasks.count(listed => listed == task))
}

fn stranded(monitor: Monitor) -> List<Stranded> {
  claim lists_sleepers(result, monitor)
  claim every task: Task {
    times_listed(result, task)
      == monitor.sleepers.sum(queue => queue.items().count(sleeper => sleeper.task == task))
  }

  var groups = List<Stranded>()
  for condition, queue in monitor.sleepers {
    invariant every task: Task {
      times_listed(groups, task) == monitor.sleepers[..condition].sum(
        earlier => earlier.items().count(sleeper => sleeper.task == task)
      )
    }

    if queue.is_empty() { continue }
    is_true = monitor.counters.tests[condition].evaluate(monitor.counters.values)
    groups.push(Stranded { condition, tasks: queue.map(sleeper => sleeper.task), is_true })
  }

  groups
}
