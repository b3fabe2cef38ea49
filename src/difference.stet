// Runs the three disciplines in lockstep, as far as the first step on which they disagree.
import ./machine { Event }
import ./monitor { Discipline, Monitor, Task }
import ./program { Program }
import ./run_spec { RunSpec, nothing_follows_the_end }
import ./runner { Runner, step_limit }

const turns_shown = 3

// One discipline's step, which is none if its run had ended, and the monitor just after it.
pub data Side { event: Event?, monitor: Monitor, next_to_run: List<Task> }

pub data Difference { step: Int, sides: List<Side> }

// All three disciplines take the same step, or all three runs have ended.
spec fn agree_at(program: Program, order: [Task], step: Int) -> Bool {
  handoff = RunSpec { program, order, discipline: :handoff }.event(step)
  RunSpec { program, order, discipline: :signal_and_continue }.event(step) == handoff
    and RunSpec { program, order, discipline: :automatic }.event(step) == handoff
}

// Equal steps lead to equal queues, so only the steps have to be compared.
pub fn first_difference(
  program: Program,
  order: [Task] = [],
  max_steps: Size = step_limit,
) -> Difference? {
  // The disciplines differ at the step that's reported, which was taken, and at no earlier one.
  claim if succeeds and result is some(found) {
    found.step <= max_steps
      and not agree_at(program, order, found.step)
      and every earlier in 1..found.step { agree_at(program, order, earlier) }
  }

  // If none is reported, they don't differ within the limit.
  claim if succeeds and result is none {
    every number in 1..=max_steps { agree_at(program, order, number) }
  }

  // Each discipline's side has its own step, and its queues and counters just after that step.
  claim if succeeds and result is some(found) {
    found.sides.size == Discipline.all.size and every column, side in found.sides {
      RunSpec { program, order, discipline: Discipline.all[column] }.stage(found.step)
          is some(stage)
        and side.event == stage.event
        and identical(side.monitor, stage.machine.monitor)
    }
  }

  var runners = List<Runner>()
  for discipline in Discipline.all { runners.push(Runner(program, discipline, order, max_steps)) }

  var events = List<Event?>.filled(runners.size, none), step = 0
  loop {
    // Each runner has taken its own discipline's steps so far.
    invariant 0 <= step <= max_steps, runners.size == 3, events.size == 3
    invariant step == 0 or every event in events { event is not none }
    invariant every column in 0..3 {
      is_at(program, order, max_steps, column, step, events[column], runners[column])
    }

    // This is why the step that ends the loop is the first to differ.
    invariant every earlier in 1..=step { agree_at(program, order, earlier) }

    if step == max_steps { return none }
    step += 1
    for at, edit runner in runners {
      // Those to the left of this one have taken the new step.
      invariant every column in 0..3 {
        is_at(
          program,
          order,
          max_steps,
          column,
          if column < at { step } else { step - 1 },
          events[column],
          runners[column],
        )
      }

      spec run = RunSpec { program, order, discipline: Discipline.all[at] }
      prove run.is_at(step - 1, runner) and run.reaches(step - 1)
      events[at] = runner.step()
      prove run.is_at(step, runner) and run.event(step) == events[at] by {
        unfold run.stage(step) 1
      }
    }

    if events.any(event => event != events[0]) { break }
    if events[0] is none {
      prove every later: Int {
        if later > step { agree_at(program, order, later) }
      } by {
        nothing_follows_the_end(RunSpec { program, order, discipline: :handoff }, step, later)
        nothing_follows_the_end(
          RunSpec { program, order, discipline: :signal_and_continue },
          step,
          later,
        )
        nothing_follows_the_end(RunSpec { program, order, discipline: :automatic }, step, later)
      }

      return none
    }
  }

  var sides = List<Side>()
  for at, edit runner in runners {
    monitor = runner.machine.monitor
    sides.push(Side { event: events[at], monitor, next_to_run: next_to_run(edit runner) })
  }

  Difference { step, sides }
}

spec fn is_at(
  program: Program,
  order: [Task],
  max_steps: Size,
  column: Int,
  step: Int,
  event: Event?,
  runner: Runner,
) -> Bool {
  discipline = Discipline.all.get(column) else return false
  run = RunSpec { program, order, discipline }
  run.is_at(step, runner)
    and run.event(step) == event
    and runner.machine.steps <= step
    and runner.max_steps == max_steps
}

// Runs on, to see which tasks have the next few turns.
fn next_to_run(edit runner: Runner) -> List<Task> {
  var tasks = List<Task>()
  while tasks.size < turns_shown and runner.step() is some(event) {
    if tasks.last() != event.task { tasks.push(event.task) }
  }

  tasks
}
