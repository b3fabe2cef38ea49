// Runs the three disciplines in lockstep, as far as the first step on which they disagree.
import ./machine { Event, Machine }
import ./monitor { Discipline, Monitor, Task }
import ./program { Program }
import ./run { Run, Stage, nothing_follows_the_end }

const turns_shown = 3

// One discipline's step, which is none if its run had ended, and the monitor just after it.
pub data Side { event: Event?, monitor: Monitor, next_to_run: List<Task> }

pub data Difference { step: Int, sides: List<Side> }

// All three disciplines take the same step, or all three runs have ended.
spec fn agree_at(program: Program, step: Int) -> Bool {
  handoff = Run { program, discipline: :handoff }.event(step)
  Run { program, discipline: :signal_and_continue }.event(step) == handoff
    and Run { program, discipline: :automatic }.event(step) == handoff
}

// Equal steps lead to equal queues, so only the steps have to be compared.
pub fn first_difference(program: Program) -> Difference? {
  // The disciplines differ at the step that's reported, and at no earlier one.
  claim if succeeds and result is some(found) {
    not agree_at(program, found.step)
      and every earlier in 1..found.step { agree_at(program, earlier) }
  }

  // If none is reported, they never differ.
  claim if succeeds and result is none {
    every number: Int { agree_at(program, number) }
  }

  // Each discipline's side has its own step, and its queues and counters just after that step.
  claim if succeeds and result is some(found) {
    found.sides.size == Discipline.all.size and every column, side in found.sides {
      Run { program, discipline: Discipline.all[column] }.stage(found.step) is some(stage)
        and side.event == stage.event
        and identical(side.monitor, stage.machine.monitor)
    }
  }

  var machines = Discipline.all.map(discipline => Machine(program, discipline))
  var events = List<Event?>.filled(machines.size, none), step = 0
  loop {
    invariant step >= 0, machines.size == 3, events.size == 3
    invariant step == 0 or every event in events { event is not none }
    invariant every column in 0..3 {
      is_at(program, column, step, events[column], machines[column])
    }

    // This is why the step that ends the loop is the first to differ.
    invariant every earlier in 1..=step { agree_at(program, earlier) }

    step += 1
    for at, edit machine in machines {
      invariant every column in 0..3 {
        is_at(
          program,
          column,
          if column < at { step } else { step - 1 },
          events[column],
          machines[column],
        )
      }

      events[at] = machine.step()
    }

    if events.any(event => event != events[0]) { break }
    if events[0] is none {
      prove every later: Int {
        if later > step { agree_at(program, later) }
      } by {
        nothing_follows_the_end(Run { program, discipline: :handoff }, step, later)
        nothing_follows_the_end(Run { program, discipline: :signal_and_continue }, step, later)
        nothing_follows_the_end(Run { program, discipline: :automatic }, step, later)
      }

      return none
    }
  }

  var sides = List<Side>()
  for at, edit machine in machines {
    monitor = machine.monitor
    sides.push(Side { event: events[at], monitor, next_to_run: next_to_run(edit machine) })
  }

  Difference { step, sides }
}

spec fn is_at(program: Program, column: Int, step: Int, event: Event?, machine: Machine) -> Bool {
  Discipline.all.get(column) is some(discipline)
    and identical(Run { program, discipline }.stage(step), Stage { event, machine })
}

// Runs on, to see which tasks have the next few turns.
fn next_to_run(edit machine: Machine) -> List<Task> {
  var tasks = List<Task>()
  while tasks.size < turns_shown and machine.step() is some(event) {
    if tasks.last() != event.task { tasks.push(event.task) }
  }

  tasks
}
