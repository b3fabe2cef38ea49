// Runs the three disciplines in lockstep, as far as the first step on which they disagree.
import ./machine { Event, Machine }
import ./monitor { Discipline, Monitor, Task }
import ./program { Program }

const turns_shown = 3

// One discipline's step, which is none if its run had ended, and the monitor just after it.
pub data Side { event: Event?, monitor: Monitor, next_to_run: List<Task> }

pub data Difference { step: Int, sides: List<Side> }

// Equal steps lead to equal queues, so only the steps have to be compared.
pub fn first_difference(program: Program) -> Difference? {
  var machines = Discipline.all.map(discipline => Machine(program, discipline))
  var events = List<Event?>.filled(machines.size, none), step = 0
  loop {
    step += 1
    for at, edit machine in machines { events[at] = machine.step() }
    if events.any(event => event != events[0]) { break }
    if events[0] is none { return none }
  }

  var sides = List<Side>()
  for at, edit machine in machines {
    monitor = machine.monitor
    sides.push(Side { event: events[at], monitor, next_to_run: next_to_run(edit machine) })
  }

  Difference { step, sides }
}

// Runs on, to see which tasks have the next few turns.
fn next_to_run(edit machine: Machine) -> List<Task> {
  var tasks = List<Task>()
  while tasks.size < turns_shown and machine.step() is some(event) {
    if tasks.last() != event.task { tasks.push(event.task) }
  }

  tasks
}
