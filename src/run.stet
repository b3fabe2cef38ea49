// A program's whole run under one discipline, for claims to speak of. Nothing stores a run: step n
// is whatever the real machine does on the nth call of `step`.
import ./machine { Event, Machine }
import ./monitor { Discipline }
import ./program { Program }

pub spec data Run { program: Program, discipline: Discipline }

// A step, and the machine just after it. There's no event at the start, or once the run has ended.
pub data Stage { event: Event?, machine: Machine }

// There's no stage from an overflow on.
pub spec fn Run.stage(self, step: Int) -> Stage? {
  if step <= 0 { return first_stage(@program, @discipline) }
  if @stage(step - 1) is some(earlier) { next_stage(earlier.machine) } else { none }
}

pub spec fn Run.event(self, step: Int) -> Event? { @stage(step)?.event }

pub spec fn Run.has_ended_by(self, step: Int) -> Bool {
  @stage(step) is some(stage) and stage.machine.monitor.is_idle()
}

fn first_stage(program: Program, discipline: Discipline) -> Stage? {
  Stage { event: none, machine: Machine(program, discipline) }
}

fn next_stage(earlier: Machine) -> Stage? {
  var machine = copy earlier
  event = machine.step() catch _ { return none }
  Stage { event, machine }
}

pub proof fn nothing_follows_the_end(run: Run, end: Int, later: Int) {
  require 0 <= end < later, run.has_ended_by(end)
  decreases later
  claim run.event(later) is none
  claim run.stage(later) is none or run.has_ended_by(later)

  if later > end + 1 { nothing_follows_the_end(run, end, later - 1) }
}
