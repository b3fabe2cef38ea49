// Runs a machine for the report or the trace, in a given order and within a limit on its steps.
import ./machine { Event, Machine }
import ./monitor { Discipline, Task }
import ./order { use_name }
import ./program { Program }

// Outside a search, each discipline takes at most this many steps. Only tests pass another limit.
pub const step_limit = 10_000_000

pub type Runner {
  pub readonly machine: Machine,
  pub readonly order: [Task],
  pub readonly max_steps: Size,
  pub readonly names_used: Size = 0,
}
  // Whoever drives a run, it never goes past its limit.
  claim @machine.steps <= @max_steps

pub fn Runner.new(
  program: Program,
  discipline: Discipline,
  order: [Task],
  max_steps: Size,
) -> Runner {
  Runner { machine: Machine(program, discipline), order, max_steps }
}

// It has taken all the steps that it may, though a task could still run.
pub fn Runner.is_stopped(self) -> Bool {
  claim result == (@machine.steps == @max_steps and not @machine.monitor.is_idle())

  monitor = @machine.monitor
  @machine.steps == @max_steps and not (monitor.is_between_turns() and monitor.entry.is_empty())
}

// Takes the next step, or returns none if no task can run or the run is stopped.
pub fn Runner.step(edit self) -> Event? {
  // A run that ends just at its limit isn't stopped, so it still makes its last rechecks.
  if @is_stopped() { return none }

  is_named = @names_used < @order.size and @machine.monitor.is_between_turns()
  chosen = if is_named { use_name(@order, edit @names_used, @machine.monitor.entry) } else { none }
  @machine.step(chosen)
}
