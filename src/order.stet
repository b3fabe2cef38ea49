// Gives out a machine's turns by a list of tasks, as `--order` does, and limits its steps.
import ./machine { Event, Machine }
import ./monitor { Discipline, Task, Turn, may_have_turn, place_for_turn }
import ./program { Program }

pub data UnknownTask { name: Text }

// Reads a list such as "ann,cook,bob".
pub fn parse_order(program: Program, text: Str) -> List<Task> {
  var tasks = Map<Text, Task>()
  for task, name in program.task_names { tasks[name] = task }
  text.split(',').map(name => tasks.get(name) else fail UnknownTask { name })
}

// The position of the first name from `start` on that may have the turn. If there's none, it's past
// the end of the list.
pub spec fn next_name(order: [Task], start: Int, entry: [Turn]) -> Int {
  decreases order.size - start

  task = order.get(start) else return start
  if may_have_turn(entry, task) { start } else { next_name(order, start + 1, entry) }
}

// Outside a search, each discipline takes at most this many steps. Only tests pass another limit.
pub const step_limit = 10_000_000

pub type Runner {
  pub readonly machine: Machine,
  pub readonly order: [Task],
  pub readonly max_steps: Size,
  pub readonly names_used: Size = 0,
}
  // Whoever drives a run, it never goes past its limit.
  claim @machine.steps <= @max_steps

pub fn Runner.new(
  program: Program,
  discipline: Discipline,
  order: [Task],
  max_steps: Size,
) -> Runner {
  Runner { machine: Machine(program, discipline), order, max_steps }
}

// It has taken all the steps that it may, though a task could still run.
pub fn Runner.is_stopped(self) -> Bool {
  claim result == (@machine.steps == @max_steps and not @machine.monitor.is_idle())

  monitor = @machine.monitor
  @machine.steps == @max_steps and not (monitor.is_between_turns() and monitor.entry.is_empty())
}

// Takes the next step, or returns none if no task can run or the run is stopped.
pub fn Runner.step(edit self) -> Event? {
  // A run that ends just at its limit isn't stopped, so it still makes its last rechecks.
  if @is_stopped() { return none }

  is_named = @names_used < @order.size and @machine.monitor.is_between_turns()
  chosen = if is_named { use_name(@order, edit @names_used, @machine.monitor.entry) } else { none }
  @machine.step(chosen)
}

// Uses up names until one may have the turn.
fn use_name(order: [Task], edit used: Size, entry: Deque<Turn>) -> Task? {
  require used <= order.size
  spec position = next_name(order, old used, entry.items())
  claim result == order.get(position), used == min(position + 1, order.size)

  while order.get(used) is some(task) {
    // Dropping a name that can't have the turn doesn't change which one does.
    invariant used <= order.size, next_name(order, used, entry.items()) == position

    used += 1
    if place_for_turn(entry, task) is not none { return task }
  }

  none
}
