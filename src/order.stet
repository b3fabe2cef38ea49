// Reads the list of tasks that `--order` gives, and finds which of them has the next turn.
import ./monitor { Task, Turn, may_have_turn, place_for_turn }
import ./program { Program }

pub data UnknownTask { name: Text }

// Reads a list such as "ann,cook,bob".
pub fn parse_order(program: Program, text: Str) -> List<Task> {
  var tasks = Map<Text, Task>()
  for task, name in program.task_names { tasks[name] = task }
  text.split(',').map(name => tasks.get(name) else fail UnknownTask { name })
}

// The position of the first name from `start` on that may have the turn. If there's none, it's past
// the end of the list.
pub spec fn next_name(order: [Task], start: Int, entry: [Turn]) -> Int {
  decreases order.size - start

  task = order.get(start) else return start
  if may_have_turn(entry, task) { start } else { next_name(order, start + 1, entry) }
}

// Uses up names until one may have the turn.
pub fn use_name(order: [Task], edit used: Size, entry: Deque<Turn>) -> Task? {
  require used <= order.size
  spec position = next_name(order, old used, entry.items())
  claim result == order.get(position), used == min(position + 1, order.size)

  while order.get(used) is some(task) {
    // Dropping a name that can't have the turn doesn't change which one does.
    invariant used <= order.size, next_name(order, used, entry.items()) == position

    used += 1
    if place_for_turn(entry, task) is not none { return task }
  }

  none
}
