// Sums up a run between two turns. If two runs have the same position, the same troubles lie ahead
// of them, the same number of turns away. So the search only goes on from the first to get there.
//
// A position leaves out what can't change that: the step numbers, the remembered answers, and where
// a task stands in the entry queue unless it was woken. It also leaves out the tasks' names, since
// two tasks that share their code can trade places. Between turns the urgent queue is empty, so no
// broadcast is under way.
import leb128
import ./beliefs { Beliefs }
import ./machine { Machine }
import ./monitor { Monitor, Sleeper, Task }

pub fn position_of(machine: Machine, beliefs: Beliefs) -> List<u8> {
  monitor = machine.monitor
  var outside = List<Task>(), woken = List<Task>()
  for turn in monitor.entry {
    if turn.reason is :woken(_) { woken.push(turn.task) } else { outside.push(turn.task) }
  }

  outside.sort_by(task => machine.progress(task))

  var position = List<u8>()
  put_numbers(edit position, monitor.counters.values)
  put_tasks(edit position, outside, machine, beliefs)
  put_tasks(edit position, woken, machine, beliefs)
  put_tasks(edit position, sleepers_in_order(monitor), machine, beliefs)
  position
}

// A sleeper's address says which queue it's in. Only automatic rechecking asks which of two queues
// has the older sleeper.
fn sleepers_in_order(monitor: Monitor) -> List<Task> {
  var sleepers = List<Sleeper>()
  for queue in monitor.sleepers {
    for sleeper in queue { sleepers.push(sleeper) }
  }

  if monitor.discipline is :automatic { sleepers.sort_by(sleeper => sleeper.ticket) }
  sleepers.map(sleeper => sleeper.task)
}

fn put_tasks(edit position: List<u8>, tasks: [Task], machine: Machine, beliefs: Beliefs) {
  leb128.put_zigzag(edit position, tasks.size)
  for task in tasks {
    (address, rounds_left) = machine.progress(task)
    leb128.put_zigzag(edit position, address)
    put_numbers(edit position, rounds_left)
    put_numbers(edit position, beliefs.held_by(task))
  }
}

fn put_numbers(edit position: List<u8>, numbers: [Int]) {
  leb128.put_zigzag(edit position, numbers.size)
  for number in numbers { leb128.put_zigzag(edit position, number) }
}
