import ./expression { Sum }

const ann = 0
const bob = 1
const cy = 2

const tally = 2

// Condition n is that counter n is positive. Only condition 0 has a tally.
fn three_tasks(discipline: Discipline) -> Monitor {
  tests = List<Test>.filled_by(2, counter => :compare(Sum { added: [counter] }, :greater, Sum {}))
  var layout = Layout()
  for _ in tests { layout.add_counter(0) }
  expect layout.add_tally(0) == tally
  Monitor(discipline, 3, layout, tests)
}

fn Monitor.enter_and_sleep(edit self, task: Task, condition: Condition) {
  expect @dispatch() == Turn { task, reason: :entering }
  expect not @check(condition)
  @sleep(condition)
}

// Leaves for good, and returns the next turn.
fn Monitor.finish(edit self) -> Turn? {
  @leave(comes_back: false)
  @dispatch()
}

// Ann is asleep on condition 0, Bob is active and has made it true, and Cy hasn't entered yet.
fn about_to_signal(discipline: Discipline) -> Monitor {
  var monitor = three_tasks(discipline)
  monitor.enter_and_sleep(ann, 0)
  expect monitor.dispatch() == Turn { task: bob, reason: :entering }
  monitor.set(0, 1)
  monitor
}

test "handoff runs the sleeper, then the signaler, then the newcomer" {
  var monitor = about_to_signal(:handoff)
  expect monitor.signal(0) == :handed_to(ann)
  expect monitor.dispatch() == Turn { task: ann, reason: :woken(0) }
  expect monitor.finish() == Turn { task: bob, reason: :returning }
  expect monitor.finish() == Turn { task: cy, reason: :entering }
  expect monitor.finish() is none
}

test "signal-and-continue runs the signaler, then the newcomer, then the sleeper" {
  var monitor = about_to_signal(:signal_and_continue)
  expect monitor.signal(0) == :readied(ann)
  expect monitor.owner == :active(bob)
  expect monitor.finish() == Turn { task: cy, reason: :entering }
  expect monitor.finish() == Turn { task: ann, reason: :woken(0) }
  expect monitor.finish() is none
}

test "a signal that finds no sleeper does nothing" {
  var monitor = about_to_signal(each(Discipline.all))
  expect monitor.signal(1) == :nobody
  expect monitor.owner == :active(bob)
}

test "a task that comes back goes behind the others" {
  var monitor = three_tasks(each(Discipline.all))
  _ = monitor.dispatch()
  monitor.leave(comes_back: true)
  expect monitor.entry.map(turn => turn.task) == [bob, cy, ann]
}

test "automatic rechecking ignores a signal, and runs the sleeper ahead of the newcomer" {
  var monitor = about_to_signal(:automatic)
  expect monitor.signal(0) == :ignored
  expect monitor.finish() == Turn { task: ann, reason: :woken(0) }
  expect monitor.finish() == Turn { task: cy, reason: :entering }
}

test "automatic rechecking leaves a task asleep if its condition was only true for a while" {
  var monitor = about_to_signal(:automatic)
  monitor.set(0, 0)
  expect monitor.finish() == Turn { task: cy, reason: :entering }
  expect monitor.finish() is none
}

test "when two conditions come true at once, both sleepers run, the older first" {
  var monitor = three_tasks(:automatic)
  monitor.enter_and_sleep(ann, 1)
  monitor.enter_and_sleep(bob, 0)
  _ = monitor.dispatch()
  monitor.set(0, 1)
  monitor.set(1, 1)
  expect monitor.finish() == Turn { task: ann, reason: :woken(1) }

  // Ann changes nothing, so the mask is empty. Bob is found by the answer from last time.
  expect monitor.finish() == Turn { task: bob, reason: :woken(0) }
  expect monitor.counters.rechecks_made == 2
}

test "a chosen task has the turn, and the others keep their places" {
  var monitor = three_tasks(each(Discipline.all))
  expect monitor.dispatch(bob) == Turn { task: bob, reason: :entering }
  expect monitor.entry.map(turn => turn.task) == [ann, cy]
}

test "a woken task may pass a newcomer, but not another woken task" {
  var monitor = three_tasks(:signal_and_continue)
  monitor.enter_and_sleep(ann, 0)
  monitor.enter_and_sleep(bob, 1)
  _ = monitor.dispatch()
  expect monitor.signal(1) == :readied(bob) and monitor.signal(0) == :readied(ann)
  monitor.leave(comes_back: true)
  expect [ann, bob, cy].map(task => place_for_turn(monitor.entry, task)) == [none, 0, 2]

  monitor = about_to_signal(:signal_and_continue)
  _ = monitor.signal(0)
  monitor.leave(comes_back: false)
  expect monitor.dispatch(ann) == Turn { task: ann, reason: :woken(0) }
}

test "a handoff, the urgent queue and automatic rechecking come before a chosen task" {
  var monitor = about_to_signal(:handoff)
  _ = monitor.signal(0)
  expect monitor.dispatch(cy)?.task == ann
  monitor.leave(comes_back: false)
  expect monitor.dispatch(cy)?.task == bob

  monitor = about_to_signal(:automatic)
  monitor.leave(comes_back: false)
  expect monitor.dispatch(cy)?.task == ann
}

test "a tally counts the sleepers on its own condition" {
  var monitor = three_tasks(each(Discipline.all))
  monitor.enter_and_sleep(ann, 0)
  monitor.enter_and_sleep(bob, 1)
  expect monitor.counters.values == [0, 0, 1]
  monitor.enter_and_sleep(cy, 0)
  expect monitor.counters.values == [0, 0, 2]
}

test "a task leaves the tally at its signal, or under automatic rechecking when it wakes" {
  discipline = each(Discipline.all)
  var monitor = about_to_signal(discipline)
  _ = monitor.signal(0)
  expect monitor.counters.values[tally] == Int(discipline is :automatic)

  if discipline is not :handoff { monitor.leave(comes_back: false) }
  expect monitor.dispatch(ann)?.task == ann
  expect monitor.counters.values[tally] == 0
}
