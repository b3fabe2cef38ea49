// A monitor: a lock, its counters, and the queues of the tasks that wait for it. It knows nothing
// of the tasks' code. Each method other than `dispatch` is called on behalf of the active task.
import ./counters { Condition, Counters }
import ./expression { Counter, Test, is_true }

// A task's position in the list of tasks.
pub type Task = Size

pub table Discipline  | title: Str {
  handoff             | "handoff"
  signal_and_continue | "continue"
}

// Why a task gets the monitor. One that's `returning` had lent it to a task that it signaled.
pub type Reason = entering | returning | woken(Condition)
pub data Turn { task: Task, reason: Reason }

// A monitor that's been `handed` over is never free in between, but nobody is active in it until
// the next dispatch.
pub type Owner = free | handed(Turn) | active(Task)

// Tickets are given out in order, so the sleeper with the lowest has waited longest.
pub data Sleeper { task: Task, ticket: Int }

pub type Signaled = nobody | handed_to(Task) | readied(Task)

pub type Monitor {
  pub readonly discipline: Discipline,
  pub readonly task_count: Size,
  pub readonly counters: Counters,
  pub readonly owner: Owner,
  pub readonly entry: Deque<Turn>,
  pub readonly urgent: Deque<Task>,  // These are signalers, which go ahead of the entry queue.
  pub readonly sleepers: List<Deque<Sleeper>>,  // Each condition has a queue.
  pub readonly finished: List<Task>,
  pub readonly next_ticket: Int,
}
  claim @sleepers.size == @counters.tests.size
  // No task is lost or duplicated: each has the monitor, is in one queue, or has finished.
  claim every task: Task {
    Int(is_owner(@owner, task))
        + @entry.items().count(turn => turn.task == task)
        + @urgent.items().count(signaler => signaler == task)
        + @sleepers.sum(queue => queue.items().count(sleeper => sleeper.task == task))
        + @finished.count(done => done == task)
      == Int(task < @task_count)
  }

spec fn is_owner(owner: Owner, task: Task) -> Bool {
  owner == :active(task) or (owner is :handed(turn) and turn.task == task)
}

// Every task starts in the entry queue.
pub fn Monitor.new(
  discipline: Discipline,
  task_count: Size,
  values: [Int],
  tests: [Test],
) -> Monitor {
  var entry = Deque<Turn>()
  for task in 0..task_count {
    invariant every other: Task {
      entry.items().count(turn => turn.task == other) == Int(other < task)
    }

    entry.push_back(Turn { task, reason: :entering })
  }

  Monitor {
    discipline,
    task_count,
    counters: Counters(values, tests),
    owner: :free,
    entry,
    urgent: Deque(),
    sleepers: List.filled(tests.size, Deque()),
    finished: [],
    next_ticket: 0,
  }
}

// Makes the next task active, or returns none if no task can run.
pub fn Monitor.dispatch(edit self) -> Turn? {
  // A task is only let in when nobody is active.
  require @owner is not :active(_)
  proved require @owner is not :active(_)
  claim if result is some(turn) { @owner == :active(turn.task) } else { @owner is :free }

  // Nobody gets in ahead of a task that was handed the monitor, and no counter changes on the way.
  claim if old @owner is :handed(turn) { result == turn }
  claim @counters.values == old @counters.values

  if @owner is :handed(turn) {
    @owner = :active(turn.task)
    return turn
  }

  turn = if @urgent.pop_front() is some(task) {
    Turn { task, reason: :returning }
  } else {
    try @entry.pop_front()
  }

  @owner = :active(turn.task)
  turn
}

pub fn Monitor.set(edit self, counter: Counter, value: Int) {
  proved require @owner is :active(_)

  @counters.set(counter, value)
}

pub fn Monitor.check(edit self, condition: Condition) -> Bool {
  claim result == is_true(@counters.tests[condition], @counters.values)

  @counters.check(condition)
}

// Puts the active task to sleep at the back of the condition's queue.
pub fn Monitor.sleep(edit self, condition: Condition) {
  task = @active_task()
  @sleepers[condition].push_back(Sleeper { task, ticket: @next_ticket })
  @next_ticket += 1
  @owner = :free
}

// Wakes the task that has slept longest on the condition, whether or not the condition is true.
pub fn Monitor.signal(edit self, condition: Condition) -> Signaled {
  claim @counters.values == old @counters.values

  // Under handoff, the first sleeper has the monitor at once.
  claim if @discipline is :handoff and (old @sleepers)[condition].items().first() is some(first) {
    result == :handed_to(first.task)
  }

  claim if result is :handed_to(task) {
    @owner == :handed(Turn { task, reason: :woken(condition) })
  } else {
    @owner == old @owner
  }

  signaler = @active_task()
  sleeper = @sleepers[condition].pop_front() else return :nobody
  turn = Turn { task: sleeper.task, reason: :woken(condition) }
  match @discipline {
    :handoff => {
      @urgent.push_back(signaler)
      @owner = :handed(turn)
      :handed_to(turn.task)
    }
    :signal_and_continue => {
      @entry.push_back(turn)
      :readied(turn.task)
    }
  }
}

// Frees the monitor. A task that `comes_back` goes straight to the back of the entry queue.
pub fn Monitor.leave(edit self, comes_back: Bool) {
  task = @active_task()
  if comes_back { @entry.push_back(Turn { task, reason: :entering }) } else { @finished.push(task) }
  @owner = :free
}

fn Monitor.active_task(self) -> Task {
  :active(task) = @owner else panic("only the active task can use the monitor")
  task
}
