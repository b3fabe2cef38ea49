// A monitor: a lock, its counters, and the queues of the tasks that wait for it. It knows nothing
// of the tasks' code. Each method other than `dispatch` is called on behalf of the active task.
import ./counters { Condition, Counters }
import ./expression { Counter, Test, is_true, reads }
import ./layout { Layout }

// A task's position in the list of tasks.
pub type Task = Size

pub table Discipline  | title: Str {
  handoff             | "handoff"
  signal_and_continue | "continue"
  automatic           | "automatic"
}

// Why a task gets the monitor. One that's `returning` had lent it to a task that it signaled.
pub type Reason = entering | returning | woken(Condition)
pub data Turn { task: Task, reason: Reason }

// A monitor that's been `handed` over is never free in between, but nobody is active in it until
// the next dispatch.
pub type Owner = free | handed(Turn) | active(Task)

// Tickets are given out in order, so the sleeper with the lowest has waited longest.
pub data Sleeper { task: Task, ticket: Int }

pub type Signaled = nobody | handed_to(Task) | readied(Task) | ignored

pub type Monitor {
  pub readonly discipline: Discipline,
  pub readonly task_count: Size,
  pub readonly layout: Frozen<Layout>,
  pub readonly counters: Counters,
  pub readonly owner: Owner,
  pub readonly entry: Deque<Turn>,
  pub readonly urgent: Deque<Task>,  // These are signalers, which go ahead of the entry queue.
  pub readonly sleepers: List<Deque<Sleeper>>,  // Each condition has a queue.
  pub readonly finished: List<Task>,
  pub readonly next_ticket: Int,
}
  claim @sleepers.size == @counters.tests.size
  // No task is lost or duplicated: each has the monitor, is in one queue, or has finished.
  claim every task: Task {
    Int(is_owner(@owner, task))
        + @entry.items().count(turn => turn.task == task)
        + @urgent.items().count(signaler => signaler == task)
        + @sleepers.sum(queue => queue.items().count(sleeper => sleeper.task == task))
        + @finished.count(done => done == task)
      == Int(task < @task_count)
  }
  // Only handoff hands the monitor over, and only signal-and-continue puts a woken task in the
  // entry queue. So under automatic rechecking, no signal can line a task up for the monitor.
  claim if @owner is :handed(turn) { @discipline is :handoff and turn.reason is :woken(_) }
  claim if @discipline is not :signal_and_continue {
    every turn in @entry.items() { turn.reason is :entering }
  }
  // `waiting(c)` is always the number of tasks that are asleep on c.
  claim every condition, queue in @sleepers {
    if @layout.tally_of(condition) is some(tally) { @counters.values.get(tally) == queue.size }
  }
  // A task doesn't change its own condition's answer by sleeping or waking.
  claim none_counts_itself(@layout, @counters.tests)

spec fn none_counts_itself(layout: Layout, tests: [Test]) -> Bool {
  every condition, formula in tests {
    if layout.tally_of(condition) is some(tally) { not reads(formula, tally) }
  }
}

spec fn is_owner(owner: Owner, task: Task) -> Bool {
  owner == :active(task) or (owner is :handed(turn) and turn.task == task)
}

pub spec fn is_among(task: Task, queue: Deque<Sleeper>) -> Bool {
  queue.items().count(sleeper => sleeper.task == task) > 0
}

// Nobody has the monitor, is lined up for it, or would be woken by automatic rechecking.
pub spec fn Monitor.is_idle(self) -> Bool { @goes_to_entry() and @entry.size == 0 }

// It's free, and neither the urgent queue nor automatic rechecking has a task for it.
pub spec fn Monitor.goes_to_entry(self) -> Bool {
  @owner is :free and @urgent.size == 0 and every condition, queue in @sleepers {
    if @discipline is :automatic and queue.size > 0 {
      not is_true(@counters.tests[condition], @counters.values)
    }
  }
}

// The task is in the entry queue, and isn't a woken task that's behind another.
pub spec fn may_have_turn(entry: [Turn], task: Int) -> Bool {
  any place, turn in entry { turn.task == task and not is_held_back(entry, place) }
}

spec fn is_held_back(entry: [Turn], place: Int) -> Bool {
  entry.get(place)?.reason is some(:woken(_)) and woken_in(entry[..place]).size > 0
}

spec fn woken_in(entry: [Turn]) -> [Turn] { entry.filter(turn => turn.reason is :woken(_)) }

// If a turn begins, it's the chosen task's if that may have it, and otherwise the front task's.
pub spec fn Monitor.respects(self, chosen: Task?, next: Task) -> Bool {
  if not @goes_to_entry() { return true }
  if chosen is some(task) and may_have_turn(@entry.items(), task) { return next == task }
  @entry.items().first()?.task == next
}

// The tasks that a signal has woken and that have yet to run, in the order that they will.
pub spec fn Monitor.woken(self) -> [Turn] {
  if @owner is :handed(turn) { return [turn] }
  woken_in(@entry.items())
}

pub proof fn Monitor.woken_once(self, task: Task) {
  claim @woken().count(turn => turn.task == task) + Int(@owner == :active(task)) <= 1
}

// Every task starts in the entry queue.
pub fn Monitor.new(
  discipline: Discipline,
  task_count: Size,
  layout: Layout,
  tests: [Test],
) -> Monitor {
  for condition, formula in tests {
    if layout.tally_of(condition) is some(tally) and formula.mask().has(tally) {
      panic("a condition that counts its own sleepers isn't compiled")
    }
  }

  var entry = Deque<Turn>()
  for task in 0..task_count {
    invariant every other: Task {
      entry.items().count(turn => turn.task == other) == Int(other < task)
    }

    entry.push_back(Turn { task, reason: :entering })
  }

  Monitor {
    discipline,
    task_count,
    layout: Frozen.of(layout),
    counters: Counters(layout.initial_values, tests),
    owner: :free,
    entry,
    urgent: Deque(),
    sleepers: List.filled(tests.size, Deque()),
    finished: [],
    next_ticket: 0,
  }
}

// Its next step begins a turn, unless the run has ended. These tests don't count as rechecks.
pub fn Monitor.is_between_turns(self) -> Bool {
  claim result == @goes_to_entry()

  @owner is :free
    and @urgent.is_empty()
    and not (@discipline is :automatic and @has_eligible_sleeper())
}

// Some task is asleep on a condition that's true.
pub fn Monitor.has_eligible_sleeper(self) -> Bool {
  claim result == any condition, queue in @sleepers {
    queue.size > 0 and is_true(@counters.tests[condition], @counters.values)
  }

  for condition, queue in @sleepers {
    if not queue.is_empty() and @counters.tests[condition].evaluate(@counters.values) {
      return true
    }
  }

  false
}

// The task at this place was woken, and so was one ahead of it.
fn is_behind_woken(entry: Deque<Turn>, place: Size) -> Bool {
  claim result == is_held_back(entry.items(), place)

  if entry[place].reason is not :woken(_) { return false }

  // By stopping at the nearest, it looks at each task just once when it's asked about every place.
  for ahead in reverse 0..place {
    if entry[ahead].reason is :woken(_) { return true }
  }

  false
}

// Returns the task's place in the entry queue, if it may have the next turn.
pub fn place_for_turn(entry: Deque<Turn>, task: Task) -> Size? {
  claim (result is not none) == may_have_turn(entry.items(), task)
  claim if result is some(place) {
    entry.items().get(place)?.task == task and not is_held_back(entry.items(), place)
  }

  for place, turn in entry {
    if turn.task == task and not is_behind_woken(entry, place) { return place }
  }

  none
}

// Lists the tasks that may have the next turn.
pub fn candidates(entry: Deque<Turn>) -> List<Task> {
  claim every task: Task { result.has(task) == may_have_turn(entry.items(), task) }

  var tasks = List<Task>()
  for place, turn in entry {
    if not is_behind_woken(entry, place) { tasks.push(turn.task) }
  }

  tasks
}

fn take_turn(edit entry: Deque<Turn>, chosen: Task?) -> Turn? {
  spec was = (old entry).items()
  claim result?.task
    == if chosen is some(task) and may_have_turn(was, task) { chosen } else { was.first()?.task }
  claim if result is none { entry.size == 0 }
  claim every turn in entry.items() { was.has(turn) }
  claim if result is some(taken) { was.has(taken) }
  claim every task: Task {
    entry.items().count(turn => turn.task == task) + Int(result?.task == task)
      == was.count(turn => turn.task == task)
  }

  // Woken tasks stay in order, and only the first of them can be taken.
  claim if result is some(taken) and taken.reason is :woken(_) {
    woken_in(was) == [taken] + woken_in(entry.items())
  } else {
    woken_in(was) == woken_in(entry.items())
  }

  if chosen is some(task) and place_for_turn(entry, task) is some(place) {
    return entry.remove(place)
  }

  entry.pop_front()
}

// Makes the next task active, or returns none if no task can run. If the monitor goes to the entry
// queue, the chosen task has the turn if it may, and otherwise the one at the front does.
pub fn Monitor.dispatch(edit self, chosen: Task? = none) -> Turn? {
  // A task is only let in when nobody is active. The `proved require` makes the program's callers
  // prove that, but it never runs. The plain one also stops a test that gets it wrong.
  require @owner is not :active(_)
  proved require @owner is not :active(_)
  claim if result is some(turn) { @owner == :active(turn.task) } else { @owner is :free }

  // It gives up exactly when no task can run.
  claim (result is none) == (old self).is_idle()
  claim if result is none { @is_idle() }

  // Nobody gets in ahead of a task that was handed the monitor, and no counter changes on the way.
  claim if old @owner is :handed(turn) { result == turn }
  claim @layout.same_counters(old @counters.values, @counters.values)
  claim @discipline is :automatic or @counters.values == old @counters.values

  claim if result is some(turn) { (old self).respects(chosen, turn.task) }

  // Only automatic rechecking lets a sleeper in, and it says which condition that task slept on.
  claim every condition, queue in old @sleepers {
    if result is some(turn) and is_among(turn.task, queue) {
      @discipline is :automatic and turn.reason is :woken(found) and found == condition
    }
  }

  // Under automatic rechecking, a task is only woken if its condition is true.
  claim if @discipline is :automatic and result is some(turn) and turn.reason is :woken(condition) {
    condition < @counters.tests.size and is_true(@counters.tests[condition], @counters.values)
  }

  // And if any sleeper's condition is true, the monitor goes to a sleeper that's at least as old as
  // the first in that queue.
  claim every condition in 0..@sleepers.size {
    if @discipline is :automatic
        and (old @sleepers)[condition].items().first() is some(eligible)
        and is_true(@counters.tests[condition], old @counters.values) {
      result is some(turn)
        and turn.reason is :woken(served)
        and served < @sleepers.size
        and (old @sleepers)[served].items().first() is some(first)
        and first.task == turn.task
        and first.ticket <= eligible.ticket
    }
  }

  turn = if @owner is :handed(handed) {
    handed
  } else if @discipline is :automatic and recheck(edit @counters, @sleepers) is some(condition) {
    wake_first(edit @sleepers, edit @counters, @layout, condition)
  } else if @urgent.pop_front() is some(task) {
    Turn { task, reason: :returning }
  } else {
    try take_turn(edit @entry, chosen)
  }

  @owner = :active(turn.task)
  prove every queue in @sleepers { not is_among(turn.task, queue) }
  turn
}

// Rechecks the conditions that have sleepers. Of those that are true, returns the one whose first
// sleeper has waited longest.
fn recheck(edit counters: Counters, sleepers: [Deque<Sleeper>]) -> Condition? {
  require sleepers.size == counters.tests.size
  claim counters.values == old counters.values, counters.tests == old counters.tests
  claim if result is some(chosen) {
    chosen < sleepers.size
      and sleepers[chosen].size > 0
      and is_true(counters.tests[chosen], counters.values)
  }

  claim every condition, queue in sleepers {
    if queue.size > 0 and is_true(counters.tests[condition], counters.values) {
      result is some(chosen) and sleepers[chosen][0].ticket <= queue[0].ticket
    }
  }

  counters.refresh(condition => not sleepers[condition].is_empty())
  var oldest: Condition? = none
  for condition, queue in sleepers {
    invariant if oldest is some(chosen) { chosen < condition and counters.answers[chosen] == true }
    invariant every earlier in 0..condition {
      if counters.answers[earlier] == true {
        oldest is some(chosen) and sleepers[chosen][0].ticket <= sleepers[earlier][0].ticket
      }
    }

    if counters.answers[condition] != true { continue }
    if oldest is some(chosen) and sleepers[chosen][0].ticket <= queue[0].ticket { continue }
    oldest = condition
  }

  oldest
}

pub fn Monitor.set(edit self, counter: Counter, value: Int) {
  require not @layout.is_tally(counter)
  proved require @owner is :active(_)

  @counters.set(counter, value)
}

pub fn Monitor.check(edit self, condition: Condition) -> Bool {
  claim result == is_true(@counters.tests[condition], @counters.values)

  @counters.check(condition)
}

// Puts the active task to sleep at the back of the condition's queue.
pub fn Monitor.sleep(edit self, condition: Condition) {
  task = @active_task()
  @sleepers[condition].push_back(Sleeper { task, ticket: @next_ticket })
  recount(edit @counters, @layout, condition, @sleepers[condition])
  @next_ticket += 1
  @owner = :free
}

// Wakes the task that has slept longest on the condition, whether or not the condition is true.
// Automatic rechecking has no use for signals, and ignores them.
pub fn Monitor.signal(edit self, condition: Condition) -> Signaled {
  claim @layout.same_counters(old @counters.values, @counters.values)

  // Under handoff, the first sleeper has the monitor at once.
  claim if @discipline is :handoff and (old @sleepers)[condition].items().first() is some(first) {
    result == :handed_to(first.task)
  }

  claim if result is :handed_to(task) {
    @owner == :handed(Turn { task, reason: :woken(condition) })
  } else {
    @owner == old @owner
  }

  signaler = @active_task()
  if @sleepers[condition].is_empty() { return :nobody }

  match @discipline {
    :handoff => {
      turn = wake_first(edit @sleepers, edit @counters, @layout, condition)
      @urgent.push_back(signaler)
      @owner = :handed(turn)
      :handed_to(turn.task)
    }
    :signal_and_continue => {
      turn = wake_first(edit @sleepers, edit @counters, @layout, condition)
      @entry.push_back(turn)
      :readied(turn.task)
    }
    :automatic => :ignored
  }
}

fn wake_first(
  edit sleepers: List<Deque<Sleeper>>,
  edit counters: Counters,
  layout: Layout,
  condition: Condition,
) -> Turn {
  sleeper = sleepers[condition].pop_front() else panic("only a queue with a sleeper is woken")
  recount(edit counters, layout, condition, sleepers[condition])
  Turn { task: sleeper.task, reason: :woken(condition) }
}

// Brings the condition's tally, if it has one, up to date with its queue.
fn recount(edit counters: Counters, layout: Layout, condition: Condition, queue: Deque<Sleeper>) {
  if layout.tally_of(condition) is some(tally) { counters.set(tally, queue.size) }
}

// Frees the monitor. A task that `comes_back` goes straight to the back of the entry queue.
pub fn Monitor.leave(edit self, comes_back: Bool) {
  task = @active_task()
  if comes_back { @entry.push_back(Turn { task, reason: :entering }) } else { @finished.push(task) }
  @owner = :free
}

fn Monitor.active_task(self) -> Task {
  :active(task) = @owner else panic("only the active task can use the monitor")
  task
}
