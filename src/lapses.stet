// Watches a run for lapses. A signal tells a sleeper that its condition is true, and a lapse is the
// first step from then until the sleeper runs after which it isn't.
import ./counters { Condition, Counters }
import ./machine { Awakening, Event }
import ./monitor { Task }
import ./program { Program }

// The cause is the signal itself if the condition was false even then.
pub data Lapse {
  condition: Condition,
  signal: Event,
  cause: Event,
  wakeup: Event,
  awakening: Awakening,
}

data Promise { signal: Event, broken_by: Event? = none }

pub type Watch {
  promises: List<Promise?>,     // A task has one from when it's signaled until it runs.
  unbroken: List<Deque<Task>>,  // For each condition, these are in the order that they'll run.
  pub readonly first: Lapse? = none,
  pub readonly first_ran_on: Lapse? = none,  // The first whose task went on without its condition.
}

pub fn Watch.new(program: Program) -> Watch {
  Watch {
    promises: List.filled(program.task_names.size, none),
    unbroken: List.filled(program.tests.size, Deque()),
  }
}

// Takes each step in turn, with the counters as it left them.
pub fn Watch.observe(edit self, event: Event, counters: Counters) {
  match event.action {
    :signaled(condition, :handed_to(task) | :readied(task)) => {
      @promises[task] = Promise { signal: event }
      @unbroken[condition].push_back(task)
      @check(condition, event, counters)
    }
    :assigned(_, _) => for condition in 0..@unbroken.size { @check(condition, event, counters) }
    :woke(condition, awakening) => @settle(condition, event, awakening)
    else => {}
  }
}

// This is the observer's test and not the monitor's, so it doesn't count as a recheck.
fn Watch.check(edit self, condition: Condition, event: Event, counters: Counters) {
  if @unbroken[condition].is_empty() or counters.tests[condition].evaluate(counters.values) {
    return
  }

  while @unbroken[condition].pop_front() is some(task) {
    edit promise = @promises[task] else panic("a signaled task has a promise until it runs")
    promise.broken_by = event
  }
}

fn Watch.settle(edit self, condition: Condition, wakeup: Event, awakening: Awakening) {
  // Automatic rechecking wakes a task with no signal.
  promise = @promises[wakeup.task].take() else return
  cause = promise.broken_by else {
    @unbroken[condition].pop_front()
    return
  }

  lapse = Lapse { condition, signal: promise.signal, cause, wakeup, awakening }
  keep_earlier(edit @first, lapse)
  if awakening is :ran_on { keep_earlier(edit @first_ran_on, lapse) }
}

// Tasks needn't run in the order that their promises broke. In a tie, the first to run is kept.
fn keep_earlier(edit kept: Lapse?, lapse: Lapse) {
  if kept is some(earlier) and earlier.cause.step <= lapse.cause.step { return }
  kept = lapse
}
