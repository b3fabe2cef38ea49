// The rules that `Machine.step` claims of each step, by subject. `was` is how things stood before
// the step, and `now` is how it left them.
part of machine

spec fn obeys_lock_rules(was: Monitor, event: Event, now: Monitor) -> Bool {
  // While a task is active, no other takes a step.
  is_alone = if was.owner is :active(task) { event.task == task }

  // A task only gets the monitor by entering, waking or taking it back, while nobody is active.
  gets_it = (event.action is :entered | :woke(_, _) | :returned) == (was.owner is not :active(_))

  // It then keeps the monitor until it leaves, sleeps or hands it over.
  keeps_it = match event.action {
    :left | :slept(_) | :woke(_, :slept_again) => now.owner is :free
    :signaled(_, :handed_to(_)) => now.owner is :handed(_)
    else => now.owner == :active(event.task)
  }

  is_alone and gets_it and keeps_it
}

// A step changes no value but its target. Only an assignment changes a declared counter, and just
// as it says.
spec fn obeys_counter_rules(was: Monitor, event: Event, now: Monitor) -> Bool {
  changes_at_most(event.action.target(now.layout), was.counters.values, now.counters.values)
    and if event.action is :assigned(counter, value) {
      counter < was.counters.values.size
        and now.counters.values == was.counters.values.with_item_at(counter, value)
    } else {
      now.layout.same_counters(was.counters.values, now.counters.values)
    }
}

pub spec fn changes_at_most(target: Counter?, was: [Int], now: [Int]) -> Bool {
  counter = target else return now == was
  counter < was.size and now.size == was.size and now == was.with_item_at(counter, now[counter])
}

// A task gets past a `wait` if its condition is true, and otherwise sleeps.
spec fn obeys_wait_rule(event: Event, now: Monitor) -> Bool {
  if event.action is :passed(condition) | :slept(condition) {
    now.counters.tests.get(condition) is some(formula)
      and (event.action is :passed(_)) == is_true(formula, now.counters.values)
  }
}

// A task that's asleep takes no step, unless automatic rechecking wakes it for its own condition.
spec fn obeys_sleep_rule(was: Monitor, event: Event) -> Bool {
  every condition, queue in was.sleepers {
    if is_among(event.task, queue) {
      was.discipline is :automatic and event.action is :woke(found, :held) and found == condition
    }
  }
}

// A sleeper keeps its place in its condition's queue until it's woken.
spec fn obeys_queue_rule(was: Monitor, event: Event, now: Monitor) -> Bool {
  every condition, queue in was.sleepers {
    sleeps_in_order(
      now.discipline,
      condition,
      queue.items(),
      event,
      now.sleepers[condition].items(),
    )
  }
}

// How a step changes one condition's queue. A task joins the back by sleeping on that condition,
// and the one at the front leaves by being woken. Nothing else moves a sleeper.
spec fn sleeps_in_order(
  discipline: Discipline,
  condition: Int,
  was: [Sleeper],
  event: Event,
  now: [Sleeper],
) -> Bool {
  match event.action {
    :slept(named) | :woke(named, :slept_again) if named == condition =>
      now.size == was.size + 1 and now[..was.size] == was and now[was.size].task == event.task
    :signaled(named, :handed_to(task) | :readied(task)) if named == condition =>
      was.size > 0 and was[0].task == task and now == was[1..]
    :woke(named, _) if named == condition and discipline is :automatic =>
      was.size > 0 and was[0].task == event.task and now == was[1..]
    else => now == was
  }
}

// A signal finds nobody only if nobody sleeps on its condition. Otherwise it wakes the first
// sleeper, in the way that the discipline says. That goes for each step of a broadcast too.
spec fn obeys_signal_rule(was: Monitor, event: Event) -> Bool {
  :signaled(condition, outcome) = event.action else return true
  queue = was.sleepers.get(condition) else return false
  outcome == match (queue.items().first(), was.discipline) {
    (none, _) => Signaled.nobody
    (some(first), :handoff) => :handed_to(first.task)
    (some(first), :signal_and_continue) => :readied(first.task)
    (some(_), :automatic) => :ignored
  }
}

// A wakeup is called true exactly when it is.
spec fn obeys_wakeup_rule(event: Event, now: Monitor) -> Bool {
  if event.action is :woke(condition, awakening) {
    condition < now.counters.tests.size
      and (awakening is :held) == is_true(now.counters.tests[condition], now.counters.values)
  }
}

spec fn obeys_handoff_rules(was: Monitor, event: Event, now: Monitor) -> Bool {
  // A signal that hands the monitor over gives it to the task that it wakes.
  hands_over = if event.action is :signaled(condition, :handed_to(task)) {
    now.owner == :handed(Turn { task, reason: :woken(condition) })
  }

  // The next step is that task's wakeup.
  wakes_next = if was.owner is :handed(turn) and turn.reason is :woken(condition) {
    event.task == turn.task and event.action is :woke(found, _) and found == condition
  }

  // It runs on with just the values that the signal left, tallies and all.
  sees_same_values = if was.owner is :handed(_) and now.owner is :active(_) {
    now.counters.values == was.counters.values
  }

  hands_over and wakes_next and sees_same_values
}

spec fn obeys_recheck_rules(was: Monitor, event: Event) -> Bool {
  if was.discipline is not :automatic { return true }

  // Under automatic rechecking, every wakeup is true.
  wakes_rightly = event.action is not :woke(_, :ran_on | :slept_again)

  // A free monitor goes to a sleeper if any sleeper's condition is true.
  overlooks_nobody = every condition, queue in was.sleepers {
    if was.owner is :free
        and queue.size > 0
        and is_true(was.counters.tests[condition], was.counters.values) {
      event.action is :woke(_, :held)
    }
  }

  wakes_rightly and overlooks_nobody
}

// How a step changes the tasks that were woken and have yet to run. A signal adds one at the
// back, and only the one at the front can take a step, which is to wake.
pub spec fn wakes_in_order(was: [Turn], event: Event, now: [Turn]) -> Bool {
  if event.action is :woke(condition, _) and was.size > 0 {
    return was[0] == Turn { task: event.task, reason: :woken(condition) } and now == was[1..]
  }

  was.count(turn => turn.task == event.task) == 0
    and now == if event.action.promised_turn() is some(promised) { was + [promised] } else { was }
}
