// Why a Watch finds the first lapse. `open_promise` and `kept_lapse` say what it holds after each
// step, and the lemmas lead from those to what a lapse is.
part of lapses

spec fn is_unbroken(promises: [Promise?], task: Int, condition: Int) -> Bool {
  0 <= task < promises.size
    and promises[task] is some(promise)
    and promise.broken_by is none
    and promise.condition() == condition
}

spec fn signal_step(promises: [Promise?], task: Int) -> Int {
  if 0 <= task < promises.size and promises[task] is some(promise) {
    promise.signal.step
  } else {
    0
  }
}

spec fn Promise.condition(self) -> Condition {
  if @signal.action is :signaled(condition, _) { condition } else { 0 }
}

// If the task has a promise, it's of this condition, and no other is older.
spec fn Watch.is_next(self, task: Int, condition: Int) -> Bool {
  if 0 <= task < @promises.size and @promises[task] is some(own) {
    own.condition() == condition and every other in @promises {
      if other is some(promise) { own.signal.step <= promise.signal.step }
    }
  } else {
    true
  }
}

spec fn is_met(counters: Counters, condition: Int) -> Bool {
  counters.tests.get(condition) is some(formula) and is_true(formula, counters.values)
}

spec fn broken(promise: Promise?, cause: Event) -> Promise? {
  Promise { signal: (try promise).signal, broken_by: cause }
}

// A promise, once the conditions in `start..end` have been tested.
spec fn checked(was: Promise?, start: Int, end: Int, event: Event, counters: Counters) -> Promise? {
  promise = try was
  is_tested = promise.broken_by is none and start <= promise.condition() < end
  if is_tested and not is_met(counters, promise.condition()) { broken(was, event) } else { was }
}

spec fn open_promise(run: RunSpec, task: Int, step: Int) -> Promise? {
  if step <= 0 { return none }
  event = try run.event(step)
  promise = if event.action.promised_turn() is some(turn) and turn.task == task {
    Promise { signal: event }
  } else {
    if event.action is :woke(_, _) and event.task == task { return none }
    try open_promise(run, task, step - 1)
  }

  breaks = promise.broken_by is none and not run.is_met(promise.condition(), step)
  if breaks { broken(promise, event) } else { promise }
}

// The lapse that ends at this step.
spec fn settled_lapse(run: RunSpec, step: Int) -> Lapse? {
  end = try run.event(step)
  :woke(condition, awakening) = end.action else {
    broken_belief = try broken_belief_at(run, step)
    return Lapse {
      condition: broken_belief.condition,
      start: broken_belief.wait,
      cause: broken_belief.cause,
      end,
      ending: :assigned,
    }
  }

  promise = try open_promise(run, end.task, step - 1)
  cause = try promise.broken_by
  Lapse { condition, start: promise.signal, cause, end, ending: :woke(awakening) }
}

spec fn kept_lapse(run: RunSpec, kind: Kind, step: Int) -> Lapse? {
  if step <= 0 { return none }
  kept = kept_lapse(run, kind, step - 1)
  lapse = settled_lapse(run, step) else return kept
  is_later = kept is some(earlier) and earlier.cause.step <= lapse.cause.step
  if is_later or not lapse.is_of(kind) { kept } else { lapse }
}

spec fn promised_at(run: RunSpec, task: Int, step: Int) -> Int {
  if open_promise(run, task, step) is some(promise) { promise.signal.step } else { 0 }
}

proof fn open_promise_is_real(run: RunSpec, task: Task, step: Int) {
  require run.reaches(step)
  decreases step
  claim if open_promise(run, task, step) is some(promise) {
    start = promise.signal.step
    end = if promise.broken_by is some(cause) { cause.step } else { step + 1 }
    1 <= start <= step
      and run.has(promise.signal)
      and promise.signal.action.promised_turn()
        == Turn { task, reason: :woken(promise.condition()) }
      and run.rests(task, start, step)
      and (every between in start..end { run.is_met(promise.condition(), between) })
      and if promise.broken_by is some(cause) {
        run.has(cause) and start <= end <= step and not run.is_met(promise.condition(), end)
      } else {
        true
      }
  }

  if step > 0 {
    run.step_is_orderly(step)
    open_promise_is_real(run, task, step - 1)
    oldest_promise_is_next(run, task, step)
  }
}

// The tasks that have promises are the monitor's woken tasks, oldest promise first.
proof fn promises_follow_the_queue(run: RunSpec, step: Int) {
  require run.reaches(step)
  decreases step

  woken = run.woken(step)
  claim every turn in woken {
    open_promise(run, turn.task, step) is some(promise)
      and turn.reason == :woken(promise.condition())
      and promise.signal.step <= step
  }

  claim every task: Task {
    if open_promise(run, task, step) is not none { woken.count(turn => turn.task == task) > 0 }
  }

  claim every later in 0..woken.size {
    every earlier in 0..later {
      promised_at(run, woken[earlier].task, step) < promised_at(run, woken[later].task, step)
    }
  }

  if step > 0 {
    run.step_is_orderly(step)
    promises_follow_the_queue(run, step - 1)
    was = run.woken(step - 1)
    if run.event(step) is some(event) {
      shift = Int(event.action is :woke(_, _) and was.size > 0)

      // Each woken task was woken before, and keeps its promise, or else is this step's and last.
      prove every at, turn in woken {
        if at + shift < was.size {
          turn == was[at + shift]
            and turn.task != event.task
            and event.action.promised_turn()?.task != turn.task
        } else {
          at == woken.size - 1 and event.action.promised_turn() == turn
        }
      }

      prove every at, turn in woken {
        open_promise(run, turn.task, step)?.signal
          == if at + shift < was.size {
            open_promise(run, turn.task, step - 1)?.signal
          } else {
            some(event)
          }
      }
    }
  }
}

// A task that has a promise isn't signaled again. Its next step is to wake, after any older one.
proof fn oldest_promise_is_next(run: RunSpec, task: Task, step: Int) {
  require step > 0, run.reaches(step)
  claim if run.event(step) is some(event) and open_promise(run, task, step - 1) is some(own) {
    own.signal.step < step and event.action.promised_turn()?.task != task
  }

  claim if run.event(step) is some(event) and open_promise(run, task, step - 1) is some(own) {
    if event.task == task {
      event.action is :woke(condition, _) and condition == own.condition()
    } else {
      open_promise(run, event.task, step - 1) is none
        or promised_at(run, event.task, step - 1) <= own.signal.step
    }
  }

  run.step_is_orderly(step)
  promises_follow_the_queue(run, step - 1)
}

proof fn Watch.is_ready_for(self, run: RunSpec, event: Event) {
  require run.has(event), @has_seen(run, event.step - 1)
  claim if event.action is :woke(condition, _) { @is_next(event.task, condition) }
  claim every task, held in @promises {
    if held is some(promise) {
      promise.signal.step < event.step
        and event.action.promised_turn()?.task != task
        and (promise.broken_by is not none or run.is_met(promise.condition(), event.step - 1))
    }
  } by {
    oldest_promise_is_next(run, task, event.step)
  }

  oldest_promise_is_next(run, event.task, event.step)
  prove every task, held in @promises {
    if held is some(promise) and open_promise(run, event.task, event.step - 1) is some(own) {
      own.signal.step <= promise.signal.step
    }
  } by {
    oldest_promise_is_next(run, task, event.step)
  }
}

proof fn promise_stays_open(run: RunSpec, task: Task, start: Int, step: Int) {
  require start <= step, run.reaches(step), run.rests(task, start, step)
  require run.event(start) is some(signal) and signal.action.promised_turn()?.task == task
  decreases step
  claim open_promise(run, task, step) is some(promise) and promise.signal == run.event(start)

  if step > start {
    promise_stays_open(run, task, start, step - 1)
    oldest_promise_is_next(run, task, step)
  }
}

proof fn lapse_is_settled(run: RunSpec, lapse: Lapse) {
  require is_lapse(run, lapse)
  claim settled_lapse(run, lapse.end.step) == lapse

  if lapse.ending is :assigned {
    broken_belief_is_found(run, lapse.condition, lapse.start.step, lapse.end.step)
    broken_belief_is_real(run, lapse.end.step)
  } else {
    promise_stays_open(run, lapse.end.task, lapse.start.step, lapse.end.step - 1)
    open_promise_is_real(run, lapse.end.task, lapse.end.step - 1)
  }
}

proof fn kept_lapse_is_real(run: RunSpec, kind: Kind, step: Int) {
  require run.reaches(step)
  decreases step
  claim if kept_lapse(run, kind, step) is some(kept) {
    is_lapse(run, kept) and kept.is_of(kind) and kept.end.step <= step
  }

  if step > 0 and run.event(step) is some(event) {
    run.step_is_orderly(step)
    kept_lapse_is_real(run, kind, step - 1)
    broken_belief_is_real(run, step)
    open_promise_is_real(run, event.task, step - 1)
    oldest_promise_is_next(run, event.task, step)
  }
}

proof fn kept_lapse_is_earliest(run: RunSpec, kind: Kind, other: Lapse, step: Int) {
  require run.reaches(step), is_lapse(run, other), other.is_of(kind), other.end.step <= step
  decreases step
  claim kept_lapse(run, kind, step) is some(kept) and kept.is_no_later_than(other)

  if other.end.step < step {
    kept_lapse_is_earliest(run, kind, other, step - 1)
  } else {
    lapse_is_settled(run, other)
    kept_lapse_is_real(run, kind, step - 1)
  }
}

// A broken promise is remembered until its task wakes, and from then on a lapse that's as early is.
proof fn broken_promise_is_remembered(
  run: RunSpec,
  task: Task,
  start: Int,
  broken_at: Int,
  step: Int,
) {
  require broken_at <= step, run.reaches(step), is_broken_at(run, start, broken_at)
  require run.event(start) is some(signal) and signal.action.promised_turn()?.task == task
  decreases step
  claim (kept_lapse(run, :any_lapse, step) is some(kept) and kept.cause.step <= broken_at)
    or (open_promise(run, task, step)?.broken_by is some(cause) and cause.step <= broken_at)

  if broken_at < step {
    broken_promise_is_remembered(run, task, start, broken_at, step - 1)
    oldest_promise_is_next(run, task, step)
  } else {
    promise_stays_open(run, task, start, step)
    open_promise_is_real(run, task, step)
  }
}

pub proof fn Watch.has_the_first(self, run: RunSpec, kind: Kind, end: Int) {
  require run.reaches(end), @has_seen(run, end)
  claim is_first(run, kind, end, if kind is :any_lapse { @first } else { @first_ran_on })

  kept_lapse_is_real(run, kind, end)
  prove every other: Lapse {
    if counts(run, kind, end, other) {
      kept_lapse(run, kind, end) is some(kept) and kept.is_no_later_than(other)
    }
  } by {
    kept_lapse_is_earliest(run, kind, other, end)
  }
}

pub proof fn Watch.has_missed_nothing(self, run: RunSpec, end: Int) {
  require run.reaches(end), @has_seen(run, end)
  claim every start: Int {
    every step: Int {
      if run.has_ended_by(end) and is_broken_at(run, start, step) {
        @first is some(lapse) and lapse.cause.step <= step
      }
    }
  } by {
    if step > end { nothing_follows_the_end(run, end, step) }
    if step <= end
        and run.event(start) is some(signal)
        and signal.action.promised_turn() is some(turn) {
      broken_promise_is_remembered(run, turn.task, start, step, end)
      promises_follow_the_queue(run, end)
    }
  }
}

pub proof fn nobody_is_misled_unseen(run: RunSpec, last: Int, first: Lapse?) {
  require last >= 0, is_first(run, :ran_on, last, first)
  claim every condition: Condition {
    every start: Int {
      every end: Int {
        if is_misled(run, condition, start, end) and (end <= last or run.has_ended_by(last)) {
          first is some(lapse) and lapse.cause.step < end
        }
      }
    }
  } by {
    if end > last { nothing_follows_the_end(run, last, end) }
    run.step_is_orderly(end)
    broken_belief_is_found(run, condition, start, end)
    broken_belief_is_real(run, end)
    prove settled_lapse(run, end) is some(settled)
      and is_lapse(run, settled)
      and settled.is_of(:ran_on)
  }
}
