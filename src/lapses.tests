import ./model
import ./monitor { Discipline }
import ./program { compile }
import ./sketch { Sketch }
import ./summary { summarize }

data Found { cause: Int, wakeup: Int, signal: Int, awakening: Awakening }

fn found(lapse: Lapse) -> Found {
  Found {
    cause: lapse.cause.step,
    wakeup: lapse.wakeup.step,
    signal: lapse.signal.step,
    awakening: lapse.awakening,
  }
}

// Finds every lapse by looking through the whole history, and returns them earliest first.
fn all_lapses(drawn: Sketch, frames: [model.Frame]) -> List<Found> {
  var lapses = List<Found>()
  for signal, frame in frames {
    :signaled(condition, :handed_to(task) | :readied(task)) = frame.event.action else continue
    var wakeup = signal + 1
    while frames[wakeup].event.task != task { wakeup += 1 }
    :woke(_, awakening) =
      frames[wakeup].event.action else panic("a signaled task's next step is to wake")
    formula = drawn.conditions[condition]
    delay = frames[signal..wakeup].find_where(later => not model.holds(formula, later.state.values))
      else continue
    lapses.push(Found {
      cause: signal + delay + 1,
      wakeup: wakeup + 1,
      signal: signal + 1,
      awakening,
    })
  }

  lapses.sorted_by(lapse => (lapse.cause, lapse.wakeup))
}

test "the first lapse is the earliest in the plain model's history" {
  drawn = Sketch(u64(each(0..300)))
  discipline = each(Discipline.all)
  history = model.history(drawn, discipline)
  if history.overflow is not none { return }  // Such a run has no summary.

  expected = all_lapses(drawn, history.frames)
  summary = summarize(compile(drawn.source()), discipline)
  expect summary.first_lapse.map(lapse => found(lapse)) == expected.first()
  expect summary.first_ran_on.map(lapse => found(lapse))
    == expected.first_where(lapse => lapse.awakening is :ran_on)
  expect (summary.first_ran_on is none) == (summary.totals.ran_on == 0)

  // Handoff can only pass on a signal that was wrong to begin with.
  if discipline is :handoff { expect expected.all(lapse => lapse.cause == lapse.signal) }
}

test "a promise that was made later can break earlier" {
  text = `
    counter a = 0 counter b = 0 condition x: a > 0 condition y: b > 0
    task ann { enter { wait unless x } } task bob { enter { wait unless y } }
    task cy { enter { a = 1 b = 1 signal x signal y b = 0 a = 0 } }
    `

  lapse = summarize(compile(text), :signal_and_continue).first_lapse
  expect lapse.map(first => found(first))
    == Found { cause: 10, wakeup: 15, signal: 9, awakening: :ran_on }
}
