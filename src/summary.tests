import ./machine { Awakening }
import ./model { History }
import ./program { compile }
import ./sketch { Sketch, counter_count }

fn count_wakeups(history: History, kind: Awakening) -> Int {
  history.frames.count(frame => frame.event.action is :woke(_, awakening) and awakening == kind)
}

test "the totals agree with the plain model" (seed: u64, discipline: Discipline) {
  drawn = Sketch(seed, has_counts: each(false, true))
  history = model.history(drawn, discipline)
  compiled = compile(drawn.source())
  if history.overflow is not none {
    expect summarize(compiled, discipline) fails
    return
  }

  summary = summarize(compiled, discipline)
  expect summary.totals == history.totals()

  end = history.end().state
  expect summary.values[..counter_count] == end.values
  groups = List.filled_by(drawn.conditions.size, condition => Stranded {
    condition,
    tasks: end.naps.filter(nap => nap.condition == condition).map(nap => nap.task),
    is_true: model.holds(drawn.conditions[condition], end),
  })

  expect summary.stranded == groups.filter(group => not group.tasks.is_empty())
  if discipline is :automatic { expect not summary.stranded.any(group => group.is_true) }
}

test "the made-up programs often have each kind of wakeup, and a few overflow" {
  histories = List.filled_by(200, seed => model.history(Sketch(u64(seed)), :signal_and_continue))
  for kind in Awakening.all {
    expect histories.count(history => count_wakeups(history, kind) > 0) >= 40
  }

  expect 5 <= histories.count(history => history.overflow is not none) <= 20
}
