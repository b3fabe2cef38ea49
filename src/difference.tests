import ./model
import ./program { compile }
import ./sketch { Sketch }

test "the first difference is where the plain model's queues first differ" (seed: u64) {
  drawn = Sketch(seed, has_counts: each(false, true))
  histories = Discipline.all.map(discipline => model.history(drawn, discipline))
  if histories.any(history => history.overflow is not none) { return }  // There's no report.

  runs = histories.map(history => history.frames)
  states = runs.map(frames => frames.map(frame => frame.state))
  found = first_difference(compile(drawn.source()))
  expect (found is none) == states.all(run => run == states[0])
  difference = found else return

  at = difference.step - 1
  expect states.all(run => run[..at] == states[0][..at])
  expect states.any(run => run.get(at) != states[0].get(at))
  for column, side in difference.sides {
    frames = runs[column]
    expect side.event == frames.get(at)?.event
    expect side.monitor.entry.map(turn => turn.task) == frames[min(at, frames.size - 1)].state.entry

    var later = frames[min(at + 1, frames.size)..].map(frame => frame.event.task)
    later.dedup()
    expect side.next_to_run == later.first_items(3)
  }
}
