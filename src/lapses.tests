import ./model
import ./monitor { Discipline }
import ./program { compile }
import ./sketch { Sketch }
import ./summary { summarize }

data Found { cause: Int, end: Int, start: Int, ending: Ending }

fn found(lapse: Lapse) -> Found {
  Found {
    cause: lapse.cause.step,
    end: lapse.end.step,
    start: lapse.start.step,
    ending: lapse.ending,
  }
}

test "the first lapse is the earliest in the plain model's history" {
  drawn = Sketch(u64(each(0..300)))
  discipline = each(Discipline.all)
  history = model.history(drawn, discipline)
  if history.overflow is not none { return }  // Such a run has no summary.

  expected = model.all_lapses(drawn, history.frames)
  summary = summarize(compile(drawn.source()), discipline)
  expect summary.first_lapse == expected.first()
  expect summary.first_ran_on == expected.first_where(lapse => lapse.ending is :woke(:ran_on))
  expect (summary.first_ran_on is none) == (summary.totals.ran_on == 0)

  // Handoff can only pass on a signal that was wrong to begin with.
  if discipline is :handoff { expect expected.all(lapse => lapse.cause == lapse.start) }
}

test "a promise that was made later can break earlier" {
  text = `
    counter a = 0 counter b = 0 condition x: a > 0 condition y: b > 0
    task ann { enter { wait unless x } } task bob { enter { wait unless y } }
    task cy { enter { a = 1 b = 1 signal x signal y b = 0 a = 0 } }
    `

  lapse = summarize(compile(text), :signal_and_continue).first_lapse
  expect lapse.map(first => found(first))
    == Found { cause: 10, end: 15, start: 9, ending: :woke(:ran_on) }
}
