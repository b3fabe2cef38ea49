import ./monitor { Discipline }
import ./program { compile }
import ./sketch { Sketch }
import ./summary { Summary, summarize }

// Returns the first step after which n isn't 0 and should be.
fn first_break(tasks: Str, discipline: Discipline) -> Action? {
  text = "counter n = 0 condition shut: 0 > 1 invariant zero: n == 0 {tasks}"
  summarize(compile(text), discipline).first_violation?.event.action
}

test "an invariant is checked when a task leaves or sleeps, and not while it runs" {
  discipline = each(Discipline.all)
  expect first_break(`task t { enter { n = 1 } }`, discipline) == :left
  expect first_break(`task t { enter { n = 1 wait until shut } }`, discipline) == :slept(0)
  expect first_break(`task t { enter { n = 1 signal shut n = 0 } }`, discipline) is none
}

test "checking invariants changes no run, total or assumption" (seed: u64, discipline: Discipline) {
  drawn = Sketch(seed)
  (plain, checked) = (compile(drawn.source()), compile(drawn.with_invariants(seed).source()))
  unchecked = summarize(plain, discipline) catch expected {
    expect summarize(checked, discipline) fails overflow and overflow == expected
    return
  }

  expect Summary { ..summarize(checked, discipline), first_violation: none } == unchecked
}
