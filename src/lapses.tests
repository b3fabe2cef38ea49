import ./model
import ./monitor { Discipline }
import ./program { compile }
import ./sketch { Sketch, SketchKind }
import ./summary { summarize }

data Found { cause: Int, end: Int, start: Int, ending: Ending }

fn found(lapse: Lapse) -> Found {
  Found {
    cause: lapse.cause.step,
    end: lapse.end.step,
    start: lapse.start.step,
    ending: lapse.ending,
  }
}

test "the first lapse is the earliest in the plain model's history" {
  seed = u64(each(0..300))
  drawn = Sketch.of_kind(each(SketchKind.all), seed, has_counts: each(false, true))
  discipline = each(Discipline.all)
  history = model.history(drawn, discipline)
  if history.overflow is not none { return }  // Such a run has no summary.

  expected = model.all_lapses(drawn, history.frames)
  summary = summarize(compile(drawn.source()), discipline)
  expect summary.first_lapse == expected.first()
  expect summary.first_ran_on == expected.first_where(lapse => model.is_run_on(lapse))

  (at_wakeups, at_assignments) = (
    expected.filter(lapse => lapse.ending is :woke(_)),
    expected.filter(lapse => lapse.ending is :assigned),
  )
  expect (summary.first_ran_on is none) == (summary.totals.ran_on + at_assignments.size == 0)

  // Handoff can only pass on a signal that was wrong to begin with.
  if discipline is :handoff { expect at_wakeups.all(lapse => lapse.cause == lapse.start) }
}

test "a promise that was made later can break earlier" {
  text = `
    counter a = 0 counter b = 0 condition x: a > 0 condition y: b > 0
    task ann { enter { wait unless x } } task bob { enter { wait unless y } }
    task cy { enter { a = 1 b = 1 signal x signal y b = 0 a = 0 } }
    `

  lapse = summarize(compile(text), :signal_and_continue).first_lapse
  expect lapse.map(first => found(first))
    == Found { cause: 10, end: 15, start: 9, ending: :woke(:ran_on) }
}

test "programs with several waits often lose an assumption after a wait" {
  discipline = each(Discipline.all)
  firsts = List.filled_by(200, seed => {
    drawn = Sketch.with_several_waits(u64(seed))
    model.all_lapses(drawn, model.history(drawn, discipline).frames)
      .first_where(lapse => model.is_run_on(lapse))
  })

  expect firsts.count(first => first?.ending is some(:assigned)) >= 10
}

// What a task does between waiting for an item and taking it. None of these looks at the items.
table Errand  | source: Str {
  wait_until  | "wait until open"
  wait_unless | "wait unless open"
  unlock      | "go = 1; broadcast open"
  lock        | "go = 0"
  nudge       | "if go == 0 \{ signal open }"
}

type Stock = Int where 1 <= it <= 3

// This looks only at what became of the items, and needs no model.
test "if an item is taken twice, a task is found to have run on" (
  items: Stock,
  shoppers: List<List<Errand>>,
  discipline: Discipline,
) {
  var text = "counter items = {items} counter go = 0\n"
  text.add("condition filled: items > 0 condition open: go > 0\n")
  for at, errands in shoppers {
    between = errands.map(errand => errand.source).join(" ")
    text.add("task t{at} \{ enter \{ wait until filled {between} items -= 1 } }\n")
  }

  text.add("task porter \{ repeat 3 \{ enter \{ go = 1; broadcast open } } }")
  summary = summarize(compile(text), discipline)
  if summary.values[0] < 0 { expect summary.first_ran_on is not none }
  if summary.first_ran_on is some(lapse) and lapse.condition == 0 { expect summary.values[0] < 0 }
}

// Ann gets past `filled`, and sleeps while Bob takes the item. Then she runs these statements.
fn is_ann_misled(statements: Str) -> Bool {
  text = """
    counter items = 1 counter spare = 0 counter go = 0
    condition filled: items + spare > 0 condition open: go > 0 condition sane: spare >= 0
    task ann \{ enter \{ wait until filled; wait until open; {statements} } }
    task bob \{ enter \{ items = 0; go = 1; signal open } }
    """

  summarize(compile(text), each(Discipline.all)).first_lapse is not none
}

test "an assignment to any counter that the condition reads counts, even if it changes nothing" {
  expect is_ann_misled(each("items = 0", "spare = 0", "items = 1", "if go > 0 \{ items -= 1 }"))
}

test "a test of any counter that the condition reads ends the assumption, needed or not" {
  look = each("wait unless sane", "if spare > 0 \{}", "if go > 0 or items > 0 \{}")
  expect not is_ann_misled("{look}; items -= 1")
}

test "an assignment to another counter isn't noticed, and doesn't end the assumption" {
  expect not is_ann_misled("go = items")
  expect is_ann_misled("go = items; items -= 1")
}

test "a writer that goes to sleep breaks what a readied reader was promised" {
  text = `
    counter go = 0 condition can_write: 0 > 1 condition can_read: go > waiting(can_write)
    task rita { enter { wait unless can_read } }
    task cook { enter { go = 1; signal can_read } }
    task will { enter { wait until can_write } }
    `

  lapse = summarize(compile(text), :signal_and_continue).first_lapse
  expect lapse?.cause.action == :slept(0) and lapse?.ending == :woke(:ran_on)
}

// Ann gets past `served` while Bob is asleep, and sleeps while he's woken. Then she runs these
// statements. Returns the step that misled her.
fn loss_of_sleeper(statements: Str, discipline: Discipline) -> Event? {
  text = """
    counter items = 1 counter go = 0
    condition open: go > 0 condition done: go > 1 condition quiet: waiting(open) == 0
    condition served: items > 0 and waiting(open) > 0
    task bob \{ enter \{ wait until open; go = 2; signal done } }
    task ann \{ enter \{ wait until served; go = 1; signal open; wait until done; {statements} } }
    """

  summarize(compile(text), discipline).first_lapse?.cause
}

test "the step that takes a task out of a count can break an assumption past a wait" {
  statements = each("", "go = waiting(open)", "if waiting(done) > 0 \{}") + " items -= 1"
  expect loss_of_sleeper(statements, :handoff)?.action == :signaled(0, :handed_to(0))
  expect loss_of_sleeper(statements, :signal_and_continue)?.action == :signaled(0, :readied(0))
  expect loss_of_sleeper(statements, :automatic)?.action == :woke(0, :held)
}

test "a wait or an `if` that reads the same count ends the assumption" {
  look = each("wait until quiet", "if waiting(open) > 0 \{}")
  expect loss_of_sleeper("{look}; items -= 1", each(Discipline.all)) is none
}

// These are rare among the made-up programs, so it looks through many for them.
test "each kind of assumption that the plain model loses to a count of sleepers is found" {
  var endings = List<Ending>()
  for seed in 0..2000 {
    drawn = Sketch.with_several_waits(u64(seed), has_counts: true)
    history = model.history(drawn, :signal_and_continue)
    first = model.all_lapses(drawn, history.frames).first() else continue
    if first.cause == first.start or first.cause.action is :assigned(_, _) { continue }

    expect summarize(compile(drawn.source()), :signal_and_continue).first_lapse == first
    endings.push(first.ending)
  }

  expect endings.count(ending => ending is :assigned) >= 10
  expect endings.count(ending => ending is :woke(_)) >= 10
}
