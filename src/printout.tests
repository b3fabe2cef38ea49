// Works out all that the command should print for a made-up program, from the plain model alone.
import unicode { format_table }
import server/scenarios { CommandResult }
import ./lapses { Lapse }
import ./machine { Event }
import ./model { Frame, History }
import ./monitor { Discipline }
import ./sketch { Sketch, condition_count, counter_count }

const titles: List<Text> = ["handoff", "continue", "automatic"]

type Row = List<Text>

pub fn with_trace(
  sketch: Sketch,
  order: [Size] = [],
  max_steps: Size = 10_000_000,
) -> CommandResult {
  runs = Discipline.all.map(discipline => model.history(sketch, discipline, order, max_steps))
  if runs.filter_map(run => run.overflow).min_by(overflow => overflow.step) is some(first) {
    return CommandResult {
      exit_code: 1,
      stdout: trace_pages(runs, first.step - 1),
      stderr: "whoruns: line {first.line}: `n{first.counter}` overflows 64 bits"
        + " at step {first.step} under {titles[Int(first.discipline)]}\n",
    }
  }

  step_count = runs.map(run => run.frames.size).max() else 0
  CommandResult {
    stdout: trace_pages(runs, step_count)
      + "{assumptions(sketch, runs)}\n{broken_invariants(sketch, runs)}"
      + "{difference(runs, step_count)}\n{totals(runs)}"
      + asleep_forever(sketch, runs)
      + stopped_early(runs, max_steps),
  }
}

fn trace_pages(runs: [History], step_count: Int) -> Text {
  rows = List.filled_by(step_count, at => row("{at + 1}", runs, run => {
    event = run.frames.get(at)?.event else return ""
    "{event.line}".pad_start(2) + ": {words(event)}"
  }))

  var text = ""
  for page in rows.chunks(40) {
    text.add(format_table([heading("STEP")] + page, [:right]) + "\n")
  }

  text
}

fn assumptions(sketch: Sketch, runs: [History]) -> Text {
  var text = "FIRST BROKEN ASSUMPTION\n"
  for at, run in runs {
    lapses = model.all_lapses(sketch, run.frames)
    text.add("  {titles[at]}: {lapses.first().map(first => story(first)) else "none\n"}")
    if lapses.find_where(lapse => model.is_run_on(lapse)) is some(place) and place > 0 {
      text.add("  {titles[at]}, the first that a task runs on: {story(lapses[place])}")
    }
  }

  text
}

fn story(lapse: Lapse) -> Text {
  name = "c{lapse.condition}"
  ending: Text = match lapse.ending {
    :woke(:held) => "no harm: it came true in time"
    :woke(:slept_again) => "`wait until` tests again, but the signal is spent"
    :woke(:ran_on) => "and runs on as if it were true"
    :assigned => "as if {name} were still true"
  }

  var scenes: List<(Event, Text)> = [(lapse.cause, "<-- {name} is false"), (lapse.end, ending)]
  was_true = lapse.start.step < lapse.cause.step
  if was_true { scenes.insert(0, (lapse.start, "{name} is true")) }
  var rows = List<Row>()
  for (event, remark) in scenes {
    rows.push(["    step {event.step}", "line {event.line}", words(event), remark])
  }

  verdict = if was_true { "stops being true" } else { "is already false" }
  "t{lapse.end.task} assumes {name}, which {verdict} at step {lapse.cause.step}\n"
    + format_table(rows, [])
}

fn broken_invariants(sketch: Sketch, runs: [History]) -> Text {
  if sketch.invariants.is_empty() { return "" }
  var text = "FIRST BROKEN INVARIANT\n"
  for at, run in runs {
    finding = model.all_violations(sketch, run.frames).first().map(first => {
      event = first.event
      "i{first.broken} is false at step {event.step}, line {event.line}: {words(event)}"
    })

    text.add("  {titles[at]}: {finding else "none"}\n")
  }

  text + "\n"
}

fn difference(runs: [History], step_count: Int) -> Text {
  for at in 0..step_count {
    if runs.any(run => run.frames.get(at)?.state != runs[0].frames.get(at)?.state) {
      return side_by_side(runs, at)
    }
  }

  "FIRST DIFFERENCE\n  None: all three disciplines take the same steps.\n"
}

fn side_by_side(runs: [History], at: Size) -> Text {
  events = runs.map(run => run.frames.get(at)?.event)
  frames = runs.map(run => run.frames[min(at, run.frames.size - 1)])
  var rows: List<Row> = [
    heading("FIRST DIFFERENCE"),
    row("  step {at + 1}", events, event => event.map(taken => words(taken)) else "nobody can run"),
    row("  at line", events, event => event.map(taken => "{taken.line}") else "-"),
    row("  inside", frames, frame => frame.state.inside.map(task => tagged(frame, task)) else "-"),
  ]

  rows += queue("urgent queue", frames.map(frame => frame.state.urgent.map(task => "t{task}")))
  rows += queue(
    "entry queue",
    frames.map(frame => frame.state.entry.map(task => tagged(frame, task))),
  )
  for condition in 0..condition_count {
    rows += queue("asleep on c{condition}", frames.map(frame => sleepers(frame, condition)))
  }

  for counter in 0..counter_count {
    rows.push(row("  value of n{counter}", frames, frame => "{frame.state.values[counter]}"))
  }

  rows.push(row("  who runs next", runs, run => {
    var later = run.frames[min(at + 1, run.frames.size)..].map(frame => "t{frame.event.task}")
    later.dedup()
    if later.is_empty() { "-" } else { later.first_items(3).join(", ") }
  }))

  format_table(rows, [])
}

fn queue(label: Str, columns: [List<Text>]) -> List<Row> {
  var rows: List<Row> = [row("  {label}", columns, names => names.first() else "-")]
  for place in 1..(columns.map(names => names.size).max() else 0) {
    rows.push(row("", columns, names => names.get(place) else ""))
  }

  rows
}

fn totals(runs: [History]) -> Text {
  counts = runs.map(run => run.totals())
  var rows: List<Row> = [
    heading("TOTALS"),
    row("  steps", counts, count => "{count.steps}"),
    row("  switches", counts, count => "{count.switches}"),
    row("  wakeups", counts, count => "{count.wakeups}"),
    row("    false, slept again", counts, count => "{count.slept_again}"),
    row("    false, ran on", counts, count => "{count.ran_on}"),
    ["  rechecks made", "-", "-", "{counts[2].rechecks_made}"],
    ["  rechecks saved by masks", "-", "-", "{counts[2].rechecks_saved}"],
  ]

  for counter in 0..counter_count {
    rows.push(row("  final n{counter}", runs, run => "{run.end().state.values[counter]}"))
  }

  format_table(rows, [:left, :right, :right, :right])
}

fn asleep_forever(sketch: Sketch, runs: [History]) -> Text {
  var text = ""
  for at, run in runs {
    if run.is_stopped { continue }
    for condition, formula in sketch.conditions {
      names = sleepers(run.end(), condition).join(", ")
      if names.is_empty() { continue }
      is_true = model.holds(formula, run.end().state)
      verdict = if is_true { "true: a wakeup was lost" } else { "false" }
      text.add("  {titles[at]}: {names} on c{condition}, which is {verdict}\n")
    }
  }

  if text.is_empty() { "" } else { "\nASLEEP FOREVER\n{text}" }
}

fn stopped_early(runs: [History], max_steps: Size) -> Text {
  var text = ""
  for at, run in runs {
    if run.is_stopped {
      text.add("  {titles[at]}: still running after {max_steps} steps\n")
    }
  }

  if text.is_empty() { "" } else { "\nSTOPPED EARLY\n{text}" }
}

fn words(event: Event) -> Text {
  name = "t{event.task}"
  match event.action {
    :entered => "{name} enters"
    :left => "{name} leaves"
    :returned => "{name} takes it back"
    :assigned(counter, value) => "{name} sets n{counter} to {value}"
    :branched(_, answer) => "{name} finds its if {answer}"
    :passed(condition) => "{name} finds c{condition} true"
    :slept(condition) => "{name} sleeps on c{condition}"
    :woke(condition, :held) => "{name} wakes, c{condition} true"
    :woke(condition, :ran_on) => "{name} wakes, c{condition} FALSE"
    :woke(_, :slept_again) => "{name} wakes, sleeps again"
    :signaled(_, :nobody) => "{name} signals nobody"
    :signaled(_, :ignored) => "{name} signals, ignored"
    :signaled(_, :readied(task)) => "{name} readies t{task}"
    :signaled(_, :handed_to(task)) => "{name} hands over to t{task}"
  }
}

fn tagged(frame: Frame, task: Size) -> Text {
  if frame.waiting.has(task) { "t{task} (woken)" } else { "t{task}" }
}

fn sleepers(frame: Frame, condition: Size) -> List<Text> {
  frame.state.naps.filter(nap => nap.condition == condition).map(nap => "t{nap.task}")
}

fn heading(label: Str) -> Row { row(label, titles, title => title) }

fn row<T>(label: Str, columns: [T], cell: fn(T) -> Text) -> Row {
  ["{label}"] + columns.map(column => cell(column))
}
