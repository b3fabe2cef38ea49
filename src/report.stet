// Words the findings, with a column for each discipline.
import unicode
import ./difference { Difference, Side, first_difference }
import ./invariants { Violation }
import ./lapses { Lapse }
import ./machine { Event, Overflow }
import ./monitor { Discipline, Monitor, Task, Turn }
import ./program { Program }
import ./runner { step_limit }
import ./summary { Summary, summarize }
import ./wording { describe, task_list }

type Row = List<Text>

pub fn report(program: Program, order: [Task] = [], max_steps: Size = step_limit) -> Text {
  summaries = summarize_all(program, order, max_steps)
  var sections: List<Text> = [lapse_section(program, summaries)]
  if not program.invariant_tests.is_empty() { sections.push(invariant_section(program, summaries)) }
  sections += [difference_section(program, order, max_steps), totals_section(program, summaries)]
  if summaries.any(summary => not summary.stranded.is_empty()) {
    sections.push(stranded_section(program, summaries))
  }

  if summaries.any(summary => summary.is_stopped) { sections.push(stopped_section(summaries)) }
  sections.join("\n")
}

// If several runs overflow, it fails with the earliest, which is where a trace stops.
fn summarize_all(program: Program, order: [Task], max_steps: Size) -> List<Summary> {
  var summaries = List<Summary>(), overflows = List<Overflow>()
  for discipline in Discipline.all {
    summaries.push(summarize(program, discipline, order, max_steps)) catch overflow {
      overflows.push(overflow)
    }
  }

  if overflows.min_by(overflow => overflow.step) is some(earliest) { fail earliest }
  summaries
}

fn lapse_section(program: Program, summaries: [Summary]) -> Text {
  var text = "FIRST BROKEN ASSUMPTION\n"
  for summary in summaries {
    title = summary.discipline.title
    first = summary.first_lapse else {
      text.add("  {title}: none\n")
      continue
    }

    text.add("  {title}: {lapse_story(program, first)}")

    // A lapse that's caught or mended mustn't hide one that a task runs on.
    if summary.first_ran_on is some(ran_on) and ran_on != first {
      text.add("  {title}, the first that a task runs on: {lapse_story(program, ran_on)}")
    }
  }

  text
}

fn lapse_story(program: Program, lapse: Lapse) -> Text {
  task = program.task_names[lapse.end.task]
  condition = program.condition_names[lapse.condition]
  var rows = List<Row>(), verdict = "which is already false"
  if lapse.cause != lapse.start {
    rows.push(story_row(program, lapse.start, "{condition} is true"))
    verdict = "which stops being true"
  }

  rows.push(story_row(program, lapse.cause, "<-- {condition} is false"))
  rows.push(story_row(program, lapse.end, match lapse.ending {
    :woke(:held) => "no harm: it came true in time"
    :woke(:slept_again) => "`wait until` tests again, but the signal is spent"
    :woke(:ran_on) => "and runs on as if it were true"
    :assigned => "as if {condition} were still true"
  }))

  "{task} assumes {condition}, {verdict} at step {lapse.cause.step}\n"
    + unicode.format_table(rows, [])
}

fn story_row(program: Program, event: Event, remark: Str) -> Row {
  ["    step {event.step}", "line {event.line}", describe(program, event), remark]
}

fn invariant_section(program: Program, summaries: [Summary]) -> Text {
  var text = "FIRST BROKEN INVARIANT\n"
  for summary in summaries {
    finding = summary.first_violation.map(first => violation_story(program, first)) else "none"
    text.add("  {summary.discipline.title}: {finding}\n")
  }

  text
}

fn violation_story(program: Program, violation: Violation) -> Text {
  Violation { broken, event } = violation
  name = program.invariant_names[broken]
  "{name} is false at step {event.step}, line {event.line}: {describe(program, event)}"
}

fn difference_section(program: Program, order: [Task], max_steps: Size) -> Text {
  Difference { step, sides } = first_difference(program, order, max_steps)
    else return "FIRST DIFFERENCE\n  None: all three disciplines take the same steps.\n"

  var rows: List<Row> = [
    row("FIRST DIFFERENCE", sides, side => side.monitor.discipline.title),
    row("  step {step}", sides, side => if side.event is some(event) {
      describe(program, event)
    } else {
      "nobody can run"
    }),
    row("  at line", sides, side => if side.event is some(event) { "{event.line}" } else { "-" }),
    row("  inside", sides, side => owner_cell(program, side.monitor)),
  ]

  rows += queue_rows(
    "urgent queue",
    sides,
    side => side.monitor.urgent.map(task => program.task_names[task]),
  )
  rows += queue_rows(
    "entry queue",
    sides,
    side => side.monitor.entry.map(turn => turn_cell(program, turn)),
  )
  for condition, name in program.condition_names {
    rows += queue_rows("asleep on {name}", sides, side => {
      side.monitor.sleepers[condition].map(sleeper => program.task_names[sleeper.task])
    })
  }

  for counter, name in program.counter_names {
    rows.push(row("  value of {name}", sides, side => "{side.monitor.counters.values[counter]}"))
  }

  rows.push(row("  who runs next", sides, side => {
    if side.next_to_run.is_empty() { "-" } else { task_list(program, side.next_to_run) }
  }))

  unicode.format_table(rows, [])
}

// Lists a queue downward from its front, so that a long one doesn't widen the table.
fn queue_rows(label: Str, sides: [Side], names: fn(Side) -> List<Text>) -> List<Row> {
  queues = sides.map(side => names(side))
  var rows: List<Row> = [row("  {label}", queues, queue => queue.first() else "-")]
  while queues.any(queue => queue.size > rows.size) {
    place = rows.size
    rows.push(row("", queues, queue => queue.get(place) else ""))
  }

  rows
}

fn owner_cell(program: Program, monitor: Monitor) -> Text {
  match monitor.owner {
    :free => "-"
    :handed(turn) => turn_cell(program, turn)
    :active(task) => program.task_names[task]
  }
}

fn turn_cell(program: Program, turn: Turn) -> Text {
  name = program.task_names[turn.task]
  if turn.reason is :woken(_) { "{name} (woken)" } else { name }
}

fn totals_section(program: Program, summaries: [Summary]) -> Text {
  var rows: List<Row> = [
    row("TOTALS", summaries, summary => summary.discipline.title),
    row("  steps", summaries, summary => "{summary.totals.steps}"),
    row("  switches", summaries, summary => "{summary.totals.switches}"),
    row("  wakeups", summaries, summary => "{summary.totals.wakeups}"),
    row("    false, slept again", summaries, summary => "{summary.totals.slept_again}"),
    row("    false, ran on", summaries, summary => "{summary.totals.ran_on}"),
    row(
      "  rechecks made",
      summaries,
      summary => recheck_cell(summary, summary.totals.rechecks_made),
    ),
    row(
      "  rechecks saved by masks",
      summaries,
      summary => recheck_cell(summary, summary.totals.rechecks_saved),
    ),
  ]

  for counter, name in program.counter_names {
    rows.push(row("  final {name}", summaries, summary => "{summary.values[counter]}"))
  }

  unicode.format_table(rows, [:left, :right, :right, :right])
}

fn recheck_cell(summary: Summary, count: Int) -> Text {
  if summary.discipline is :automatic { "{count}" } else { "-" }
}

fn stranded_section(program: Program, summaries: [Summary]) -> Text {
  var text = "ASLEEP FOREVER\n"
  for summary in summaries {
    for group in summary.stranded {
      names = task_list(program, group.tasks)
      verdict = if group.is_true { "true: a wakeup was lost" } else { "false" }
      condition = program.condition_names[group.condition]
      text.add("  {summary.discipline.title}: {names} on {condition}, which is {verdict}\n")
    }
  }

  text
}

fn stopped_section(summaries: [Summary]) -> Text {
  var text = "STOPPED EARLY\n"
  for summary in summaries {
    if not summary.is_stopped { continue }
    text.add("  {summary.discipline.title}: still running after {summary.totals.steps} steps\n")
  }

  text
}

fn row<T>(label: Str, columns: [T], cell: fn(T) -> Text) -> Row {
  var cells: Row = [label]
  for column in columns { cells.push(cell(column)) }
  cells
}
