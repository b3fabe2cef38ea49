// Words the findings, with a column for each discipline.
import unicode
import ./monitor { Discipline }
import ./program { Program }
import ./summary { Summary, summarize }

type Row = List<Text>

pub fn report(program: Program) -> Text {
  summaries = Discipline.all.map(discipline => summarize(program, discipline))
  var sections: List<Text> = [totals_section(program, summaries)]
  if summaries.any(summary => not summary.stranded.is_empty()) {
    sections.push(stranded_section(program, summaries))
  }

  sections.join("\n")
}

fn totals_section(program: Program, summaries: [Summary]) -> Text {
  var rows: List<Row> = [
    row("TOTALS", summaries, summary => summary.discipline.title),
    row("  steps", summaries, summary => "{summary.totals.steps}"),
    row("  switches", summaries, summary => "{summary.totals.switches}"),
    row("  wakeups", summaries, summary => "{summary.totals.wakeups}"),
    row("    false, slept again", summaries, summary => "{summary.totals.slept_again}"),
    row("    false, ran on", summaries, summary => "{summary.totals.ran_on}"),
    row(
      "  rechecks made",
      summaries,
      summary => recheck_cell(summary, summary.totals.rechecks_made),
    ),
    row(
      "  rechecks saved by masks",
      summaries,
      summary => recheck_cell(summary, summary.totals.rechecks_skipped),
    ),
  ]

  for counter, name in program.counter_names {
    rows.push(row("  final {name}", summaries, summary => "{summary.values[counter]}"))
  }

  unicode.format_table(rows, [:left, :right, :right, :right])
}

fn recheck_cell(summary: Summary, count: Int) -> Text {
  if summary.discipline is :automatic { "{count}" } else { "-" }
}

fn stranded_section(program: Program, summaries: [Summary]) -> Text {
  var text = "ASLEEP FOREVER\n"
  for summary in summaries {
    for group in summary.stranded {
      names = group.tasks.map(task => program.task_names[task]).join(", ")
      verdict = if group.is_true { "true: a wakeup was lost" } else { "false" }
      condition = program.condition_names[group.condition]
      text.add("  {summary.discipline.title}: {names} on {condition}, which is {verdict}\n")
    }
  }

  text
}

fn row<T>(label: Str, columns: [T], cell: fn(T) -> Text) -> Row {
  var cells: Row = [label]
  for column in columns { cells.push(cell(column)) }
  cells
}
