import ./model
import ./program { compile }
import ./sketch { Sketch }

// This looks at what became of the task, and not at how the report chooses its words.
test "a broken assumption is only called harmless if its task gets past the wait rightly" {
  drawn = Sketch(u64(each(0..300)))
  histories = Discipline.all.map(discipline => model.history(drawn, discipline))
  if histories.any(history => history.overflow is not none) { return }  // There's no report.

  output = report(compile(drawn.source()))
  var column = 0
  for line in output.lines() {
    column = Discipline.all.find_where(other => line.starts_with("  {other.title}")) else column
    if not line.contains("no harm") { continue }

    step = line.words().get(1)?.to_int() else panic("a remark is on a step's row")
    rest = histories[column].frames[step - 1..].map(frame => frame.event)
    resumption = rest.first_where(event => {
      event.task == rest[0].task and event.action is not :woke(_, :slept_again)
    })

    expect resumption?.action is some(:woke(_, :held))
  }
}
