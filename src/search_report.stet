// Words what the search finds under each discipline.
import io
import ./monitor { Discipline }
import ./program { Program }
import ./search { Survey, search }

pub fn write_search(program: Program, add: fn([u8]) fails io.Error) {
  add("SEARCH OF EVERY ORDER\n")
  for discipline in Discipline.all {
    title = discipline.title
    Survey { findings, gave_up_after } = search(program, discipline)
    for finding in findings {
      // An order can have millions of names, so it isn't joined into one text.
      add("  {title}: {finding.trouble.title}, with --order ")
      for turn, task in finding.order {
        if turn > 0 { add(",") }
        add(program.task_names[task])
      }

      add("\n")
    }

    if gave_up_after is some(turns) {
      add("  {title}: gave up after {turns} turns\n")
    } else if findings.is_empty() {
      add("  {title}: none\n")
    }
  }
}
