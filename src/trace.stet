// Lists every step of the three runs side by side.
import io
import unicode
import ./machine { Event }
import ./monitor { Discipline, Task }
import ./program { Program }
import ./runner { Runner, step_limit }
import ./wording { describe }

// Each page is lined up by itself, so a long run is printed as it goes.
const steps_per_page = 40

pub fn write_trace(
  program: Program,
  order: [Task],
  add: fn([u8]) fails io.Error,
  max_steps: Size = step_limit,
) {
  var runners = Discipline.all.map(discipline => Runner(program, discipline, order, max_steps))
  var page = List<List<Text>>(), step = 0
  loop {
    step += 1
    var cells: List<Text> = ["{step}"], is_running = false
    for edit runner in runners {
      event = runner.step() catch overflow {
        // The steps that led up to it are worth seeing.
        add(page_text(page))
        fail overflow
      }

      is_running = is_running or event is not none
      cells.push(cell(program, event))
    }

    if not is_running { return add(page_text(page)) }
    page.push(cells)
    if page.size == steps_per_page {
      add(page_text(page))
      page.clear()
    }
  }
}

fn cell(program: Program, event: Event?) -> Text {
  if event is some(taken) { "{taken.line}: ".pad_start(4) + describe(program, taken) } else { "" }
}

fn page_text(page: List<List<Text>>) -> Text {
  if page.is_empty() { return "" }
  var heading: List<Text> = ["STEP"]
  for discipline in Discipline.all { heading.push(discipline.title) }
  unicode.format_table([heading] + page, [:right]) + "\n"
}
