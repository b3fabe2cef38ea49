// Puts steps and tasks into words.
import ./machine { Event }
import ./monitor { Task }
import ./program { Program }

// These are kept short, so that three fit side by side.
pub fn describe(program: Program, event: Event) -> Text {
  conditions = program.condition_names
  deed: Text = match event.action {
    :entered => "enters"
    :returned => "takes it back"
    :woke(condition, :held) => "wakes, {conditions[condition]} true"
    :woke(condition, :ran_on) => "wakes, {conditions[condition]} FALSE"
    :woke(_, :slept_again) => "wakes, sleeps again"
    :assigned(counter, value) => "sets {program.counter_names[counter]} to {value}"
    :branched(_, answer) => "finds its if {answer}"
    :passed(condition) => "finds {conditions[condition]} true"
    :slept(condition) => "sleeps on {conditions[condition]}"
    :signaled(_, :nobody) => "signals nobody"
    :signaled(_, :handed_to(task)) => "hands over to {program.task_names[task]}"
    :signaled(_, :readied(task)) => "readies {program.task_names[task]}"
    :signaled(_, :ignored) => "signals, ignored"
    :left => "leaves"
  }

  "{program.task_names[event.task]} {deed}"
}

pub fn task_list(program: Program, tasks: [Task]) -> Text {
  tasks.map(task => program.task_names[task]).join(", ")
}
