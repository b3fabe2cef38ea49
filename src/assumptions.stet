// What tasks go on assuming once they're past a `wait`.
import ./counters { Condition }
import ./expression { Counter, reads }
import ./machine { Action }
import ./program { Program }
import ./run { Run }

// At step `start` a task got past a wait, and at step `end` it assigns a counter that the condition
// reads. It has assumed the condition all along, though that's now false.
pub spec fn is_misled(run: Run, condition: Condition, start: Int, end: Int) -> Bool {
  run.event(start) is some(wait)
    and run.event(end) is some(assignment)
    and start < end
    and gets_past(wait.action, condition)
    and assignment.task == wait.task
    and assignment.action is :assigned(counter, _)
    and depends_on(run.program, condition, counter)
    and keeps_assuming(run, wait.task, condition, start, end - 1)
    and not run.is_met(condition, end - 1)
}

spec fn gets_past(action: Action, condition: Int) -> Bool {
  action is :passed(found) | :woke(found, :held) and found == condition
}

// None of the task's steps after `start`, up to and including `end`, ends its assumption.
spec fn keeps_assuming(run: Run, task: Int, condition: Int, start: Int, end: Int) -> Bool {
  every step in start + 1..=end {
    not (run.event(step) is some(event)
      and event.task == task
      and lets_go(run.program, event.action, condition))
  }
}

// The step leaves the monitor, or tests or assigns a counter that the condition reads.
spec fn lets_go(program: Program, action: Action, condition: Int) -> Bool {
  action is :left or any counter: Counter {
    depends_on(program, condition, counter) and touches(program, action, counter)
  }
}

spec fn touches(program: Program, action: Action, counter: Counter) -> Bool {
  match action {
    :assigned(assigned, _) => assigned == counter
    :passed(condition) | :slept(condition) | :woke(condition, _) =>
      depends_on(program, condition, counter)
    :branched(choice, _) =>
      program.choice_tests.get(choice) is some(formula) and reads(formula, counter)
    :entered | :returned | :signaled(_, _) | :left => false
  }
}

spec fn depends_on(program: Program, condition: Int, counter: Counter) -> Bool {
  program.tests.get(condition) is some(formula) and reads(formula, counter)
}
