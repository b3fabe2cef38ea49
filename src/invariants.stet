// Checks a program's invariants, which have to be true whenever a task gives up the monitor.
import ./expression { is_true }
import ./machine { Action, Event }
import ./program { Program }
import ./run_spec { RunSpec }

// An invariant's position in the list of invariants.
pub type Invariant = Size

pub data Violation { broken: Invariant, event: Event }

// A task leaves, sleeps or hands over at this step, and the invariant is false just after it.
pub spec fn is_violated(run: RunSpec, broken: Int, step: Int) -> Bool {
  run.event(step) is some(event)
    and event.action is :left | :slept(_) | :woke(_, :slept_again) | :signaled(_, :handed_to(_))
    and run.program.invariant_tests.get(broken) is some(formula)
    and not is_true(formula, run.values(step))
}

// Of the violations up to step `end`, this is the first, and in a tie the first declared. It's none
// only if there are none.
pub spec fn is_first_violation(run: RunSpec, end: Int, found: Violation?) -> Bool {
  if found is some(Violation { broken, event })
      and not (run.has(event) and event.step <= end and is_violated(run, broken, event.step)) {
    return false
  }

  every step in 1..=end {
    every other: Invariant {
      if is_violated(run, other, step) {
        found is some(first)
          and (first.event.step < step or (first.event.step == step and first.broken <= other))
      }
    }
  }
}

// Takes each step in turn, with the counters as it left them.
pub fn keep_first_violation(
  edit first: Violation?,
  program: Program,
  event: Event,
  values: [Int],
  run: ProofOnly<RunSpec>,
) {
  proved require identical(program, run.program), run.has(event), values == run.values(event.step)
  proved require is_first_violation(run, event.step - 1, first)
  claim is_first_violation(run, event.step, first)

  if program.invariant_tests.is_empty() or first is not none { return }
  first = violation_at(program, event, values)
}

// Returns the first invariant that the step leaves false, if it's a step that's checked.
pub fn violation_at(program: Program, event: Event, values: [Int]) -> Violation? {
  if not gives_up_monitor(event.action) { return none }
  broken = try program.invariant_tests.find_where(formula => not formula.evaluate(values))
  Violation { broken, event }
}

fn gives_up_monitor(action: Action) -> Bool {
  match action {
    :left | :slept(_) => true
    :woke(_, awakening) => awakening is :slept_again
    :signaled(_, outcome) => outcome is :handed_to(_)
    :entered | :returned | :assigned(_, _) | :branched(_, _) | :passed(_) => false
  }
}
