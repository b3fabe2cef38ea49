// One branch of the search: a run that's taken a turn at a time, and watched for trouble.
import ./assumptions { Assumptions }
import ./invariants { violation_at }
import ./machine { Event, Machine }
import ./monitor { Discipline, Monitor, Task, candidates }
import ./position { position_of }
import ./program { Program }
import ./run { Run }

// These are in the sequence that they're printed in.
pub table Trouble   | title: Str {
  broken_invariant  | "broken invariant"
  broken_assumption | "runs on a broken assumption"
  lost_wakeup       | "lost wakeup"
  asleep_forever    | "asleep forever"
  overflow          | "overflow"
}

pub type Status = goes_on | ended | cut_short
pub data Outcome { status: Status, steps: Int, troubles: List<Trouble> }

pub type Branch { program: read Program, machine: Machine, assumptions: Assumptions }

pub fn Branch.new(program: Program, discipline: Discipline) -> Branch {
  Branch { program, machine: Machine(program, discipline), assumptions: Assumptions(program) }
}

// The tasks that may have the next turn, in the order that they're declared.
pub fn Branch.choices(self) -> List<Task> { candidates(@machine.monitor.entry).sorted() }

pub fn Branch.position(self) -> List<u8> { position_of(@machine, @assumptions) }

// Gives the task its turn, and runs until the next would begin. `run` has the turns so far.
pub fn Branch.play(edit self, task: Task, max_steps: Int, run: ProofOnly<Run>) -> Outcome {
  var troubles = List<Trouble>(), steps = 0
  while steps == 0 or not @machine.monitor.is_between_turns() {
    if steps == max_steps { return Outcome { status: :cut_short, steps, troubles } }
    chosen = if steps == 0 { some(task) } else { none }
    steps += 1
    next = @machine.step(chosen) catch _ {
      troubles.push(:overflow)
      return Outcome { status: :ended, steps, troubles }
    }

    event = next else panic("a task can run until the turn is over")
    if @observe(event, proof_only(run.then(task))) is some(trouble) {
      troubles.push_unique(trouble)
    }
  }

  if not @machine.monitor.entry.is_empty() { return Outcome { status: :goes_on, steps, troubles } }
  if trouble_at_end(@machine.monitor) is some(trouble) { troubles.push(trouble) }
  Outcome { status: :ended, steps, troubles }
}

// A step has at most one trouble, since a task that runs on doesn't give up the monitor.
fn Branch.observe(edit self, event: Event, run: ProofOnly<Run>) -> Trouble? {
  breach = @assumptions.observe(event, run)
  if breach is not none or event.action is :woke(_, :ran_on) { return :broken_assumption }
  violation = violation_at(@program, event, @machine.monitor.counters.values)
  if violation is none { none } else { :broken_invariant }
}

fn trouble_at_end(monitor: Monitor) -> Trouble? {
  if monitor.has_eligible_sleeper() { return :lost_wakeup }
  if monitor.sleepers.all(queue => queue.is_empty()) { none } else { :asleep_forever }
}
