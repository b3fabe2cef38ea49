// One branch of the search: a run that's taken a turn at a time, and watched for trouble.
import ./beliefs { Beliefs, broken_belief_is_real, is_misled }
import ./counters { Condition }
import ./expression { is_true }
import ./invariants { Invariant, is_violated, violation_at }
import ./machine { Event, Machine }
import ./monitor { Discipline, Monitor, Task, candidates, may_have_turn }
import ./position { position_of }
import ./program { Program }
import ./run_spec { RunSpec }

// These are in the sequence that they're printed in.
pub table Trouble   | title: Str {
  broken_invariant  | "broken invariant"
  broken_assumption | "runs on a broken assumption"
  lost_wakeup       | "lost wakeup"
  asleep_forever    | "asleep forever"
  overflow          | "overflow"
}

// The trouble shows at this step of the run.
pub spec fn shows_at(run: RunSpec, trouble: Trouble, step: Int) -> Bool {
  match trouble {
    :broken_invariant => any broken: Invariant { is_violated(run, broken, step) }
    :broken_assumption => run.event(step)?.action is some(:woke(_, :ran_on))
      or any condition: Condition {
        any start: Int { is_misled(run, condition, start, step) }
      }
    :lost_wakeup => ends_with_sleeper(run, step, true)
    :asleep_forever =>
      ends_with_sleeper(run, step, false) and not ends_with_sleeper(run, step, true)
    :overflow => run.reaches(step - 1) and run.stage(step) is none
  }
}

pub spec fn leads_to(run: RunSpec, trouble: Trouble) -> Bool {
  any step: Int { shows_at(run, trouble, step) }
}

// The run has ended, and some task is asleep on a condition that has this answer.
spec fn ends_with_sleeper(run: RunSpec, step: Int, answer: Bool) -> Bool {
  run.stage(step)?.machine.monitor is some(end)
    and end.is_idle()
    and any condition, queue in end.sleepers {
      queue.size > 0 and is_true(end.counters.tests[condition], end.counters.values) == answer
    }
}

pub type Status = goes_on | ended | cut_short
pub data Outcome { status: Status, steps: Int, troubles: List<Trouble> }

pub type Branch { program: read Program, machine: Machine, beliefs: Beliefs }

// It has taken the run's steps so far.
spec fn Branch.follows(self, run: RunSpec) -> Bool {
  identical(@program, run.program)
    and @machine.steps >= 0
    and run.reaches(@machine.steps)
    and identical(run.stage(@machine.steps)?.machine, @machine)
    and run.names_every_turn(@machine.steps)
    and @beliefs.has_seen(run, @machine.steps)
}

// It has played just the turns that the run's order names.
pub spec fn Branch.has_played(self, run: RunSpec) -> Bool {
  @follows(run)
    and run.stage(@machine.steps)?.names_used == run.order.size
    and @machine.monitor.goes_to_entry()
}

pub spec fn Branch.offers(self, task: Task) -> Bool {
  may_have_turn(@machine.monitor.entry.items(), task)
}

pub fn Branch.new(program: Program, discipline: Discipline) -> Branch {
  spec run = RunSpec { program, discipline, order: [] }
  claim result.has_played(run)

  (start, beliefs) = (Machine(program, discipline), Beliefs(program))
  prove identical(run.stage(0)?.machine, start)
  prove beliefs.has_seen(run, 0)
  Branch { program, machine: start, beliefs }
}

// The tasks that may have the next turn, in the order that they're declared.
pub fn Branch.choices(self) -> List<Task> {
  claim every task: Task { result.has(task) == @offers(task) }

  candidates(@machine.monitor.entry).sorted()
}

pub fn Branch.position(self) -> List<u8> { position_of(@machine, @beliefs) }

// Gives the task its turn, and runs until the next would begin. `run` has the turns so far.
pub fn Branch.play(edit self, task: Task, max_steps: Int, run: ProofOnly<RunSpec>) -> Outcome {
  proved require @has_played(run), @offers(task)
  spec longer = run.then(task)
  claim if result.status is :goes_on { @has_played(longer) }
  claim every trouble in result.troubles { leads_to(longer, trouble) }

  proof run.keeps_its_past(task, @machine.steps)
  proof @beliefs.has_seen_both(run, longer, @machine.steps)
  var troubles = List<Trouble>(), steps = 0
  while steps == 0 or not @machine.monitor.is_between_turns() {
    invariant steps >= 0, @follows(longer)
    invariant longer.stage(@machine.steps)?.names_used == run.order.size + Int(steps > 0)
    invariant if steps == 0 { @machine.monitor.goes_to_entry() and @offers(task) }
    invariant every trouble in troubles { leads_to(longer, trouble) }

    if steps == max_steps { return Outcome { status: :cut_short, steps, troubles } }
    chosen = if steps == 0 { some(task) } else { none }
    steps += 1
    spec step = @machine.steps + 1
    next = @machine.step(chosen) catch _ {
      prove shows_at(longer, :overflow, step)
      troubles.push(:overflow)
      return Outcome { status: :ended, steps, troubles }
    }

    event = next else panic("a task can run until the turn is over")

    // The branch's step is the one that `--order` would take.
    prove longer.event(step) == event and event.step == step by { unfold longer.stage(step) 1 }
    if @observe(event, proof_only(longer)) is some(trouble) { troubles.push_unique(trouble) }
  }

  if not @machine.monitor.entry.is_empty() { return Outcome { status: :goes_on, steps, troubles } }
  if trouble_at_end(@machine.monitor) is some(trouble) {
    prove shows_at(longer, trouble, @machine.steps)
    troubles.push(trouble)
  }

  Outcome { status: :ended, steps, troubles }
}

// A step has at most one trouble, since a task that runs on doesn't give up the monitor.
fn Branch.observe(edit self, event: Event, run: ProofOnly<RunSpec>) -> Trouble? {
  proved require identical(@program, run.program), run.has(event)
  proved require @beliefs.has_seen(run, event.step - 1)
  proved require @machine.monitor.counters.values == run.values(event.step)
  claim identical(@program, old @program), identical(@machine, old @machine)
  claim @beliefs.has_seen(run, event.step)
  claim if result is some(trouble) { shows_at(run, trouble, event.step) }

  proof broken_belief_is_real(run, event.step)
  broken_belief = @beliefs.observe(event, @machine.monitor.counters.values, run)
  if broken_belief is not none or event.action is :woke(_, :ran_on) { return :broken_assumption }
  violation = violation_at(@program, event, @machine.monitor.counters.values)
  if violation is none { none } else { :broken_invariant }
}

fn trouble_at_end(monitor: Monitor) -> Trouble? {
  if monitor.has_eligible_sleeper() { return :lost_wakeup }
  if monitor.sleepers.all(queue => queue.is_empty()) { none } else { :asleep_forever }
}
