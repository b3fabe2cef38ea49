// A program's whole run under one discipline and in one order, for claims to speak of. Nothing
// stores a run: step n is whatever the real machine does on the nth call of `step`. The command
// runs none of this. Its steps are taken by a `Runner`, or in a search by a `Branch`.
import ./expression { is_true }
import ./machine { Event, Machine, changes_at_most, wakes_in_order }
import ./monitor { Discipline, Task, Turn, may_have_turn }
import ./order { next_name }
import ./program { Program }
import ./runner { Runner }

pub spec data RunSpec { program: Program, discipline: Discipline, order: List<Task> }

// The same run, with one more name at the end of its order.
pub spec fn RunSpec.then(self, task: Task) -> RunSpec { RunSpec { ..self, order: @order + [task] } }

// A step, and the machine just after it. There's no event at the start, or once the run has ended.
pub spec data Stage { event: Event?, machine: Machine, names_used: Int }

// There's no stage after the one that finds the run ended, or from an overflow on.
pub spec fn RunSpec.stage(self, step: Int) -> Stage? {
  opaque

  if step <= 0 {
    return Stage { event: none, machine: try first_machine(@program, @discipline), names_used: 0 }
  }

  earlier = try @stage(step - 1)
  if step > 1 and earlier.event is none { return none }

  monitor = earlier.machine.monitor
  position = next_name(@order, earlier.names_used, monitor.entry.items())
  is_turn = monitor.goes_to_entry()
  (event, machine) =
    try after_step(earlier.machine, if is_turn { @order.get(position) } else { none })
  Stage {
    event,
    machine,
    names_used: if is_turn { min(position + 1, @order.size) } else { earlier.names_used },
  }
}

// The runner has taken this run's steps so far, and the last was this one.
pub spec fn RunSpec.is_at(self, step: Int, runner: Runner) -> Bool {
  @stage(step) is some(stage)
    and identical(stage.machine, runner.machine)
    and stage.names_used == runner.names_used
    and runner.names_used <= @order.size
    and runner.order == @order
}

pub spec fn RunSpec.event(self, step: Int) -> Event? { @stage(step)?.event }

pub spec fn RunSpec.has(self, event: Event) -> Bool { @event(event.step) == event }

// The run takes at least this many steps.
pub spec fn RunSpec.reaches(self, step: Int) -> Bool {
  if step == 0 { @stage(0) is not none } else { @event(step) is not none }
}

// The condition is true just after the step.
pub spec fn RunSpec.is_met(self, condition: Int, step: Int) -> Bool {
  @program.condition_tests.get(condition) is some(formula)
    and @stage(step) is some(stage)
    and is_true(formula, stage.machine.monitor.counters.values)
}

// Of the steps from `start` on, `step` is the first after which the condition is false.
pub spec fn RunSpec.first_fails(self, condition: Int, start: Int, step: Int) -> Bool {
  start <= step
    and not @is_met(condition, step)
    and every earlier in start..step { @is_met(condition, earlier) }
}

pub spec fn RunSpec.values(self, step: Int) -> [Int] {
  if @stage(step) is some(stage) { stage.machine.monitor.counters.values } else { [] }
}

// The task takes none of the steps after `start`, up to and including `end`.
pub spec fn RunSpec.rests(self, task: Int, start: Int, end: Int) -> Bool {
  every step in start + 1..=end { not (@event(step) is some(event) and event.task == task) }
}

pub spec fn RunSpec.woken(self, step: Int) -> [Turn] {
  if @stage(step) is some(stage) { stage.machine.monitor.woken() } else { [] }
}

pub spec fn RunSpec.has_ended_by(self, step: Int) -> Bool {
  @stage(step) is some(stage) and stage.machine.monitor.is_idle()
}

// Each turn that begins in the first `end` steps goes to the order's next name, so none is dropped.
pub spec fn RunSpec.names_every_turn(self, end: Int) -> Bool {
  every step in 0..end {
    if @stage(step) is some(stage) and stage.machine.monitor.goes_to_entry() {
      @order.get(stage.names_used) is some(task)
        and may_have_turn(stage.machine.monitor.entry.items(), task)
    }
  }
}

// The two runs can't be told apart as far as this step.
pub spec fn RunSpec.agrees_with(self, other: RunSpec, end: Int) -> Bool {
  identical(@program, other.program)
    and every step in 0..=end { identical(@stage(step), other.stage(step)) }
}

// This never returns none, but building a machine could panic or loop on a program that `compile`
// didn't make. With an optional result, a proof reads such a call as none, and so needn't show that
// it returns.
fn first_machine(program: Program, discipline: Discipline) -> Machine? {
  Machine(program, discipline)
}

fn after_step(earlier: Machine, chosen: Task?) -> (Event?, Machine)? {
  var machine = copy earlier
  event = machine.step(chosen) catch _ { return none }
  (event, machine)
}

pub proof fn nothing_follows_the_end(run: RunSpec, end: Int, later: Int) {
  require 0 <= end < later, run.has_ended_by(end)
  decreases later
  claim run.event(later) is none
  claim run.stage(later) is none or run.has_ended_by(later)

  if later > end + 1 { nothing_follows_the_end(run, end, later - 1) }
}

// What `Machine.step` claims of one step, in terms of the run.
pub proof fn RunSpec.step_is_orderly(self, step: Int) {
  require @event(step) is not none
  claim step > 0, @reaches(step - 1)
  claim if @event(step) is some(event) {
    event.step == step and wakes_in_order(@woken(step - 1), event, @woken(step))
  }

  claim every condition: Int {
    if @event(step) is some(event) and event.action.target(@program.layout) is none {
      @is_met(condition, step) == @is_met(condition, step - 1)
    }
  } by {
    @values_follow(step)
  }

  claim every task: Task { @woken(step).count(turn => turn.task == task) <= 1 } by {
    if @stage(step) is some(stage) { stage.machine.monitor.woken_once(task) }
  }
}

pub proof fn RunSpec.values_follow(self, step: Int) {
  require @event(step) is not none
  claim if @event(step) is some(event) {
    changes_at_most(event.action.target(@program.layout), @values(step - 1), @values(step))
  }

  @keeps_its_tests(step - 1)
}

// Wherever the program reads `waiting(c)`, it gets the number of tasks that are asleep on c.
pub proof fn RunSpec.counts_its_sleepers(self, step: Int) {
  claim if @stage(step) is some(stage) {
    every condition, queue in stage.machine.monitor.sleepers {
      if @program.layout.tally_of(condition) is some(tally) {
        @values(step).get(tally) == queue.size
      }
    }
  }

  @keeps_its_tests(step)
}

pub proof fn RunSpec.wait_ends_when_met(self, step: Int) {
  claim if @event(step)?.action is some(:passed(condition) | :woke(condition, :held)) {
    @is_met(condition, step)
  }

  @keeps_its_tests(step)
}

proof fn RunSpec.keeps_its_tests(self, step: Int) {
  decreases step
  claim if @stage(step) is some(stage) {
    stage.machine.monitor.counters.tests == @program.condition_tests
  }

  claim if @stage(step) is some(stage) { identical(stage.machine.monitor.layout, @program.layout) }

  if step > 0 { @keeps_its_tests(step - 1) }
}

// Adding a name to the order doesn't change the turns that it named already.
pub proof fn RunSpec.keeps_its_past(self, task: Task, end: Int) {
  require end >= 0, @names_every_turn(end)
  decreases end
  claim @agrees_with(@then(task), end), @then(task).names_every_turn(end)

  if end > 0 { @keeps_its_past(task, end - 1) }
}
