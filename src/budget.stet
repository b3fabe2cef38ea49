// Limits a search's time and memory. Both are estimated from the program and not measured, so a
// search stops at the same place on every machine. The estimates are meant to be on the high side
// for a program of any shape, which slow/limits.sh checks.
import ./expression { Sum, Test }
import ./program { Address, Program }
import ./syntax { max_nesting }

// A unit of work is about what it takes to copy and free a byte of a branch.
pub data Limits { work: Int = 30_000_000_000, bytes: Int = 900_000_000 }

// What a position takes beyond its own bytes: its entry in the set, and its turn in the orders.
const bytes_per_position = 200

pub type Budget { step_work: Int, branch_bytes: Int, work_left: Int, bytes_left: Int }

pub fn Budget.new(program: Program, limits: Limits) -> Budget {
  Budget {
    step_work: step_work(program),
    branch_bytes: branch_bytes(program),
    work_left: limits.work,
    bytes_left: limits.bytes,
  }
}

// The most steps that the next turn may take. It's 0 once either limit has been reached.
pub fn Budget.steps_allowed(self) -> Int {
  if @work_left < 0 or @bytes_left < 0 { 0 } else { @work_left / @step_work }
}

// A turn is played on a copy of a branch.
pub fn Budget.pay_for_turn(edit self, steps: Int) {
  @work_left -= @branch_bytes + steps * @step_work
}

pub fn Budget.hold_branch(edit self) { @bytes_left -= @branch_bytes }

pub fn Budget.free_branch(edit self) { @bytes_left += @branch_bytes }

pub fn Budget.hold_position(edit self, size: Size) { @bytes_left -= 2 * size + bytes_per_position }

// A step can run the largest instruction, go in and out of the deepest blocks, and look at every
// condition, mask and invariant.
fn step_work(program: Program) -> Int {
  var largest = (program.tests + program.choice_tests).map(test_size).max() else 0, jumps = 0
  for instruction in program.code {
    match instruction.operation {
      :assign(_, sum) => largest = max(largest, sum_size(sum))
      :jump(_) | :begin_repeat(_) | :end_repeat(_) => jumps += 1
      :enter | :leave | :branch(_, _) | :wait(_, _) | :signal(_) | :broadcast(_) | :stop => {}
    }
  }

  watched = program.tests.sum(test_size) + program.invariants.sum(test_size)
  mask_words = (program.tests.size + 1) * program.layout.initial_values.size.ceil_div(64)
  150 + 50 * largest + 5 * min(jumps, 2 * max_nesting) + 12 * watched + mask_words
}

fn branch_bytes(program: Program) -> Int {
  by_start = task_bytes(program)
  1000
    + 25 * program.layout.initial_values.size
    + 200 * program.tests.size
    + program.starts.sum(start => by_start[start])
}

// The bytes that a task adds to a branch, by where its code starts. Queues and maps keep their room
// when they're emptied, so it counts for every condition that it may ever wait on.
fn task_bytes(program: Program) -> Map<Address, Int> {
  wait_bytes = program.tests.map(formula => 200 + 30 * test_size(formula))
  var by_start = Map<Address, Int>(), start: Address = 0, awaited = Set<Size>(), loops = 0
  for address, instruction in program.code {
    match instruction.operation {
      :wait(condition, _) => awaited.add(condition)
      :begin_repeat(_) => loops += 1
      :stop => {
        waits = awaited.keys().sum(condition => wait_bytes[condition])
        by_start[start] = 200 + 30 * min(loops, max_nesting) + waits
        (start, awaited, loops) = (address + 1, Set(), 0)
      }
      else => {}
    }
  }

  by_start
}

fn test_size(formula: Test) -> Int {
  1 + match formula {
    :compare(left, _, right) => sum_size(left) + sum_size(right)
    :both(left, right) | :either(left, right) => test_size(left) + test_size(right)
    :negated(inner) => test_size(inner)
  }
}

fn sum_size(sum: Sum) -> Int { sum.added.size + sum.subtracted.size }
