// Limits a search's time and memory. Both are estimated from the program and not measured, so a
// search stops at the same place on every machine. The estimates are meant to be on the high side
// for a program of any shape, which budget.tests and slow/search_limits.sh check.
import ./expression { Sum, Test }
import ./program { Address, Program }
import ./syntax { max_nesting }

// A unit of work is about what it takes to copy and free a byte of a branch.
pub data Limits { work: Int = 30_000_000_000, bytes: Int = 900_000_000 }

// What a position takes beyond its own bytes: its entry in the set, and its turn in the orders.
const bytes_per_position = 200

// While the queue of branches grows, it has two more slots for each.
const queue_bytes_per_branch = 1000

// Besides those that are held, there's a branch that's being played, its position, and the branch
// that passes the limit.
const spare_branches = 3

// What a task's wait adds to a branch. A copy has no spare room, but its turn may then double each
// queue and map, and break each assumption.
table BranchState | wait_bytes: Int {
  copied          | 200
  played          | 500
}

pub type Budget {
  step_work: Int,
  turn_work: Int,
  branch_bytes: Int,
  work_left: Int,
  bytes_left: Int,
  freed_branches: Int = 0,  // A freed branch's memory may be of no use to anything but another.
}

pub fn Budget.new(program: Program, limits: Limits) -> Budget {
  held = branch_bytes(program, :played) + queue_bytes_per_branch
  Budget {
    step_work: step_work(program),
    turn_work: turn_work(program),
    branch_bytes: held,
    work_left: limits.work,
    bytes_left: limits.bytes - shared_bytes(program) - spare_branches * held,
  }
}

// The most steps that the next turn may take. It's 0 once either limit has been reached.
pub fn Budget.steps_allowed(self) -> Int {
  if @work_left < 0 or @bytes_left < 0 { 0 } else { @work_left / @step_work }
}

pub fn Budget.pay_for_turn(edit self, steps: Int) { @work_left -= @turn_work + steps * @step_work }

pub fn Budget.hold_branch(edit self) {
  if @freed_branches > 0 { @freed_branches -= 1 } else { @bytes_left -= @branch_bytes }
}

pub fn Budget.free_branch(edit self) { @freed_branches += 1 }

pub fn Budget.hold_position(edit self, size: Size) { @bytes_left -= 2 * size + bytes_per_position }

// A step can run the largest instruction, go in and out of the deepest blocks, and look at every
// condition, mask and invariant.
fn step_work(program: Program) -> Int {
  test_sizes = program.tests.map(test_size) + program.choice_tests.map(test_size)
  var largest = test_sizes.max() else 0, jumps = 0
  for instruction in program.code {
    match instruction.operation {
      :assign(_, sum) => largest = max(largest, sum_size(sum))
      :jump(_) | :begin_repeat(_) | :end_repeat(_) => jumps += 1
      :enter | :leave | :branch(_, _) | :wait(_, _) | :signal(_) | :broadcast(_) | :stop => {}
    }
  }

  watched = program.tests.sum(test_size) + program.invariants.sum(test_size)
  test_work = (50 * largest + 20 * watched) * cache_penalty(program)
  150 + test_work + 5 * min(jumps, 2 * max_nesting) + mask_words(program)
}

// Each part of a test has its own block of memory. As the tests outgrow the processor's caches, a
// part comes to take about ten times as long.
fn cache_penalty(program: Program) -> Int { min(1 + size_of_all_tests(program) / 2000, 10) }

// A turn is played on a copy of a branch, and each trouble's order may print its task's name.
fn turn_work(program: Program) -> Int {
  longest_name = program.task_names.map(name => name.size).max() else 0
  branch_bytes(program, :copied) + 20 * longest_name
}

// Each condition has a mask, and there's one of the counters that have changed.
fn mask_words(program: Program) -> Int {
  (program.tests.size + 1) * program.layout.initial_values.size.ceil_div(64)
}

// The program itself, and what the branches share: the masks, and a second copy of each condition.
fn shared_bytes(program: Program) -> Int {
  names = name_bytes(program.counter_names.values())
    + name_bytes(program.condition_names)
    + name_bytes(program.invariant_names)
    + name_bytes(program.task_names)
  code = program.code.sum(instruction => {
    if instruction.operation is :assign(_, sum) { 200 + 20 * sum_size(sum) } else { 200 }
  })

  tests = size_of_all_tests(program) + program.tests.sum(test_size)
  names + code + 180 * tests + 16 * mask_words(program)
}

fn name_bytes(names: [Text]) -> Int { names.sum(name => 200 + name.size) }

fn branch_bytes(program: Program, state: BranchState) -> Int {
  by_start = task_bytes(program, state)
  1000
    + 25 * program.layout.initial_values.size
    + 200 * program.tests.size
    + program.starts.sum(start => by_start[start])
}

// The bytes that a task adds to a branch, by where its code starts. Queues and maps keep their room
// when they're emptied, so it counts for every condition that it may ever wait on. Its assumption
// takes an entry in a map for each counter that the condition reads.
fn task_bytes(program: Program, state: BranchState) -> Map<Address, Int> {
  wait_bytes = program.tests.map(formula => state.wait_bytes + 120 * term_count(formula))
  var by_start = Map<Address, Int>(), start: Address = 0, awaited = Set<Size>(), loops = 0
  for address, instruction in program.code {
    match instruction.operation {
      :wait(condition, _) => awaited.add(condition)
      :begin_repeat(_) => loops += 1
      :stop => {
        waits = awaited.keys().sum(condition => wait_bytes[condition])
        by_start[start] = 200 + 30 * min(loops, max_nesting) + waits
        (start, awaited, loops) = (address + 1, Set(), 0)
      }
      else => {}
    }
  }

  by_start
}

fn size_of_all_tests(program: Program) -> Int {
  program.tests.sum(test_size)
    + program.choice_tests.sum(test_size)
    + program.invariants.sum(test_size)
}

fn test_size(formula: Test) -> Int {
  1 + match formula {
    :compare(left, _, right) => sum_size(left) + sum_size(right)
    :both(left, right) | :either(left, right) => test_size(left) + test_size(right)
    :negated(inner) => test_size(inner)
  }
}

fn term_count(formula: Test) -> Int {
  match formula {
    :compare(left, _, right) => sum_size(left) + sum_size(right)
    :both(left, right) | :either(left, right) => term_count(left) + term_count(right)
    :negated(inner) => term_count(inner)
  }
}

fn sum_size(sum: Sum) -> Int { sum.added.size + sum.subtracted.size }
