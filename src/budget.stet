// Limits a search's time and memory. Both are estimated from the program and not measured, so a
// search stops at the same place on every machine. Changing any price can move that place.
//
// Unless its comment gives a measurement, a price is a round estimate, and only the totals that it
// goes into have been measured. Those are meant to be on the high side for a program of any shape.
// budget.tests checks a branch's memory, and slow/search_limits.sh checks whole searches.
import ./expression { Sum, Test }
import ./program { Address, Program }
import ./syntax { max_nesting }

// A unit of work is about what it takes to copy and free a byte of a branch.
pub data Limits { work: Int = 30_000_000_000, bytes: Int = 900_000_000 }

// The prices of work. Raise one when the code that it stands for gets slower.
const work_per_step = 150         // `Machine.step` and `Branch.observe`, apart from what's below
const work_per_run_part = 50      // a part of the test or sum that the step's instruction works out
const work_per_watched_part = 20  // a part of a condition or an invariant, which any step may test
const work_per_jump = 5           // a jump or an end of a `repeat`, which `Context.go_to` follows
const work_per_mask_word = 1      // comparing or clearing a word in `Counters.refresh`
const work_per_name_byte = 20     // printing a byte of a task's name in each trouble's order

// Each part of a test has its own block of memory, so it slows as the tests outgrow the processor's
// caches. One was measured at about 4 ns in a small program, and up to 55 ns in a large one.
const parts_per_cache_penalty = 2000
const max_cache_penalty = 10

// The prices of the memory that all branches share. Raise one when the type beside it grows.
const bytes_per_name = 200          // a Text in `Program`, apart from its letters
const bytes_per_instruction = 200   // an `Instruction`
const bytes_per_assigned_term = 20  // a `Counter` in an assignment's `Sum`
const bytes_per_test_part = 180     // a `Test`, or a `Counter` in one of its sums
const bytes_per_mask_word = 16      // a word of a mask in `Counters`

// The prices of a branch's own memory. They're also the work of copying it.
const bytes_per_branch = 1000    // a `Branch` whose lists are empty
const bytes_per_value = 25       // a counter or a tally, in both `Counters` and `Beliefs`
const bytes_per_condition = 200  // its empty queue in `Monitor`, its answer and its `Holders`
const bytes_per_task = 200       // its `Context`, its `Turn` and its empty map in the `Ledger`
const bytes_per_repeat = 30      // an item of `Context.rounds_left`

// An entry in `Ledger.latest`, which was measured at up to this much.
const bytes_per_believed_term = 120

// What a task's wait adds to a branch: a `Sleeper`, and its `Event`s in `Holders`. A copy has no
// spare room, but its turn may then double each queue and map, and break each belief.
table BranchState | bytes_per_wait: Int {
  copied          | 200
  played          | 500
}

// The prices of the memory that `search` keeps beside its branches.
const bytes_per_position = 200       // its entry in the set of those seen, and its `Link`
const bytes_per_position_byte = 2    // a byte of the position itself, and as much spare room
const queue_bytes_per_branch = 1000  // two more slots for its `Lead`, while their queue grows

// Besides those that are held, there's a branch that's being played, its position, and the branch
// that passes the limit.
const spare_branches = 3

const counters_per_mask_word = 64

pub type Budget {
  step_work: Int,
  turn_work: Int,
  held_branch_bytes: Int,
  work_left: Int,
  bytes_left: Int,
  freed_branches: Int = 0,  // A freed branch's memory may be of no use to anything but another.
}

pub fn Budget.new(program: Program, limits: Limits) -> Budget {
  held_branch_bytes = branch_bytes(program, :played) + queue_bytes_per_branch
  Budget {
    step_work: step_work(program),
    turn_work: turn_work(program),
    held_branch_bytes,
    work_left: limits.work,
    bytes_left: limits.bytes - shared_bytes(program) - spare_branches * held_branch_bytes,
  }
}

// The most steps that the next turn may take. It's 0 once either limit has been reached.
pub fn Budget.steps_allowed(self) -> Int {
  if @work_left < 0 or @bytes_left < 0 { 0 } else { @work_left / @step_work }
}

pub fn Budget.pay_for_turn(edit self, steps: Int) { @work_left -= @turn_work + steps * @step_work }

pub fn Budget.hold_branch(edit self) {
  if @freed_branches > 0 { @freed_branches -= 1 } else { @bytes_left -= @held_branch_bytes }
}

pub fn Budget.free_branch(edit self) { @freed_branches += 1 }

pub fn Budget.hold_position(edit self, size: Size) {
  @bytes_left -= bytes_per_position + bytes_per_position_byte * size
}

// A step can run the largest instruction, go in and out of the deepest blocks, and look at every
// condition, mask and invariant.
fn step_work(program: Program) -> Int {
  test_sizes = program.condition_tests.map(test_size) + program.choice_tests.map(test_size)
  var largest = test_sizes.max() else 0, jumps = 0
  for instruction in program.code {
    match instruction.operation {
      :assign(_, sum) => largest = max(largest, sum_size(sum))
      :jump(_) | :begin_repeat(_) | :end_repeat(_) => jumps += 1
      :enter | :leave | :branch(_, _) | :wait(_, _) | :signal(_) | :broadcast(_) | :stop => {}
    }
  }

  watched = program.condition_tests.sum(test_size) + program.invariant_tests.sum(test_size)
  work_per_step
    + (work_per_run_part * largest + work_per_watched_part * watched) * cache_penalty(program)
    + work_per_jump * min(jumps, 2 * max_nesting)
    + work_per_mask_word * mask_words(program)
}

// How many times as long a part of a test takes in this program as in a small one.
fn cache_penalty(program: Program) -> Int {
  min(1 + size_of_all_tests(program) / parts_per_cache_penalty, max_cache_penalty)
}

// A turn is played on a copy of a branch, and each trouble's order may print its task's name.
fn turn_work(program: Program) -> Int {
  longest_name = program.task_names.map(name => name.size).max() else 0
  branch_bytes(program, :copied) + work_per_name_byte * longest_name
}

// Each condition has a mask, and there's one of the counters that have changed.
fn mask_words(program: Program) -> Int {
  (program.condition_tests.size + 1)
    * program.layout.initial_values.size.ceil_div(counters_per_mask_word)
}

// The program itself, and what the branches share: the masks, and a second copy of each condition.
fn shared_bytes(program: Program) -> Int {
  names = name_bytes(program.counter_names.values())
    + name_bytes(program.condition_names)
    + name_bytes(program.invariant_names)
    + name_bytes(program.task_names)
  code = program.code.sum(instruction => {
    terms = if instruction.operation is :assign(_, sum) { sum_size(sum) } else { 0 }
    bytes_per_instruction + bytes_per_assigned_term * terms
  })

  tests = size_of_all_tests(program) + program.condition_tests.sum(test_size)
  names + code + bytes_per_test_part * tests + bytes_per_mask_word * mask_words(program)
}

fn name_bytes(names: [Text]) -> Int { names.sum(name => bytes_per_name + name.size) }

fn branch_bytes(program: Program, state: BranchState) -> Int {
  by_start = task_bytes(program, state)
  bytes_per_branch
    + bytes_per_value * program.layout.initial_values.size
    + bytes_per_condition * program.condition_tests.size
    + program.starts.sum(start => by_start[start])
}

// The bytes that a task adds to a branch, by where its code starts. Queues and maps keep their room
// when they're emptied, so it counts for every condition that it may ever wait on. Its belief
// takes an entry in a map for each counter that the condition reads.
fn task_bytes(program: Program, state: BranchState) -> Map<Address, Int> {
  wait_bytes = program.condition_tests.map(
    formula => state.bytes_per_wait + bytes_per_believed_term * term_count(formula)
  )
  var by_start = Map<Address, Int>(), start: Address = 0, awaited = Set<Size>(), loops = 0
  for address, instruction in program.code {
    match instruction.operation {
      :wait(condition, _) => awaited.add(condition)
      :begin_repeat(_) => loops += 1
      :stop => {
        waits = awaited.keys().sum(condition => wait_bytes[condition])
        by_start[start] = bytes_per_task + bytes_per_repeat * min(loops, max_nesting) + waits
        (start, awaited, loops) = (address + 1, Set(), 0)
      }
      else => {}
    }
  }

  by_start
}

fn size_of_all_tests(program: Program) -> Int {
  program.condition_tests.sum(test_size)
    + program.choice_tests.sum(test_size)
    + program.invariant_tests.sum(test_size)
}

// Counts a test's parts: each comparison, `and`, `or` and `not`, and each term of its sums.
fn test_size(formula: Test) -> Int {
  1 + match formula {
    :compare(left, _, right) => sum_size(left) + sum_size(right)
    :both(left, right) | :either(left, right) => test_size(left) + test_size(right)
    :negated(inner) => test_size(inner)
  }
}

fn term_count(formula: Test) -> Int {
  match formula {
    :compare(left, _, right) => sum_size(left) + sum_size(right)
    :both(left, right) | :either(left, right) => term_count(left) + term_count(right)
    :negated(inner) => term_count(inner)
  }
}

// Counts a sum's terms. Its numbers are left out, since they were added up when it was read.
fn sum_size(sum: Sum) -> Int { sum.added.size + sum.subtracted.size }
