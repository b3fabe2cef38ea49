import random
import sim
import ./branch { Branch }
import ./monitor { Discipline, Task }
import ./program { compile }
import ./run_spec { RunSpec }

// Repeats the text, with @ standing for 0, 1, 2 and so on.
fn times(count: Size, text: Str) -> Text {
  List.filled_by(count, at => text.replace("@", "{at}")).join(" ")
}

// Lists and maps have the most spare room just past a power of two.
fn awkward_size(edit rng: random.Rng, max_bits: Int) -> Size {
  (1 << rng.between(0, max_bits)) / 2 + 1
}

// Tasks pass conditions and sleep at a gate. The last task breaks what they assume, and wakes them.
fn made_up_shape(seed: u64) -> Text {
  var rng = random.new(seed), text = "counter go = 0 condition open: go > 0 "
  (tasks, conditions) = (awkward_size(edit rng, 5), awkward_size(edit rng, 4))
  (width, depth) = (awkward_size(edit rng, 7), awkward_size(edit rng, 7))
  for condition in 0..conditions {
    text.add(times(width, "counter n{condition}_@ = 0"))
    text.add(" condition c{condition}: 0 == 0 {times(width, "+ n{condition}_@")} ")
  }

  text
    + "task {times(tasks, "t@,").trim_suffix(",")} \{ {times(depth, "repeat 2 \{")}"
    + " enter \{ {times(conditions, "wait until c@")} wait until open } {times(depth, "}")} }"
    + " task last \{ enter \{ {times(conditions, "n@_0 = 1")} go = 1 broadcast open } }"
}

test "a branch of any shape takes no more memory than it's charged" (
  seed: u64,
  discipline: Discipline,
) {
  program = compile(made_up_shape(seed))
  var budget = Budget(program, Limits {})
  before = budget.bytes_left
  budget.hold_branch()

  var branch = Branch(program, discipline), order = List<Task>()
  for task in 0..program.starts.size {
    run: ProofOnly<RunSpec> = proof_only(RunSpec { program, discipline, order })
    taken = sim.bytes_allocated(() => {
      var next = copy branch
      _ = next.play(task, Int.max_value(), run)
      swap(edit branch, edit next)
    })

    expect taken <= before - budget.bytes_left
    order.push(task)
  }
}
