import ./branch { Branch }
import ./monitor { Discipline }
import ./order { parse_order }
import ./program { Program, compile }
import ./run_spec { RunSpec }

fn position_after(program: Program, discipline: Discipline, names: Str) -> List<u8> {
  turns = parse_order(program, names)
  var branch = Branch(program, discipline)
  for at, task in turns {
    expect branch.choices().has(task)
    _ = branch.play(
      task,
      Int.max_value(),
      proof_only(RunSpec { program, discipline, order: turns[..at] }),
    )
  }

  branch.position()
}

// The two orders lead to the same position.
fn meet(tasks: Str, discipline: Discipline, one: Str, other: Str) -> Bool {
  program = compile("""
    counter n = 0 counter go = 0
    condition zero: n == 0 condition open: go > 0 condition wide: go > 1
    {tasks}
    """)

  position_after(program, discipline, one) == position_after(program, discipline, other)
}

test "orders meet if they leave the same counters and the same rounds to go" {
  discipline = each(Discipline.all)
  adders = `task a { repeat 3 { enter { n += 1 } } } task b { repeat 3 { enter { n += 1 } } }`
  expect meet(adders, discipline, "a,b", "b,a")
  expect not meet(adders, discipline, "a,a,b", "a,b,b")
  expect not meet(`task a { enter { n = 1 } } task b { enter { n = 2 } }`, discipline, "a,b", "b,a")
}

test "tasks that share their code can trade places" {
  twins = `task a, b, c { enter { n += 1 } enter { wait until open } }`
  expect meet(twins, each(Discipline.all), "a,a,b", "c,b,c")
}

test "the order of sleepers matters in one queue, and across queues under automatic rechecking" {
  discipline = each(Discipline.all)
  tasks = `task a { enter { wait until open } } task b { enter { wait until wide } }`
  expect meet(tasks, discipline, "a,b", "b,a") == (discipline is not :automatic)
  expect not meet(tasks.replace("wide", "open"), discipline, "a,b", "b,a")
}

test "it matters who has been woken, and in what order" {
  tasks = `
    task a { enter { wait until open } } task b { enter { wait until open } }
    task c { enter { broadcast open } }
    `

  expect not meet(tasks, :signal_and_continue, "a,c", "c,a")
  expect not meet(tasks, :signal_and_continue, "a,b,c", "b,a,c")
}

test "it matters what a sleeper still assumes" {
  tasks = `
    task a { enter { if go == 0 { wait until zero } wait until wide; n += 1 } }
    task b { enter { go = 1; n = VALUE } }
    `

  expect not meet(tasks.replace("VALUE", each("0", "1")), each(Discipline.all), "a,b", "b,a")
}
