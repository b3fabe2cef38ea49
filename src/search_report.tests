import server/scenarios { CommandResult, run_command }
import ./main { with_tool }

test "the search finds a lost wakeup that the usual order hides" with scenarios {
  input = """
    counter items = 0
    condition filled: items > 0
    task cook \{ repeat 2 \{ enter \{ items += 1; if items == 1 \{ signal filled } } } }
    task ann, bob \{ enter \{ wait until filled; items -= 1 } }
    """

  stdout = """
    SEARCH OF EVERY ORDER
      handoff: none
      continue: lost wakeup, with --order ann,bob,cook,cook,ann
      automatic: none

    """

  with_tool(() => {
    expect run_command("--search", input: input) == CommandResult { stdout }
  })
}

test "in a tie, the search prints the order whose task was declared first" with scenarios {
  input = """
    counter items = 0
    condition filled: items > 0
    invariant stock: items >= 0
    task zoe, bob \{ enter \{ wait unless filled; items -= 1 } }
    task cook \{ enter \{ items += 1; signal filled } }
    """

  stdout = """
    SEARCH OF EVERY ORDER
      handoff: asleep forever, with --order zoe,bob,cook
      continue: broken invariant, with --order zoe,cook,bob,zoe
      continue: runs on a broken assumption, with --order zoe,cook,bob,zoe
      continue: asleep forever, with --order cook,zoe,bob
      automatic: asleep forever, with --order zoe,bob,cook

    """

  with_tool(() => {
    expect run_command("--search", input: input) == CommandResult { stdout }
  })
}

test "the search goes on past a broken invariant or assumption, and past an overflow"
    with scenarios {
  input = """
    counter readers = 0
    counter writers = 0
    counter big = 9223372036854775806
    condition no_writer: writers == 0
    condition no_reader: readers == 0
    invariant alone: writers <= 1
    task rita \{
      enter \{ wait until no_writer; readers += 1 }
      enter \{ readers -= 1; broadcast no_reader }
    }
    task will, wes \{
      enter \{ wait until no_writer; wait until no_reader; writers += 1 }
      enter \{ big += writers; big -= writers; writers -= 1; broadcast no_writer }
    }
    """

  stdout = """
    SEARCH OF EVERY ORDER
      handoff: broken invariant, with --order rita,will,wes,rita
      handoff: runs on a broken assumption, with --order rita,will,wes,rita
      handoff: overflow, with --order rita,will,wes,rita,will
      continue: broken invariant, with --order rita,will,rita,wes,will
      continue: runs on a broken assumption, with --order rita,will,rita,wes,will
      continue: overflow, with --order rita,will,rita,wes,will,will
      automatic: broken invariant, with --order rita,will,wes,rita
      automatic: runs on a broken assumption, with --order rita,will,wes,rita
      automatic: overflow, with --order rita,will,wes,rita,will

    """

  with_tool(() => {
    expect run_command("--search", input: input) == CommandResult { stdout }
  })
}

test "a small search of sleepers that assume many counters is complete" with scenarios {
  names = List.filled_by(65, at => "m{at}")
  input = names.map(name => "counter {name} = 0\n").join("")
    + "counter n = 0 condition shut: 0 > 1 condition c: 0 == 0 + {names.join(" + ")}\n"
    + `
      task s0, s1, s2 { enter { wait until c; wait until shut } }
      task t0 { repeat 3 { enter { if waiting(shut) == 3 { n = n + n + 0 } else { wait until shut } } } }
      task t1 { repeat 3 { enter { if waiting(shut) == 3 { n = n + n + 1 } else { wait until shut } } } }
      `

  stdout = """
    SEARCH OF EVERY ORDER
      handoff: asleep forever, with --order s0,s1,t0,s2,t1
      continue: asleep forever, with --order s0,s1,t0,s2,t1
      automatic: asleep forever, with --order s0,s1,t0,s2,t1

    """

  with_tool(() => {
    expect run_command("--search", input: input) == CommandResult { stdout }
  })
}
