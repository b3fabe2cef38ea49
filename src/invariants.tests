import server/scenarios { CommandResult, run_command }
import ./main { with_tool }
import ./monitor { Discipline }
import ./program { compile }
import ./sketch { Sketch }
import ./summary { Summary, summarize }

// Returns the first step after which n isn't 0 and should be.
fn first_break(tasks: Str, discipline: Discipline) -> Action? {
  text = "counter n = 0 condition shut: 0 > 1 invariant zero: n == 0 {tasks}"
  summarize(compile(text), discipline).first_violation?.event.action
}

test "an invariant is checked when a task leaves or sleeps, and not while it runs" {
  discipline = each(Discipline.all)
  expect first_break(`task t { enter { n = 1 } }`, discipline) == :left
  expect first_break(`task t { enter { n = 1 wait until shut } }`, discipline) == :slept(0)
  expect first_break(`task t { enter { n = 1 signal shut n = 0 } }`, discipline) is none
}

test "checking invariants changes no run, total or assumption" (seed: u64, discipline: Discipline) {
  drawn = Sketch(seed)
  (plain, checked) = (compile(drawn.source()), compile(drawn.with_invariants(seed).source()))
  unchecked = summarize(plain, discipline) catch expected {
    expect summarize(checked, discipline) fails overflow and overflow == expected
    return
  }

  expect Summary { ..summarize(checked, discipline), first_violation: none } == unchecked
}

test "an invariant can be false just while its task hands the monitor over" with scenarios {
  input = """
    counter purse = 2
    counter till = 0
    counter invariant = 0
    condition paid: till > 0
    invariant whole: purse + till == 2
    invariant capped: purse + till <= 2
    task clerk \{ enter \{ wait until paid; invariant += 1 } }
    task buyer \{ enter \{
      till += 1
      signal paid
      purse -= 1
    } }
    """

  stdout = """
    FIRST BROKEN ASSUMPTION
      handoff: none
      continue: none
      automatic: none

    FIRST BROKEN INVARIANT
      handoff: whole is false at step 5, line 10: buyer hands over to clerk
      continue: none
      automatic: none

    FIRST DIFFERENCE      handoff                    continue             automatic
      step 5              buyer hands over to clerk  buyer readies clerk  buyer signals, ignored
      at line             10                         10                   10
      inside              clerk (woken)              buyer                buyer
      urgent queue        buyer                      -                    -
      entry queue         -                          clerk (woken)        -
      asleep on paid      -                          -                    clerk
      value of purse      2                          2                    2
      value of till       1                          1                    1
      value of invariant  0                          0                    0
      who runs next       clerk, buyer               buyer, clerk         buyer, clerk

    TOTALS                     handoff  continue  automatic
      steps                         11        10         10
      switches                       3         2          2
      wakeups                        1         1          1
        false, slept again           0         0          0
        false, ran on                0         0          0
      rechecks made                  -         -          1
      rechecks saved by masks        -         -          1
      final purse                    1         1          1
      final till                     1         1          1
      final invariant                1         1          1

    """

  with_tool(() => {
    expect run_command("", input: input) == CommandResult { stdout }
  })
}
