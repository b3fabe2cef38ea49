import server/scenarios { CommandResult, run_command }
import ./main { early, section, with_tool }
import ./model
import ./program { compile }
import ./sketch { Sketch }

test "a report is just its sections, with a blank line between them" with scenarios {
  headings = ["FIRST BROKEN", "FIRST DIFFERENCE", "TOTALS", "ASLEEP"]
  with_tool(() => {
    sections = headings.map(heading => section("stolen", heading))
    expect run_command("stolen") == CommandResult { stdout: sections.join("\n\n") + "\n" }
  })
}

test "a broken assumption is traced from the signal to the wakeup" with scenarios {
  with_tool(() => {
    expect section("stolen", "FIRST BROKEN") == """
      FIRST BROKEN ASSUMPTION
        handoff: none
        continue: ann assumes filled, which stops being true at step 9
          step 5   line 15  cook readies ann         filled is true
          step 9   line 22  bob sets items to 0      <-- filled is false
          step 11  line 7   ann wakes, filled FALSE  and runs on as if it were true
        automatic: none
      """

    expect section("early", "FIRST BROKEN") == """
      FIRST BROKEN ASSUMPTION
        handoff: ann assumes filled, which is already false at step 4
          step 4  line 14  cook hands over to ann   <-- filled is false
          step 5  line 7   ann wakes, filled FALSE  and runs on as if it were true
        continue: ann assumes filled, which is already false at step 4
          step 4  line 14  cook readies ann        <-- filled is false
          step 7  line 7   ann wakes, filled true  no harm: it came true in time
        automatic: none
      """
  })
}

test "a lapse that's caught doesn't hide a later one that a task runs on" with scenarios {
  input = `
    counter n = 0 condition c: n > 0
    task careful { enter { wait until c } }
    task hasty { enter { wait unless c } }
    task cook { enter { n = 1 signal c n = 0 signal c } }
    `

  with_tool(() => {
    output = run_command("", input: input).stdout
    expect output.contains("continue: careful assumes c, which stops being true at step 8\n")
    expect output.contains("runs on: hasty assumes c, which is already false at step 9\n")
  })
}

test "a signal that leaves its task asleep forever isn't called harmless" with scenarios {
  input = early.utf8_lossy().replace("wait unless", "wait until")
  with_tool(() => {
    output = run_command("", input: input).stdout
    expect output.contains("handoff: ann on filled, which is true: a wakeup was lost\n")
    expect output.lines().first_where(line => line.contains("ann wakes, sleeps again"))
      == "    step 5  line 7   ann wakes, sleeps again  `wait until` tests again, but the signal is spent"
  })
}

// This looks at what became of the task, and not at how the report chooses its words.
test "a broken assumption is only called harmless if its task gets past the wait rightly" {
  drawn = Sketch(u64(each(0..300)))
  histories = Discipline.all.map(discipline => model.history(drawn, discipline))
  if histories.any(history => history.overflow is not none) { return }  // There's no report.

  output = report(compile(drawn.source()))
  var column = 0
  for line in output.lines() {
    column = Discipline.all.find_where(other => line.starts_with("  {other.title}")) else column
    if not line.contains("no harm") { continue }

    step = line.words().get(1)?.to_int() else panic("a remark is on a step's row")
    rest = histories[column].frames[step - 1..].map(frame => frame.event)
    resumption = rest.first_where(event => {
      event.task == rest[0].task and event.action is not :woke(_, :slept_again)
    })

    expect resumption?.action is some(:woke(_, :held))
  }
}

// Returns the report's first section.
fn broken_assumptions(text: Str) -> Text { report(compile(text)).cut_text("\n\n").0 }

test "an assumption can be lost while its task has handed the monitor over" {
  text = """
    counter items = 0
    counter go = 0
    condition filled: items > 0
    condition other: go > 0
    task bob \{ enter \{ wait until other; if items > 0 \{ items -= 1 } } }
    task ann \{ enter \{
      wait until filled
      go = 1
      signal other
      items -= 1
    } }
    task cook \{ enter \{ items += 1; signal filled } }
    """

  expect broken_assumptions(text) == """
    FIRST BROKEN ASSUMPTION
      handoff: ann assumes filled, which stops being true at step 13
        step 8   line 7   ann wakes, filled true  filled is true
        step 13  line 5   bob sets items to 0     <-- filled is false
        step 18  line 10  ann sets items to -1    as if filled were still true
      continue: none
      automatic: none
    """
}

test "an assumption can be lost while its task sleeps at a second wait" {
  text = """
    counter readers = 0
    counter writers = 0
    condition no_writer: writers == 0
    condition no_reader: readers == 0
    task rita \{
      enter \{ wait until no_writer; readers += 1 }
      enter \{ readers -= 1; broadcast no_reader }
    }
    task will, wes \{
      enter \{
        wait until no_writer
        wait until no_reader
        writers = 1
      }
      enter \{ writers = 0; broadcast no_writer }
    }
    """

  expect broken_assumptions(text) == """
    FIRST BROKEN ASSUMPTION
      handoff: wes assumes no_writer, which stops being true at step 15
        step 9   line 11  wes finds no_writer true  no_writer is true
        step 15  line 13  will sets writers to 1    <-- no_writer is false
        step 20  line 13  wes sets writers to 1     as if no_writer were still true
      continue: wes assumes no_writer, which stops being true at step 17
        step 9   line 11  wes finds no_writer true  no_writer is true
        step 17  line 13  will sets writers to 1    <-- no_writer is false
        step 20  line 13  wes sets writers to 1     as if no_writer were still true
      automatic: wes assumes no_writer, which stops being true at step 16
        step 9   line 11  wes finds no_writer true  no_writer is true
        step 16  line 13  will sets writers to 1    <-- no_writer is false
        step 19  line 13  wes sets writers to 1     as if no_writer were still true
    """
}

test "nothing is reported of a task that has used its condition, looks again or leaves" {
  text = """
    counter items = 2
    counter go = 0
    condition filled: items > 0
    condition empty: items == 0
    condition open: go > 0
    task takes \{ enter \{ wait until filled; items -= 1; wait until open; items -= 0 } }
    task looks \{ enter \{ wait until filled; wait until open; if items > 0 \{ items -= 1 } else \{ items = 0 } } }
    task leaves \{ enter \{ wait until filled; wait until open; go += 1 } enter \{ items -= 0 } }
    task waits \{ enter \{ wait until filled; wait until open; wait until empty; items = 0 } }
    task bob \{ enter \{ items = 0; go = 1; broadcast open } }
    """

  expect broken_assumptions(text) == """
    FIRST BROKEN ASSUMPTION
      handoff: none
      continue: none
      automatic: none
    """
}

test "an assumption stops being true when it's first false, and is only broken if it's false when used" {
  text = """
    counter items = 1
    counter go = 0
    condition filled: items > 0
    condition open: go > 0
    task ann, cy \{ enter \{
      wait unless filled
      wait until open
      items -= 1
    } }
    task bob \{ enter \{
      items = 0
      items = 1
      go = 1
      broadcast open
    } }
    """

  expect broken_assumptions(text) == """
    FIRST BROKEN ASSUMPTION
      handoff: cy assumes filled, which stops being true at step 8
        step 5   line 6   cy finds filled true  filled is true
        step 8   line 11  bob sets items to 0   <-- filled is false
        step 18  line 8   cy sets items to -1   as if filled were still true
      continue: cy assumes filled, which stops being true at step 8
        step 5   line 6   cy finds filled true  filled is true
        step 8   line 11  bob sets items to 0   <-- filled is false
        step 18  line 8   cy sets items to -1   as if filled were still true
      automatic: cy assumes filled, which stops being true at step 8
        step 5   line 6   cy finds filled true  filled is true
        step 8   line 11  bob sets items to 0   <-- filled is false
        step 17  line 8   cy sets items to -1   as if filled were still true
    """
}

test "an assumption that's lost after the wait counts as one that a task runs on" {
  text = """
    counter items = 1
    counter go = 0
    condition filled: items > 0
    condition open: go > 0
    task ann \{ enter \{
      wait until filled
      wait until open
      items -= 1
    } }
    task bob \{ enter \{
      signal open
      items = 0
      go = 1
      signal open
    } }
    """

  expect broken_assumptions(text) == """
    FIRST BROKEN ASSUMPTION
      handoff: ann assumes open, which is already false at step 5
        step 5  line 11  bob hands over to ann    <-- open is false
        step 6  line 7   ann wakes, sleeps again  `wait until` tests again, but the signal is spent
      handoff, the first that a task runs on: ann assumes filled, which stops being true at step 8
        step 2   line 6   ann finds filled true  filled is true
        step 8   line 12  bob sets items to 0    <-- filled is false
        step 12  line 8   ann sets items to -1   as if filled were still true
      continue: ann assumes open, which is already false at step 5
        step 5   line 11  bob readies ann       <-- open is false
        step 10  line 7   ann wakes, open true  no harm: it came true in time
      continue, the first that a task runs on: ann assumes filled, which stops being true at step 6
        step 2   line 6   ann finds filled true  filled is true
        step 6   line 12  bob sets items to 0    <-- filled is false
        step 11  line 8   ann sets items to -1   as if filled were still true
      automatic: ann assumes filled, which stops being true at step 6
        step 2   line 6   ann finds filled true  filled is true
        step 6   line 12  bob sets items to 0    <-- filled is false
        step 11  line 8   ann sets items to -1   as if filled were still true
    """
}

test "when one step breaks both kinds of assumption, the one that ends first is shown" {
  text = """
    counter items = 0
    counter go = 0
    condition filled: items > 0
    condition open: go > 0
    task dan \{ enter \{ wait unless filled; items -= 1 } }
    task cook \{ enter \{ items = 1 } }
    task ann \{ enter \{
      wait until filled
      wait until open
      items -= 1
    } }
    task bob \{ enter \{
      go = 1
      signal open
      signal filled
      items = 0
    } }
    """

  expect broken_assumptions(text) == """
    FIRST BROKEN ASSUMPTION
      handoff: dan assumes filled, which is already false at step 16
        step 16  line 15  bob hands over to dan    <-- filled is false
        step 17  line 5   dan wakes, filled FALSE  and runs on as if it were true
      continue: ann assumes filled, which stops being true at step 13
        step 7   line 8   ann finds filled true  filled is true
        step 13  line 16  bob sets items to 0    <-- filled is false
        step 16  line 10  ann sets items to -1   as if filled were still true
      automatic: none
    """
}

test "a count of sleepers has no row, even between two counters" {
  output = report(compile(`
    counter a = 0 condition c: a > 0 condition d: waiting(c) > 0 counter b = 5
    task ann { enter { wait until c } }
    task bob { enter { b += waiting(c); signal c } }
    `))

  rows = output.lines().map(line => line.words().list().join(" "))
  expect rows.filter(line => line.starts_with("value of") or line.starts_with("final"))
    == ["value of a 0 0 0", "value of b 6 6 6", "final a 0 0 0", "final b 6 6 6"]
}

test "the queues are shown side by side at the first difference" with scenarios {
  with_tool(() => {
    expect section("stolen", "FIRST DIFFERENCE") == """
      FIRST DIFFERENCE    handoff                 continue          automatic
        step 5            cook hands over to ann  cook readies ann  cook signals, ignored
        at line           15                      15                15
        inside            ann (woken)             cook              cook
        urgent queue      cook                    -                 -
        entry queue       bob                     bob               bob
                                                  ann (woken)
        asleep on filled  -                       -                 ann
        value of items    1                       1                 1
        who runs next     ann, cook, bob          cook, bob, ann    cook, ann, bob
      """

    expect section("forgotten", "FIRST DIFFERENCE") == """
      FIRST DIFFERENCE  handoff         continue        automatic
        step 8          nobody can run  nobody can run  ann wakes, door true
        at line         -               -               6
        inside          -               -               ann
        urgent queue    -               -               -
        entry queue     -               -               -
        asleep on door  ann             ann             bob
                        bob             bob
        value of open   1               1               1
        who runs next   -               -               ann, bob
      """

    expect run_command("", input: `task t { enter {} }`).stdout.contains("take the same steps")
  })
}

test "the totals show what each discipline costs" with scenarios {
  with_tool(() => {
    expect section("stolen", "TOTALS") == """
      TOTALS                     handoff  continue  automatic
        steps                         12        13         11
        switches                       4         3          3
        wakeups                        1         1          1
          false, slept again           0         0          0
          false, ran on                0         1          0
        rechecks made                  -         -          1
        rechecks saved by masks        -         -          2
        final items                    0        -1          0
      """
  })
}

test "tasks that never wake are named, with whether they could have run" with scenarios {
  with_tool(() => {
    expect section("forgotten", "ASLEEP") == """
      ASLEEP FOREVER
        handoff: ann, bob on door, which is true: a wakeup was lost
        continue: ann, bob on door, which is true: a wakeup was lost
      """

    expect section("stolen", "ASLEEP") == """
      ASLEEP FOREVER
        handoff: bob on filled, which is false
        automatic: bob on filled, which is false
      """
  })
}
