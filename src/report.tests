import ./model
import ./program { compile }
import ./sketch { Sketch }

// This looks at what became of the task, and not at how the report chooses its words.
test "a broken assumption is only called harmless if its task gets past the wait rightly" {
  drawn = Sketch(u64(each(0..300)))
  histories = Discipline.all.map(discipline => model.history(drawn, discipline))
  if histories.any(history => history.overflow is not none) { return }  // There's no report.

  output = report(compile(drawn.source()))
  var column = 0
  for line in output.lines() {
    column = Discipline.all.find_where(other => line.starts_with("  {other.title}")) else column
    if not line.contains("no harm") { continue }

    step = line.words().get(1)?.to_int() else panic("a remark is on a step's row")
    rest = histories[column].frames[step - 1..].map(frame => frame.event)
    resumption = rest.first_where(event => {
      event.task == rest[0].task and event.action is not :woke(_, :slept_again)
    })

    expect resumption?.action is some(:woke(_, :held))
  }
}

// Returns the report's first section.
fn broken_assumptions(text: Str) -> Text { report(compile(text)).cut_text("\n\n").0 }

test "an assumption can be lost while its task has handed the monitor over" {
  text = """
    counter items = 0
    counter go = 0
    condition filled: items > 0
    condition other: go > 0
    task bob \{ enter \{ wait until other; if items > 0 \{ items -= 1 } } }
    task ann \{ enter \{
      wait until filled
      go = 1
      signal other
      items -= 1
    } }
    task cook \{ enter \{ items += 1; signal filled } }
    """

  expect broken_assumptions(text) == """
    FIRST BROKEN ASSUMPTION
      handoff: ann assumes filled, which stops being true at step 13
        step 8   line 7   ann wakes, filled true  filled is true
        step 13  line 5   bob sets items to 0     <-- filled is false
        step 18  line 10  ann sets items to -1    as if filled were still true
      continue: none
      automatic: none
    """
}

test "an assumption can be lost while its task sleeps at a second wait" {
  text = """
    counter readers = 0
    counter writers = 0
    condition no_writer: writers == 0
    condition no_reader: readers == 0
    task rita \{
      enter \{ wait until no_writer; readers += 1 }
      enter \{ readers -= 1; broadcast no_reader }
    }
    task will, wes \{
      enter \{
        wait until no_writer
        wait until no_reader
        writers = 1
      }
      enter \{ writers = 0; broadcast no_writer }
    }
    """

  expect broken_assumptions(text) == """
    FIRST BROKEN ASSUMPTION
      handoff: wes assumes no_writer, which stops being true at step 15
        step 9   line 11  wes finds no_writer true  no_writer is true
        step 15  line 13  will sets writers to 1    <-- no_writer is false
        step 20  line 13  wes sets writers to 1     as if no_writer were still true
      continue: wes assumes no_writer, which stops being true at step 17
        step 9   line 11  wes finds no_writer true  no_writer is true
        step 17  line 13  will sets writers to 1    <-- no_writer is false
        step 20  line 13  wes sets writers to 1     as if no_writer were still true
      automatic: wes assumes no_writer, which stops being true at step 16
        step 9   line 11  wes finds no_writer true  no_writer is true
        step 16  line 13  will sets writers to 1    <-- no_writer is false
        step 19  line 13  wes sets writers to 1     as if no_writer were still true
    """
}

test "nothing is reported of a task that has used its condition, looks again or leaves" {
  text = """
    counter items = 2
    counter go = 0
    condition filled: items > 0
    condition empty: items == 0
    condition open: go > 0
    task takes \{ enter \{ wait until filled; items -= 1; wait until open; items -= 0 } }
    task looks \{ enter \{ wait until filled; wait until open; if items > 0 \{ items -= 1 } else \{ items = 0 } } }
    task leaves \{ enter \{ wait until filled; wait until open; go += 1 } enter \{ items -= 0 } }
    task waits \{ enter \{ wait until filled; wait until open; wait until empty; items = 0 } }
    task bob \{ enter \{ items = 0; go = 1; broadcast open } }
    """

  expect broken_assumptions(text) == """
    FIRST BROKEN ASSUMPTION
      handoff: none
      continue: none
      automatic: none
    """
}

test "an assumption stops being true when it's first false, and is only broken if it's false when used" {
  text = """
    counter items = 1
    counter go = 0
    condition filled: items > 0
    condition open: go > 0
    task ann, cy \{ enter \{
      wait unless filled
      wait until open
      items -= 1
    } }
    task bob \{ enter \{
      items = 0
      items = 1
      go = 1
      broadcast open
    } }
    """

  expect broken_assumptions(text) == """
    FIRST BROKEN ASSUMPTION
      handoff: cy assumes filled, which stops being true at step 8
        step 5   line 6   cy finds filled true  filled is true
        step 8   line 11  bob sets items to 0   <-- filled is false
        step 18  line 8   cy sets items to -1   as if filled were still true
      continue: cy assumes filled, which stops being true at step 8
        step 5   line 6   cy finds filled true  filled is true
        step 8   line 11  bob sets items to 0   <-- filled is false
        step 18  line 8   cy sets items to -1   as if filled were still true
      automatic: cy assumes filled, which stops being true at step 8
        step 5   line 6   cy finds filled true  filled is true
        step 8   line 11  bob sets items to 0   <-- filled is false
        step 17  line 8   cy sets items to -1   as if filled were still true
    """
}

test "an assumption that's lost after the wait counts as one that a task runs on" {
  text = """
    counter items = 1
    counter go = 0
    condition filled: items > 0
    condition open: go > 0
    task ann \{ enter \{
      wait until filled
      wait until open
      items -= 1
    } }
    task bob \{ enter \{
      signal open
      items = 0
      go = 1
      signal open
    } }
    """

  expect broken_assumptions(text) == """
    FIRST BROKEN ASSUMPTION
      handoff: ann assumes open, which is already false at step 5
        step 5  line 11  bob hands over to ann    <-- open is false
        step 6  line 7   ann wakes, sleeps again  `wait until` tests again, but the signal is spent
      handoff, the first that a task runs on: ann assumes filled, which stops being true at step 8
        step 2   line 6   ann finds filled true  filled is true
        step 8   line 12  bob sets items to 0    <-- filled is false
        step 12  line 8   ann sets items to -1   as if filled were still true
      continue: ann assumes open, which is already false at step 5
        step 5   line 11  bob readies ann       <-- open is false
        step 10  line 7   ann wakes, open true  no harm: it came true in time
      continue, the first that a task runs on: ann assumes filled, which stops being true at step 6
        step 2   line 6   ann finds filled true  filled is true
        step 6   line 12  bob sets items to 0    <-- filled is false
        step 11  line 8   ann sets items to -1   as if filled were still true
      automatic: ann assumes filled, which stops being true at step 6
        step 2   line 6   ann finds filled true  filled is true
        step 6   line 12  bob sets items to 0    <-- filled is false
        step 11  line 8   ann sets items to -1   as if filled were still true
    """
}

test "when one step breaks both kinds of assumption, the one that ends first is shown" {
  text = """
    counter items = 0
    counter go = 0
    condition filled: items > 0
    condition open: go > 0
    task dan \{ enter \{ wait unless filled; items -= 1 } }
    task cook \{ enter \{ items = 1 } }
    task ann \{ enter \{
      wait until filled
      wait until open
      items -= 1
    } }
    task bob \{ enter \{
      go = 1
      signal open
      signal filled
      items = 0
    } }
    """

  expect broken_assumptions(text) == """
    FIRST BROKEN ASSUMPTION
      handoff: dan assumes filled, which is already false at step 16
        step 16  line 15  bob hands over to dan    <-- filled is false
        step 17  line 5   dan wakes, filled FALSE  and runs on as if it were true
      continue: ann assumes filled, which stops being true at step 13
        step 7   line 8   ann finds filled true  filled is true
        step 13  line 16  bob sets items to 0    <-- filled is false
        step 16  line 10  ann sets items to -1   as if filled were still true
      automatic: none
    """
}

test "a count of sleepers has no row, even between two counters" {
  output = report(compile(`
    counter a = 0 condition c: a > 0 condition d: waiting(c) > 0 counter b = 5
    task ann { enter { wait until c } }
    task bob { enter { b += waiting(c); signal c } }
    `))

  rows = output.lines().map(line => line.words().list().join(" "))
  expect rows.filter(line => line.starts_with("value of") or line.starts_with("final"))
    == ["value of a 0 0 0", "value of b 6 6 6", "final a 0 0 0", "final b 6 6 6"]
}
