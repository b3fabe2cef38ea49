# Who Runs After Signal

`whoruns` shows a student who is writing a first kernel why waking a task is subtle. You describe
tasks that share counters inside a monitor. The command runs them under three wakeup disciplines,
and shows the first point at which a waiting task's assumption stops being true.

## Monitors and the three disciplines
A *monitor* is a lock that guards some counters. Only one task is active inside it at a time, and
those that want to get in wait in its *entry queue*. A task that's inside may need a *condition* to
be true, such as that there's an item to take. If it's false, the task gives up the monitor and
sleeps in that condition's queue. Another task can then make it true, and *signal* it.

Now both tasks want the monitor. A *discipline* is the rule that says who runs next.

- With **handoff** (Hoare's), a signal gives the monitor to the first sleeper at once. The signaler
  joins the *urgent queue*, which gets a free monitor before the entry queue does.
- With **continue** (Mesa's signal-and-continue), a signal moves the first sleeper to the back of
  the entry queue, and the signaler runs on. The report says that it *readies* the sleeper.
- With **automatic** rechecking, signals are ignored. A free monitor goes to the oldest sleeper
  whose condition is true, or to the entry queue if there's none.

Every queue is first come, first served. Tasks start in the entry queue in the order that they're
declared, and one that leaves and enters again goes to its back.

## A first run
This is examples/stolen.mon. A task holds the monitor inside `enter`. At `wait unless filled`, it
sleeps if there's no item, and then trusts the signal that wakes it.

    # A stolen wakeup. Ann is promised an item, but Bob reaches the monitor before she does.
    counter items = 0
    condition filled: items > 0

    task ann {
      enter {
        wait unless filled
        items -= 1
      }
    }

    task cook {
      enter {
        items += 1
        signal filled
      }
    }

    task bob {
      enter {
        wait unless filled
        items -= 1
      }
    }

From the project's top folder, build the command and run it on that file.

    stet build -o tmp/whoruns
    tmp/whoruns examples/stolen.mon

It prints this report.

    FIRST BROKEN ASSUMPTION
      handoff: none
      continue: ann assumes filled, which stops being true at step 9
        step 5   line 15  cook readies ann         filled is true
        step 9   line 22  bob sets items to 0      <-- filled is false
        step 11  line 7   ann wakes, filled FALSE  and runs on as if it were true
      automatic: none

    FIRST DIFFERENCE    handoff                 continue          automatic
      step 5            cook hands over to ann  cook readies ann  cook signals, ignored
      at line           15                      15                15
      inside            ann (woken)             cook              cook
      urgent queue      cook                    -                 -
      entry queue       bob                     bob               bob
                                                ann (woken)
      asleep on filled  -                       -                 ann
      value of items    1                       1                 1
      who runs next     ann, cook, bob          cook, bob, ann    cook, ann, bob

    TOTALS                     handoff  continue  automatic
      steps                         12        13         11
      switches                       4         3          3
      wakeups                        1         1          1
        false, slept again           0         0          0
        false, ran on                0         1          0
      rechecks made                  -         -          1
      rechecks saved by masks        -         -          2
      final items                    0        -1          0

    ASLEEP FOREVER
      handoff: bob on filled, which is false
      automatic: bob on filled, which is false

- **FIRST BROKEN ASSUMPTION** shows the bug. Under continue, Bob gets in between the cook's signal
  and Ann's wakeup, so she takes an item that isn't there. With `wait until` in place of
  `wait unless`, she would test again and go back to sleep.
- **FIRST DIFFERENCE** shows the queues just after the first step that isn't the same under all
  three disciplines. An assumption may break at another step, or never.
- **TOTALS** shows what each discipline costs. A *switch* is a step by another task than the one
  before. Automatic rechecking tests a condition again only if it has a sleeper, and its bit mask of
  counters overlaps the mask of those that changed since the monitor was last free.
- **ASLEEP FOREVER** lists the tasks that were still asleep when nobody could run.

To see every step with its line, ahead of the report, add `--trace`.

    tmp/whoruns --trace examples/stolen.mon

The other files in examples/ show a signal that comes too `early`, one that's `forgotten`, a wakeup
that can be `lost`, and a bounded `buffer` and dining `philosophers` that are right.

With no file, or with `-`, the command reads standard input. It exits with 0 whatever it finds, 1
for a mistake in the program or an overflow outside a search, 2 for a bad option or file, and 3 if
output was lost. An overflow under any one discipline costs the whole report. A closed pipe, as with
`| head`, ends the command quietly with 141.

## Writing a program
This program has every kind of declaration and statement.

    counter items = 0                          # a signed 64-bit number
    condition filled: items > 0                # a queue, and what its sleepers assume
    condition roomy: not (items >= 2)
    invariant stock: items >= 0                # true whenever a task gives up the monitor

    task ann, bob {                            # two tasks with the same code
      repeat 3 {                               # this works inside the monitor too
        enter {                                # everything else happens inside
          wait until filled                    # while not filled, sleep
          items -= 1
          signal roomy                         # wake one sleeper
        }
      }
    }

    task cook {
      repeat 6 {
        enter {
          wait unless roomy                    # if not roomy, sleep, and trust the signal
          items = items + 1
          if items == 1 { signal filled } else { broadcast filled }    # broadcast wakes them all
        }
      }
    }

A sum has numbers, counters, `+` and `-`, and is stored with `=`, `+=` or `-=`. A test compares sums
with `==`, `!=`, `<`, `<=`, `>` or `>=`, and joins comparisons with `not`, `and`, `or` and
parentheses. Declare a name before you use it. Line breaks are free, and a statement may end in `;`.
A line ends in LF, CR LF or a lone CR, and a file may mix them.

### Invariants
`invariant stock: items >= 0` says what must stay true. It's refused if it's false at the start, and
it's checked after each step in which a task leaves, sleeps or hands over. If a program has any, the
report gains a section, where a tie goes to the first declared. With that line, stolen.mon gets:

    FIRST BROKEN INVARIANT
      handoff: none
      continue: stock is false at step 13, line 9: ann leaves
      automatic: none

### Counting sleepers
`waiting(can_write)` is the number of tasks that are asleep on the condition `can_write` at that
moment. Any sum may add or subtract it, in an assignment, an `if`, a condition or an invariant.
Reading it takes no step.

    condition can_write: writers == 0 and readers == 0
    condition can_read: writers == 0 and waiting(can_write) == 0
    …
    if waiting(can_write) > 0 { signal can_write } else { broadcast can_read }

It counts the tasks that the "asleep on" row would list. A task counts once it has taken the step in
which it sleeps, or sleeps again. It stops counting with the step that hands over to it or readies
it, or, under automatic rechecking, the step in which it wakes. Any of those steps can break an
assumption, even its own task's, or cause a recheck.

It isn't a counter, so it can't be assigned, and the report has no row for it. But a `wait` or `if`
that reads it is looking again, which ends the task's assumptions whose conditions read that count.

The name has to be that of a condition that's declared above, and no condition can count its own
sleepers. Unless `(` follows it, `waiting` is an ordinary name.

## What a task assumes
There are two kinds of assumption. The one that's called first is the one that broke first.

**A signal makes a promise.** From the signal until the woken task runs, that task assumes its
condition. The promise is broken at the first step in between after which the condition is false, as
it is in stolen.mon.

**A `wait` leaves a belief.** Once a task is past one with its condition true, whether it slept
there or not, it goes on assuming that condition. The belief lasts until the task leaves, or itself
next tests or assigns a counter that the condition reads. Any `wait` or `if` that reads such a
counter is a test, and an assignment counts even if it stores the same value. If the belief ends in
an assignment, and the condition is false just before that, it's broken. It stopped being true at
the first step since the wait after which the condition was false. Here Ann does
`wait until filled; go = 1; signal other; items -= 1`, and Bob takes the item at her signal.

    handoff: ann assumes filled, which stops being true at step 13
      step 8   line 7   ann wakes, filled true  filled is true
      step 13  line 5   bob sets items to 0     <-- filled is false
      step 18  line 10  ann sets items to -1    as if filled were still true

Nothing is reported if the task left, or looked again, or the condition was true again in time.

## Other orders
A report is about one order of the tasks, and another might have trouble. With Bob declared before
the cook, stolen.mon has no broken assumption. The first of these commands searches every order of a
program, and the second replays the one that it finds.

    tmp/whoruns --search examples/lost.mon
    tmp/whoruns --trace --order ann,bob,cook,cook,ann examples/lost.mon

A *turn* begins whenever the monitor goes to the entry queue, and lasts until the next. Any task in
that queue may have it, except a woken task that's behind another. `--order` names the tasks that
get the turns, and each discipline reads the list from its start. A name that can't have the turn is
dropped, and once the list runs out, turns go to the front of the queue. `--order` can only be given
once.

`--search` tries every choice at every turn, and can't go with `--order` or `--trace`. For lost.mon,
it prints this.

    SEARCH OF EVERY ORDER
      handoff: none
      continue: lost wakeup, with --order ann,bob,cook,cook,ann
      automatic: none

| Trouble | What happens |
|-|-|
| broken invariant | An invariant is false when it's checked. The run goes on. |
| runs on a broken assumption | A task runs on from a false wakeup, or assigns on an assumption that it lost after its wait. The run goes on. |
| lost wakeup | The run ends with a sleeper whose condition is true. |
| asleep forever | The run ends with sleepers, whose conditions are all false. |
| overflow | An assignment doesn't fit. That ends the run, and counts as no other trouble. |

Each trouble comes with the order that shows it in the fewest turns. In a tie, the task declared
first wins, at the first place where the orders differ. A replay is an ordinary run of all three
disciplines, so an overflow in any of them costs the report, and it can't show a trouble that comes
after the limit on steps. The order also has to fit in one argument, which Linux limits to 128 KiB.

## Limits

### What a report can miss, or wrongly blame
"None" doesn't show that a program is right, and a broken assumption doesn't always show that it's
wrong.
- An assignment to a counter that the condition doesn't read isn't noticed. If Ann ends with
  `eaten += 1` and not `items -= 1`, her lost belief isn't reported.
- A second wait ends an assumption if the two conditions share any counter, even one that never
  changes. That can hide a real mistake. Say that two tasks each wait for `items > 0 and open == 1`,
  and then for `go == 1 and open == 1`. Both can take the only item, and the report says "none".
- A condition that reads only `waiting(…)` is never reported as lost after its wait, since it has no
  counter that the task could assign.
- A task's own signal can get a right program reported. Say that a barber waits for
  `waiting(called) > 0 and seats > 0`, signals `called` and then does `seats -= 1`. Under handoff
  and continue, waking his only customer makes that condition false, and he's said to run on it.

### Programs that never end
For "forever", write `repeat 9000000000000000000`. Outside a search, each discipline takes at most
10,000,000 steps. One in which a task could still run is stopped there, and the report ends with:

    STOPPED EARLY
      automatic: still running after 10000000 steps

`--trace` and the report then describe only the steps that were taken, so "none" covers only those.
A broken assumption counts only if its last row is among them, and a later overflow is never
reached. The totals are those after the last step, and a stopped discipline lists nobody as asleep
forever. The exit code is still 0.

### The search's limit
The search gives up on some programs that a student could write, such as three producers and three
consumers of 20 items each. At its limit, a discipline prints what it found, and a line such as
`gave up after 12 turns`. Every order of up to that many turns was tried.

Orders that leave the same counters, queues and assumptions are only followed once, and tasks that
are declared together count as interchangeable. So `task ann, bob { … }` is searched much faster
than two copies of its code. Each example takes under a second.

Each discipline gets 30 billion units of work and 900 MB. Both are estimated from the program, on
the high side, so the output is the same on every machine (src/budget.stet). For a small program,
that's a few million turns or some tens of millions of steps, with about 100,000 unfinished runs
held at once. Five philosophers can eat four times each, but not five. A larger program gets fewer,
and its own memory counts too. The slowest search that was measured took about 30 seconds in all,
and the largest about 600 MB.

### Very large programs
A report can take minutes with 30,000 conditions, or with an order of 60,000 names among 100,000
tasks.

A file has no largest size. Reading one can take about 75 times its size in memory, and the search's
limits on time and memory don't cover that.

## What's proved
The compiler proves the rules in this section when you run `stet prove --thorough`.

These hold for every program, once it has been read, at each step of a run in any order.
- A turn goes to the next task in `--order` that may have it, or else to the entry queue's front.
- A task has the monitor from when it enters, wakes or takes it back until it leaves, sleeps or
  hands it over. No other takes a step meanwhile.
- Counters start at their declared values, and only the active task's assignments change them.
- The count that's kept for `waiting(c)` is the number of tasks that are asleep on `c`.
- Each task is in exactly one place: it has the monitor, is in one queue, or has finished.
- With handoff, a task that a signal wakes takes the very next step, and sees exactly the values
  that the signaler left. The signal has already taken it out of `waiting`.
- With automatic rechecking, a task resumes only when its condition is true. When the monitor is
  free and any sleeper's condition is true, such a sleeper gets it, so the masks overlook nobody.
- A task gets past a `wait` without sleeping only if its condition is true, and sleeps there only if
  it's false. It joins the back of that condition's queue, and until it's woken from the front, it
  keeps its place and takes no step.
- A signal, or a step of a broadcast, finds nobody only if nobody sleeps on its condition. Otherwise
  it wakes the first in that queue, unless automatic rechecking ignores it. Signaled tasks run in
  the order that they were signaled.
- A run ends exactly when the monitor is free, the entry and urgent queues are empty, and automatic
  rechecking has nobody to wake. It fails only on an assignment that doesn't fit in 64 bits.
- Outside a search, no run takes more steps than its limit. That this is 10,000,000 is only tested.

These hold for the findings that the report is written from. "First" and "none" are about the steps
that were taken, and the broken assumptions whose last row is among them.
- A discipline is called stopped exactly if it reached its limit and a task could still run.
  Otherwise it ran to its end. The final counters are those after its last step.
- The disciplines take different steps at the first difference, and the same ones before it. If none
  is found, there's none. Each one's queues and counters are those just after that step.
- The first broken assumption really happened, and none of either kind broke any earlier. If none is
  found, there's none of either kind. The same goes for the first that a task runs on, and every one
  that's lost after a wait counts as such. A tie goes to the one that ends first.
- The first broken invariant really was false after a step that's checked, and none was after an
  earlier one. If none is found, none broke. A tie goes to the first declared.
- The tasks that are asleep forever are just those that hadn't finished when the run ended. Each is
  listed once, under its own condition, which is rightly called true or false. Under automatic
  rechecking it's always false. A stopped discipline lists nobody.

Each order that the search finds leads to that trouble under that discipline, even if it gave up.
That it misses nothing is only tested.

## What's only tested
You can run the tests with `stet test --thorough --scripts`.

The proofs don't cover reading the program and `--order`, or printing what was found. Nor do they
show that the command never crashes, that it comes to an end, or how much time and memory it takes.

The rest is only tested, against a model: a second, simpler version of the rules. On made-up
programs that use every kind of statement, sum and test, with and without `--order`, the model
checks every byte that `--trace` and the report print. Without `--order` it checks the queues after
each step too. It also stops runs at small limits, around the steps at which they end or something
is found. That covers what the proofs leave out:
- that the text is read rightly, and that each `waiting(c)` reads the count that's kept for `c`
- that a task follows its code and finishes only at its end. That includes what an assignment
  stores, and that after a false wakeup `wait until` sleeps again while `wait unless` runs on
- that an `if` ends the right assumptions
- where a task joins the urgent or entry queue, which condition automatic rechecking serves first,
  and whom a broadcast wakes
- that the queues don't differ before the steps do, and who runs next
- the totals, and that the masks save the rechecks that they should
- that there's a report unless a counter overflows, and that it says what was found

For the search, the model runs small made-up programs in every order, one by one. That checks that
no trouble is missed, that each order is the shortest and wins its ties, and that a search that
gives up has tried the turns that it says. Examples check which orders are only followed once, and
how the findings are printed. The estimate of an unfinished run's memory is checked against what
made-up shapes of program allocate. test/search_limits.sh and slow/search_limits.sh measure the time
and memory of over 50 searches that give up.

Examples check the parser's complaints and the exit codes. The complaints about `while` and about a
sum's signs are also tried all through made-up programs. So are mixed line ends, which have to
change neither a program nor a complaint. A counter's overflow is checked at run time.
