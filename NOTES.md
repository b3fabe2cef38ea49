# Notes

## Rules that must always hold
Rules 1 to 10 hold in every order of turns.
1. At most one task is active inside the monitor, and only that task changes a counter. It stays
   active until it leaves, sleeps or hands the monitor over.
2. No task is lost or duplicated. Each is inside, in exactly one queue, or finished.
3. `waiting(c)` is always the number of tasks that are asleep on `c`.
4. A signal, or a step of a broadcast, finds nobody only if nobody sleeps on its condition.
5. With immediate handoff, the awakened task runs next, and sees exactly the values that the
   signaler left. The step that hands over has already taken it out of `waiting`.
6. With automatic rechecking, a task resumes only when its condition is true.
7. With automatic rechecking, no eligible waiter is overlooked when the monitor falls free, though
   only the conditions that read a changed counter or count of sleepers are rechecked.
8. What's reported as first really happened, and is first among the steps that were taken. That goes
   for the difference, a broken assumption of either kind and a broken invariant. "None" means that
   those steps have none.
9. Checking an invariant changes no run, total or assumption.
10. Every run stops by itself. It ends when no task can run, so each task has then finished or is
    asleep forever. Outside a search, one that could go on after 10,000,000 steps is stopped there,
    and calls nobody asleep forever. Nothing after its last step counts, not even for the rechecks,
    for "who runs next" or as a broken assumption's last row.
11. The search misses nothing: a trouble that isn't listed happens in no order, or if the search
    gave up after n turns, in no order's first n turns.
12. Each order that the search prints, given to `--order`, leads to that trouble under that
    discipline, though rule 10 or an overflow can keep the report from showing it.
13. Once its program has been read, a search of any shape stops by itself, within about a minute and
    a gigabyte. The same program always gets the same output.
14. The kind of line end never changes a report or a complaint.

## Other rules

### Reading a program and an order
- A program needs a task, and each task has to enter the monitor.
- Names are ASCII, and counters, conditions, invariants and tasks share one set of them.
- A `*`, `/` or `%` after a term of a sum is refused at that sign, as "a sum has only `+` and `-`".
- A statement that starts with `while` is refused at that word, with the advice to use `wait until`
  or `repeat`, even outside the monitor. If a counter `while` is declared above, it's just a name.
- `invariant` starts a declaration only outside a task. Anywhere else it's just a name.
- `waiting(` starts a count only where a sum's term may be. So `waiting(c) = 1` is refused as a bad
  assignment to a counter `waiting`.
- Blocks may nest 1,000 deep, and so may a test's parentheses and `not`s. That protects the stack.
- A name in `--order` is taken as it's written, so one with a space around it is no task's. The
  names are checked after the program is read, so a mistake in the program is reported first.

### Steps and totals
- A step is one assignment, `if`, `wait` or `signal`, or entering, leaving, waking or taking the
  monitor back. `repeat` takes none.
- A `broadcast` signals each task that was asleep when it began and still is, with a step for each.
  With no sleepers, or under automatic rechecking, it's one step.
- Under handoff, the signaler takes the monitor back even if all it has left to do is leave, and
  that costs a switch.
- A condition or an `if` reads every counter and count of sleepers that it names, even one that its
  answer doesn't need.
- Storing the value that a counter already has isn't a change. Changing it and changing it back is.
  A count of sleepers changes whenever a task joins or leaves that queue.
- A task's own test at a `wait` isn't counted as a recheck.
- When an overflow costs the report, `--trace` still prints the steps before it. If several
  disciplines overflow, the error names the earliest, and in a tie the leftmost.

### Broken assumptions
- A signal wakes a sleeper even if its condition is false. That's reported as an assumption that was
  already false.
- A signal's promise is broken even if its condition is true again when the task wakes, and only
  then is it called harmless. A task that goes back to sleep has used up its signal, and may never
  get another.
- If no task runs on the first broken assumption, the first that a task does run on is shown too.
  One that's lost after the wait counts as such, though "false, ran on" in the totals only counts
  wakeups.
- When one step breaks several assumptions, the one shown is the one whose last row comes first.
- To wait on `c` or signal it is neither to read `waiting(c)` nor to assign it.

### Giving up a search
- A discipline that gives up after n turns still lists what it had found in turn n + 1, even if it
  couldn't finish that turn. If the program leaves no room to begin, n is 0. The line has one form
  for every number, so it can say "0 turns" or "1 turns".
