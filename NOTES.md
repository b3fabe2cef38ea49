# Notes

## Open questions
- Should a program's file have a largest size? Reading one can take 75 times its size, so one of
  over 13 MB can pass rule 12's gigabyte before its search begins. No ticket gives such a limit, so
  there's none.

## Rules that must always hold
Rules 1 to 9 and 13 hold in every order of turns.
1. At most one task is active inside the monitor, and only that task changes a counter. It stays
   active until it leaves, sleeps or hands the monitor over.
2. No task is lost or duplicated. Each is inside, in exactly one queue, or finished.
3. With immediate handoff, the awakened task runs next, and sees exactly the values that the
   signaler left. The step that hands over has already taken it out of `waiting`.
4. With automatic rechecking, a task resumes only when its condition is true.
5. With automatic rechecking, no eligible waiter is overlooked when the monitor falls free, though
   only the conditions that read a changed counter or count of sleepers are rechecked.
6. What's reported as first is first among the steps that were taken: no earlier step differs, and
   no assumption of either kind broke earlier. Each broken assumption that's shown really happened,
   and "none" means that there's none of either kind. One counts only if its last row was taken.
7. A signal, or a step of a broadcast, finds nobody only if nobody sleeps on its condition.
8. Every run stops by itself. It ends when no task can run, so each task has then finished or is
   asleep forever. Outside a search, one that could go on after 10,000,000 steps is stopped there,
   and calls nobody asleep forever. If no run is stopped, that limit changes nothing in the output.
9. The broken invariant that's shown is the first, and "none" means that every invariant was true
   whenever a task left, slept or handed over. Checking changes no run, total or assumption.
10. The search misses nothing: unless it gave up, a trouble that isn't listed happens in no order.
    If it gave up after n turns, such a trouble shows in no order's first n turns.
11. Each order that the search prints, given to `--order`, leads to that trouble under that
    discipline, though an overflow still costs that report, and it can't show a step past the limit.
12. A search of a program of any shape stops by itself, within about a minute and a gigabyte. The
    same program always gets the same output.
13. `waiting(c)` is always the number of tasks that are asleep on `c`.
14. A program pays nothing toward the search's limit for a count of sleepers that it doesn't read.
15. The kind of line end never changes a report or a complaint.

## Other rules
- The first difference is the first step that isn't the same under all three disciplines. It's
  reported apart from the first broken assumption, which may come at another step or never.
- A signal's assumption stops being true at the first step, from the signal up to the moment the
  woken task runs, after which its condition is false. That counts even if the condition is true
  again by the time the task runs, and the report says which happened.
- A signal wakes a sleeper even if its condition is false. That's reported as an assumption that was
  already false.
- If no task runs on the first broken assumption, the first that a task does run on is shown too.
  When one step breaks several, the one shown is the one whose last row comes first.
- An assumption that's lost after the wait counts as one that a task runs on. In the totals,
  "false, ran on" only counts wakeups.
- A condition or an `if` reads every counter and count of sleepers that it names, even one that its
  answer doesn't need.
- A step that changes `waiting(c)` can break an assumption of either kind, even its own task's. To
  wait on `c` or signal it is neither to read that count nor to assign it.
- A broken assumption is only called harmless if it's true again when the task wakes. A task that
  goes back to sleep has used up its signal, and may never get another.
- A step is one assignment, `if`, `wait` or `signal`, or entering, leaving, waking or taking the
  monitor back. `repeat` takes none.
- A `broadcast` signals each task that was asleep when it began and still is, with a step for each.
  With no sleepers, or under automatic rechecking, it's one step.
- Under handoff, the signaler takes the monitor back even if all it has left to do is leave, and
  that costs a switch.
- Storing the value that a counter already has isn't a change. Changing it and changing it back is.
  A count of sleepers changes whenever a task joins or leaves that queue.
- A task's own test at a `wait` isn't counted as a recheck.
- A stopped run makes no rechecks after its last step, and "who runs next" looks no further.
- One discipline's overflow costs the whole report, though `--trace` still prints the steps before
  it. If several overflow, the error names the earliest, and in a tie the leftmost.
- A program needs a task, and each task has to enter the monitor.
- Names are ASCII, and counters, conditions, invariants and tasks share one set of them.
- A `*`, `/` or `%` after a term of a sum is refused at that sign, as "a sum has only `+` and `-`".
- A statement that starts with `while` is refused at that word, with the advice to use `wait until`
  or `repeat`, even outside the monitor. If a counter `while` is declared above, it's just a name.
- Blocks may nest 1,000 deep, and so may a test's parentheses and `not`s. That protects the stack.
- `invariant` starts a declaration only outside a task. Anywhere else it's just a name.
- `waiting(` starts a count only where a sum's term may be. So `waiting(c) = 1` is refused as a bad
  assignment to a counter `waiting`.
- A name in `--order` is taken as it's written, so one with a space around it is no task's. The
  names are checked after the program is read, so a mistake in the program is reported first.
- Each discipline has the search's whole limit to itself. One that gives up after n turns still
  lists what it had found in turn n + 1, even if it couldn't finish that turn.
- The program's own memory counts toward the search's limit. If there's no room left to begin, each
  discipline gives up after 0 turns.
- The line for giving up has one form for every number, so it can say "0 turns" or "1 turns".
