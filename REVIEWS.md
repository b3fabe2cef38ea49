# Reviews

## 2027-01-08, at 446e587
No wrong answer or panic was found. There are two bugs, both in the search's limit, and both need an
unusual program.

### What was tried
- A separate model of README.md's rules, on random programs that use `waiting(c)` in every place. It
  agreed, spacing aside, with 107,000 traces and reports, in the usual order and random ones, and
  with 16,000 searches, for which it tried every order one by one.
- The build from before `waiting(c)`, on 4,000 programs without it and two searches that give up.
  The output was the same. The 24 given cases pass.
- About 60 odd texts and options, a file cut at every byte, links, pipes and a full disk.
- Searches of readers and writers, a barrier, buffers and philosophers, and about 20 programs that
  were made to strain time or memory.

### Bugs
The search's ticket says that one that's too large "stops by itself within about a minute and a
gigabyte". README.md gives each discipline 900 MB, estimated "on the high side".

**1. A search of a 1.4 KB program takes 1.4 GB.** Ten tasks pass a condition on 65 counters, and
then sleep.

    python3 - > wide.mon <<'END'
    for i in range(65): print(f"counter m{i}=0")
    print("counter n=0 condition shut: 0>1 condition c: 0==0" + "".join(f"+m{i}" for i in range(65)))
    print("task s0,s1,s2,s3,s4,s5,s6,s7,s8,s9 {enter {wait until c; wait until shut}}")
    for i in 0, 1:
        print("task t%d {repeat 60 {enter {" % i)
        print("if waiting(shut)==10 {n=n+n+%d} else {wait until shut}}}}" % i)
    END
    /usr/bin/time -f '%e s, %M KiB' tmp/main --search wide.mon

It should give up within 900 MB. It gave up after 24 turns, with a peak of 1,340,000 KiB. With 20
sleepers, 33 counters took 1.1 GB, and 1,025 took 1.6 GB.

**2. A search with very large invariants takes over two minutes.** The program is 7 MB, so a student
is unlikely to meet this.

    python3 - > deep.mon <<'END'
    print("counter n=0 task t {repeat 1000 {enter {}}}")
    for i in range(2000): print(f"invariant i{i}:", "not " * 900, "n==0")
    END
    /usr/bin/time -f '%e s, %M KiB' tmp/main --search deep.mon

It should give up within about a minute. It gave up after 692 turns, in 145 to 160 s, with nothing
else running. One such invariant and an endless `repeat` took 18 s on the same machine.

### Gaps for the owner to decide
- **A condition that reads only `waiting(…)` is never reported as lost after its wait,** since that
  takes an assignment to something that it reads. With `condition alone: waiting(shut) == 0`, Ann
  does `wait until alone; wait until open; n += 1`, and Bob sleeps on `shut` meanwhile. All three
  disciplines say "none".
- **The search gives up on some programs that a student could write.** One is five readers and three
  writers who go three times each: continue gives up after 16 turns, or 7 if each is declared apart.
  Another is three producers and three consumers, of 20 items each, with five slots. It does say so.
- **A plain run has no limit.** With `repeat 9000000000000000000` for "forever", it prints nothing,
  even if the first difference comes in the first few steps. It was stopped after 10 s.
- **A lone CR doesn't end a comment,** as NOTES.md says. In a file whose lines end that way, every
  task after the first comment is silently left out of the report.
- **A second `--order` silently replaces the first.**

The tickets have settled three more: an assignment to another counter isn't noticed, an overflow
costs a replay its report, and a found order can be too long for one argument.

## 2027-01-08, a second review, at e0bd76b
No wrong answer or panic was found. There are two small bugs, both in how long a plain report takes.
Both need a generated program, so a student is unlikely to meet them. The code hasn't changed since
the review above, so its bugs and gaps still stand.

### What was tried
- Searches that are too deep to try order by order: 7,310 programs of four to six tasks, some with
  counters near the 64-bit limits. A separate search, which never treats tasks as interchangeable,
  found the same troubles and orders, of up to 34 turns.
- A replay of each of those 20,276 orders. All showed their trouble, except 221 whose report an
  overflow cost, as README.md allows.
- The same searches and replays with each task declared apart, and with unused counters that spread
  the masks over several words. Only those counters' rows and the spacing changed.
- About 75 slips that a student might make, encodings and odd names, and 20,000 examples with words
  dropped, replaced or repeated. Each ran, or was refused with a line and column.
- The cost of plain reports: a 16 MB line, 100,000 counters or sleepers, repeated broadcasts to
  3,000 tasks, a 223 MB trace, and wide tests at the deepest nesting. Each took under 3 s.

### Bugs
**1. A report of about 200,000 steps takes over two minutes, if there are many conditions.** This is
the chain in test/large.sh, with 30,000 tasks.

    python3 - > chain.mon <<'END'
    for i in range(30001): print(f"counter n{i}=0 condition c{i}: n{i}>0")
    for i in range(30000):
        print(f"task t{i} {{enter {{wait unless c{i}; n{i+1}=1; signal c{i+1}}}}}")
    print("task starter {enter {n0=1; signal c0}}")
    END
    time tmp/main chain.mon > /dev/null

It should take seconds, since each assignment affects one condition, and only 30,000 rechecks are
made. It took 128 to 139 s. With 10,000 tasks it took 3 s.

**2. A long `--order` in a crowd takes over a minute.** test/large.sh has both of these sizes, but
not together.

    python3 - > crowd.mon <<'END'
    print("task a {repeat 60000 {enter {}}}")
    print("task", ",".join(f"t{i}" for i in range(100000)), "{enter {}}")
    END
    time tmp/main --order "$(yes a | head -60000 | paste -sd,)" crowd.mon

It should take seconds at most, since the same 320,000 steps take 0.13 s in the usual order. It took
77 to 98 s, and one run was stopped at 100 s.

### Gaps for the owner to decide
- **A second wait hides a lost assumption if the two conditions share any counter,** even one that
  never changes. Here `items` ends at -1, and all three disciplines say "none". The search finds no
  broken assumption either. Without `and open==1` in `ready`, all three report it.

      counter items=1 counter open=1 counter go=0
      condition filled: items>0 and open==1  condition ready: go==1 and open==1
      task ann, bob {enter {wait until filled; wait until ready; items-=1}}
      task cook {enter {go=1; broadcast ready}}

- **A task's own signal can get a right program reported,** as NOTES.md allows. The barber waits for
  a customer, wakes her and takes a seat. Handoff and continue both say that he does so "as if work
  were still true", though only his own signal made it false.

      counter served=0 counter seats=1
      condition called: served>0  condition work: waiting(called)>0 and seats>0
      task ann {enter {wait until called}}
      task barber {enter {wait until work; served=1; signal called; seats-=1}}

- **An order that's found in an endless program gives no report,** since a plain run has no limit.
  In a buffer whose tasks `repeat 9000000000000000000`, the search found a false wakeup in four
  turns. The replay printed nothing, and was stopped after 10 s. `--trace` does show the wakeup.
