import ./model
import ./program { compile }
import ./sketch { Sketch, SketchKind }
import ./summary { summarize }

// Runs the plain model from start to end in every order, and lists every trouble of every run.
fn every_finding(drawn: Sketch, discipline: Discipline) -> List<Finding> {
  var found = List<Finding>(), beginnings: List<List<Task>> = [[]]
  while beginnings.pop() is some(beginning) {
    history = model.history(drawn, discipline, beginning)
    for (trouble, step) in model.all_troubles(drawn, history) {
      found.push(Finding { trouble, order: history.order_through(step) })
    }

    for fork in history.forks[beginning.size..] {
      for other in fork.allowed {
        if other != fork.task {
          beginnings.push(history.order_through(fork.step - 1) + [other])
        }
      }
    }
  }

  found
}

fn best_findings(drawn: Sketch, discipline: Discipline) -> List<Finding> {
  all = every_finding(drawn, discipline).sorted_by(found => (found.order.size, found.order[..]))
  Trouble.all.filter_map(trouble => all.first_where(found => found.trouble == trouble))
}

test "the search finds what trying each order on the plain model does" (
  seed: u64,
  discipline: Discipline,
) {
  drawn = Sketch.small(seed, has_counts: each(false, true))
  expect search(compile(drawn.source()), discipline)
    == Survey { findings: best_findings(drawn, discipline) }
}

test "the small programs have each trouble, and some have none" {
  results = List.filled_by(200, seed => {
    search(compile(Sketch.small(u64(seed)).source()), :signal_and_continue).findings
  })

  for trouble in Trouble.all {
    expect results.count(findings => findings.any(found => found.trouble == trouble)) >= 3
  }

  expect results.count(findings => findings.is_empty()) >= 3
}

fn troubles(text: Str, discipline: Discipline) -> List<Trouble> {
  search(compile(text), discipline).findings.map(found => found.trouble)
}

test "an assignment that overflows, and the ending that it makes, count as no other trouble" {
  text = `
    counter items = 1 counter go = 0 condition filled: items > 0 condition open: go > 0
    task ann { enter { wait until filled; wait until open; items -= AMOUNT } }
    task bob { enter { items = -2; go = 1; signal open; wait until filled } }
    `

  program = compile(text.replace("AMOUNT", "9223372036854775807"))
  discipline = each(Discipline.all)
  expect troubles(text.replace("AMOUNT", "1"), discipline) == [:broken_assumption, :asleep_forever]
  expect search(program, discipline).findings == [
    Finding { trouble: :asleep_forever, order: [1, 0] },
    Finding {
      trouble: :overflow,
      order: if discipline is :signal_and_continue { [0, 1, 0] } else { [0, 1] },
    },
  ]
}

test "a search that gives up has missed nothing in the turns that it says it tried" {
  drawn = Sketch.small(u64(each(0..40)))
  discipline = each(Discipline.all)
  (program, best) = (compile(drawn.source()), best_findings(drawn, discipline))
  expect search(program, discipline, Limits { work: 0 })
    == Survey { findings: [], gave_up_after: 0 }

  for amount in 1000..200_000 by 7000 {
    for limits in [Limits { work: amount }, Limits { bytes: amount }] {
      Survey { findings, gave_up_after } = search(program, discipline, limits)
      turns = gave_up_after else Int.max_value()
      expect findings == best.filter(found => found.order.size <= turns or findings.has(found))
    }
  }
}

test "a search gives up in a turn that's too long, and keeps what it had found" {
  text = `
    counter n = 0 condition set: n > 0 invariant small: n < 1
    task ann { enter { n = 1 } enter {} enter { repeat 9223372036854775807 { signal set } } }
    `

  expect search(compile(text), each(Discipline.all), Limits { work: 1_000_000 })
    == Survey { findings: [Finding { trouble: :broken_invariant, order: [0] }], gave_up_after: 2 }
}

test "a search gives up when its positions take too much memory" {
  program = compile(`task ann { repeat 9223372036854775807 { enter {} } }`)
  expect search(program, :handoff, Limits { bytes: 100_000 }).gave_up_after is some(350..=400)
}

// This looks at what the report would say, and needs no model, so the programs can be larger.
test "each order that's found shows its trouble when it's replayed" (
  seed: u64,
  kind: SketchKind,
  discipline: Discipline,
) {
  has_counts = each(false, true)
  drawn = Sketch.of_kind(kind, seed, has_counts).with_invariants(seed, has_counts)
  program = compile(drawn.source())
  for found in search(program, discipline, Limits { work: 10_000_000 }).findings {
    // A later overflow still costs the report.
    summary = summarize(program, discipline, found.order) catch _ { continue }
    is_lost = summary.stranded.any(group => group.is_true)
    expect match found.trouble {
      :broken_invariant => summary.first_violation is not none
      :broken_assumption => summary.first_ran_on is not none
      :lost_wakeup => is_lost
      :asleep_forever => not summary.stranded.is_empty() and not is_lost
      :overflow => false
    }
  }
}
