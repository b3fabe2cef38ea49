import ./model
import ./program { compile }
import ./sketch { Sketch, SketchKind }

test "each turn has the plain model's choices and troubles" (
  seed: u64,
  kind: SketchKind,
  discipline: Discipline,
) {
  has_counts = each(false, true)
  drawn = Sketch.of_kind(kind, seed, has_counts).with_invariants(seed, has_counts)
  history = model.history(drawn, discipline, drawn.made_up_order(seed))
  troubles = model.all_troubles(drawn, history)
  turns = history.forks.map(fork => fork.task)

  program = compile(drawn.source())
  var branch = Branch(program, discipline)
  for at, fork in history.forks {
    expect branch.choices() == fork.allowed.sorted()
    outcome = branch.play(
      fork.task,
      Int.max_value(),
      proof_only(RunSpec { program, discipline, order: turns[..at] }),
    )

    end = history.forks.get(at + 1)?.step
    expect outcome.status == if end is none { :ended } else { :goes_on }
    shown = troubles.filter(((_, step)) => fork.step <= step < (end else Int.max_value()))
    expect Set.of(outcome.troubles) == Set.of(shown.map(((trouble, _)) => trouble))
  }
}
