// Compares every byte that the command prints with what printout.tests works out from the model.
import server/scenarios { run_command }
import ./main { traced_as_far_as, with_tool }
import ./model
import ./monitor { Discipline }
import ./printout
import ./sketch { Sketch, SketchKind }

test "all that's printed for a made-up program agrees with the plain model" (
  seed: u64,
  kind: SketchKind,
) with scenarios {
  has_counts = each(false, true)
  drawn = Sketch.of_kind(kind, seed, has_counts).with_invariants(seed, has_counts)
  with_tool(() => {
    expect run_command("--trace", input: drawn.source()) == printout.with_trace(drawn)
  })
}

test "all that's printed for a made-up order agrees with the plain model" (
  seed: u64,
  order_seed: u64,
  kind: SketchKind,
) with scenarios {
  has_counts = each(false, true)
  drawn = Sketch.of_kind(kind, seed, has_counts).with_invariants(seed, has_counts)
  turns = drawn.made_up_order(order_seed)
  names = turns.map(task => "t{task}").join(",")
  with_tool(() => {
    expect run_command("--trace --order {names}", input: drawn.source())
      == printout.with_trace(drawn, turns)
  })
}

test "all that's printed for a run that's stopped at any step agrees with the plain model" (
  seed: u64,
  kind: SketchKind,
  has_counts: Bool,
) {
  drawn = Sketch.of_kind(kind, seed, has_counts).with_invariants(seed, has_counts)
  turns = drawn.made_up_order(seed)

  // A limit matters most on either side of a step at which something ends or is found. The
  // disciplines mostly first differ in the first 20 steps.
  var edges: List<Int> = [1 + Int(seed % 20)]
  for discipline in Discipline.all {
    frames = model.history(drawn, discipline, turns).frames
    edges.push(frames.size)
    edges += model.all_lapses(drawn, frames).first_items(2).map(lapse => lapse.end.step)
    edges += model.all_violations(drawn, frames).first_items(1).map(first => first.event.step)
  }

  for max_steps in Set.of(edges.flat_map(edge => [max(edge - 1, 1), edge, edge + 1])) {
    expect traced_as_far_as(drawn.source(), turns, max_steps)
      == printout.with_trace(drawn, turns, max_steps)
  }
}
