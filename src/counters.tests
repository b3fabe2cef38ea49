import ./expression { Sum }

// Condition n is that counter n is positive, and each has been found false once.
fn all_zero(size: Size) -> Counters {
  tests =
    List<Test>.filled_by(size, counter => :compare(Sum { added: [counter] }, :greater, Sum {}))
  var counters = Counters(List.filled(size, 0), tests)
  for condition in 0..size { expect not counters.check(condition) }
  counters
}

test "only the condition that reads the changed counter is rechecked" {
  changed = each(0, 63, 64, 129)
  var counters = all_zero(130)
  counters.set(changed, 1)
  counters.refresh(_ => true)
  expect counters.rechecks_made == 1 and counters.rechecks_saved == 129
  expect counters.answers == List<Bool?>.filled_by(130, condition => condition == changed)
}

test "storing the value that a counter already has isn't a change" {
  var counters = all_zero(1)
  counters.set(0, 0)
  counters.refresh(_ => true)
  expect counters.rechecks_made == 0
}

test "a true answer is kept without another recheck" {
  var counters = all_zero(1)
  counters.set(0, 1)
  counters.refresh(_ => true)
  counters.refresh(_ => true)
  expect counters.answers[0] == true and counters.rechecks_made == 1
}

test "a change isn't missed because nobody was waiting at the time" {
  var counters = all_zero(1)
  counters.set(0, 1)
  counters.refresh(_ => false)
  expect counters.rechecks_made == 0
  counters.refresh(_ => true)
  expect counters.answers[0] == true
}
