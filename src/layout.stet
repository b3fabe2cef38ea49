// Lays out a monitor's list of values. Each `waiting(c)` that a program reads has a tally there,
// among the declared counters. Sums, masks and assumptions read a tally as one more counter, but it
// has no name, and only the monitor sets it.
import ./counters { Condition }
import ./expression { Counter }

pub type Layout {
  pub readonly initial_values: List<Int> = [],
  counted: List<Condition?> = [],  // For each value that's a tally, whose sleepers it counts.
  tallies: List<Counter?> = [],    // By condition, as far as the last that has one.
}
  claim @counted.size == @initial_values.size
  // A tally starts at 0, and belongs to just one condition.
  claim every condition, found in @tallies {
    if found is some(tally) {
      tally < @counted.size and @counted[tally] == condition and @initial_values[tally] == 0
    }
  }

pub fn Layout.new() -> Layout { Layout {} }

pub fn Layout.add_counter(edit self, initial_value: Int) {
  @initial_values.push(initial_value)
  @counted.push(none)
}

// Returns the condition's tally, which is added if it has none yet.
pub fn Layout.add_tally(edit self, condition: Condition) -> Counter {
  if @tally_of(condition) is some(earlier) { return earlier }
  tally = @initial_values.size
  @initial_values.push(0)
  @counted.push(condition)
  @tallies.grow_to(condition + 1, none)
  @tallies[condition] = tally
  tally
}

pub fn Layout.tally_of(self, condition: Condition) -> Counter? {
  if condition < @tallies.size { @tallies[condition] } else { none }
}

pub fn Layout.is_tally(self, counter: Counter) -> Bool {
  counter < @counted.size and @counted[counter] is not none
}

// The declared counters have the same values in both lists.
pub spec fn Layout.same_counters(self, was: [Int], now: [Int]) -> Bool {
  now.size == was.size
    and every counter: Counter { @is_tally(counter) or now.get(counter) == was.get(counter) }
}
