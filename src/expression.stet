// Sums and tests over a monitor's counters, and the bit mask of the counters that a test reads.
import bitset { BitSet }

// A counter's position in the list of values, and its bit in a mask. A condition's tally of
// sleepers has one too (layout.stet).
pub type Counter = Size

// Sums are worked out in 128 bits, so testing a condition can't overflow, whenever it's done.
pub data Sum { constant: i128 = 0, added: List<Counter> = [], subtracted: List<Counter> = [] }

pub type Relation = equal | unequal | less | at_most | greater | at_least

pub type Test = compare(Sum, Relation, Sum) | both(Test, Test) | either(Test, Test) | negated(Test)

pub fn Sum.evaluate(self, values: [Int]) -> i128 {
  claim result == total(self, values)

  @constant + add_up(@added, values) - add_up(@subtracted, values)
}

fn add_up(counters: [Counter], values: [Int]) -> i128 {
  claim result == total_of(counters, values)

  var sum: i128 = 0
  for counter in counters { sum += values[counter] }

  sum
}

pub fn Test.evaluate(self, values: [Int]) -> Bool {
  claim result == is_true(self, values)

  match self {
    :compare(left, relation, right) =>
      relation.accepts(left.evaluate(values) - right.evaluate(values))
    :both(left, right) => left.evaluate(values) and right.evaluate(values)
    :either(left, right) => left.evaluate(values) or right.evaluate(values)
    :negated(inner) => not inner.evaluate(values)
  }
}

fn Relation.accepts(self, difference: i128) -> Bool {
  match self {
    :equal => difference == 0
    :unequal => difference != 0
    :less => difference < 0
    :at_most => difference <= 0
    :greater => difference > 0
    :at_least => difference >= 0
  }
}

// Returns the mask of the counters that the test reads.
pub fn Test.mask(self) -> BitSet {
  claim every counter: Counter { result.has(counter) == reads(self, counter) }

  match self {
    :compare(left, _, right) =>
      BitSet.of(left.added + left.subtracted + right.added + right.subtracted)
    :both(left, right) | :either(left, right) => {
      var mask = left.mask()
      mask.add_all(right.mask())
      mask
    }
    :negated(inner) => inner.mask()
  }
}

// What a test means. The monitor's claims are stated in these terms.
pub spec fn is_true(test: Test, values: [Int]) -> Bool {
  match test {
    :compare(left, :equal, right) => total(left, values) == total(right, values)
    :compare(left, :unequal, right) => total(left, values) != total(right, values)
    :compare(left, :less, right) => total(left, values) < total(right, values)
    :compare(left, :at_most, right) => total(left, values) <= total(right, values)
    :compare(left, :greater, right) => total(left, values) > total(right, values)
    :compare(left, :at_least, right) => total(left, values) >= total(right, values)
    :both(left, right) => is_true(left, values) and is_true(right, values)
    :either(left, right) => is_true(left, values) or is_true(right, values)
    :negated(inner) => not is_true(inner, values)
  }
}

pub spec fn total(sum: Sum, values: [Int]) -> Int {
  sum.constant + total_of(sum.added, values) - total_of(sum.subtracted, values)
}

spec fn total_of(counters: [Counter], values: [Int]) -> Int {
  counters.sum(counter => values.get(counter) else 0)
}

pub spec fn reads(test: Test, counter: Counter) -> Bool {
  match test {
    :compare(left, _, right) => mentions(left, counter) or mentions(right, counter)
    :both(left, right) | :either(left, right) => reads(left, counter) or reads(right, counter)
    :negated(inner) => reads(inner, counter)
  }
}

spec fn mentions(sum: Sum, counter: Counter) -> Bool {
  sum.added.has(counter) or sum.subtracted.has(counter)
}

// Changing a counter that a test doesn't read can't change its answer. This is why a mask may skip
// a recheck.
pub proof fn unread_counter_is_ignored(test: Test, values: [Int], counter: Counter, value: Int) {
  require counter < values.size, not reads(test, counter)
  claim is_true(test, values.with_item_at(counter, value)) == is_true(test, values)
}
