// A monitor's counters and the conditions on them. Each condition's last answer is remembered, and
// a mask of the changed counters says which answers have to be worked out again.
import bitset { BitSet }
import ./expression { Counter, Test, is_true, reads }

// A condition's position in the list of conditions.
pub type Condition = Size

pub type Counters {
  pub readonly values: List<Int>,
  pub readonly tests: Frozen<List<Test>>,  // The search's many copies share these and the masks.
  masks: Frozen<List<BitSet>>,
  pub readonly answers: List<Bool?>,
  changed: BitSet,  // These are the counters that were changed since the last `refresh`.
  pub readonly rechecks_made: Int = 0,
  pub readonly rechecks_saved: Int = 0,
}
  claim @masks.size == @tests.size, @answers.size == @tests.size
  claim every condition in 0..@tests.size {
    every counter: Counter {
      @masks[condition].has(counter) == reads(@tests[condition], counter)
    }
  }
  // A remembered answer can only be out of date if the masks say so.
  claim every condition in 0..@tests.size {
    if @answers[condition] is some(answer) and are_apart(@masks[condition], @changed) {
      answer == is_true(@tests[condition], @values)
    }
  }

spec fn are_apart(left: BitSet, right: BitSet) -> Bool {
  every counter: Int { not (left.has(counter) and right.has(counter)) }
}

pub fn Counters.new(values: [Int], tests: [Test]) -> Counters {
  claim result.values == values, result.tests == tests

  Counters {
    values,
    tests: Frozen.of(copy tests),
    masks: Frozen.of(tests.map(formula => formula.mask())),
    answers: List.filled(tests.size, none),
    changed: BitSet(),
  }
}

pub fn Counters.set(edit self, counter: Counter, value: Int) {
  require counter < @values.size
  claim @values == (old @values).with_item_at(counter, value), @tests == old @tests
  claim every formula in @tests {
    if not reads(formula, counter) { is_true(formula, @values) == is_true(formula, old @values) }
  }

  if @values[counter] == value { return }

  prove every formula in @tests {
    if not reads(formula, counter) {
      is_true(formula, @values.with_item_at(counter, value)) == is_true(formula, @values)
    }
  } by {
    if not reads(formula, counter) {
      expression.unread_counter_is_ignored(formula, @values, counter, value)
    }
  }

  @values[counter] = value
  @changed.add(counter)
}

// Tests a condition for the active task, and remembers the answer.
pub fn Counters.check(edit self, condition: Condition) -> Bool {
  require condition < @tests.size
  claim result == is_true(@tests[condition], @values)
  claim @values == old @values, @tests == old @tests

  answer = @tests[condition].evaluate(@values)
  @answers[condition] = answer
  answer
}

// Brings the answer of each awaited condition up to date, and forgets the others.
pub fn Counters.refresh(edit self, is_awaited: fn(Condition) -> Bool) {
  claim @values == old @values, @tests == old @tests
  claim every condition in 0..@tests.size {
    (@answers[condition] == true) == (is_awaited(condition) and is_true(@tests[condition], @values))
  }

  for condition in 0..@tests.size {
    if not is_awaited(condition) {
      @answers[condition] = none
    } else if @answers[condition] is none or @masks[condition].has_any(@changed) {
      @answers[condition] = @tests[condition].evaluate(@values)
      @rechecks_made += 1
    } else {
      @rechecks_saved += 1
    }
  }

  @changed.clear()
}
