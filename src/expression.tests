fn counter_is(counter: Counter, relation: Relation, number: Int) -> Test {
  :compare(Sum { added: [counter] }, relation, Sum { constant: number })
}

test "a sum adds and subtracts counters" {
  expect Sum { constant: 1, added: [0, 0], subtracted: [1] }.evaluate([10, 3]) == 18
}

test "a sum beyond 64 bits is still compared exactly" {
  doubled: Test = :compare(Sum { added: [0, 0] }, :greater, Sum { added: [0] })
  expect doubled.evaluate([Int.max_value()])
  expect not doubled.evaluate([Int.min_value()])
}

test "each relation, below, at and above its bound" {
  answers = Relation.all.map(relation => {
    [4, 5, 6].map(value => Int(counter_is(0, relation, 5).evaluate([value])))
  })

  expect "{answers}" == "[[0, 1, 0], [1, 0, 1], [1, 0, 0], [1, 1, 0], [0, 0, 1], [0, 1, 1]]"
}

test "a mask has a bit for each counter that's read, even past the first word" {
  nested: Test = :both(
    counter_is(3, :less, 0),
    :negated(:either(counter_is(64, :equal, 0), counter_is(200, :equal, 0))),
  )

  expect nested.mask().list() == [3, 64, 200]
}
