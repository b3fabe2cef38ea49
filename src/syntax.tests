// Evaluates a test over the counters a and b.
fn answer(text: Str, a: Int = 0, b: Int = 0) -> Bool {
  source = "a b ready {text}"
  var reader = Reader(source)
  _ = reader.declare(:counter, 0)
  _ = reader.declare(:counter, 1)
  _ = reader.declare(:condition, 0)
  formula = reader.formula()
  expect reader.is_at_end()
  formula.evaluate([a, b])
}

fn complaint(text: Str) -> Text {
  _ = answer(text) catch e { return e.message }
  "none"
}

test "each sign means what it does in Stet" (a: i8, b: i8) {
  expect answer("a == b", a, b) == (a == b) and answer("a != b", a, b) == (a != b)
  expect answer("a < b", a, b) == (a < b) and answer("a <= b", a, b) == (a <= b)
  expect answer("a > b", a, b) == (a > b) and answer("a >= b", a, b) == (a >= b)
  expect answer("-a + 3 - b - 1 + b + b == {2 - Int(a) + b}", a, b)
}

test "not binds more tightly than and, and that more tightly than or" {
  (a, b) = (each(0, 1), each(0, 1))
  expect answer("a == 1 or a == 0 and b == 1", a, b) == (a == 1 or b == 1)
  expect answer("not a == 1 and b == 1", a, b) == (a == 0 and b == 1)
  expect answer("not (a == 1 and b == 1)  # a comment", a, b) == (a == 0 or b == 0)
}

test "numbers go to both ends of 64 bits" {
  expect answer(
    "a == -9223372036854775808 and b == 9223372036854775807",
    Int.min_value(),
    Int.max_value(),
  )
  expect complaint("a == 9223372036854775808") == "the number doesn't fit in 64 bits"
}

test "a long chain isn't nesting" {
  expect answer("a == 1 or ".repeat(5000) + "b == 0")
  expect answer("not ".repeat(1000) + "a == 0")
  expect complaint("(".repeat(1001)) == "this is nested more than 1000 deep"
}

test "mistakes are named" {
  expect complaint("c > 0") == "no counter `c` is declared above"
  expect complaint("ready > 0") == "`ready` is a condition, not a counter"
  expect complaint("a > wait") == "expected the name of a counter"
  expect complaint("a > 1x") == "expected a number"
  expect complaint("a >") == "expected a number or a counter"
  expect complaint("a = 1") == "expected one of == != < <= > >="
  expect complaint("(a > 1") == "expected `)`"
}
