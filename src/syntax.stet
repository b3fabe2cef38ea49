// The small parts of a monitor program's text: names, numbers, sums and tests.
import scan
import ./counters { Condition }
import ./expression { Counter, Relation, Sum, Test }
import ./layout { Layout }

const word_bytes = ascii_set_where(c => c is 'a'..='z' | 'A'..='Z' | '0'..='9' | '_')

const keywords: List<Text> = "and broadcast condition counter else enter if not or repeat signal task unless until wait".words()
  .map(word => "{word}")

// This keeps the recursion over blocks and parentheses well inside the stack.
pub const max_nesting = 1000

// A sign comes before any shorter one that it starts with.
const relation_signs: List<(Text, Relation)> = [
  ("==", :equal),
  ("!=", :unequal),
  ("<=", :at_most),
  (">=", :at_least),
  ("<", :less),
  (">", :greater),
]

pub table Kind | noun: Str {
  counter      | "a counter"
  condition    | "a condition"
  invariant    | "an invariant"
  task         | "a task"
}

// A name's position is among the names of its kind, or for a counter, in the layout.
data Declared { kind: Kind, position: Size }

pub type Reader {
  input: scan.Scanner,
  lines: scan.LineIndex,
  names: Map<Text, Declared>,
  pub layout: Layout = Layout(),
  defining: Condition? = none,  // This is the condition whose test is being read.
}

pub fn Reader.new(text: Str) -> Reader {
  Reader {
    input: scan.new(text, scan.Comments { line: "#" }),
    lines: scan.LineIndex(text),
    names: Map(),
  }
}

// Returns the offset of the next token.
pub fn Reader.mark(edit self) -> Size {
  _ = @input.skip_to_token()
  @input.offset()
}

pub fn Reader.line_at(self, offset: Size) -> Int { @lines.line_at(offset) }

pub fn Reader.is_at_end(edit self) -> Bool { @input.skip_to_token() is none }

pub fn Reader.eat(edit self, sign: Str) -> Bool { @input.eat_token(sign) }

pub fn Reader.eat_keyword(edit self, keyword: Str) -> Bool {
  @input.eat_keyword(keyword, word_bytes)
}

pub fn Reader.demand(edit self, sign: Str) {
  if not @eat(sign) { fail @error("expected `{sign}`") }
}

pub fn Reader.error(self, message: Str) -> scan.ParseError { @input.error(message) }

pub fn Reader.error_at(self, offset: Size, message: Str) -> scan.ParseError {
  @input.error_at(offset, message)
}

// Reads a new name, and returns it.
pub fn Reader.declare(edit self, kind: Kind, position: Size) -> Text {
  start = @mark()
  name = @name(kind)
  if @names.get(name) is some(earlier) {
    fail @error_at(start, "`{name}` is already the name of {earlier.kind.noun}")
  }

  @names[name] = Declared { kind, position }
  name
}

// Reads a name that was declared earlier, and returns its position.
pub fn Reader.look_up(edit self, kind: Kind) -> Size {
  start = @mark()
  name = @name(kind)
  declared =
    @names.get(name) else fail @error_at(start, "no {kind.name} `{name}` is declared above")
  if declared.kind != kind {
    fail @error_at(start, "`{name}` is {declared.kind.noun}, not {kind.noun}")
  }

  declared.position
}

pub fn Reader.is_counter(self, name: Str) -> Bool { @names.get(name)?.kind is some(:counter) }

fn Reader.name(edit self, kind: Kind) -> Text {
  start = @mark()
  word: Text = @input.eat_word(word_bytes)
  if word.is_empty() or word[0].is_digit() or keywords.has(word) {
    fail @error_at(start, "expected the name of {kind.noun}")
  }

  word
}

// Reads the digits of a number whose sign, if it has one, has been read.
pub fn Reader.number(edit self, is_negative: Bool = false) -> Int {
  start = @mark()
  digits: Text = @input.eat_word(word_bytes)
  if digits.is_empty() or not digits.bytes.all(byte => byte.is_digit()) {
    fail @error_at(start, "expected a number")
  }

  signed = if is_negative { "-{digits}" } else { digits }
  signed.to_int() else fail @error_at(start, "the number doesn't fit in 64 bits")
}

pub fn Reader.sum(edit self) -> Sum {
  var sum = Sum {}, is_negative = @eat("-")
  loop {
    match @input.skip_to_token() {
      some(byte) if byte.is_digit() => sum.constant += @number(is_negative)
      some(byte) if word_bytes.has(byte) => {
        counter = if @eat_waiting() { @tally() } else { @look_up(:counter) }
        if is_negative { sum.subtracted.push(counter) } else { sum.added.push(counter) }
      }
      else => fail @error("expected a number or a counter")
    }

    if @input.skip_to_token() is some('*' | '/' | '%') { fail @error("a sum has only `+` and `-`") }

    is_negative = @eat("-")
    if not is_negative and not @eat("+") { return sum }
  }
}

// Reads `waiting(`. Without the parenthesis, that word is just a name.
fn Reader.eat_waiting(edit self) -> Bool {
  var ahead = copy @input
  if not (ahead.eat_keyword("waiting", word_bytes) and ahead.eat_token("(")) { return false }
  @input = ahead
  true
}

// Reads the rest of `waiting(c)`.
fn Reader.tally(edit self) -> Counter {
  start = @mark()
  condition = @look_up(:condition)
  if condition == @defining {
    fail @error_at(start, "`{@input.text_since(start)}` can't count its own sleepers")
  }

  @demand(")")
  @layout.add_tally(condition)
}

pub fn Reader.condition_test(edit self, condition: Condition) -> Test {
  @defining = condition
  formula = @formula()
  @defining = none
  formula
}

// `not` binds most tightly, then `and`, and then `or`.
pub fn Reader.formula(edit self, depth: Int = 0) -> Test {
  var choices: List<Test> = [@conjunction(depth)]
  while @eat_keyword("or") { choices.push(@conjunction(depth)) }
  balanced(choices, :either)
}

fn Reader.conjunction(edit self, depth: Int) -> Test {
  var parts: List<Test> = [@factor(depth)]
  while @eat_keyword("and") { parts.push(@factor(depth)) }
  balanced(parts, :both)
}

fn Reader.factor(edit self, depth: Int) -> Test {
  @check_nesting(depth)
  if @eat_keyword("not") { return :negated(@factor(depth + 1)) }
  if @eat("(") {
    inner = @formula(depth + 1)
    @demand(")")
    return inner
  }

  left = @sum()
  for (sign, relation) in relation_signs {
    if @eat(sign) { return :compare(left, relation, @sum()) }
  }

  fail @error("expected one of == != < <= > >=")
}

pub fn Reader.check_nesting(self, depth: Int) {
  if depth > max_nesting { fail @error("this is nested more than {max_nesting} deep") }
}

type Joiner = both | either

// Joins the tests into a balanced tree, so that a long chain of them needs no deep recursion.
fn balanced(take tests: List<Test>, joiner: Joiner) -> Test {
  require tests.size > 0

  if tests.size == 1 { return tests.remove(0) }
  right = balanced(tests.split_off(tests.size / 2), joiner)
  left = balanced(tests, joiner)
  match joiner {
    :both => :both(left, right)
    :either => :either(left, right)
  }
}
