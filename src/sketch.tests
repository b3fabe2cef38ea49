// Makes up small programs in which tasks often get in each other's way, and writes them as text.
import random

pub const counter_count = 3
pub const condition_count = 3

// This is true if one counter is above a limit and, if there's a `below`, another is under 2.
pub data Formula { above: Size, limit: Int, below: Size? }

pub type Statement =
  | visit(List<Statement>)
  | rounds(Int, List<Statement>)
  | choose(Formula, List<Statement>, List<Statement>)
  | add(counter: Size, amount: Int)
  | wait(condition: Size, retests: Bool)
  | signal(condition: Size)
  | broadcast(condition: Size)

pub data Sketch { conditions: List<Formula>, tasks: List<List<Statement>> }

pub fn Sketch.new(seed: u64) -> Sketch {
  var rng = random.new(seed), sketch = Sketch { conditions: [], tasks: [] }
  for _ in 0..condition_count { sketch.conditions.push(draw_formula(edit rng)) }
  for _ in 0..2 + rng.below(8) {
    var body = List<Statement>()
    for _ in 0..1 + rng.below(2) {
      visit: Statement = :visit(draw_block(edit rng, 0))
      body.push(:rounds(1 + rng.below(3), [visit]))
    }

    sketch.tasks.push(body)
  }

  sketch
}

fn draw_formula(edit rng: random.Rng) -> Formula {
  below: Size? = if rng.below(3) == 0 { rng.below(counter_count) } else { none }
  Formula { above: rng.below(counter_count), limit: rng.below(3) - 1, below }
}

fn draw_block(edit rng: random.Rng, depth: Int) -> List<Statement> {
  var block = List<Statement>()
  for _ in 0..rng.below(6 - 2 * depth) {
    // Favoring the first condition makes signals and waits meet more often.
    condition = min(rng.below(condition_count), rng.below(condition_count))
    block.push(match rng.below(if depth < 2 { 12 } else { 10 }) {
      0..=3 => :add(rng.below(counter_count), rng.below(5) - 1 - rng.below(2))
      4..=6 => :wait(condition, rng.below(2) == 0)
      7..=8 => :signal(condition)
      9 => :broadcast(condition)
      10 => :rounds(rng.below(3), draw_block(edit rng, depth + 1))
      else => {
        formula = draw_formula(edit rng)
        first = draw_block(edit rng, depth + 1)
        :choose(formula, first, draw_block(edit rng, depth + 1))
      }
    })
  }

  block
}

pub fn Sketch.source(self) -> Text {
  var text = ""
  for counter in 0..counter_count { text.add("counter n{counter} = 0\n") }
  for at, formula in @conditions { text.add("condition c{at}: {formula.source()}\n") }
  for at, body in @tasks { text.add("task t{at} {block_source(body)}\n") }
  text
}

fn Formula.source(self) -> Text {
  "n{@above} > {@limit}" + if @below is some(below) { " and n{below} < 2" } else { "" }
}

fn block_source(block: [Statement]) -> Text {
  lines: List<Text> = block.map(statement => match statement {
    :visit(body) => "enter {block_source(body)}"
    :rounds(count, body) => "repeat {count} {block_source(body)}"
    :choose(formula, first, []) => "if {formula.source()} {block_source(first)}"
    :choose(formula, first, second) =>
      "if {formula.source()} {block_source(first)} else {block_source(second)}"
    :add(counter, amount) => if amount < 0 {
      "n{counter} -= {-amount}"
    } else {
      "n{counter} += {amount}"
    }
    :wait(condition, retests) => "wait {if retests { "until" } else { "unless" }} c{condition}"
    :signal(condition) => "signal c{condition}"
    :broadcast(condition) => "broadcast c{condition}"
  })

  "\{\n" + lines.join("\n") + "\n}"
}
