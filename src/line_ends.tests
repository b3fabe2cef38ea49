// A line ends in LF, CR LF or a lone CR, and the kind never changes a report or a complaint.
import random
import server/scenarios { CommandResult, run_command }
import ./main { stolen, with_tool }
import ./program { compile, complaint }
import ./sketch { Sketch }

// report.tests spells out this program's report.
test "a lone CR ends a line and its comment" with scenarios {
  input = stolen.utf8_lossy().replace("\n", each("\r", "  # a comment\r"))
  with_tool(() => {
    expect run_command("", input: input) == run_command("stolen")
  })
}

test "a complaint counts each kind of line end once" with scenarios {
  input = "counter n = 0  # one\r\n# two\r\r\ntask ann \{\n\r  enter \{ n = n * 2 }\r}\r"
  with_tool(() => {
    expect run_command("", input: input) == CommandResult {
      exit_code: 1,
      stderr: "whoruns: line 6, column 17: a sum has only `+` and `-`\n",
    }
  })
}

// Gives each line an end of any kind.
fn with_mixed_line_ends(text: Str, seed: u64) -> Text {
  var rng = random.new(seed), mixed = ""
  for at, line in text.split('\n').list() {
    // An LF just after a CR would be part of the same line end.
    ends: List<Text> = if mixed.ends_with("\r") { ["\r", "\r\n"] } else { ["\r", "\r\n", "\n"] }
    if at > 0 { mixed.add(ends[rng.below(ends.size)]) }
    mixed.add(line)
  }

  mixed
}

// All that's printed comes from the program or the complaint.
test "the kind of line end changes no program and no complaint" (seed: u64, position: u16) {
  source = Sketch(seed).with_invariants(seed).source().replace("\n", each("\n", " # a comment\n"))
  expect compile(with_mixed_line_ends(source, seed)) == compile(source)

  cut = Int(position) % source.size
  for damaged in ["{source[..cut]}", "{source[..cut]}?{source[cut..]}"] {
    expect complaint(with_mixed_line_ends(damaged, seed)) == complaint(damaged)
  }
}
