import ./model
import ./program { compile }
import ./sketch { Sketch, counter_count }

const item = "counter items = 0; condition filled: items > 0\n"

fn events(text: Str, discipline: Discipline) -> List<Event> {
  compiled = compile(item + text)
  var machine = Machine(compiled, discipline), all = List<Event>()
  while machine.step() is some(event) { all.push(event) }
  all
}

// Lists who woke, and what they found.
fn awakenings(text: Str, discipline: Discipline) -> List<(Task, Awakening)> {
  events(text, discipline).filter_map(event => {
    if event.action is :woke(_, awakening) { (event.task, awakening) } else { none }
  })
}

fn with_thief(style: Str) -> Text {
  """
    task ann \{ enter \{ wait {style} filled; items -= 1 } }
    task cook \{ enter \{ items += 1; signal filled } }
    task thief \{ enter \{ wait {style} filled; items -= 1 } }
    """
}

test "only signal-and-continue lets a newcomer take what a woken task was promised" {
  expect awakenings(with_thief("unless"), :handoff) == [(0, :held)]
  expect awakenings(with_thief("unless"), :automatic) == [(0, :held)]
  expect awakenings(with_thief("unless"), :signal_and_continue) == [(0, :ran_on)]
  expect awakenings(with_thief("until"), :signal_and_continue) == [(0, :slept_again)]
}

test "loops nest, inside the monitor and outside it" {
  all = events(
    "task t \{ repeat 2 \{ repeat 3 \{ enter \{ repeat 4 \{ items += 1 } } } } }",
    each(Discipline.all),
  )
  expect all.count(event => event.action is :entered) == 6
  expect all[all.size - 2] == Event { step: 35, task: 0, line: 2, action: :assigned(0, 24) }
}

test "a broadcast wakes each sleeper once, even if they go back to sleep" {
  text = `task a, b { enter { wait until filled } } task c { enter { broadcast filled } }`
  expect awakenings(text, each(:handoff, :signal_and_continue))
    == [(0, :slept_again), (1, :slept_again)]
  expect awakenings(text, :automatic) == []
}

test "a broadcast takes no step for a sleeper that another task has woken since it began" {
  text = `
    task a { enter { wait unless filled; signal filled } }
    task b { enter { wait until filled } }
    task c { enter { broadcast filled } }
    `

  actions = events(text, :handoff).filter(event => event.task == 2).map(event => event.action)
  expect actions == [:entered, :signaled(0, :handed_to(0)), :returned, :left]
}

test "a counter that would overflow ends the run" {
  expect events(
    `task t { enter { items = 9223372036854775807; items += 1 } }`,
    :handoff,
  ) fails Overflow { step: 3, line: 2, counter: 0, .. }
}

test "every step and every queue agrees with the plain model" (seed: u64, discipline: Discipline) {
  drawn = Sketch(seed, has_counts: each(false, true))
  compiled = compile(drawn.source())
  var machine = Machine(compiled, discipline)
  history = model.history(drawn, discipline)
  for frame in history.frames {
    expect machine.step() == frame.event
    expect machine.monitor.counters.values[..counter_count] == frame.state.values
    expect machine.monitor.entry.map(turn => turn.task) == frame.state.entry
    expect machine.monitor.urgent.map(task => task) == frame.state.urgent
    for condition, queue in machine.monitor.sleepers {
      naps = frame.state.naps.filter(nap => nap.condition == condition)
      expect queue.map(sleeper => sleeper.task) == naps.map(nap => nap.task)
      if compiled.layout.tally_of(condition) is some(tally) {
        expect machine.monitor.counters.values[tally] == naps.size
      }
    }
  }

  if history.overflow is some(expected) {
    expect machine.step() fails overflow and overflow == expected
  } else {
    expect machine.step() is none
  }
}

test "automatic rechecking notices a change in a count of sleepers, with no assignment" {
  text = `
    condition called: waiting(filled) > 0 condition quiet: waiting(called) == 0
    task cook { enter { wait until called } }
    task porter { enter { wait until quiet } }
    task ann { enter { wait until filled } }
    `

  expect awakenings(text, :automatic) == [(0, :held), (1, :held)]
}
