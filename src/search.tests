import random
import ./axioms { Event, Kind }
import ./narration
import ./parser

fn outcomes_of(source: Str) -> List<List<Int>> {
  exploration = explore(parser.parse(source), 100_000)
  expect exploration.is_finished
  exploration.sorted_outcomes().map(outcome => outcome.values)
}

const message_passing = `
  shared payload, flag
  thread writer { store(payload, 1) store(flag, 1) }
  thread reader { f = load(flag) p = load(payload) }
  `

test "the flag can be seen before the payload, unless both ends are marked" {
  expect outcomes_of(message_passing) == [[0, 0, 1, 1], [0, 1, 1, 1], [1, 0, 1, 1], [1, 1, 1, 1]]
  marked =
    message_passing.replace("flag, 1", "flag, 1, release").replace("(flag)", "(flag, acquire)")
  expect outcomes_of(marked) == [[0, 0, 1, 1], [0, 1, 1, 1], [1, 1, 1, 1]]
}

test "a second read is never older than the first" {
  source = `shared x thread a { store(x, 1) store(x, 2) } thread b { r = load(x) s = load(x) }`
  expect outcomes_of(source) == [[0, 0, 2], [0, 1, 2], [0, 2, 2], [1, 1, 2], [1, 2, 2], [2, 2, 2]]
}

test "no atomic increment is lost, but a load and a store can lose one" {
  expect outcomes_of(`shared n thread a { add(n, 1) add(n, 1) } thread b { add(n, 1) }`) == [[3]]
  racy = `{ r = load(n) store(n, r + 1) }`
  expect outcomes_of("shared n thread a {racy} thread b {racy}")
    == [[0, 0, 1], [0, 1, 2], [1, 0, 2]]
}

test "a program with nothing to do has its initial values as its outcome" {
  expect outcomes_of(`shared x = 4 thread a {}`) == [[4]]
}

test "an execution leads to its outcome, with no needless stale read" {
  parsed = parser.parse(message_passing)
  exploration = explore(parsed, 1000)
  for outcome in exploration.sorted_outcomes() {
    var state = State(parsed), stale_steps = 0
    for move in exploration.execution(outcome) {
      effect = state.step(parsed, move) else panic("a move was refused")
      stale_steps += Int(effect.is_stale)
    }

    expect state.outcome(parsed) == outcome
    expect stale_steps == exploration.stale_steps(outcome)
    expect stale_steps == Int(outcome.values[..2] == [1, 0])
  }
}

test "exploration finishes exactly when the budget covers it" {
  parsed = parser.parse(message_passing)
  needed = explore(parsed, 1000).spent
  for budget in 0..needed + 2 {
    exploration = explore(parsed, budget)
    expect exploration.is_finished == (budget >= needed)

    // A state's moves are paid for together, and the most here is three: a store and two reads.
    expect if budget >= needed {
      exploration.spent == needed
    } else {
      budget - 3 < exploration.spent <= budget
    }
  }
}

test "a conditional runs just one of its branches" {
  value = each(1, 2, 3)
  branches =
    `if v == 1 { r = 10 } else if v == 2 { r = 20 } else { r = 30 } if v == 2 { r = r + 1 }`
  expect outcomes_of("thread a \{ v = {value} {branches} }") == [[value, [10, 21, 30][value - 1]]]
}

test "while tests first, and do tests last" {
  expect outcomes_of(`thread a { i = 0 while i < 3 { i = i + 1 } while 0 { i = 9 } }`) == [[3]]
  expect outcomes_of(`thread a { i = 0 do { i = i + 1 } while i < 3 do { i = i * 2 } while 0 }`)
    == [[6]]
}

test "a loop that only waits is explored to the end" {
  source = `
    shared payload, flag
    thread writer { store(payload, 1) store(flag, 1, release) }
    thread reader { do { f = load(flag, acquire) } while f == 0 p = load(payload) }
    `
  expect outcomes_of(source) == [[1, 1, 1, 1]]
  expect outcomes_of(source.replace(", acquire", "")) == [[1, 0, 1, 1], [1, 1, 1, 1]]
  expect outcomes_of(`shared x thread a { while 1 {} } thread b { store(x, 1) }`) == []
}

test "a loop that writes or counts forever uses up the budget" {
  body = each("store(x, 1)", "add(x, 1)", "i = i + 1")
  exploration = explore(parser.parse("shared x thread a \{ i = 0 while 1 \{ {body} } }"), 2000)
  expect not exploration.is_finished

  // The budget limits memory, however long the history gets.
  expect exploration.states.keys().sum(state => state.size) <= 2000 * bytes_per_unit
}

test "a program that's far too large still has some of its outcomes found" {
  var source = "shared x, y"
  for thread in 1..=6 {
    source.add(" thread t{thread} \{ store(x, {thread}) r = load(y) store(y, {thread}) }")
  }

  exploration = explore(parser.parse(source), 2000)
  expect not exploration.is_finished and exploration.outcomes.size > 0
}

// Random programs seldom have the shapes where ordering matters, so most start from these classics.
// Each word is a thread, in which a capital writes a location and a small letter reads it.
const shapes: List<Text> = [
  "XY yx", "Xy Yx", "xY yX", "XY YX", "XY Yx", "XY yX", "XX xx", "X xY yx", "X xy Yx", "XY Y yx",
  "XY yZ zx", "Xy Yz Zx", "X Y xy yx", "XY yz Zx", "XYY yx", "XY yyx", "XY yY yx", "XY yx X",
  "Xy Yx X", "XY yx X Y",
]

fn pick<T: Copy>(edit rng: random.Rng, items: [T]) -> T { items[rng.below(items.size)] }

fn random_shape(edit rng: random.Rng) -> Text {
  if rng.below(4) != 0 { return pick(edit rng, shapes) }
  var shape = ""
  for _ in 0..5 {
    shape.add(pick(edit rng, ["x", "X", "y", "Y", " x", " X", " y", " Y"]))
  }

  shape
}

// Fills a shape in with marks, fences and updates.
fn random_events(edit rng: random.Rng) -> List<Event> {
  var events = List<Event>()
  shape = random_shape(edit rng)
  for thread, word in shape.words().list() {
    for index, letter in word.bytes {
      if index > 0 and rng.below(2) == 0 {
        mark = pick(edit rng, ["acquire", "release", "acq_rel", "full", "full"])
        events.push(Event { thread, kind: :fence, location: 0, mark, value: 0, expected: 0 })
      }

      plain: Kind = if letter < 'a' { :store } else { :load }
      kind = if rng.below(5) == 0 { pick(edit rng, [Kind.add, Kind.swap, Kind.cas]) } else { plain }
      mark = match kind {
        :load => pick(edit rng, ["relaxed", "acquire"])
        :store => pick(edit rng, ["relaxed", "release"])
        else => pick(edit rng, ["relaxed", "acquire", "release", "acq_rel"])
      }

      location = Int(letter.lower_ascii() - 'x')
      value = 1 + events.count(event => event.kind != :fence and event.location == location)
      events.push(Event { thread, kind, location, mark, value, expected: rng.below(2) })
    }
  }

  events
}

fn source_of(events: [Event]) -> Text {
  var source = "shared v0, v1, v2"
  for id, event in events {
    if id == 0 or events[id - 1].thread != event.thread {
      source.add("{if id == 0 { "" } else { "}" }}\nthread t{event.thread} \{\n")
    }

    arguments = match event.kind {
      :fence => ""
      :load => "v{event.location}, "
      :cas => "v{event.location}, {event.expected}, {event.value}, "
      :store | :add | :swap => "v{event.location}, {event.value}, "
    }

    if event.reads() { source.add("r{id} = ") }
    source.add("{event.kind.name}({arguments}{event.mark})\n")
  }

  source + "}"
}

test "the outcomes are exactly those that the axioms allow" (seed: u64) {
  set_time_limit(120s)
  var rng = random.new(seed)
  for _ in 0..20 {
    events = random_events(edit rng)
    source = source_of(events)
    allowed = axioms.outcomes(events).keys().sorted()
    expect (source, outcomes_of(source)) == (source, allowed)

    // With just enough budget, half of the search goes depth first.
    parsed = parser.parse(source)
    tight = explore(parsed, explore(parsed, 100_000).spent)
    expect tight.is_finished and tight.sorted_outcomes().map(outcome => outcome.values) == allowed
  }
}

test "every read in an execution names an earlier step that wrote its value" (seed: u64) {
  var rng = random.new(seed)
  parsed = parser.parse(source_of(random_events(edit rng)))
  exploration = explore(parsed, each(100, 100_000))
  for outcome in exploration.sorted_outcomes() {
    story = narration.narrate(parsed, exploration.execution(outcome))
    expect story.outcome == outcome

    var stores = ["v0", "v1", "v2"].map(name => "{name}=0 (initial)"), read_count = 0
    for index, step in story.steps {
      for remark in step.remarks {
        (verb, some(store)) = remark.cut(',').0.cut(' ') else panic("a remark has several words")
        if verb == "writes" { stores.push("{store} (step {index + 1})") }
        if verb != "reads" { continue }
        expect stores.has(store)

        // The value that's shown is the one in the register.
        register = parsed.registers.find("{step.thread}.{step.statement.cut(' ').0}")
          else panic("each read sets a register")
        expect store.contains("={outcome.values[register]} ")
        read_count += 1
      }
    }

    expect read_count == parsed.registers.size
  }
}

test "a thread that spins without touching memory doesn't hide another's fault" {
  source = `shared x thread a { while 1 {} } thread b { r = load(x) q = 1 / r }`
  expect explore(parser.parse(source), 1000) fails machine.Fault { .. }
}
