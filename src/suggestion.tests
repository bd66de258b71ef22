import ./changes { Change, Place }
import ./exploration { explore_within }
import ./parser
import ./program { Site }
import ./programs { message_passing }

fn suggestion_for(source: Str, units: Size = 100_000) -> Suggestion? {
  parsed = parser.parse(source)
  var budget = Budget(units)
  exploration = explore(parsed, edit budget)
  suggest(parsed, exploration, budget)
}

fn statement(thread: Size, index: Size) -> Place {
  Place { site: Site { thread, index }, kind: :statement }
}

const release_and_acquire = Plan {
  changes: [
    Change { place: statement(0, 1), mark: :release, cost: 1 },
    Change { place: statement(1, 0), mark: :acquire, cost: 1 },
  ],
}

test "only an `expect forbidden` that's contradicted is a problem" {
  question =
    each("ask reader.f > reader.d", "expect allowed data == 2", "expect forbidden data == 2")
  expect suggestion_for("{message_passing}\n{question}") == Suggestion {}
}

test "the problems that can be cured are, whatever else that forbids" {
  questions = `
    expect forbidden reader.f != reader.d
    expect allowed reader.f > reader.d
    expect forbidden reader.f > reader.d
    expect allowed data == 2
    expect allowed reader.f == reader.d
    `
  cure = Cure { plan: release_and_acquire, also_forbidden: [1] }
  expect suggestion_for("{message_passing}\n{questions}") == Suggestion { incurable: [0], cure }
}

test "a hang is cured just if it needs a stale step" {
  waits = message_passing.replace("load(data)", `load(data) while f > d { }`)
  cure = Cure { plan: release_and_acquire, also_forbidden: [] }
  expect suggestion_for(waits) == Suggestion { cure }

  always = waits.replace("f > d", "f != d")
  expect suggestion_for(always) == Suggestion { has_incurable_hang: true }
}

test "a hang that can't be cured doesn't keep an outcome from being forbidden" {
  source = message_passing.replace("load(data)", `load(data) while f < d { }`)
  cure = Cure { plan: release_and_acquire, also_forbidden: [] }
  expect suggestion_for(source + "\nexpect forbidden reader.f > reader.d")
    == Suggestion { has_incurable_hang: true, cure }
}

test "many wrong outcomes with one cause aren't all replayed" {
  fields = List.filled_by(8, index => "v{index}")
  source = """
    shared flag, {fields.join(", ")}
    thread a \{ {fields.map(name => "store({name}, 1)").join(" ")} store(flag, 1) }
    thread b \{ f = load(flag) {fields.map(name => "r{name} = load({name})").join(" ")} }
    expect forbidden b.f and not ({fields.map(name => "b.r{name}").join(" and ")})
    """

  // One wrong outcome would take twice the exploration, and all 255 about four times.
  explored = explore_within(parser.parse(source), 100_000).spent
  expect suggestion_for(source, explored * 3)?.is_complete == true
}

test "a long way to the wrong outcome costs little more than exploring it" {
  counts = `i = 0 do { load(data) i = i + 1 } while i < 200 store(data, 1)`
  source =
    message_passing.replace("store(data, 1)", counts) + "\nexpect forbidden reader.f > reader.d"
  explored = explore_within(parser.parse(source), 100_000).spent
  expect suggestion_for(source, explored * 4)?.is_complete == true
}
