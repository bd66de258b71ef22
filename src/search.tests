import random
import ./axioms
import ./budget { bytes_per_unit }
import ./exploration { explore_within }
import ./marks
import ./parser
import ./program { Site }
import ./programs { marked_message_passing, message_passing }
import ./samples { random_events, random_sketch, source_of }
import ./sketches { Block, Call, Sketch, differs, equals, number, plus }

fn outcomes_of(source: Str) -> List<List<Int>> {
  exploration = explore_within(parser.parse(source), 100_000)
  expect exploration.is_finished
  exploration.sorted_outcomes().map(outcome => outcome.values)
}

test "the flag can be seen before the data, unless both ends are marked" {
  expect outcomes_of(message_passing) == [[0, 0, 1, 1], [0, 1, 1, 1], [1, 0, 1, 1], [1, 1, 1, 1]]
  expect outcomes_of(marked_message_passing) == [[0, 0, 1, 1], [0, 1, 1, 1], [1, 1, 1, 1]]
}

test "a second read is never older than the first" {
  source = `shared x thread a { store(x, 1) store(x, 2) } thread b { r = load(x) s = load(x) }`
  expect outcomes_of(source) == [[0, 0, 2], [0, 1, 2], [0, 2, 2], [1, 1, 2], [1, 2, 2], [2, 2, 2]]
}

test "no atomic increment is lost, but a load and a store can lose one" {
  expect outcomes_of(`shared n thread a { add(n, 1) add(n, 1) } thread b { add(n, 1) }`) == [[3]]
  racy = `{ r = load(n) store(n, r + 1) }`
  expect outcomes_of("shared n thread a {racy} thread b {racy}")
    == [[0, 0, 1], [0, 1, 2], [1, 0, 2]]
}

test "a program with nothing to do has its initial values as its outcome" {
  expect outcomes_of(`shared x = 4 thread a {}`) == [[4]]
}

test "exploration finishes exactly when the budget covers it" {
  parsed = parser.parse(message_passing)
  needed = explore_within(parsed, 1000).spent
  for budget in 0..needed + 2 {
    exploration = explore_within(parsed, budget)
    expect exploration.is_finished == (budget >= needed)

    // A state's moves are paid for together, and the most here is three: a store and two reads.
    expect if budget >= needed {
      exploration.spent == needed
    } else {
      budget - 3 < exploration.spent <= budget
    }
  }
}

test "a conditional runs just one of its branches" {
  value = each(1, 2, 3)
  branches =
    `if v == 1 { r = 10 } else if v == 2 { r = 20 } else { r = 30 } if v == 2 { r = r + 1 }`
  expect outcomes_of("thread a \{ v = {value} {branches} }") == [[value, [10, 21, 30][value - 1]]]
}

test "while tests first, and do tests last" {
  expect outcomes_of(`thread a { i = 0 while i < 3 { i = i + 1 } while 0 { i = 9 } }`) == [[3]]
  expect outcomes_of(`thread a { i = 0 do { i = i + 1 } while i < 3 do { i = i * 2 } while 0 }`)
    == [[6]]
}

test "a loop that only waits is explored to the end" {
  source = `
    shared payload, flag
    thread writer { store(payload, 1) store(flag, 1, release) }
    thread reader { do { f = load(flag, acquire) } while f == 0 p = load(payload) }
    `
  expect outcomes_of(source) == [[1, 1, 1, 1]]
  expect outcomes_of(source.replace(", acquire", "")) == [[1, 0, 1, 1], [1, 1, 1, 1]]
  expect outcomes_of(`shared x thread a { while 1 {} } thread b { store(x, 1) }`) == []
}

test "a loop that writes or counts forever uses up the budget" {
  body = each("store(x, 1)", "add(x, 1)", "i = i + 1")
  var budget = Budget(2000)
  found = run(parser.parse("shared x thread a \{ i = 0 while 1 \{ {body} } }"), edit budget)
  expect not found.is_finished

  // The budget limits memory, however long the history gets.
  expect found.space.states.keys().sum(state => state.size) <= 2000 * bytes_per_unit
}

test "a program that's far too large still has some of its outcomes found" {
  var source = "shared x, y"
  for thread in 1..=6 {
    source.add(" thread t{thread} \{ store(x, {thread}) r = load(y) store(y, {thread}) }")
  }

  exploration = explore_within(parser.parse(source), 2000)
  expect not exploration.is_finished and exploration.outcomes.size > 0
}

test "the outcomes are exactly those that the axioms allow" (seed: u64) {
  set_time_limit(120s)
  var rng = random.new(seed)
  for _ in 0..20 {
    events = random_events(edit rng)
    source = source_of(events)
    allowed = axioms.straight_outcomes(events).keys().sorted()
    expect (source, outcomes_of(source)) == (source, allowed)

    // With just enough budget, half of the tour goes depth first.
    parsed = parser.parse(source)
    tight = explore_within(parsed, explore_within(parsed, 100_000).spent)
    expect tight.is_finished and tight.sorted_outcomes().map(outcome => outcome.values) == allowed
  }
}

test "with branches and loops too, the outcomes are exactly those that the axioms allow" (
  seed: u64,
) {
  set_time_limit(120s)
  var rng = random.new(seed)
  for _ in 0..20 {
    sketch = random_sketch(edit rng)
    source = sketch.source()
    expect (source, outcomes_of(source))
      == (source, sketch.outcomes(parser.parse(source).registers))
  }
}

test "a thread that spins without touching memory doesn't hide another's fault" {
  source = `shared x thread a { while 1 {} } thread b { r = load(x) q = 1 / r }`
  expect explore_within(parser.parse(source), 1000) fails machine.Fault { .. }
}

const spinlock_source: Str = embed "../examples/spinlock.stale"
const seqlock_source: Str = embed "../examples/seqlock.stale"
const refcount_source: Str = embed "../examples/refcount.stale"

// These three repeat the examples, with their marks in the same order.
fn spinlock(marks: [Text]) -> Sketch {
  (lock, count) = (0, 1)
  threads = List.filled_by(2, index => {
    (held, n) = [("left.held", "left.n"), ("right.held", "right.n")][index]
    take_lock = Call {
      kind: :cas,
      location: lock,
      value: number(1),
      mark: marks[2 * index],
      register: held,
    }

    block: Block = [
      :test_last([:call(take_lock)], [differs(held, number(0))]),
      :call(Call { kind: :load, location: count, register: n }),
      :call(Call { kind: :store, location: count, value: plus(n, 1) }),
      :call(Call { kind: :store, location: lock, mark: marks[2 * index + 1] }),
    ]
    block
  })

  Sketch { threads, initial_values: [0, 0] }
}

fn seqlock(marks: [Text]) -> Sketch {
  (sequence, low, high) = (0, 1, 2)
  writer: Block = [
    :call(Call { kind: :store, location: sequence, value: number(1) }),
    :call(Call { kind: :fence, mark: marks[0] }),
    :call(Call { kind: :store, location: low, value: number(7) }),
    :call(Call { kind: :store, location: high, value: number(7) }),
    :call(Call { kind: :store, location: sequence, value: number(2), mark: marks[1] }),
  ]
  attempt: Block = [
    :call(Call { kind: :load, location: sequence, register: "reader.before", mark: marks[2] }),
    :call(Call { kind: :load, location: low, register: "reader.l" }),
    :call(Call { kind: :load, location: high, register: "reader.h" }),
    :call(Call { kind: :fence, mark: marks[3] }),
    :call(Call { kind: :load, location: sequence, register: "reader.after" }),
  ]
  is_odd = equals("reader.before", number(1))
  has_changed = differs("reader.before", plus("reader.after", 0))
  Sketch { threads: [writer, [:test_last(attempt, [is_odd, has_changed])]] }
}

fn refcount(marks: [Text]) -> Sketch {
  threads = List.filled_by(2, index => {
    name = ["first", "second"][index]
    had = "{name}.had"
    free: Block = [
      :call(Call { kind: :fence, mark: marks[2 * index + 1] }),
      :call(Call { kind: :load, location: 2 - index, register: "{name}.other_done" }),
    ]
    block: Block = [
      :call(Call { kind: :store, location: 1 + index, value: number(1) }),
      :call(Call { kind: :add, value: number(-1), mark: marks[2 * index], register: had }),
      :branch([equals(had, number(1))], free, []),
    ]
    block
  })

  Sketch { threads, initial_values: [2, 0, 0] }
}

// Tries the example with each subset of its four marks.
fn check_example(source: Str, written_marks: [Text], sketch: fn([Text]) -> Sketch) {
  parsed = parser.parse(source)
  sites = marks.sites(parsed)
  expect sites.size == written_marks.size
  var kept = copy written_marks, removed = List<Site>()
  for index, site in sites {
    if each(false, true) {
      kept[index] = "relaxed"
      removed.push(site)
    }
  }

  exploration = explore_within(marks.without(parsed, removed), 100_000)
  expect exploration.is_finished
  expect exploration.sorted_outcomes().map(outcome => outcome.values)
    == sketch(kept).outcomes(parsed.registers)
}

test "the spinlock has the outcomes that the axioms allow, with any of its marks" {
  check_example(spinlock_source, ["acquire", "release", "acquire", "release"], spinlock)
}

test "the seqlock has the outcomes that the axioms allow, with any of its marks" {
  set_time_limit(120s)
  check_example(seqlock_source, ["release", "release", "acquire", "acquire"], seqlock)
}

test "the reference count has the outcomes that the axioms allow, with any of its marks" {
  check_example(refcount_source, ["release", "acquire", "release", "acquire"], refcount)
}

test "a loop with a very long expression goes round fewer times on the same budget" {
  source = "thread a \{ i = 0 while 1 \{ i = i + 1 {"+ 0 ".repeat(5000)} } }"
  expect explore_within(parser.parse(source), 3000).state_count() < 1000
}

// Each has an expression E, in one of the places where the language allows one.
const uses_of_an_expression: List<Text> = [
  "r = E",
  "store(x, E)",
  "add(x, E)",
  "swap(x, E)",
  "cas(x, E, 0)",
  "cas(x, 0, E)",
  `if E {}`,
  `while E {}`,
  `do {} while E`,
]

test "the budget pays for every term that's evaluated, wherever it is" (
  count: u8,
  is_nested: Bool,
) {
  terms = 10 * Int(count)
  zero = "0"
    + if is_nested { " * (1 + 0 + 0 + 0 + 0)".repeat(terms / 5) } else { " + 0".repeat(terms) }
  statement = uses_of_an_expression[each(0..uses_of_an_expression.size)].replace("E", zero)
  exploration = explore_within(parser.parse("shared x thread a \{ {statement} }"), 1000)
  expect exploration.is_finished and exploration.spent * 256 >= terms
  expect exploration.spent <= 1 + (terms + 2) / 256  // So a short one costs nothing extra.
}

test "a finished search has an edge for every move, and knows which states are ends" (seed: u64) {
  var rng = random.new(seed)
  parsed = parser.parse(random_sketch(edit rng).source())
  var budget = Budget(1_000_000)
  found = run(parsed, edit budget)
  var moves = Set<(Packed, Move, Packed, Bool)>(), ends = List<Size>()
  for index, packed in found.space.states.keys() {
    state = unpack(packed)
    if state.outcome(parsed) is not none { ends.push(index) }
    for move in state.moves(parsed) {
      (next, effect) = state.after(parsed, move) else continue
      moves.add((packed, move, bytes.encode(next), effect.is_stale))
    }
  }

  expect found.space.ends == ends and found.space.edges.size == moves.size
  for Edge { from, to, move, is_stale } in found.space.edges {
    expect moves.swap_remove(
      (found.space.states.key_at(from), move, found.space.states.key_at(to), is_stale)
    )
  }
}

test "raising the budget never loses an outcome" (seed: u64) {
  set_time_limit(120s)
  var rng = random.new(seed)
  source = samples.random_endless_source(edit rng)
  trace(source)
  parsed = parser.parse(source)
  var budget = 0, known = List<Outcome>()
  while budget < 3000 {
    exploration = explore_within(parsed, budget)
    lost = known.filter(outcome => not exploration.outcomes.has(outcome))
    expect (budget, lost) == (budget, [])
    expect exploration.spent <= budget
    known = exploration.outcomes.keys()
    budget += 1 + rng.below(budget + 1)
  }
}

// A plain search that goes breadth first for half of the budget, and then depth first. It returns
// the outcomes as it meets them, each with the best moves that it knew.
pub fn plain_tour(program: Program, budget: Size) -> List<(Outcome, List<Move>)> {
  start = bytes.encode(State(program))
  var ways = Map.of_pairs([(start, (List<Move>(), 0))]), best = Map<Outcome, Packed>()
  var waiting: List<Packed> = [start], passed = Set<Packed>(), spent = 0
  while not waiting.is_empty() {
    packed = waiting.remove(if spent < budget / 2 { 0 } else { waiting.size - 1 })
    passed.add(packed)
    spent += cost_to_expand(program, packed)
    (moves, stale_steps) = copy ways[packed]
    for Successor { state, outcome, move, is_stale } in successors(program, packed) {
      way = (moves + [move], stale_steps + Int(is_stale))
      if not ways.has(state) { waiting.push(state) }
      edit known = ways.get_or_insert(state, way)
      if not passed.has(state) and (way.0.size, way.1) < (known.0.size, known.1) { known = way }

      edit end = best.get_or_insert(outcome else continue, state)
      if ways[state].1 < ways[end].1 { end = state }
    }
  }

  best.map((outcome, end) => (outcome, ways[end].0))
}

test "of several faults, the one that's named is the first on that tour" (seed: u64) {
  set_time_limit(120s)
  var rng = random.new(seed)
  var source = ""
  for line in source_of(random_events(edit rng)).lines() {
    source.add("{line}\n")
    if line.contains(" = ") { source.add("q = 1 / ({line.cut(' ').0} - {rng.below(3)})\n") }
  }

  trace(source)
  parsed = parser.parse(source)
  var (expected, named) = (List<machine.Fault>(), List<machine.Fault>())
  _ = plain_tour(parsed, 1_000_000) catch fault { expected.push(fault) }
  _ = explore_within(parsed, 1_000_000) catch fault { named.push(fault) }
  expect named == expected
}

test "a fault that only a dive reaches is named, though the budget runs out before the tour does" {
  source = samples.swap_lock(5).replace("store(lock, 0)", "store(lock, 0) q = 1 / (n - 2)")
  expect explore_within(parser.parse(source), 50_000) fails machine.Fault { .. }
}
