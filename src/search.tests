import random
import ./axioms
import ./changes
import ./interleavings
import ./marks
import ./narration
import ./parser
import ./samples { random_events, random_sketch, source_of }
import ./sketches { Block, Call, Sketch, differs, equals, number, plus }

fn outcomes_of(source: Str) -> List<List<Int>> {
  exploration = explore(parser.parse(source), 100_000)
  expect exploration.is_finished
  exploration.sorted_outcomes().map(outcome => outcome.values)
}

const message_passing = `
  shared payload, flag
  thread writer { store(payload, 1) store(flag, 1) }
  thread reader { f = load(flag) p = load(payload) }
  `

test "the flag can be seen before the payload, unless both ends are marked" {
  expect outcomes_of(message_passing) == [[0, 0, 1, 1], [0, 1, 1, 1], [1, 0, 1, 1], [1, 1, 1, 1]]
  marked =
    message_passing.replace("flag, 1", "flag, 1, release").replace("(flag)", "(flag, acquire)")
  expect outcomes_of(marked) == [[0, 0, 1, 1], [0, 1, 1, 1], [1, 1, 1, 1]]
}

test "a second read is never older than the first" {
  source = `shared x thread a { store(x, 1) store(x, 2) } thread b { r = load(x) s = load(x) }`
  expect outcomes_of(source) == [[0, 0, 2], [0, 1, 2], [0, 2, 2], [1, 1, 2], [1, 2, 2], [2, 2, 2]]
}

test "no atomic increment is lost, but a load and a store can lose one" {
  expect outcomes_of(`shared n thread a { add(n, 1) add(n, 1) } thread b { add(n, 1) }`) == [[3]]
  racy = `{ r = load(n) store(n, r + 1) }`
  expect outcomes_of("shared n thread a {racy} thread b {racy}")
    == [[0, 0, 1], [0, 1, 2], [1, 0, 2]]
}

test "a program with nothing to do has its initial values as its outcome" {
  expect outcomes_of(`shared x = 4 thread a {}`) == [[4]]
}

test "an execution leads to its outcome, with no needless stale read" {
  parsed = parser.parse(message_passing)
  exploration = explore(parsed, 1000)
  for outcome in exploration.sorted_outcomes() {
    var state = State(parsed), stale_steps = 0
    for move in exploration.execution(outcome) {
      effect = state.step(parsed, move) else panic("a move was refused")
      stale_steps += Int(effect.is_stale)
    }

    expect state.outcome(parsed) == outcome
    expect exploration.is_stale(outcome) == (stale_steps > 0)
    expect stale_steps == Int(outcome.values[..2] == [1, 0])
  }
}

test "exploration finishes exactly when the budget covers it" {
  parsed = parser.parse(message_passing)
  needed = explore(parsed, 1000).spent
  for budget in 0..needed + 2 {
    exploration = explore(parsed, budget)
    expect exploration.is_finished == (budget >= needed)

    // A state's moves are paid for together, and the most here is three: a store and two reads.
    expect if budget >= needed {
      exploration.spent == needed
    } else {
      budget - 3 < exploration.spent <= budget
    }
  }
}

test "a conditional runs just one of its branches" {
  value = each(1, 2, 3)
  branches =
    `if v == 1 { r = 10 } else if v == 2 { r = 20 } else { r = 30 } if v == 2 { r = r + 1 }`
  expect outcomes_of("thread a \{ v = {value} {branches} }") == [[value, [10, 21, 30][value - 1]]]
}

test "while tests first, and do tests last" {
  expect outcomes_of(`thread a { i = 0 while i < 3 { i = i + 1 } while 0 { i = 9 } }`) == [[3]]
  expect outcomes_of(`thread a { i = 0 do { i = i + 1 } while i < 3 do { i = i * 2 } while 0 }`)
    == [[6]]
}

test "a loop that only waits is explored to the end" {
  source = `
    shared payload, flag
    thread writer { store(payload, 1) store(flag, 1, release) }
    thread reader { do { f = load(flag, acquire) } while f == 0 p = load(payload) }
    `
  expect outcomes_of(source) == [[1, 1, 1, 1]]
  expect outcomes_of(source.replace(", acquire", "")) == [[1, 0, 1, 1], [1, 1, 1, 1]]
  expect outcomes_of(`shared x thread a { while 1 {} } thread b { store(x, 1) }`) == []
}

test "a loop that writes or counts forever uses up the budget" {
  body = each("store(x, 1)", "add(x, 1)", "i = i + 1")
  exploration = explore(parser.parse("shared x thread a \{ i = 0 while 1 \{ {body} } }"), 2000)
  expect not exploration.is_finished

  // The budget limits memory, however long the history gets.
  expect exploration.space.states.keys().sum(state => state.size) <= 2000 * bytes_per_unit
}

test "a program that's far too large still has some of its outcomes found" {
  var source = "shared x, y"
  for thread in 1..=6 {
    source.add(" thread t{thread} \{ store(x, {thread}) r = load(y) store(y, {thread}) }")
  }

  exploration = explore(parser.parse(source), 2000)
  expect not exploration.is_finished and exploration.outcomes.size > 0
}

test "the outcomes are exactly those that the axioms allow" (seed: u64) {
  set_time_limit(120s)
  var rng = random.new(seed)
  for _ in 0..20 {
    events = random_events(edit rng)
    source = source_of(events)
    allowed = axioms.straight_outcomes(events).keys().sorted()
    expect (source, outcomes_of(source)) == (source, allowed)

    // With just enough budget, half of the tour goes depth first.
    parsed = parser.parse(source)
    tight = explore(parsed, explore(parsed, 100_000).spent)
    expect tight.is_finished and tight.sorted_outcomes().map(outcome => outcome.values) == allowed
  }
}

test "with branches and loops too, the outcomes are exactly those that the axioms allow" (
  seed: u64,
) {
  set_time_limit(120s)
  var rng = random.new(seed)
  for _ in 0..20 {
    sketch = random_sketch(edit rng)
    source = sketch.source()
    expect (source, outcomes_of(source))
      == (source, sketch.outcomes(parser.parse(source).registers))
  }
}

test "every read in an execution names an earlier step that wrote its value" (seed: u64) {
  var rng = random.new(seed)
  parsed = parser.parse(source_of(random_events(edit rng)))
  exploration = explore(parsed, each(100, 100_000))
  for outcome in exploration.sorted_outcomes() {
    story = narration.narrate(parsed, exploration.execution(outcome))
    expect story.outcome == outcome

    var stores = ["v0", "v1", "v2"].map(name => "{name}=0 (initial)"), read_count = 0
    for index, step in story.steps {
      for remark in step.remarks {
        (verb, some(store)) = remark.cut(',').0.cut(' ') else panic("a remark has several words")
        if verb == "writes" { stores.push("{store} (step {index + 1})") }
        if verb != "reads" { continue }
        expect stores.has(store)

        // The value that's shown is the one in the register.
        register = parsed.registers.find("{step.thread}.{step.statement.cut(' ').0}")
          else panic("each read sets a register")
        expect store.contains("={outcome.values[register]} ")
        read_count += 1
      }
    }

    expect read_count == parsed.registers.size
  }
}

test "a thread that spins without touching memory doesn't hide another's fault" {
  source = `shared x thread a { while 1 {} } thread b { r = load(x) q = 1 / r }`
  expect explore(parser.parse(source), 1000) fails machine.Fault { .. }
}

const spinlock_source: Str = embed "../examples/spinlock.stale"
const seqlock_source: Str = embed "../examples/seqlock.stale"
const refcount_source: Str = embed "../examples/refcount.stale"

// These three repeat the examples, with their marks in the same order.
fn spinlock(marks: [Text]) -> Sketch {
  (lock, count) = (0, 1)
  threads = List.filled_by(2, index => {
    (held, n) = [("left.held", "left.n"), ("right.held", "right.n")][index]
    take_lock = Call {
      kind: :cas,
      location: lock,
      value: number(1),
      mark: marks[2 * index],
      register: held,
    }

    block: Block = [
      :test_last([:call(take_lock)], [differs(held, number(0))]),
      :call(Call { kind: :load, location: count, register: n }),
      :call(Call { kind: :store, location: count, value: plus(n, 1) }),
      :call(Call { kind: :store, location: lock, mark: marks[2 * index + 1] }),
    ]
    block
  })

  Sketch { threads, initial_values: [0, 0] }
}

fn seqlock(marks: [Text]) -> Sketch {
  (sequence, low, high) = (0, 1, 2)
  writer: Block = [
    :call(Call { kind: :store, location: sequence, value: number(1) }),
    :call(Call { kind: :fence, mark: marks[0] }),
    :call(Call { kind: :store, location: low, value: number(7) }),
    :call(Call { kind: :store, location: high, value: number(7) }),
    :call(Call { kind: :store, location: sequence, value: number(2), mark: marks[1] }),
  ]
  attempt: Block = [
    :call(Call { kind: :load, location: sequence, register: "reader.before", mark: marks[2] }),
    :call(Call { kind: :load, location: low, register: "reader.l" }),
    :call(Call { kind: :load, location: high, register: "reader.h" }),
    :call(Call { kind: :fence, mark: marks[3] }),
    :call(Call { kind: :load, location: sequence, register: "reader.after" }),
  ]
  is_odd = equals("reader.before", number(1))
  has_changed = differs("reader.before", plus("reader.after", 0))
  Sketch { threads: [writer, [:test_last(attempt, [is_odd, has_changed])]] }
}

fn refcount(marks: [Text]) -> Sketch {
  threads = List.filled_by(2, index => {
    name = ["first", "second"][index]
    had = "{name}.had"
    free: Block = [
      :call(Call { kind: :fence, mark: marks[2 * index + 1] }),
      :call(Call { kind: :load, location: 2 - index, register: "{name}.other_done" }),
    ]
    block: Block = [
      :call(Call { kind: :store, location: 1 + index, value: number(1) }),
      :call(Call { kind: :add, value: number(-1), mark: marks[2 * index], register: had }),
      :branch([equals(had, number(1))], free, []),
    ]
    block
  })

  Sketch { threads, initial_values: [2, 0, 0] }
}

// Tries the example with each subset of its four marks.
fn check_example(source: Str, written_marks: [Text], sketch: fn([Text]) -> Sketch) {
  parsed = parser.parse(source)
  sites = marks.sites(parsed)
  expect sites.size == written_marks.size
  var kept = copy written_marks, removed = List<marks.Site>()
  for index, site in sites {
    if each(false, true) {
      kept[index] = "relaxed"
      removed.push(site)
    }
  }

  exploration = explore(marks.without(parsed, removed), 100_000)
  expect exploration.is_finished
  expect exploration.sorted_outcomes().map(outcome => outcome.values)
    == sketch(kept).outcomes(parsed.registers)
}

test "the spinlock has the outcomes that the axioms allow, with any of its marks" {
  check_example(spinlock_source, ["acquire", "release", "acquire", "release"], spinlock)
}

test "the seqlock has the outcomes that the axioms allow, with any of its marks" {
  set_time_limit(120s)
  check_example(seqlock_source, ["release", "release", "acquire", "acquire"], seqlock)
}

test "the reference count has the outcomes that the axioms allow, with any of its marks" {
  check_example(refcount_source, ["release", "acquire", "release", "acquire"], refcount)
}

// The length of a shortest execution, and the fewest stale steps that one of that length has.
type Cost = (Int, Int)

// A plain search, which lets any thread move at any time. It returns the final states.
fn every_interleaving(program: Program) -> Map<Packed, Cost> {
  var costs = Map<Packed, Cost>(), ends = Map<Packed, Cost>(), index = 0
  costs[bytes.encode(State(program))] = (0, 0)
  while index < costs.size {
    packed = copy costs.key_at(index)
    (state, (length, stale_steps)) = (unpack(packed), costs[packed])
    index += 1
    if state.outcome(program) is not none { ends[packed] = (length, stale_steps) }

    for thread in 0..program.threads.size {
      instruction = state.next_instruction(program, thread) else continue
      choices = if instruction.action is :access(access) {
        state.memory.readable(thread, access.location).size
      } else {
        1
      }

      for ahead in 0..choices {
        (next, effect) = state.after(program, Move { thread, ahead }) else continue
        cost = (length + 1, stale_steps + Int(effect.is_stale))
        edit best = costs.get_or_insert(bytes.encode(next), cost)
        if cost < best { best = cost }
      }
    }
  }

  ends
}

test "running local steps first loses no outcome and no better execution" (seed: u64) {
  set_time_limit(120s)
  var rng = random.new(seed)
  source = random_sketch(edit rng).source()
  trace(source)
  parsed = parser.parse(source)
  exploration = explore(parsed, 1_000_000)
  ends = every_interleaving(parsed)
  fresh = interleavings.of(parsed).fresh_outcomes()

  var fewest_stale_steps = Map<Outcome, Int>()
  for packed, (_, stale_steps) in ends {
    outcome = unpack(packed).outcome(parsed) else panic("it's a final state")
    edit fewest = fewest_stale_steps.get_or_insert(outcome, stale_steps)
    fewest = min(fewest, stale_steps)
  }

  expect exploration.is_finished and exploration.outcomes.size == fewest_stale_steps.size
  for outcome, index in exploration.outcomes {
    moves = exploration.best_moves_to(index)
    cost = (moves.size, Int(exploration.routes[index].stale_steps))
    expect ends.get(exploration.space.states.key_at(index)) == cost
    expect fewest_stale_steps.get(outcome) == cost.1

    // That's the execution shown, unless it has a stale step that the outcome doesn't need.
    expect (exploration.execution(outcome) == moves) == (cost.1 == 0 or not fresh.has(outcome))
  }
}

test "running local steps first hides no fault, even beside a thread that never stops" (seed: u64) {
  set_time_limit(120s)
  var rng = random.new(seed)
  spinner = each("", `while 1 {}`, `do { fence(acquire) j = 1 if j { j = 0 } } while 1`)

  // A branch divides by what its thread has read.
  source = random_sketch(edit rng)
    .source()
    .replace("other = ", "other = 1 / ")
    .replace("thread t0", "thread spinner \{ {spinner} } thread t0")
  trace(source)
  parsed = parser.parse(source)
  can_fail = every_interleaving(parsed) fails machine.Fault { .. }
  expect (explore(parsed, 1_000_000) fails machine.Fault { .. }) == can_fail
}

test "a loop with a very long expression goes round fewer times on the same budget" {
  source = "thread a \{ i = 0 while 1 \{ i = i + 1 {"+ 0 ".repeat(5000)} } }"
  expect explore(parser.parse(source), 3000).state_count() < 1000
}

// Each has an expression E, in one of the places where the language allows one.
const uses_of_an_expression: List<Text> = [
  "r = E",
  "store(x, E)",
  "add(x, E)",
  "swap(x, E)",
  "cas(x, E, 0)",
  "cas(x, 0, E)",
  `if E {}`,
  `while E {}`,
  `do {} while E`,
]

test "the budget pays for every term that's evaluated, wherever it is" (
  count: u8,
  is_nested: Bool,
) {
  terms = 10 * Int(count)
  zero = "0"
    + if is_nested { " * (1 + 0 + 0 + 0 + 0)".repeat(terms / 5) } else { " + 0".repeat(terms) }
  statement = uses_of_an_expression[each(0..uses_of_an_expression.size)].replace("E", zero)
  exploration = explore(parser.parse("shared x thread a \{ {statement} }"), 1000)
  expect exploration.is_finished and exploration.spent * 256 >= terms
  expect exploration.spent <= 1 + (terms + 2) / 256  // So a short one costs nothing extra.
}

test "a finished search has an edge for every move, and knows which states are ends" (seed: u64) {
  var rng = random.new(seed)
  parsed = parser.parse(random_sketch(edit rng).source())
  exploration = explore(parsed, 1_000_000)
  var moves = Set<(Packed, Move, Packed, Bool)>(), ends = List<Size>()
  for index, packed in exploration.space.states.keys() {
    state = unpack(packed)
    if state.outcome(parsed) is not none { ends.push(index) }
    for move in state.moves(parsed) {
      (next, effect) = state.after(parsed, move) else continue
      moves.add((packed, move, bytes.encode(next), effect.is_stale))
    }
  }

  expect exploration.space.ends == ends and exploration.space.edges.size == moves.size
  for Edge { from, to, move, is_stale } in exploration.space.edges {
    expect moves.swap_remove(
      (exploration.space.states.key_at(from), move, exploration.space.states.key_at(to), is_stale)
    )
  }
}

// The program with the strongest change at every place.
fn strongest(program: Program) -> Program {
  places = changes.layout(program, Map())
    .join([])
    .flat_map(place => [changes.Place { ..place, is_statement: false }, place])
  all_changes = places.filter_map(place => changes.choices(program, place).last())
  changes.apply(program, changes.marks_of(all_changes))
}

test "the strongest marks leave just the outcomes and hangs that need no stale step" (seed: u64) {
  set_time_limit(120s)
  var rng = random.new(seed)
  source = samples.random_waiting_source(edit rng)
  trace(source)
  parsed = parser.parse(source)
  (weak, strong) = (explore(parsed, 1_000_000), explore(strongest(parsed), 10_000_000))
  expect weak.is_finished and strong.is_finished
  expect strong.sorted_outcomes() == weak.sorted_outcomes().filter(each => not weak.is_stale(each))
  expect strong.found_hang() == weak.found_fresh_hang(parsed)
}

test "raising the budget never loses an outcome" (seed: u64) {
  set_time_limit(120s)
  var rng = random.new(seed)
  source = samples.random_endless_source(edit rng)
  trace(source)
  parsed = parser.parse(source)
  var budget = 0, known = List<Outcome>()
  while budget < 3000 {
    exploration = explore(parsed, budget)
    lost = known.filter(outcome => not exploration.outcomes.has(outcome))
    expect (budget, lost) == (budget, [])
    expect exploration.spent <= budget
    known = exploration.outcomes.keys()
    budget += 1 + rng.below(budget + 1)
  }
}

// A plain search that goes breadth first for half of the budget, and then depth first. It returns
// the outcomes as it meets them, each with the best moves that it knew.
fn plain_tour(program: Program, budget: Size) -> List<(Outcome, List<Move>)> {
  start = bytes.encode(State(program))
  var ways = Map.of_pairs([(start, (List<Move>(), 0))]), best = Map<Outcome, Packed>()
  var waiting: List<Packed> = [start], passed = Set<Packed>(), spent = 0
  while not waiting.is_empty() {
    packed = waiting.remove(if spent < budget / 2 { 0 } else { waiting.size - 1 })
    passed.add(packed)
    spent += cost_to_expand(program, packed)
    (moves, stale_steps) = copy ways[packed]
    for Successor { state, outcome, move, is_stale } in successors(program, packed) {
      way = (moves + [move], stale_steps + Int(is_stale))
      if not ways.has(state) { waiting.push(state) }
      edit known = ways.get_or_insert(state, way)
      if not passed.has(state) and (way.0.size, way.1) < (known.0.size, known.1) { known = way }

      edit end = best.get_or_insert(outcome else continue, state)
      if ways[state].1 < ways[end].1 { end = state }
    }
  }

  best.map((outcome, end) => (outcome, ways[end].0))
}

test "a finished search has the outcomes and executions of a plain tour, in its order" (seed: u64) {
  set_time_limit(120s)
  var rng = random.new(seed)
  source = samples.random_waiting_source(edit rng)
  trace(source)
  parsed = parser.parse(source)
  needed = explore(parsed, 1_000_000).spent
  for budget in [1_000_000, needed, needed + rng.below(needed)] {
    exploration = explore(parsed, budget)
    expect exploration.is_finished and exploration.spent == needed
    expect exploration.outcomes.map((outcome, end) => (outcome, exploration.best_moves_to(end)))
      == plain_tour(parsed, budget)
  }
}

test "of several faults, the one that's named is the first on that tour" (seed: u64) {
  set_time_limit(120s)
  var rng = random.new(seed)
  var source = ""
  for line in source_of(random_events(edit rng)).lines() {
    source.add("{line}\n")
    if line.contains(" = ") { source.add("q = 1 / ({line.cut(' ').0} - {rng.below(3)})\n") }
  }

  trace(source)
  parsed = parser.parse(source)
  var (expected, named) = (List<machine.Fault>(), List<machine.Fault>())
  _ = plain_tour(parsed, 1_000_000) catch fault { expected.push(fault) }
  _ = explore(parsed, 1_000_000) catch fault { named.push(fault) }
  expect named == expected
}

test "a fault that only a dive reaches is named, though the budget runs out before the tour does" {
  source = samples.swap_lock(5).replace("store(lock, 0)", "store(lock, 0) q = 1 / (n - 2)")
  expect explore(parser.parse(source), 50_000) fails machine.Fault { .. }
}
