import random
import ./changes
import ./interleavings
import ./machine { State }
import ./narration
import ./parser
import ./programs { message_passing }
import ./samples { WaitingProgram, random_events, random_sketch, random_waiting_program, source_of }
import ./search { plain_tour }

// Explores with a budget of its own.
pub fn explore_within(program: Program, units: Size) -> Exploration {
  var budget = Budget(units)
  explore(program, edit budget)
}

test "an execution leads to its outcome, with no needless stale read" {
  parsed = parser.parse(message_passing)
  exploration = explore_within(parsed, 1000)
  for outcome in exploration.sorted_outcomes() {
    var state = State(parsed), stale_steps = 0
    for move in exploration.execution(outcome) {
      effect = state.step(parsed, move) else panic("a move was refused")
      stale_steps += Int(effect.is_stale)
    }

    expect state.outcome(parsed) == outcome
    expect exploration.is_stale(outcome) == (stale_steps > 0)
    expect stale_steps == Int(outcome.values[..2] == [1, 0])
  }
}

test "every read in an execution names an earlier step that wrote its value" (seed: u64) {
  var rng = random.new(seed)
  parsed = parser.parse(source_of(random_events(edit rng)))
  exploration = explore_within(parsed, each(100, 100_000))
  for outcome in exploration.sorted_outcomes() {
    story = narration.narrate(parsed, exploration.execution(outcome))
    expect story.outcome == outcome

    var stores = ["v0", "v1", "v2"].map(name => "{name}=0 (initial)"), read_count = 0
    for index, step in story.steps {
      for remark in step.remarks {
        (verb, some(store)) = remark.cut(',').0.cut(' ') else panic("a remark has several words")
        if verb == "writes" { stores.push("{store} (step {index + 1})") }
        if verb != "reads" { continue }
        expect stores.has(store)

        // The value that's shown is the one in the register.
        register = parsed.registers.find("{step.thread}.{step.statement.cut(' ').0}")
          else panic("each read sets a register")
        expect store.contains("={outcome.values[register]} ")
        read_count += 1
      }
    }

    expect read_count == parsed.registers.size
  }
}

test "running local steps first loses no outcome and no better execution" (seed: u64) {
  set_time_limit(120s)
  var rng = random.new(seed)
  source = random_sketch(edit rng).source()
  trace(source)
  parsed = parser.parse(source)
  exploration = explore_within(parsed, 1_000_000)
  model = interleavings.of(parsed)
  (ends, fresh) = (model.best_ways_to_ends(), model.fresh_outcomes())

  var fewest_stale_steps = Map<Outcome, Int>()
  for packed, (_, stale_steps) in ends {
    outcome = unpack(packed).outcome(parsed) else panic("it's a final state")
    edit fewest = fewest_stale_steps.get_or_insert(outcome, stale_steps)
    fewest = min(fewest, stale_steps)
  }

  expect exploration.is_finished and exploration.outcomes.size == fewest_stale_steps.size
  for outcome, index in exploration.outcomes {
    moves = exploration.best_moves_to(index)
    cost = (moves.size, Int(exploration.routes[index].stale_steps))
    expect ends.get(exploration.space.states.key_at(index)) == cost
    expect fewest_stale_steps.get(outcome) == cost.1

    // That's the execution shown, unless it has a stale step that the outcome doesn't need.
    expect (exploration.execution(outcome) == moves) == (cost.1 == 0 or not fresh.has(outcome))
  }
}

test "running local steps first hides no fault, even beside a thread that never stops" (seed: u64) {
  set_time_limit(120s)
  var rng = random.new(seed)
  spinner = each("", `while 1 {}`, `do { fence(acquire) j = 1 if j { j = 0 } } while 1`)

  // A branch divides by what its thread has read.
  source = random_sketch(edit rng)
    .source()
    .replace("other = ", "other = 1 / ")
    .replace("thread t0", "thread spinner \{ {spinner} } thread t0")
  trace(source)
  parsed = parser.parse(source)
  can_fail = interleavings.of(parsed) fails machine.Fault { .. }
  expect (explore_within(parsed, 1_000_000) fails machine.Fault { .. }) == can_fail
}

// The program with the strongest change at every place.
fn strongest(program: Program) -> Program {
  places = changes.layout(program, Map())
    .join([])
    .flat_map(place => [changes.Place { ..place, kind: :gap }, place])
  all_changes = places.filter_map(place => changes.choices(program, place).last())
  changes.apply(program, changes.marks_of(all_changes))
}

test "the strongest marks leave just the outcomes and hangs that need no stale step" (seed: u64) {
  set_time_limit(120s)
  var rng = random.new(seed)
  parsed = random_waiting_program(edit rng).parsed
  (weak, strong) =
    (explore_within(parsed, 1_000_000), explore_within(strongest(parsed), 10_000_000))
  expect weak.is_finished and strong.is_finished
  expect strong.sorted_outcomes() == weak.sorted_outcomes().filter(each => not weak.is_stale(each))
  expect strong.found_hang() == weak.found_fresh_hang(parsed)
}

test "a finished search has the outcomes and executions of a plain tour, in its order" (seed: u64) {
  set_time_limit(120s)
  var rng = random.new(seed)
  WaitingProgram { parsed, needed, .. } = random_waiting_program(edit rng)
  for budget in [1_000_000, needed, needed + rng.below(needed)] {
    exploration = explore_within(parsed, budget)
    expect exploration.is_finished and exploration.spent == needed
    expect exploration.outcomes.map((outcome, end) => (outcome, exploration.best_moves_to(end)))
      == plain_tour(parsed, budget)
  }
}
