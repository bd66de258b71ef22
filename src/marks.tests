import ./exploration { explore_within }
import ./parser
import ./programs { marked_message_passing }

fn prevention_in(source: Str, units: Size = 10_000) -> Prevention? {
  parsed = parser.parse(source)
  var budget = Budget(units)
  exploration = explore(parsed, edit budget)
  prevention(parsed, exploration, budget)
}

fn reader_ending_with(statement: Str) -> Text {
  marked_message_passing.replace("load(data)", "load(data) {statement}")
}

const stale = Outcome { values: [1, 0, 1, 1] }
const release_site = Site { thread: 0, index: 1 }
const acquire_site = Site { thread: 1, index: 0 }

fn needs(take needed: List<Site>) -> Map<Outcome, List<Site>> { Map.of_pairs([(stale, needed)]) }

test "both ends of a message are needed, and a mark that pairs with nothing isn't" {
  source = marked_message_passing.replace("load(data)", "load(data, acquire)")
  needed = needs([release_site, acquire_site])
  expect prevention_in(source) == Prevention { outcomes: [stale], needed, is_complete: true }
}

test "neither of two marks that do the same job is needed" {
  source = marked_message_passing.replace("store(flag", "fence(release) store(flag")
  expect prevention_in(source)?.needed == needs([acquire_site])
}

test "an acquire with no release prevents nothing" {
  source = marked_message_passing.replace(", release", "")
  expect prevention_in(source) == Prevention { is_complete: true }
}

test "marks can prevent a fault" {
  found = prevention_in(reader_ending_with(`if f { q = 1 / d }`))
  expect found?.fault == Fault { line: 8, message: "a value is divided by zero" }
}

test "the explorations share one budget" {
  source = marked_message_passing
  parsed = parser.parse(source)
  removals: List<List<Site>> = [[], [release_site, acquire_site], [release_site], [acquire_site]]
  costs = removals.map(removed => explore_within(without(parsed, removed), 1000).spent)
  for budget in 0..=costs.sum() {
    found = prevention_in(source, budget)
    expect (found is none) == (budget < costs[0])
    expect (found?.is_complete else false) == (budget == costs.sum())
  }
}

test "with any budget, a hang is listed under just the marks whose runs finished" {
  source = reader_ending_with(`while f and not d {}`)
  parsed = parser.parse(source)
  removals: List<List<Site>> = [[], [release_site, acquire_site], [release_site], [acquire_site]]
  costs = removals.map(removed => explore_within(without(parsed, removed), 1000).spent)
  for budget in costs[0]..=costs.sum() {
    finished = [1, 2, 3, 4].count(runs => costs[..runs].sum() <= budget)
    hang = if finished < 2 { none } else { some(removals[1][..finished - 2]) }
    expect prevention_in(source, budget) == Prevention { hang, is_complete: finished == 4 }
  }
}

test "marks don't prevent a hang that can happen with them" {
  expect prevention_in(reader_ending_with(`while not d {}`)) == Prevention { is_complete: true }
}
