import ./parser

fn prevention_in(source: Str, budget: Size = 10_000) -> Prevention? {
  parsed = parser.parse(source)
  prevention(parsed, explore(parsed, budget), budget)
}

fn message_passing(writer: Str, reader: Str = "f = load(flag, acquire) d = load(x)") -> Text {
  "shared x, flag thread a \{ store(x, 1) {writer} } thread b \{ {reader} }"
}

const stale = Outcome { values: [1, 0, 1, 1] }
const release_site = Site { thread: 0, index: 1 }
const acquire_site = Site { thread: 1, index: 0 }

fn needs(take needed: List<Site>) -> Map<Outcome, List<Site>> { Map.of_pairs([(stale, needed)]) }

test "both ends of a message are needed, and a mark that pairs with nothing isn't" {
  source =
    message_passing("store(flag, 1, release)", "f = load(flag, acquire) d = load(x, acquire)")
  needed = needs([release_site, acquire_site])
  expect prevention_in(source) == Prevention { outcomes: [stale], needed, is_complete: true }
}

test "neither of two marks that do the same job is needed" {
  found = prevention_in(message_passing("fence(release) store(flag, 1, release)"))
  expect found?.needed == needs([acquire_site])
}

test "an acquire with no release prevents nothing" {
  expect prevention_in(message_passing("store(flag, 1)")) == Prevention { is_complete: true }
}

test "marks can prevent a fault" {
  reader = `f = load(flag, acquire) d = load(x) if f { q = 1 / d }`
  found = prevention_in(message_passing("store(flag, 1, release)", reader))
  expect found?.fault == Fault { line: 1, message: "a value is divided by zero" }
}

test "the explorations share one budget" {
  source = message_passing("store(flag, 1, release)")
  parsed = parser.parse(source)
  removals: List<List<Site>> = [[], [release_site, acquire_site], [release_site], [acquire_site]]
  costs = removals.map(removed => explore(without(parsed, removed), 1000).spent)
  for budget in 0..=costs.sum() {
    found = prevention_in(source, budget)
    expect (found is none) == (budget < costs[0])
    expect (found?.is_complete else false) == (budget == costs.sum())
  }
}

test "with any budget, a hang is listed under just the marks whose runs finished" {
  reader = `f = load(flag, acquire) d = load(x) while f and not d {}`
  source = message_passing("store(flag, 1, release)", reader)
  parsed = parser.parse(source)
  removals: List<List<Site>> = [[], [release_site, acquire_site], [release_site], [acquire_site]]
  costs = removals.map(removed => explore(without(parsed, removed), 1000).spent)
  for budget in costs[0]..=costs.sum() {
    finished = [1, 2, 3, 4].count(runs => costs[..runs].sum() <= budget)
    hang = if finished < 2 { none } else { some(removals[1][..finished - 2]) }
    expect prevention_in(source, budget) == Prevention { hang, is_complete: finished == 4 }
  }
}

test "marks don't prevent a hang that can happen with them" {
  reader = `f = load(flag, acquire) d = load(x) while not d {}`
  expect prevention_in(message_passing("store(flag, 1, release)", reader))
    == Prevention { is_complete: true }
}
