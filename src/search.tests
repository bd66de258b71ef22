import ./parser

fn outcomes_of(source: Str) -> List<List<Int>> {
  exploration = explore(parser.parse(source), 100_000)
  expect exploration.is_finished
  exploration.sorted_outcomes().map(outcome => outcome.values)
}

const message_passing = `
  shared payload, flag
  thread writer { store(payload, 1) store(flag, 1) }
  thread reader { f = load(flag) p = load(payload) }
  `

test "the flag can be seen before the payload, unless both ends are marked" {
  expect outcomes_of(message_passing) == [[0, 0, 1, 1], [0, 1, 1, 1], [1, 0, 1, 1], [1, 1, 1, 1]]
  marked =
    message_passing.replace("flag, 1", "flag, 1, release").replace("(flag)", "(flag, acquire)")
  expect outcomes_of(marked) == [[0, 0, 1, 1], [0, 1, 1, 1], [1, 1, 1, 1]]
}

test "a second read is never older than the first" {
  source = `shared x thread a { store(x, 1) store(x, 2) } thread b { r = load(x) s = load(x) }`
  expect outcomes_of(source) == [[0, 0, 2], [0, 1, 2], [0, 2, 2], [1, 1, 2], [1, 2, 2], [2, 2, 2]]
}

test "no atomic increment is lost, but a load and a store can lose one" {
  expect outcomes_of(`shared n thread a { add(n, 1) add(n, 1) } thread b { add(n, 1) }`) == [[3]]
  racy = `{ r = load(n) store(n, r + 1) }`
  expect outcomes_of("shared n thread a {racy} thread b {racy}")
    == [[0, 0, 1], [0, 1, 2], [1, 0, 2]]
}

test "a program with nothing to do has its initial values as its outcome" {
  expect outcomes_of(`shared x = 4 thread a {}`) == [[4]]
}

test "an execution leads to its outcome, with no needless stale read" {
  parsed = parser.parse(message_passing)
  exploration = explore(parsed, 1000)
  for outcome in exploration.sorted_outcomes() {
    var state = State(parsed), stale_steps = 0
    for move in exploration.execution(outcome) {
      effect = state.step(parsed, move) else panic("a move was refused")
      stale_steps += Int(effect.is_stale)
    }

    expect state.outcome(parsed) == outcome
    expect stale_steps == Int(outcome.values[..2] == [1, 0])
  }
}

test "exploration finishes exactly when the budget covers it" {
  parsed = parser.parse(message_passing)
  needed = explore(parsed, 1000).spent
  for budget in 0..needed + 2 {
    exploration = explore(parsed, budget)
    expect exploration.is_finished == (budget >= needed)
    expect exploration.spent == min(budget, needed)
  }
}
