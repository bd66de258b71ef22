import ./exploration { explore_within }
import ./parser

test "with any budget, nothing reachable is called forbidden and nothing else is called allowed" {
  source = `
    shared x
    thread a { store(x, 1) store(x, 2) }
    thread b { r = load(x) s = load(x) }
    ask b.r == 2 and b.s == 2
    ask b.r > b.s
    `
  parsed = parser.parse(source)
  needed = explore_within(parsed, 1000).spent
  for budget in 0..=needed {
    exploration = explore_within(parsed, budget)
    reachable = answer(parsed.questions[0], exploration)
    expect reachable == :allowed(Outcome { values: [2, 2, 2] })
      or (reachable == :unknown and budget < needed)
    expect answer(parsed.questions[1], exploration)
      == if budget == needed { :forbidden } else { :unknown }
  }
}

test "an outcome can be allowed though exploration can't finish" {
  source = `shared x thread a { do { r = add(x, 0) } while r == 0 } thread b { store(x, 1) } ask x`
  parsed = parser.parse(source)
  exploration = explore_within(parsed, 500)
  expect not exploration.is_finished
  expect answer(parsed.questions[0], exploration) is :allowed(_)
}

test "a question that divides by zero in any outcome is a fault, even if another outcome meets it" {
  divisor = each("b.r", "(1 - b.r)")
  parsed = parser.parse(
    `shared x thread a { store(x, 1) } thread b { r = load(x) }` + "\nask 1 / {divisor}"
  )
  expect answer(parsed.questions[0], explore_within(parsed, 100)) fails Fault { line: 2, .. }
}
