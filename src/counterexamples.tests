import random
import ./exploration { explore_within }
import ./machine { Outcome }
import ./parser
import ./programs { message_passing }
import ./samples

// An execution with that outcome, of the program with these marks.
fn example(parsed: Program, marks: NewMarks, outcome: Outcome) -> Counterexample {
  var budget = Budget(1_000_000)
  changed = changes.apply(parsed, marks)
  moves = explore_within(changed, 1_000_000).execution(outcome)
  record(changed, changes.layout(parsed, marks), moves, edit budget)
}

fn describe(need: Need) -> List<Text> {
  need.map(change => {
    Place { site, kind } = change.place
    "{site.thread}.{site.index} {if kind == :statement { "mark" } else { "fence" }} {change.mark.name}"
  })
}

test "a stale message needs an acquire, and then a release" {
  parsed = parser.parse(message_passing)
  stale = example(parsed, Map(), Outcome { values: [1, 0, 1, 1] })
  var budget = Budget(1_000_000)
  first = stale.need(parsed, Map(), edit budget)
  expect describe(first)
    == ["1.0 mark acquire", "1.1 fence acquire", "1.1 fence acq_rel", "1.1 fence full"]

  second = stale.need(parsed, changes.marks_of([first[0]]), edit budget)
  expect describe(second)
    == ["0.1 fence release", "0.1 fence acq_rel", "0.1 fence full", "0.1 mark release"]
  expect not stale.survives(parsed, changes.marks_of([first[1], second[3]]), edit budget)
}

fn random_marks(edit rng: random.Rng, parsed: Program) -> NewMarks {
  var marks = NewMarks()
  for statement in changes.layout(parsed, Map()).join([]) {
    for place in [Place { ..statement, kind: :gap }, statement] {
      choices = changes.choices(parsed, place)
      if choices.is_empty() or rng.below(3) != 0 { continue }
      marks[place] = samples.pick(edit rng, choices).mark
    }
  }

  marks
}

test "marks that an execution survives allow its outcome, and those that stop it meet its need" (
  seed: u64,
) {
  set_time_limit(120s)
  var rng = random.new(seed), budget = Budget(100_000_000)
  parsed = parser.parse(samples.random_sketch(edit rng).source())
  (marks, others) = (random_marks(edit rng, parsed), random_marks(edit rng, parsed))
  allowed = explore_within(changes.apply(parsed, others), 1_000_000)
  changed = changes.apply(parsed, marks)
  exploration = explore_within(changed, 1_000_000)
  for outcome in exploration.sorted_outcomes() {
    moves = exploration.execution(outcome)
    found = record(changed, changes.layout(parsed, marks), moves, edit budget)
    expect found.survives(parsed, marks, edit budget)
    need = found.need(parsed, marks, edit budget)
    expect need.all(change => marks.get(change.place) != change.mark)
    if found.survives(parsed, others, edit budget) {
      expect allowed.outcomes.has(outcome)
    } else {
      expect need.any(change => others.get(change.place) == change.mark)
    }
  }
}
