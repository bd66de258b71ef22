// A second account of the whole report, for programs without branches. Its outcomes and marks come
// from the axioms, and its executions from the retelling.
import random
import server/scenarios { run_command }
import ./axioms { Event }
import ./exploration { explore_within }
import ./machine { Outcome }
import ./main { plain_lines, with_tool }
import ./parser
import ./retelling { Retelling }
import ./samples

// A generated program, with what's needed to say what the report on it should be.
data Sample { events: List<Event>, source: Text, names: List<Text>, allowed: List<List<Int>> }

fn Sample.new(take events: List<Event>) -> Sample {
  var names = List<Text>()
  for id, event in events {
    if event.reads() { names.push("t{event.thread}.r{id}") }
  }

  allowed = axioms.straight_outcomes(events).keys().sorted()
  Sample { source: samples.source_of(events), events, names: names + ["v0", "v1", "v2"], allowed }
}

fn Sample.outcomes_without(self, removed: [Size]) -> Set<List<Int>> {
  var weakened = copy @events
  for id in removed { weakened[id].mark = "relaxed" }
  axioms.straight_outcomes(weakened)
}

fn Sample.assignments(self, values: [Int], sign: Str = "=", separator: Str = " ") -> Text {
  List.filled_by(values.size, index => "{@names[index]}{sign}{values[index]}").join(separator)
}

fn Sample.marked_events(self) -> List<Size> {
  List.filled_by(@events.size, id => Size(id)).filter(id => @events[id].mark != "relaxed")
}

fn Sample.prevention_lines(self, prevented: [List<Int>]) -> List<Text> {
  marked = @marked_events()
  if marked.is_empty() { return [] }
  if prevented.is_empty() { return ["The marks prevent no outcome."] }

  // Each event has a line to itself.
  var statements = List<Text>()
  for index, line in @source.lines() {
    if line.has('(') { statements.push("line {index + 1}: {line}") }
  }

  count = prevented.size.with_noun("other outcome", "other outcomes")
  var lines: List<Text> = ["The marks forbid {count}:"]
  weakened = marked.map(id => @outcomes_without([id]))
  for values in prevented {
    lines.push(@assignments(values))
    for index, id in marked {
      if weakened[index].has(values) { lines.push("allowed without the mark on {statements[id]}") }
    }

    if not weakened.any(found => found.has(values)) {
      lines.push("stays forbidden if any one mark is removed")
    }
  }

  lines
}

pub fn execution_lines(story: Retelling) -> List<Text> {
  var lines: List<Text> = ["step line thread statement effect"]
  for index, step in story.steps {
    lines.push("{index + 1} {step.line} {step.thread} {step.statement} {step.remarks.join("\n")}")
  }

  lines + story.histories()
}

// Only the choice of each execution's moves, and the count of states, come from the real search.
fn check_report(sample: Sample, edit rng: random.Rng) {
  unmarked = sample.outcomes_without(sample.marked_events()).keys().sorted()
  prevented = unmarked.filter(values => not sample.allowed.has(values))
  asked = samples.pick(edit rng, prevented + [samples.pick(edit rng, sample.allowed)])
  question = sample.assignments(asked, " == ", " and ")

  parsed = parser.parse(sample.source)
  exploration = explore_within(parsed, 1_000_000)
  count = sample.allowed.size.with_noun("outcome", "outcomes")
  var executions = List<Text>()
  var lines: List<Text> = [
    "Exploration finished after {exploration.state_count()} states, and found {count}.",
    "outcome {sample.names.join(" ")}",
  ]

  for index, values in sample.allowed {
    story = retelling.retell(parsed, exploration.execution(Outcome { values }))
    expect story.values() == values
    cells = values.map(value => "{value}").join(" ")
    lines.push("{index + 1} {cells} {if story.has_stale_step { "stale" } else { "" }}")
    executions.push("Outcome {index + 1}: {sample.assignments(values)}")
    executions += execution_lines(story)
  }

  answer: Text = if sample.allowed.find(asked) is some(index) {
    "allowed (outcome {index + 1}), but EXPECTED forbidden"
  } else {
    "forbidden, as expected"
  }

  lines += sample.prevention_lines(prevented)
  lines += ["line question answer", "{sample.source.lines().size + 1} {question} {answer}"]
  result = run_command("-", input: "{sample.source}\nexpect forbidden {question}")
  expect plain_lines(result.stdout) == plain_lines((lines + executions).join("\n"))
  expect result.exit_code == Int(sample.allowed.has(asked)) and result.stderr == ""
}

test "the whole report is the one that the axioms and a plain account give" (seed: u64)
    with scenarios {
  set_time_limit(120s)
  var rng = random.new(seed)
  with_tool(() => {
    for _ in 0..10 {
      check_report(Sample(samples.random_events(edit rng)), edit rng)
    }
  })
}
