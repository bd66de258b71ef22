// Writes what an exploration found, as plain text.
import io
import unicode
import ./changes { Change }
import ./exploration { Exploration, Hang }
import ./machine { Move, Outcome }
import ./marks { Prevention }
import ./narration { Narration }
import ./program { Instruction, Program, Site }
import ./suggestion { Suggestion }
import ./verdict { Verdict }

pub fn outcomes(program: Program, exploration: Exploration, print: fn([u8]) fails io.Error) {
  proved require exploration.describes(program)

  found = exploration.sorted_outcomes()
  count = found.size.with_noun("outcome", "outcomes")
  states = exploration.state_count().with_noun("state", "states")
  if exploration.is_finished {
    print("Exploration finished after {states}, and found {count}.\n")
  } else {
    print("The budget ran out after {states}, with {count} so far.\n")
    print("There may be others, so nothing is called forbidden. Try a larger --budget.\n")
  }

  if found.is_empty() and exploration.is_finished {
    print("No execution ends: some thread always loops forever.\n")
  } else if exploration.found_hang() {
    print("Some executions hang: a thread can loop forever.\n")
  }

  if found.is_empty() { return }

  // All the cells together would take far more memory than the search, so a row is made at a time.
  names = ["outcome"] + program.variable_names()
  var widths = names.map(name => name.size)
  for index, outcome in found {
    for column, cell in cells(index + 1, outcome) {
      widths[column] = max(widths[column], cell.size)
    }
  }

  print("\n{aligned_row(names, widths)}\n")
  for index, outcome in found {
    staleness = if exploration.is_stale(outcome) { "  stale" } else { "" }
    print("{aligned_row(cells(index + 1, outcome), widths)}{staleness}\n")
  }
}

pub fn prevention(
  program: Program,
  exploration: Exploration,
  found: Prevention,
  print: fn([u8]) fails io.Error,
) {
  proved require exploration.describes(program) and found.is_true_of(program)

  if found.fault is some(fault) {
    print("\nThe marks prevent a failure on line {fault.line}, where {fault.message}.\n")
    return
  }

  twins = Twins(program)
  print("\n")
  if found.outcomes.is_empty() and found.hang is none and found.is_complete {
    print("The marks prevent no outcome.\n")
  }

  if not found.outcomes.is_empty() {
    print("The marks forbid {found.outcomes.size.with_noun("other outcome", "other outcomes")}:\n")
  }

  for outcome in found.outcomes {
    print("  {assignments(program, outcome)}\n")
    sites = found.needed.get(outcome) else {
      if found.is_complete { print("    stays forbidden if any one mark is removed\n") }
      continue
    }

    for site in sites {
      print("    allowed without {describe_mark(program, twins, site)}\n")
    }
  }

  if found.hang is some(sites) {
    print("The marks prevent a hang:\n")
    for site in sites {
      print("  possible without {describe_mark(program, twins, site)}\n")
    }

    if sites.is_empty() and found.is_complete {
      print("  stays prevented if any one mark is removed\n")
    }
  }

  if not found.is_complete {
    print("The budget ran out before all that the marks prevent was found.\n")
  }

  if exploration.found_hang() {
    print("The program can hang even with its marks, ")
    print("so they may prevent other hangs that aren't listed.\n")
  }
}

// How many statements begin on each line and are printed with each text.
type Twins { counts: Map<(Int, Text), Int> }

fn Twins.new(program: Program) -> Twins {
  var counts = Map<(Int, Text), Int>()
  for thread in program.threads {
    for instruction in thread.code { counts.increment((instruction.line, instruction.text)) }
  }

  Twins { counts }
}

// Where a statement is, with its column if the line and the text would fit another.
fn Twins.locate(self, statement: Instruction) -> Text {
  Instruction { line, column, text, .. } = statement
  if @counts[(line, text)] == 1 { "line {line}" } else { "line {line}, column {column}" }
}

fn describe_mark(program: Program, twins: Twins, site: Site) -> Text {
  instruction = program.instruction(site)
  "the mark on {twins.locate(instruction)}: {instruction.text}"
}

pub fn suggestion(program: Program, suggested: Suggestion?, print: fn([u8]) fails io.Error) {
  proved require if suggested is some(found) { found.is_true_of(program) }

  print("\n")
  found = suggested else return print("No marks are suggested, as exploration didn't finish.\n")
  if found == Suggestion {} { return print("No more marks are needed.\n") }

  for index in found.incurable {
    print("No marks can forbid line {program.questions[index].line}: it needs no stale step.\n")
  }

  if found.has_incurable_hang { print("No marks can prevent a hang.\n") }
  if found.cure is some(cure) {
    twins = Twins(program)
    print("Suggested marks:\n")
    for change in cure.plan.changes { print("  {describe_change(program, twins, change)}\n") }
    for index in cure.also_forbidden {
      line = program.questions[index].line
      print("They would also forbid line {line}, which is expected to be allowed.\n")
    }
  }

  if not found.is_complete {
    print("The budget ran out before the cheapest marks were found.\n")
  }
}

fn describe_change(program: Program, twins: Twins, change: Change) -> Text {
  written = program.instruction(change.place.site)
  changed = changes.instruction_at(program, change.place, change.mark)
  match change.place.kind {
    :gap => "{twins.locate(written)}: add {changed.text} before {written.text}"
    :statement => "{twins.locate(written)}: {written.text} becomes {changed.text}"
  }
}

pub fn answers(program: Program, exploration: Exploration, verdicts: [Verdict]) -> Text {
  proved require verdict.are_true(program, verdicts)

  if verdicts.is_empty() { return "" }
  found = exploration.sorted_outcomes()
  var rows: List<List<Text>> = [["line", "question", "answer"]]
  for index, question in program.questions {
    var answer: Text = match verdicts[index] {
      :allowed(some(example)) => {
        position = found.find(example) else panic("an example is one of the outcomes")
        "allowed (outcome {position + 1})"
      }
      :allowed(none) => "allowed"
      :forbidden => "forbidden"
      :unknown => "unknown"
    }

    if question.expectation is some(expected) {
      if verdict.contradicts(verdicts[index], expected) {
        answer.add(", but EXPECTED {expected.name}")
      } else if verdicts[index] != :unknown {
        answer.add(", as expected")
      }
    }

    rows.push(["{question.line}", question.text, answer])
  }

  "\n" + indented_table(rows, number_columns: 1)
}

// Prints an execution for each outcome. A loop that counts its tries has endlessly many, each
// longer than the last. So if exploration didn't finish, this prints no more steps than were
// explored, apart from the executions that answer a question. One that hangs comes last.
pub fn executions(
  program: Program,
  exploration: Exploration,
  verdicts: [Verdict],
  print: fn([u8]) fails io.Error,
) {
  proved require exploration.describes(program)

  var steps_left = exploration.spent, omitted = 0
  for index, outcome in exploration.sorted_outcomes() {
    if not exploration.is_finished and not verdicts.has(:allowed(outcome)) {
      length = exploration.execution_length(outcome)
      if length > steps_left {
        omitted += 1
        continue
      }

      steps_left -= length
    }

    print(execution(program, exploration, index + 1, outcome))
  }

  if omitted > 0 {
    count = omitted.with_noun("execution", "executions")
    print("\nThe budget didn't cover printing {count}. To see an outcome's, `ask` about it.\n")
  }

  if exploration.hang(program) is some(hang) { print(hanging_execution(program, hang)) }
}

fn execution(program: Program, exploration: Exploration, number: Int, outcome: Outcome) -> Text {
  story = replay(program, exploration.execution(outcome))
  if story.outcome != outcome { panic("an execution has to lead to its outcome") }
  if story.has_stale_step != exploration.is_stale(outcome) {
    panic("an execution has to be stale just if its outcome is")
  }

  "\nOutcome {number}: {assignments(program, outcome)}\n" + steps_and_histories(story)
}

fn hanging_execution(program: Program, hang: Hang) -> Text {
  story = replay(program, hang.moves)
  if story.last_state != hang.last_state { panic("an execution has to lead to its hang") }
  loops = hang.loops.map(
    each => "  {program.threads[each.thread].name} loops forever at line {each.line}\n"
  )
  "\nHang:\n" + steps_and_histories(story) + loops.join("")
}

fn replay(program: Program, moves: [Move]) -> Narration {
  narration.narrate(program, moves) catch machine.Fault(_) {
    panic("the search made these moves without a fault")
  }
}

fn steps_and_histories(story: Narration) -> Text {
  var rows: List<List<Text>> = [["step", "line", "thread", "statement", "effect"]]
  for index, step in story.steps {
    effect = step.remarks.first() else ""
    rows.push(["{index + 1}", "{step.line}", step.thread, step.statement, effect])
    for remark in step.remarks[min(1, step.remarks.size)..] { rows.push(["", "", "", "", remark]) }
  }

  indented_table(rows, number_columns: 2) + story.histories.map(history => "  {history}\n").join("")
}

fn assignments(program: Program, outcome: Outcome) -> Text {
  names = program.variable_names()
  List.filled_by(names.size, index => "{names[index]}={outcome.values[index]}").join(" ")
}

fn cells(number: Int, outcome: Outcome) -> List<Text> {
  ([number] + outcome.values).map(value => "{value}")
}

// Names and numbers are ASCII, so a cell's size is its width.
fn aligned_row(row: [Text], widths: [Int]) -> Text {
  var line = ""
  for column, cell in row { line.add("  {cell.pad_start(widths[column])}") }
  line
}

// The first columns hold numbers, and are aligned right.
fn indented_table(rows: [List<Text>], number_columns: Size) -> Text {
  alignments = List.filled(number_columns, unicode.Align.right)
  unicode.format_table(rows, alignments).lines().map(line => "  {line}\n").join("")
}
