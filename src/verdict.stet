// Decides what may be called allowed or forbidden.
import ./executions { can_end_with, can_hang }
import ./exploration { Exploration }
import ./machine { Fault, Outcome }
import ./program { Expectation, Program, Question }

pub type Verdict =
  | allowed(example: Outcome?)  // A hang has no outcome to show.
  | forbidden
  | unknown  // It wasn't found, but the budget ran out.

// Whether there's a verdict for each question, and it's true of the program's executions.
pub spec fn are_true(program: Program, verdicts: [Verdict]) -> Bool {
  verdicts.size == program.questions.size
    and every index, verdict in verdicts { is_true(program, program.questions[index], verdict) }
}

spec fn is_true(program: Program, question: Question, verdict: Verdict) -> Bool {
  match verdict {
    :allowed(some(example)) => can_end_with(program, example) and comes_out(question, example, true)
    :allowed(none) => question.condition is :hang and can_hang(program)
    :forbidden if question.condition is :hang => not can_hang(program)
    :forbidden => every outcome: Outcome {
      if can_end_with(program, outcome) { comes_out(question, outcome, false) }
    }
    :unknown => true
  }
}

// The condition has a value in this outcome, and is true or false as given. No outcome is a hang.
pub spec fn comes_out(question: Question, outcome: Outcome, truth: Bool) -> Bool {
  opaque

  match question.condition {
    :outcome(condition) =>
      condition.evaluate(outcome.values) returns value and (value != 0) == truth
    :hang => not truth
  }
}

pub fn answer_all(program: Program, exploration: Exploration) -> List<Verdict> {
  proved require exploration.describes(program)
  claim if succeeds { are_true(program, result) }
  claim if succeeds and result.has(:forbidden) { exploration.is_finished }
  claim if succeeds and result.has(:unknown) { not exploration.is_finished }

  program.questions.map(question => answer(question, exploration))
}

pub fn answer(question: Question, exploration: Exploration) -> Verdict {
  claim if succeeds and result is :forbidden { exploration.is_finished }
  claim if succeeds and result is :unknown { not exploration.is_finished }
  claim if succeeds and result is :allowed(some(example)) {
    exploration.outcomes.has(example) and comes_out(question, example, true)
  }

  claim if succeeds {
    (result is :allowed(none)) == (question.condition is :hang and exploration.found_hang())
  }

  // Every outcome is tried, so that a fault doesn't depend on the order that they were found in.
  claim if succeeds {
    every outcome, _ in exploration.outcomes {
      comes_out(question, outcome, false)
        or (result is :allowed(_) and comes_out(question, outcome, true))
    }
  }

  if question.condition is :hang and exploration.found_hang() { return :allowed(none) }

  var first: Outcome? = none
  for outcome, _ in exploration.outcomes {
    if holds(question, outcome) and first is none { first = outcome }
  }

  if first is some(example) { return :allowed(example) }
  if exploration.is_finished { :forbidden } else { :unknown }
}

pub fn holds(question: Question, outcome: Outcome) -> Bool {
  claim if succeeds { comes_out(question, outcome, result) }
  claim if succeeds { not comes_out(question, outcome, not result) }

  :outcome(condition) = question.condition else return false
  value = condition.evaluate(outcome.values) catch e {
    fail Fault { line: question.line, message: e.message }
  }

  value != 0
}

// An unknown verdict contradicts nothing.
pub table contradicts(verdict: Verdict, expectation: Expectation?) -> Bool {
  :allowed(_) | some(:forbidden) => true
  :forbidden  | some(:allowed)   => true
  _           | _                => false
}
