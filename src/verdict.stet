// Decides what may be called allowed or forbidden.
import ./machine { Fault, Outcome }
import ./program { Question }
import ./search { Exploration }

pub type Verdict =
  | allowed(example: Outcome)
  | forbidden
  | unknown  // It wasn't found, but the budget ran out.

pub fn answer(question: Question, exploration: Exploration) -> Verdict {
  claim if succeeds and result is :forbidden {
    exploration.is_finished
      and every outcome, _ in exploration.outcomes { not holds(question, outcome) }
  }

  claim if succeeds and result is :allowed(example) {
    exploration.outcomes.has(example) and holds(question, example)
  }

  claim if succeeds and result is :unknown {
    not exploration.is_finished
      and every outcome, _ in exploration.outcomes { not holds(question, outcome) }
  }

  for outcome, _ in exploration.outcomes {
    if holds(question, outcome) { return :allowed(outcome) }
  }

  if exploration.is_finished { :forbidden } else { :unknown }
}

fn holds(question: Question, outcome: Outcome) -> Bool {
  value = question.condition.evaluate(outcome.values) catch e {
    fail Fault { line: question.line, message: e.message }
  }

  value != 0
}

// An unknown verdict contradicts nothing.
pub table contradicts(verdict: Verdict, expectation: program.Expectation?) -> Bool {
  :allowed(_) | some(:forbidden) => true
  :forbidden  | some(:allowed)   => true
  _           | _                => false
}
