// What may be said in a suggestion, for the claims in suggestion.stet.
part of suggestion

// It names just the problems that need no stale step. Its changes leave no other, and if it's
// complete but has no changes, there was no other.
pub spec fn Suggestion.is_true_of(self, program: Program) -> Bool {
  lists_fresh_failures(@incurable, program)
    and @has_incurable_hang == can_hang_freshly(program)
    and if @cure is some(cure) {
      cure.is_true_of(program)
    } else {
      not @is_complete or is_cured(program, program)
    }
}

spec fn Cure.is_true_of(self, program: Program) -> Bool {
  @plan.applied_to(program) returns _
    and is_cured(program, @plan.applied_to(program))
    and lists_lost_expectations(@also_forbidden, program, @plan.applied_to(program))
}

// The changed program has only the problems that need no stale step, and no new outcome.
spec fn is_cured(program: Program, changed: Program) -> Bool {
  (if can_hang(changed) { can_hang_freshly(program) }) and every outcome: Outcome {
    if can_end_with(changed, outcome) {
      can_end_with(program, outcome) and is_acceptable(program, outcome)
    }
  }
}

spec fn is_acceptable(program: Program, outcome: Outcome) -> Bool {
  every question in program.questions {
    if question.expectation == :forbidden and not is_freshly_met(program, question) {
      comes_out(question, outcome, false)
    }
  }
}

spec fn is_freshly_met(program: Program, question: Question) -> Bool {
  any outcome: Outcome {
    can_end_with(program, outcome)
      and can_end_freshly_with(program, outcome)
      and comes_out(question, outcome, true)
  }
}

spec fn can_meet(program: Program, question: Question) -> Bool {
  if question.condition is :hang { return can_hang(program) }
  any outcome: Outcome {
    can_end_with(program, outcome) and comes_out(question, outcome, true)
  }
}

spec fn lists_fresh_failures(listed: [Size], program: Program) -> Bool {
  every index: Size {
    listed.has(index)
      == (program.questions.get(index) is some(question)
        and question.expectation == :forbidden
        and is_freshly_met(program, question))
  }
}

spec fn lists_lost_expectations(listed: [Size], program: Program, changed: Program) -> Bool {
  every index: Size {
    listed.has(index)
      == (program.questions.get(index) is some(question)
        and question.expectation == :allowed
        and can_meet(program, question)
        and not can_meet(changed, question))
  }
}

// Its goal is the one that the rules above give, and its best cure meets that.
spec fn Seeker.is_sound(self) -> Bool {
  @original.is_finished
    and @original.describes(@program)
    and @may_hang == can_hang_freshly(@program)
    and (every outcome, _ in @original.outcomes {
      @unwanted.has(outcome) or is_acceptable(@program, outcome)
    })
    and if @best is some(cure) { cure.is_true_of(@program) }
}
