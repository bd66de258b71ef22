// Finds the cheapest marks that cure a program's problems.
//
// There are far too many sets of marks to explore each. But every execution that goes wrong yields
// a need: some changes of which any cure has to make one. Once the cheapest plan that meets the
// known needs is found to work, there's no cheaper cure.
part suggestion_rules

import ./budget { Budget, OutOfBudget }
import ./changes { Layout }
import ./counterexamples { Counterexample }
import ./executions { can_end_freshly_with, can_end_with, can_hang, can_hang_freshly }
import ./exploration { Exploration, explore }
import ./machine { Move, Outcome }
import ./plans { Need, Plan }
import ./program { Program, Question }
import ./verdict { comes_out }

// Questions are named by their indexes.
pub data Suggestion {
  incurable: List<Size> = [],  // Each `expect forbidden` that's met without a stale step.
  has_incurable_hang: Bool = false,
  cure: Cure? = none,  // The best that was found for the other problems, if there are any.
  is_complete: Bool = true,
}

pub data Cure {
  plan: Plan,
  also_forbidden: List<Size>,  // Each `expect allowed` that only holds without the changes.
}

type Seeker {
  program: read Program,
  original: read Exploration,
  unwanted: Set<Outcome>,
  may_hang: Bool,
  budget: Budget,
  counterexamples: List<Counterexample> = [],
  needs: List<Need> = [],
  best: Cure? = none,
}

// `original` is the exploration of the program, and this gets what that left of the budget. Returns
// none if it didn't finish.
pub fn suggest(program: Program, original: Exploration, take budget: Budget) -> Suggestion? {
  proved require original.describes(program)
  claim if succeeds { (result is none) == not original.is_finished }
  claim if succeeds and result is some(found) { found.is_true_of(program) }

  if not original.is_finished { return none }

  // Marks can't stop an execution that has no stale step, and the strongest stop all the others.
  (incurable, enforced) = split_questions(program, original)
  has_incurable_hang = original.found_fresh_hang(program)
  var seeker = Seeker {
    program,
    original,
    unwanted: outcomes_meeting(enforced, original),
    may_hang: has_incurable_hang,
    budget,
  }

  var is_complete = true
  if not seeker.accepts(original) {
    seeker.seek() catch OutOfBudget(_) { is_complete = false }
  }

  Suggestion { incurable, has_incurable_hang, cure: seeker.best, is_complete }
}

fn fresh_outcomes(program: Program, original: Exploration) -> List<Outcome> {
  proved require original.is_finished and original.describes(program)
  claim every outcome: Outcome {
    result.has(outcome)
      == (can_end_with(program, outcome) and can_end_freshly_with(program, outcome))
  }

  var found = List<Outcome>()
  for outcome, _ in original.outcomes {
    if not original.is_stale(outcome) { found.push(outcome) }
  }

  found
}

// Returns the index of each `expect forbidden` that's met without a stale step, and all the others.
fn split_questions(program: Program, original: Exploration) -> (List<Size>, List<Question>) {
  proved require original.is_finished and original.describes(program)
  claim if succeeds { lists_fresh_failures(result.0, program) }
  claim if succeeds {
    every question in program.questions {
      if question.expectation == :forbidden {
        is_freshly_met(program, question) or result.1.has(question)
      }
    }
  }

  fresh = fresh_outcomes(program, original)
  var incurable = List<Size>(), enforced = List<Question>()
  for index, question in program.questions {
    if question.expectation != :forbidden { continue }
    if is_met_by(question, fresh) { incurable.push(index) } else { enforced.push(question) }
  }

  (incurable, enforced)
}

fn is_met_by(question: Question, outcomes: [Outcome]) -> Bool {
  claim if succeeds {
    result == any outcome in outcomes { comes_out(question, outcome, true) }
  }

  for outcome in outcomes {
    if verdict.holds(question, outcome) { return true }
  }

  false
}

// The outcomes that meet one of the questions.
fn outcomes_meeting(questions: [Question], original: Exploration) -> Set<Outcome> {
  claim if succeeds {
    every outcome, _ in original.outcomes {
      result.has(outcome) or every question in questions { comes_out(question, outcome, false) }
    }
  }

  var found = Set<Outcome>()
  for outcome, _ in original.outcomes {
    if meets_any(questions, outcome) { found.add(outcome) }
  }

  found
}

fn meets_any(questions: [Question], outcome: Outcome) -> Bool {
  claim if succeeds and not result {
    every question in questions { comes_out(question, outcome, false) }
  }

  for question in questions {
    if verdict.holds(question, outcome) { return true }
  }

  false
}

fn Seeker.accepts(self, exploration: Exploration) -> Bool {
  (@may_hang or not exploration.found_hang())
    and exploration.outcomes.all(
      (outcome, _) => @original.outcomes.has(outcome) and not @unwanted.has(outcome)
    )
}

// A plan is patched until it works or is no better than the best, and only then is the cheapest
// worked out afresh. So there's soon a cure to show, in case the budget runs out.
fn Seeker.seek(edit self) {
  proved require @is_sound()
  claim @is_sound() and @program == old @program
  claim if succeeds { @best is not none }

  var plan = Plan {}
  @learn(edit plan, @program, @original)
  loop {
    if @is_improvement(plan) {
      @try_out(edit plan)
      continue
    }

    plan = plans.cheapest(@needs, edit @budget) else panic("the best plan meets every need")
    if not @is_improvement(plan) { return }
    for index in 0..@counterexamples.size { @stop(edit plan, index) }
  }
}

fn Seeker.is_improvement(self, plan: Plan) -> Bool {
  best = @best else return true
  plan.is_better_than(best.plan)
}

// Explores the program with these changes. If they work they're the best so far, and if not,
// they're patched.
fn Seeker.try_out(edit self, edit plan: Plan) {
  proved require @is_sound()
  claim @is_sound() and @program == old @program

  @budget.spend_on_bytes(@program.text_size())
  changed = plan.applied_to(@program)
  exploration = explore(changed, edit @budget) catch _ {
    panic("a program can do nothing with more marks that it can't do with fewer")
  }

  if not exploration.is_finished { fail OutOfBudget {} }
  if not @accepts(exploration) { return @learn(edit plan, changed, exploration) }

  also_forbidden = lost_expectations(@program, @original, changed, exploration)
  @best = Cure { plan, also_forbidden }
}

fn lost_expectations(
  program: Program,
  before: Exploration,
  changed: Program,
  after: Exploration,
) -> List<Size> {
  proved require before.is_finished and before.describes(program)
  proved require after.is_finished and after.describes(changed)
  claim if succeeds { lists_lost_expectations(result, program, changed) }

  var found = List<Size>()
  for index, question in program.questions {
    if question.expectation != :allowed { continue }
    if is_met(program, question, before) and not is_met(changed, question, after) {
      found.push(index)
    }
  }

  found
}

fn is_met(program: Program, question: Question, exploration: Exploration) -> Bool {
  proved require exploration.is_finished and exploration.describes(program)
  claim if succeeds { result == can_meet(program, question) }

  verdict.answer(question, exploration) is :allowed(_)
}

// Patches the plan to stop executions that went wrong when it was explored.
fn Seeker.learn(edit self, edit plan: Plan, changed: Program, exploration: Exploration) {
  proved require exploration.describes(changed)

  layout = changes.layout(@program, changes.marks_of(plan.changes))
  if not @may_hang and exploration.hang(changed) is some(hang) {
    _ = @learn_from(edit plan, changed, layout, hang.moves)
  }

  // The fewer stale steps an execution has, the fewer changes stop it, so the more it tells. Most
  // of the rest tell nothing new, so they only get a part of what it costs to explore again.
  wrong = exploration.outcomes.keys().filter(outcome => @unwanted.has(outcome))
  var wasted = 0
  for outcome in wrong.sorted_by(each => exploration.stale_step_count(each)) {
    left = @budget.left
    if @learn_from(edit plan, changed, layout, exploration.execution(outcome)) { continue }
    wasted += left - @budget.left
    if wasted > exploration.spent / 4 { break }
  }
}

// Returns false if the plan already stops that execution.
fn Seeker.learn_from(
  edit self,
  edit plan: Plan,
  changed: Program,
  layout: Layout,
  moves: [Move],
) -> Bool {
  found = counterexamples.record(changed, layout, moves, edit @budget)
  if not found.survives(@program, changes.marks_of(plan.changes), edit @budget) { return false }
  @counterexamples.push(found)
  @stop(edit plan, @counterexamples.size - 1)
  true
}

// Patches the plan until that counterexample doesn't survive it.
fn Seeker.stop(edit self, edit plan: Plan, index: Size) {
  loop {
    marks = changes.marks_of(plan.changes)
    if not @counterexamples[index].survives(@program, marks, edit @budget) { return }
    need = @counterexamples[index].need(@program, marks, edit @budget)
    plan.meet(need)
    @needs.push(need)
  }
}
