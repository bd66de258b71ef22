// Finds the cheapest marks that cure a program's problems.
//
// There are far too many sets of marks to explore each. But every execution that goes wrong yields
// a need: some changes of which any cure has to make one. Once the cheapest plan that meets the
// known needs is found to work, there's no cheaper cure.
import ./budget { Budget, OutOfBudget }
import ./changes { Layout }
import ./counterexamples { Counterexample }
import ./machine { Move, Outcome }
import ./plans { Need, Plan }
import ./program { Program, Question }
import ./search { Exploration }
import ./verdict

// Questions are named by their indexes.
pub data Suggestion {
  incurable: List<Size> = [],  // Each `expect forbidden` that's met without a stale step.
  has_incurable_hang: Bool = false,
  cure: Cure? = none,  // The best that was found for the other problems, if there are any.
  is_complete: Bool = true,
}

pub data Cure {
  plan: Plan,
  also_forbidden: List<Size>,  // Each `expect allowed` that only holds without the changes.
}

type Seeker {
  program: read Program,
  original: read Exploration,
  unwanted: Set<Outcome>,
  may_hang: Bool,
  budget: Budget,
  counterexamples: List<Counterexample> = [],
  needs: List<Need> = [],
  best: Cure? = none,
}

// `original` is the exploration of the program, and this gets what that left of the budget. Returns
// none if it didn't finish.
pub fn suggest(program: Program, original: Exploration, budget: Size) -> Suggestion? {
  require original.spent <= budget
  proved require original.describes(program)

  if not original.is_finished { return none }

  // Marks can't stop an execution that has no stale step, and the strongest stop all the others.
  incurable = freshly_contradicted(program, original)
  unwanted = unwanted_outcomes(program, original, incurable)
  has_incurable_hang = original.found_fresh_hang(program)
  var seeker = Seeker {
    program,
    original,
    unwanted,
    may_hang: has_incurable_hang,
    budget: Budget(budget - original.spent),
  }

  var is_complete = true
  if not seeker.accepts(original) {
    seeker.seek() catch OutOfBudget(_) { is_complete = false }
  }

  Suggestion { incurable, has_incurable_hang, cure: seeker.best, is_complete }
}

fn freshly_contradicted(program: Program, original: Exploration) -> List<Size> {
  fresh = original.outcomes.keys().filter(outcome => not original.is_stale(outcome))
  var found = List<Size>()
  for index, question in program.questions {
    if question.expectation != :forbidden { continue }
    if fresh.any(outcome => verdict.holds(question, outcome)) { found.push(index) }
  }

  found
}

// The outcomes that contradict an `expect forbidden`, other than those that are let off.
fn unwanted_outcomes(program: Program, original: Exploration, let_off: [Size]) -> Set<Outcome> {
  skipped = Set.of(let_off)
  var found = Set<Outcome>()
  for index, question in program.questions {
    if question.expectation != :forbidden or skipped.has(index) { continue }
    for outcome, _ in original.outcomes {
      if verdict.holds(question, outcome) { found.add(outcome) }
    }
  }

  found
}

fn Seeker.accepts(self, exploration: Exploration) -> Bool {
  (@may_hang or not exploration.found_hang())
    and exploration.outcomes.all(
      (outcome, _) => @original.outcomes.has(outcome) and not @unwanted.has(outcome)
    )
}

// A plan is patched until it works or is no better than the best, and only then is the cheapest
// worked out afresh. So there's soon a cure to show, in case the budget runs out.
fn Seeker.seek(edit self) {
  proved require @original.describes(@program)

  var plan = Plan {}
  @learn(edit plan, @program, @original)
  loop {
    if @is_improvement(plan) {
      @try_out(edit plan)
      continue
    }

    plan = plans.cheapest(@needs, edit @budget) else panic("the best plan meets every need")
    if not @is_improvement(plan) { return }
    for index in 0..@counterexamples.size { @stop(edit plan, index) }
  }
}

fn Seeker.is_improvement(self, plan: Plan) -> Bool {
  best = @best else return true
  plan.is_better_than(best.plan)
}

// Explores the program with these changes. If they work they're the best so far, and if not,
// they're patched.
fn Seeker.try_out(edit self, edit plan: Plan) {
  @budget.spend_on_bytes(@program.text_size())
  changed = changes.apply(@program, changes.marks_of(plan.changes))
  exploration = search.explore(changed, @budget.left) catch _ {
    panic("a program can do nothing with more marks that it can't do with fewer")
  }

  if not exploration.is_finished { fail OutOfBudget {} }
  @budget.spend(exploration.spent)
  if not @accepts(exploration) { return @learn(edit plan, changed, exploration) }

  var also_forbidden = List<Size>()
  for index, question in @program.questions {
    if question.expectation == :allowed
        and is_met(question, @original)
        and not is_met(question, exploration) {
      also_forbidden.push(index)
    }
  }

  @best = Cure { plan, also_forbidden }
}

fn is_met(question: Question, exploration: Exploration) -> Bool {
  verdict.answer(question, exploration) is :allowed(_)
}

// Patches the plan to stop executions that went wrong when it was explored.
fn Seeker.learn(edit self, edit plan: Plan, changed: Program, exploration: Exploration) {
  proved require exploration.describes(changed)

  layout = changes.layout(@program, changes.marks_of(plan.changes))
  if not @may_hang and exploration.hang(changed) is some(hang) {
    _ = @learn_from(edit plan, changed, layout, hang.moves)
  }

  // The fewer stale steps an execution has, the fewer changes stop it, so the more it tells. Most
  // of the rest tell nothing new, so they only get a part of what it costs to explore again.
  wrong = exploration.outcomes.keys().filter(outcome => @unwanted.has(outcome))
  var wasted = 0
  for outcome in wrong.sorted_by(each => exploration.stale_step_count(each)) {
    left = @budget.left
    if @learn_from(edit plan, changed, layout, exploration.execution(outcome)) { continue }
    wasted += left - @budget.left
    if wasted > exploration.spent / 4 { break }
  }
}

// Returns false if the plan already stops that execution.
fn Seeker.learn_from(
  edit self,
  edit plan: Plan,
  changed: Program,
  layout: Layout,
  moves: [Move],
) -> Bool {
  found = counterexamples.record(changed, layout, moves, edit @budget)
  if not found.survives(@program, changes.marks_of(plan.changes), edit @budget) { return false }
  @counterexamples.push(found)
  @stop(edit plan, @counterexamples.size - 1)
  true
}

// Patches the plan until that counterexample doesn't survive it.
fn Seeker.stop(edit self, edit plan: Plan, index: Size) {
  loop {
    marks = changes.marks_of(plan.changes)
    if not @counterexamples[index].survives(@program, marks, edit @budget) { return }
    need = @counterexamples[index].need(@program, marks, edit @budget)
    plan.meet(need)
    @needs.push(need)
  }
}
