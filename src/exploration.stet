// Explores a program, and chooses the executions and the hang that are shown. It has three stages:
//
// 1. A Search finds states and moves for as long as the budget lasts. Its Schedule decides which
//    state it expands next.
// 2. A Tour goes over those moves in an order of its own, so that the report doesn't depend on the
//    schedule. It puts the outcomes in order, and notes the best route to each state.
// 3. If the search finished, each Walk over the moves settles a question about all executions:
//    which states can still end, and which need no stale step.
//
// Only the first stage is charged to the budget.
part exploration_rules

import ./budget { Budget }
import ./executions { can_end_freshly_with, can_end_with, can_hang, can_hang_freshly, hangs_at }
import ./machine { Move, Outcome, State }
import ./program { Program }
import ./search { Search }
import ./state_graph { Walk }
import ./state_space { StateSpace, unpack }
import ./tour { OutcomeNumber, Route, Tour, report_tour }

pub type Exploration {
  pub readonly is_finished: Bool,
  pub readonly spent: Size,

  // They're in the tour's order, and each has the final state of its best route.
  pub readonly outcomes: Map<Outcome, Size>,
  space: StateSpace,

  // The tour gives these an item for each state.
  routes: List<Route>,
  ranks: List<u32>,

  // If it finished and the program can hang, this flags states that an execution can never leave.
  trap: List<Bool>? = none,
  fresh: FreshRoutes = FreshRoutes {},  // These are only found if it finished.
}

// The shortest ways that have no stale step.
data FreshRoutes {
  last_edges: List<u32> = [],  // One for each state.
  ends: List<Size?> = [],  // For each outcome, one of its states that has such a way, if any does.
}

// An execution that goes on until every thread has ended or can only repeat a loop.
pub data Hang { moves: List<Move>, last_state: State, loops: List<EndlessLoop> }

pub data EndlessLoop { thread: Size, line: Int }

pub fn explore(program: Program, edit budget: Budget) -> Exploration {
  claim if succeeds { result.spent + budget.left == (old budget).left }
  claim if succeeds { result.describes(program) }

  allowance = budget.left
  found = search.run(program, edit budget)
  var explored = after_tour(found, allowance, spent: allowance - budget.left)
  if not explored.is_finished { return explored }

  explored.trap = state_graph.find_trap(explored.space.edges, explored.ranks, explored.space.ends)
  explored.fresh = explored.fresh_routes(program)
  prove explored.describes_hangs(program) by {
    if explored.trap is some(flags) {
      state_space.trap_hangs(explored.space, program, flags)
    } else {
      state_space.nothing_hangs(explored.space, program)
    }
  }

  explored
}

fn after_tour(take found: Search, allowance: Size, spent: Size) -> Exploration {
  claim every outcome: Outcome {
    result.outcomes.has(outcome) == (old found).outcomes.has(outcome)
  }

  claim result.ranks.size == result.space.states.size

  Search { is_finished, outcomes, space, nodes, .. } = take found
  var tour = if is_finished { report_tour(nodes, allowance) } else { Tour(nodes) }
  while tour.next_state(nodes, space.edges) is not none {}
  best_ends = in_tour_order(outcomes, tour)
  ranks = copy tour.ranks[..space.states.size]
  Exploration { is_finished, spent, outcomes: best_ends, space, routes: tour.routes, ranks }
}

// Gives each outcome the final state that a whole tour chose for it.
fn in_tour_order(take outcomes: Map<Outcome, OutcomeNumber>, tour: Tour) -> Map<Outcome, Size> {
  claim every outcome: Outcome { result.has(outcome) == (old outcomes).has(outcome) }

  var numbered = outcomes.into_list()
  numbered.sort_by_int(((_, number)) => {
    tour.best_ends.position(number) else panic("it met every state")
  })

  var best_ends = Map<Outcome, Size>()
  best_ends.reserve(numbered.size)
  for (outcome, number) in take numbered { best_ends[outcome] = tour.best_ends[number] }
  best_ends
}

// The best route to a state can have a stale step though a longer one has none, and a tour may not
// meet that one until it has left the state. So this takes a walk of its own.
fn Exploration.fresh_routes(self, program: Program) -> FreshRoutes {
  proved require @space.maps(program)
  claim result.ends.size == @outcomes.size
  claim every position, end in result.ends {
    (end is not none) == can_end_freshly_with(program, @outcomes.key_at(position))
  }

  var walk = Walk(@space.edges, @space.states.size, :fresh)
  walk.spread_from(0)
  var ends = List<Size?>.filled(@outcomes.size, none)
  for done, end in @space.ends {
    invariant every position, found in ends {
      (found is not none) == @space.flags_outcome(
        program,
        @space.ends[..done],
        walk.is_reached,
        @outcomes.key_at(position),
      )
    }

    if not walk.is_reached[end] { continue }
    outcome = unpack(@space.states.key_at(end)).outcome(program) else panic("an end has an outcome")
    position = @position_of(outcome)
    if ends[position] is some(known) and @ranks[known] < @ranks[end] { continue }
    ends[position] = end
  }

  proof state_space.fresh_outcomes_are_flagged(@space, program, walk.is_reached)
  FreshRoutes { last_edges: walk.reached_by, ends }
}

pub fn Exploration.state_count(self) -> Size { @space.states.size }

pub fn Exploration.sorted_outcomes(self) -> List<Outcome> {
  claim every outcome: Outcome { result.has(outcome) == @outcomes.has(outcome) }

  var sorted = @outcomes.keys()
  sorted.sort_by(outcome => outcome.values[..])
  sorted
}

// Returns moves that lead from the start to one of the outcomes that were found.
pub fn Exploration.execution(self, outcome: Outcome) -> List<Move> {
  best = @final_state(outcome)
  if @routes[best].stale_steps == 0 or @is_stale(outcome) { return @best_moves_to(best) }
  end = @fresh.ends[@position_of(outcome)] else panic("the outcome isn't stale")
  @space.moves_along(end, index => @fresh.last_edges[index])
}

fn Exploration.best_moves_to(self, last: Size) -> List<Move> {
  @space.moves_along(last, index => @routes[index].last_edge)
}

pub fn Exploration.execution_length(self, outcome: Outcome) -> Size {
  require not @is_finished  // A finished one may show a longer execution.

  @routes[@final_state(outcome)].length
}

// Whether that execution reads a stale store, or writes before a newer one. If exploration
// finished, it only does so if every execution with that outcome does.
pub fn Exploration.is_stale(self, outcome: Outcome) -> Bool {
  if @is_finished { return @fresh.ends[@position_of(outcome)] is none }
  @routes[@final_state(outcome)].stale_steps > 0
}

// How many stale steps there are on the best way that was found to the outcome.
pub fn Exploration.stale_step_count(self, outcome: Outcome) -> Size {
  @routes[@final_state(outcome)].stale_steps
}

fn Exploration.position_of(self, outcome: Outcome) -> Size {
  @outcomes.position(outcome) else panic("the outcome was found by this exploration")
}

fn Exploration.final_state(self, outcome: Outcome) -> Size {
  @outcomes.get(outcome) else panic("the outcome was found by this exploration")
}

// Only a finished exploration finds a hang.
pub fn Exploration.found_hang(self) -> Bool { @trap is not none }

// Whether an execution with no stale step reaches a state from which none ends.
pub fn Exploration.found_fresh_hang(self, program: Program) -> Bool {
  proved require @is_finished and @describes(program)
  claim result == can_hang_freshly(program)

  can_end = state_graph.reached_from(@space.edges, @space.states.size, :backward, @space.ends)
  is_fresh = state_graph.reached_from(@space.edges, @space.states.size, :fresh, [0])
  proof state_space.fresh_states_are_flagged(@space, program, is_fresh)
  proof state_space.ending_states_are_flagged(@space, program, can_end)
  for index, is_reached in is_fresh {
    if is_reached and not can_end[index] { return true }
  }

  false
}

pub fn Exploration.hang(self, program: Program) -> Hang? {
  proved require @describes(program)
  claim (result is not none) == (@is_finished and can_hang(program))
  claim if result is some(hang) { hangs_at(program, hang.last_state) }

  is_trapped = try @trap
  var nearest = is_trapped.find(true) else panic("a trap has a state")

  // The furthest that a thread gets in the trap is the end of the loop that it can't leave.
  var furthest = List.filled(program.threads.size, 0)
  for index, is_inside in is_trapped {
    invariant @space.hangs_in(program, nearest)

    if not is_inside { continue }
    if @is_nearer(index, nearest) { nearest = index }
    for thread, counter in unpack(@space.states.key_at(index)).counters {
      furthest[thread] = max(furthest[thread], counter)
    }
  }

  var loops = List<EndlessLoop>()
  for thread, counter in furthest {
    instruction = program.threads[thread].code.get(counter) else continue
    line =
      instruction.while_line else panic("a thread in a trap jumps back from its furthest point")
    loops.push(EndlessLoop { thread, line })
  }

  moves = @best_moves_to(nearest)
  Hang { moves, last_state: unpack(@space.states.key_at(nearest)), loops }
}

fn Exploration.is_nearer(self, index: Size, other: Size) -> Bool {
  if @routes[other].is_better_than(@routes[index]) { return false }
  @routes[index].is_better_than(@routes[other]) or @ranks[index] < @ranks[other]
}
