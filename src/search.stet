// Explores a program's states within a budget.
part search_coverage

import bytes
import ./executions {
  Steps, can_end_freshly_with, can_end_with, can_hang, can_hang_freshly, ends_with, hangs_at,
  is_reachable, is_reached_in, is_stale_move, leads_to, moves_to,
}
import ./machine { Move, Outcome, State }
import ./program { Action, Program }
import ./schedule { Schedule }
import ./state_graph { Edge, Walk }
import ./state_space {
  Packed, StateSpace, can_make, is_move, is_reachable_packed, spells_one, tells_end, unpack,
}
import ./tour { Node, Route, Tour, report_tour }

// Trying a move costs one unit of the budget for each this many bytes of the state, rounded up. A
// loop can make a history grow without end, so counting states alone wouldn't limit time or memory.
const bytes_per_unit = 256

// It costs one more for each this many terms in its instruction, rounded down.
const terms_per_unit = 256

data Successor { state: Packed, outcome: Outcome?, move: Move, is_stale: Bool }

// The shortest ways that have no stale step.
data FreshRoutes {
  last_edges: List<u32> = [],  // One for each state.
  ends: List<Size?> = [],  // For each outcome, one of its states that has such a way, if any does.
}

// An execution that goes on until every thread has ended or can only repeat a loop.
pub data Hang { moves: List<Move>, last_state: State, loops: List<EndlessLoop> }

pub data EndlessLoop { thread: Size, line: Int }

pub type Exploration {
  pub readonly is_finished: Bool = false,
  pub readonly spent: Size = 0,

  // Each has the first state that was found with it, and after the tour the one with its best
  // route.
  pub readonly outcomes: Map<Outcome, Size> = Map(),
  space: StateSpace = StateSpace {},

  // These have an item for each state.
  nodes: List<Node> = [],
  is_expanded: List<Bool> = [],

  // So do these, which come from a tour once the search has stopped.
  routes: List<Route> = [],
  ranks: List<u32> = [],

  // If it finished and the program can hang, this flags states that an execution can never leave.
  trap: List<Bool>? = none,
  fresh: FreshRoutes = FreshRoutes {},  // These are only found if it finished.
}

// The budget only decides where the search stops. The schedule decides which way it goes.
pub fn explore(program: Program, budget: Size) -> Exploration {
  claim if succeeds { result.spent <= budget }

  claim if succeeds { result.describes(program) }

  // A finished search has the first state, and every state and outcome that a move leads to from
  // one that it has.
  claim if succeeds { result.has_state(program, State(program)) }
  claim if succeeds and result.is_finished { result.is_closed(program) }

  var search = Exploration {}
  start = State(program)
  _ = search.reach(bytes.encode(start), start.outcome(program))

  proof executions.start_is_reachable(program, start)

  var schedule = Schedule(search.nodes)
  loop {
    invariant search.has_state(program, start) and search.is_sound(program)
    invariant every index, is_done in search.is_expanded {
      if is_done {
        search.has_all_after(program, search.space.states.key_at(index))
      }
    }

    // Once every state is expanded, these make the edges a full map of the program's moves.
    invariant search.space.has_real_edges(program) and search.space.has_right_ends(program)
    invariant every index, is_done in search.is_expanded {
      if is_done { search.space.has_edges_from(program, index) }
    }

    current = schedule.next_state(
      search.nodes, search.space.edges, search.is_expanded, search.spent,
    ) else break
    if not search.pay_for(program, current, budget) {
      search.take_tour(Tour(search.nodes))
      return search
    }

    edge_count = search.space.edges.size
    search.expand(program, current) catch fault {
      search.fail_if_earlier_fault(program, current, budget)
      fail fault
    }

    schedule.follow(search.space.edges[edge_count..])
  }

  search.is_finished = true
  search.take_tour(report_tour(search.nodes, budget))
  search.trap = state_graph.find_trap(search.space.edges, search.ranks, search.space.ends)
  search.fresh = search.fresh_routes(program)
  proof nothing_is_missed(search, program, start)
  prove search.describes_hangs(program) by {
    if search.trap is some(flags) {
      state_space.trap_hangs(search.space, program, flags)
    } else {
      state_space.nothing_hangs(search.space, program)
    }
  }

  search
}

pub spec fn Exploration.describes(self, program: Program) -> Bool {
  @describes_outcomes(program)
    and @describes_hangs(program)
    and @describes_staleness(program)
    and if @is_finished { @space.maps(program) }
}

// Each outcome found is some execution's, and a finished search has those of all the executions.
spec fn Exploration.describes_outcomes(self, program: Program) -> Bool {
  (every outcome, _ in @outcomes { can_end_with(program, outcome) }) and every outcome: Outcome {
    if @is_finished and can_end_with(program, outcome) { @outcomes.has(outcome) }
  }
}

// A hang is found just if it finished and the program can hang. No state in the trap can end.
spec fn Exploration.describes_hangs(self, program: Program) -> Bool {
  @found_hang() == (@is_finished and can_hang(program))
    and if @trap is some(flags) {
      every index, is_inside in flags {
        if is_inside { @space.hangs_in(program, index) }
      }
    }
}

// If it finished, an outcome is stale just if it can't happen without a stale step.
spec fn Exploration.describes_staleness(self, program: Program) -> Bool {
  every outcome, _ in @outcomes {
    if @is_finished and @is_stale(outcome) returns is_stale {
      is_stale == not can_end_freshly_with(program, outcome)
    }
  }
}

spec fn Exploration.has(self, state: [u8], outcome: Outcome?) -> Bool {
  @space.states.has(state) and if outcome is some(values) { @outcomes.has(values) }
}

spec fn Exploration.extends(self, earlier: Exploration) -> Bool {
  @space.states.size >= earlier.space.states.size
    and (every index in 0..earlier.space.states.size {
      @space.states.key_at(index) == earlier.space.states.key_at(index)
    })
    and (every state in earlier.space.states { @space.states.has(state) })
    and (every outcome, _ in earlier.outcomes { @outcomes.has(outcome) })
}

spec fn Successor.is_for(self, program: Program, state: State) -> Bool {
  opaque

  bytes.spells(@state, state)
    and state.outcome(program) returns _
    and state.outcome(program) == @outcome
}

// Returns false if what's left of the budget doesn't cover expanding that state.
fn Exploration.pay_for(edit self, program: Program, index: Size, budget: Size) -> Bool {
  claim if old @spent <= budget { @spent <= budget }

  cost = cost_to_expand(program, @space.states.key_at(index))
  if cost > budget - @spent { return false }
  @spent += cost
  @nodes[index].cost = cost
  true
}

fn cost_to_expand(program: Program, packed: [u8]) -> Size {
  state = unpack(packed)
  state.moves(program).sum(move => {
    instruction = state.next_instruction(program, move.thread) else panic("it has a move")
    size_cost(packed.size) + term_cost(instruction.action)
  })
}

pub fn size_cost(byte_count: Size) -> Size { byte_count.ceil_div(bytes_per_unit) }

pub fn term_cost(action: Action) -> Size { action.term_count() / terms_per_unit }

fn successors(program: Program, packed: [u8]) -> List<Successor> {
  claim if succeeds {
    every found in result {
      any next: State {
        leads_to(program, unpack(packed), found.move, next) and found.is_for(program, next)
      }
    }
  }

  claim if succeeds {
    every move: Move {
      every next: State {
        if leads_to(program, unpack(packed), move, next) {
          any found in result { found.is_for(program, next) }
        }
      }
    }
  }

  claim if succeeds and is_reachable_packed(program, packed) {
    every found in result { found.is_reachable(program) }
  }

  claim if succeeds and is_reachable_packed(program, packed) {
    every found in result {
      is_move(program, packed, found.move, found.is_stale, found.state)
    }
  }

  claim if succeeds {
    every found in result { tells_end(program, found.state, found.outcome is not none) }
  }

  claim if succeeds {
    every move: Move {
      if can_make(program, packed, move) {
        any found in result { found.move == move }
      }
    }
  }

  claim spells_one(packed)

  current = unpack(packed)
  moves = current.moves(program)
  var all_next = List<Successor>()
  for done, chosen in moves {
    invariant every move in moves[..done] {
      every next: State {
        if moves_to(program, current, move, next) {
          any found in all_next { found.move == move and found.is_for(program, next) }
        }
      }
    }

    if successor(program, current, chosen) is some(found) { all_next.push(found) }
  }

  proof all_are_reachable(program, current, all_next)
  all_next
}

fn successor(program: Program, state: State, move: Move) -> Successor? {
  claim if succeeds and result is some(found) {
    found.move == move and any next: State {
      moves_to(program, state, move, next) and found.is_for(program, next)
    }
  }

  claim if succeeds {
    every next: State {
      if moves_to(program, state, move, next) {
        result is some(found) and found.is_for(program, next)
      }
    }
  }

  claim if succeeds and result is some(found) {
    found.is_stale == is_stale_move(program, state, move)
      and tells_end(program, found.state, found.outcome is not none)
  }

  (next, effect) = try state.after(program, move)
  outcome = next.outcome(program)
  Successor { state: bytes.encode(next), outcome, move, is_stale: effect.is_stale }
}

fn Exploration.expand(edit self, program: Program, index: Size) {
  proved require @is_expanded.size == @space.states.size
  claim @extends(old self) and @is_expanded.size == @space.states.size
  claim every other, is_done in @is_expanded {
    is_done == (other == index or (old @is_expanded).get(other) == true)
  }

  claim if succeeds {
    @has_all_after(program, (old self).space.states.key_at(index))
  }

  claim if (old self).is_sound(program) { @is_sound(program) }
  claim if (old self).is_sound(program) and (old self).space.has_real_edges(program) {
    @space.has_real_edges(program)
  }

  claim if (old self).space.has_right_ends(program) { @space.has_right_ends(program) }
  claim if succeeds { @space.has_edges_from(program, index) }
  claim every edge in old @space.edges { @space.edges.has(edge) }

  @is_expanded[index] = true
  @nodes[index].first_edge = u32(@space.edges.size)
  for next in successors(program, @space.states.key_at(index)) {
    to = @reach(next.state, next.outcome)
    @nodes[index].edge_count += 1
    @space.edges.push(Edge {
      from: u32(index),
      to: u32(to),
      move: next.move,
      is_stale: next.is_stale,
    })
  }
}

// Returns the state's number.
fn Exploration.reach(edit self, state: [u8], outcome: Outcome?) -> Size {
  proved require @is_expanded.size == @space.states.size
  claim @extends(old self) and @has(state, outcome) and @is_expanded.size == @space.states.size
  claim every other, is_done in @is_expanded { is_done == ((old @is_expanded).get(other) == true) }

  // A new state takes the next number, and is an end if it has an outcome.
  claim result < @space.states.size
    and @space.states.key_at(result) == state
    and @space.edges == old @space.edges
  claim @space.states.size == (old self).space.states.size
    or (@space.states.size == (old self).space.states.size + 1 and result == @space.states.size - 1)
  claim @space.ends
    == if @space.states.size > (old self).space.states.size and outcome is not none {
      old @space.ends + [result]
    } else {
      old @space.ends
    }

  // Nothing else is added.
  claim every known in @space.states { (old self).space.states.has(known) or known == state }
  claim every known, _ in @outcomes { (old self).outcomes.has(known) or known == outcome }

  index = @space.states.position(state) else @space.states.size
  if index == @space.states.size {
    @space.states.add(state)
    @nodes.push(Node {})
    @is_expanded.push(false)
    if outcome is not none { @space.ends.push(index) }
  }

  values = outcome else return index
  @nodes[index].first_end = u32(@outcomes.get_or_insert(values, index))
  index
}

// A dive can come to a state whose move fails, when the report should name another. So this looks
// for one that's earlier on the report's tour, for as long as the budget lasts.
fn Exploration.fail_if_earlier_fault(edit self, program: Program, faulty: Size, budget: Size) {
  proved require @is_expanded.size == @space.states.size

  var tour = report_tour(@nodes, budget)
  while tour.next_state(@nodes, @space.edges) is some(state) and state != faulty {
    if @is_expanded[state] { continue }
    if not @pay_for(program, state, budget) { return }
    @expand(program, state)
  }
}

// Takes the routes from a whole tour, and puts the outcomes in its order.
fn Exploration.take_tour(edit self, take tour: Tour) {
  claim every outcome: Outcome { @outcomes.has(outcome) == (old self).outcomes.has(outcome) }
  claim @ranks.size == @space.states.size

  while tour.next_state(@nodes, @space.edges) is not none {}
  var found = replace(edit @outcomes, Map()).into_list()
  found.sort_by_int(((_, end)) => tour.best_ends.position(end) else panic("it met every state"))
  for edit entry in found { entry.1 = tour.best_ends[entry.1] }
  @outcomes = Map.of_pairs(found)
  @routes = tour.routes
  @ranks = tour.ranks[..@space.states.size]
}

// The best route to a state can have a stale step though a longer one has none, and a tour may not
// meet that one until it has left the state. So this takes a walk of its own.
fn Exploration.fresh_routes(self, program: Program) -> FreshRoutes {
  proved require @space.is_graph_of(program)
  claim result.ends.size == @outcomes.size
  claim every position, end in result.ends {
    (end is not none) == can_end_freshly_with(program, @outcomes.key_at(position))
  }

  var walk = Walk(@space.edges, @space.states.size, :fresh)
  walk.spread_from(0)
  var ends = List<Size?>.filled(@outcomes.size, none)
  for done, end in @space.ends {
    invariant every position, found in ends {
      (found is not none) == @space.flags_outcome(
        program,
        @space.ends[..done],
        walk.is_reached,
        @outcomes.key_at(position),
      )
    }

    if not walk.is_reached[end] { continue }
    outcome = unpack(@space.states.key_at(end)).outcome(program) else panic("an end has an outcome")
    position = @position_of(outcome)
    if ends[position] is some(known) and @ranks[known] < @ranks[end] { continue }
    ends[position] = end
  }

  proof state_space.fresh_outcomes_are_flagged(@space, program, walk.is_reached)
  proof state_space.flagged_outcomes_are_fresh(@space, program, walk.is_reached)
  FreshRoutes { last_edges: walk.reached_by, ends }
}

pub fn Exploration.state_count(self) -> Size { @space.states.size }

// Only a finished exploration finds a hang.
pub fn Exploration.found_hang(self) -> Bool { @trap is not none }

// Whether an execution with no stale step reaches a state from which none ends.
pub fn Exploration.found_fresh_hang(self, program: Program) -> Bool {
  proved require @is_finished and @describes(program)
  claim result == can_hang_freshly(program)

  can_end = state_graph.reached_from(@space.edges, @space.states.size, :backward, @space.ends)
  is_fresh = state_graph.reached_from(@space.edges, @space.states.size, :fresh, [0])
  proof state_space.fresh_states_are_flagged(@space, program, is_fresh)
  proof state_space.ending_states_are_flagged(@space, program, can_end)
  for index, is_reached in is_fresh {
    if is_reached and not can_end[index] { return true }
  }

  false
}

pub fn Exploration.hang(self, program: Program) -> Hang? {
  proved require @describes(program)
  claim (result is not none) == (@is_finished and can_hang(program))
  claim if result is some(hang) { hangs_at(program, hang.last_state) }

  is_trapped = try @trap
  var nearest = is_trapped.find(true) else panic("a trap has a state")

  // The furthest that a thread gets in the trap is the end of the loop that it can't leave.
  var furthest = List.filled(program.threads.size, 0)
  for index, is_inside in is_trapped {
    invariant @space.hangs_in(program, nearest)

    if not is_inside { continue }
    if @is_nearer(index, nearest) { nearest = index }
    for thread, counter in unpack(@space.states.key_at(index)).counters {
      furthest[thread] = max(furthest[thread], counter)
    }
  }

  var loops = List<EndlessLoop>()
  for thread, counter in furthest {
    instruction = program.threads[thread].code.get(counter) else continue
    line =
      instruction.while_line else panic("a thread in a trap jumps back from its furthest point")
    loops.push(EndlessLoop { thread, line })
  }

  moves = @best_moves_to(nearest)
  Hang { moves, last_state: unpack(@space.states.key_at(nearest)), loops }
}

fn Exploration.is_nearer(self, index: Size, other: Size) -> Bool {
  if @routes[other].is_better_than(@routes[index]) { return false }
  @routes[index].is_better_than(@routes[other]) or @ranks[index] < @ranks[other]
}

pub fn Exploration.sorted_outcomes(self) -> List<Outcome> {
  claim every outcome: Outcome { result.has(outcome) == @outcomes.has(outcome) }

  var sorted = @outcomes.keys()
  sorted.sort_by(outcome => outcome.values[..])
  sorted
}

// Returns moves that lead from the start to one of the outcomes that were found.
pub fn Exploration.execution(self, outcome: Outcome) -> List<Move> {
  best = @final_state(outcome)
  if @routes[best].stale_steps == 0 or @is_stale(outcome) { return @best_moves_to(best) }
  end = @fresh.ends[@position_of(outcome)] else panic("the outcome isn't stale")
  @space.moves_along(end, index => @fresh.last_edges[index])
}

fn Exploration.best_moves_to(self, last: Size) -> List<Move> {
  @space.moves_along(last, index => @routes[index].last_edge)
}

pub fn Exploration.execution_length(self, outcome: Outcome) -> Size {
  require not @is_finished  // A finished one may show a longer execution.

  @routes[@final_state(outcome)].length
}

// Whether that execution reads a stale store, or writes before a newer one. If exploration
// finished, it only does so if every execution with that outcome does.
pub fn Exploration.is_stale(self, outcome: Outcome) -> Bool {
  if @is_finished { return @fresh.ends[@position_of(outcome)] is none }
  @routes[@final_state(outcome)].stale_steps > 0
}

// How many stale steps there are on the best way that was found to the outcome.
pub fn Exploration.stale_step_count(self, outcome: Outcome) -> Size {
  @routes[@final_state(outcome)].stale_steps
}

fn Exploration.position_of(self, outcome: Outcome) -> Size {
  @outcomes.position(outcome) else panic("the outcome was found by this exploration")
}

fn Exploration.final_state(self, outcome: Outcome) -> Size {
  @outcomes.get(outcome) else panic("the outcome was found by this exploration")
}
