// Explores a program's states within a budget.
part search_edges
part search_fresh_hangs
part search_hangs
part search_proofs
part search_staleness

import bytes
import ./executions {
  Steps, can_end_from, can_end_freshly_with, can_end_with, can_hang, can_hang_freshly, ends_in,
  ends_with, hangs_at, has_ended, is_freshly_reachable, is_freshly_reached_in, is_reachable,
  is_reached_in, is_stale_move, leads_to, moves_to,
}
import ./machine { Move, Outcome, State }
import ./program { Action, Program }
import ./schedule { Schedule }
import ./state_graph { Edge, Walk, connects_in, is_set }
import ./tour { Node, Route, Tour, report_tour }

// Trying a move costs one unit of the budget for each this many bytes of the state, rounded up. A
// loop can make a history grow without end, so counting states alone wouldn't limit time or memory.
const bytes_per_unit = 256

// It costs one more for each this many terms in its instruction, rounded down.
const terms_per_unit = 256

// States are kept encoded, to save memory.
type Packed = List<u8>

data Successor { state: Packed, outcome: Outcome?, move: Move, is_stale: Bool }

// The shortest ways that have no stale step.
data FreshRoutes {
  last_edges: List<u32> = [],  // One for each state.
  ends: List<Size?> = [],  // For each outcome, one of its states that has such a way, if any does.
}

// An execution that goes on until every thread has ended or can only repeat a loop.
pub data Hang { moves: List<Move>, last_state: State, loops: List<EndlessLoop> }

pub data EndlessLoop { thread: Size, line: Int }

pub type Exploration {
  pub readonly is_finished: Bool = false,
  pub readonly spent: Size = 0,

  // Each has the first state that was found with it, and after the tour the one with its best
  // route.
  pub readonly outcomes: Map<Outcome, Size> = Map(),
  states: Set<Packed> = Set(),
  edges: List<Edge> = [],  // Every move that was made.
  ends: List<Size> = [],   // The states that have an outcome.

  // These have an item for each state.
  nodes: List<Node> = [],
  is_expanded: List<Bool> = [],

  // So do these, which come from a tour once the search has stopped.
  routes: List<Route> = [],
  ranks: List<u32> = [],

  // If it finished and the program can hang, this flags states that an execution can never leave.
  trap: List<Bool>? = none,
  fresh: FreshRoutes = FreshRoutes {},  // These are only found if it finished.
}

// The budget only decides where the search stops. The schedule decides which way it goes.
pub fn explore(program: Program, budget: Size) -> Exploration {
  claim if succeeds { result.spent <= budget }

  claim if succeeds { result.describes(program) }

  // A finished search has the first state, and every state and outcome that a move leads to from
  // one that it has.
  claim if succeeds { result.has_state(program, State(program)) }
  claim if succeeds and result.is_finished { result.is_closed(program) }

  var search = Exploration {}
  start = State(program)
  _ = search.reach(bytes.encode(start), start.outcome(program))

  proof executions.start_is_reachable(program, start)

  var schedule = Schedule(search.nodes)
  loop {
    invariant search.has_state(program, start) and search.is_sound(program)
    invariant every index, is_done in search.is_expanded {
      if is_done { search.has_all_after(program, search.states.key_at(index)) }
    }

    // Once every state is expanded, these make the edges a full map of the program's moves.
    invariant search.has_real_edges(program) and search.has_right_ends(program)
    invariant every index, is_done in search.is_expanded {
      if is_done { search.has_edges_from(program, index) }
    }

    current =
      schedule.next_state(search.nodes, search.edges, search.is_expanded, search.spent) else break
    if not search.pay_for(program, current, budget) {
      search.take_tour(Tour(search.nodes))
      return search
    }

    edge_count = search.edges.size
    search.expand(program, current) catch fault {
      search.fail_if_earlier_fault(program, current, budget)
      fail fault
    }

    schedule.follow(search.edges[edge_count..])
  }

  search.is_finished = true
  search.take_tour(report_tour(search.nodes, budget))
  search.trap = state_graph.find_trap(search.edges, search.ranks, search.ends)
  search.fresh = search.fresh_routes(program)
  proof nothing_is_missed(search, program, start)
  proof trap_is_hang(search, program)
  search
}

pub spec fn Exploration.describes(self, program: Program) -> Bool {
  @describes_outcomes(program)
    and @describes_hangs(program)
    and @describes_staleness(program)
    and if @is_finished { @maps(program) }
}

// Each outcome found is some execution's, and a finished search has those of all the executions.
spec fn Exploration.describes_outcomes(self, program: Program) -> Bool {
  (every outcome, _ in @outcomes { can_end_with(program, outcome) }) and every outcome: Outcome {
    if @is_finished and can_end_with(program, outcome) { @outcomes.has(outcome) }
  }
}

// A hang is found just if it finished and the program can hang. No state in the trap can end.
spec fn Exploration.describes_hangs(self, program: Program) -> Bool {
  @found_hang() == (@is_finished and can_hang(program))
    and if @trap is some(flags) {
      every index, is_inside in flags {
        if is_inside { @hangs_in(program, index) }
      }
    }
}

// If it finished, an outcome is stale just if it can't happen without a stale step.
spec fn Exploration.describes_staleness(self, program: Program) -> Bool {
  every outcome, _ in @outcomes {
    if @is_finished and @is_stale(outcome) returns is_stale {
      is_stale == not can_end_freshly_with(program, outcome)
    }
  }
}

spec fn Exploration.has(self, state: [u8], outcome: Outcome?) -> Bool {
  @states.has(state) and if outcome is some(values) { @outcomes.has(values) }
}

spec fn Exploration.extends(self, earlier: Exploration) -> Bool {
  @states.size >= earlier.states.size
    and (every index in 0..earlier.states.size {
      @states.key_at(index) == earlier.states.key_at(index)
    })
    and (every state in earlier.states { @states.has(state) })
    and (every outcome, _ in earlier.outcomes { @outcomes.has(outcome) })
}

spec fn Successor.is_for(self, program: Program, state: State) -> Bool {
  opaque

  bytes.spells(@state, state)
    and state.outcome(program) returns _
    and state.outcome(program) == @outcome
}

fn unpack(packed: [u8]) -> State {
  claim spells_one(packed)
  claim every state: State {
    if bytes.spells(packed, state) { result == state }
  }

  bytes.try_decode<State>(packed) else panic("the search encoded this state")
}

// Returns false if what's left of the budget doesn't cover expanding that state.
fn Exploration.pay_for(edit self, program: Program, index: Size, budget: Size) -> Bool {
  claim if old @spent <= budget { @spent <= budget }

  cost = cost_to_expand(program, @states.key_at(index))
  if cost > budget - @spent { return false }
  @spent += cost
  @nodes[index].cost = cost
  true
}

fn cost_to_expand(program: Program, packed: [u8]) -> Size {
  state = unpack(packed)
  state.moves(program).sum(move => {
    instruction = state.next_instruction(program, move.thread) else panic("it has a move")
    size_cost(packed.size) + term_cost(instruction.action)
  })
}

pub fn size_cost(byte_count: Size) -> Size { byte_count.ceil_div(bytes_per_unit) }

pub fn term_cost(action: Action) -> Size { action.term_count() / terms_per_unit }

fn successors(program: Program, packed: [u8]) -> List<Successor> {
  claim if succeeds {
    every found in result {
      any next: State {
        leads_to(program, unpack(packed), found.move, next) and found.is_for(program, next)
      }
    }
  }

  claim if succeeds {
    every move: Move {
      every next: State {
        if leads_to(program, unpack(packed), move, next) {
          any found in result { found.is_for(program, next) }
        }
      }
    }
  }

  claim if succeeds and is_reachable_packed(program, packed) {
    every found in result { found.is_reachable(program) }
  }

  claim if succeeds and is_reachable_packed(program, packed) {
    every found in result {
      is_move(program, packed, found.move, found.is_stale, found.state)
    }
  }

  claim if succeeds {
    every found in result { tells_end(program, found.state, found.outcome is not none) }
  }

  claim if succeeds {
    every move: Move {
      if can_make(program, packed, move) {
        any found in result { found.move == move }
      }
    }
  }

  claim spells_one(packed)

  current = unpack(packed)
  moves = current.moves(program)
  var all_next = List<Successor>()
  for done, chosen in moves {
    invariant every move in moves[..done] {
      every next: State {
        if moves_to(program, current, move, next) {
          any found in all_next { found.move == move and found.is_for(program, next) }
        }
      }
    }

    if successor(program, current, chosen) is some(found) { all_next.push(found) }
  }

  proof all_are_reachable(program, current, all_next)
  all_next
}

fn successor(program: Program, state: State, move: Move) -> Successor? {
  claim if succeeds and result is some(found) {
    found.move == move and any next: State {
      moves_to(program, state, move, next) and found.is_for(program, next)
    }
  }

  claim if succeeds {
    every next: State {
      if moves_to(program, state, move, next) {
        result is some(found) and found.is_for(program, next)
      }
    }
  }

  claim if succeeds and result is some(found) {
    found.is_stale == is_stale_move(program, state, move)
      and tells_end(program, found.state, found.outcome is not none)
  }

  (next, effect) = try state.after(program, move)
  outcome = next.outcome(program)
  Successor { state: bytes.encode(next), outcome, move, is_stale: effect.is_stale }
}

fn Exploration.expand(edit self, program: Program, index: Size) {
  proved require @is_expanded.size == @states.size
  claim @extends(old self) and @is_expanded.size == @states.size
  claim every other, is_done in @is_expanded {
    is_done == (other == index or (old @is_expanded).get(other) == true)
  }

  claim if succeeds { @has_all_after(program, (old self).states.key_at(index)) }
  claim if (old self).is_sound(program) { @is_sound(program) }
  claim if (old self).is_sound(program) and (old self).has_real_edges(program) {
    @has_real_edges(program)
  }

  claim if (old self).has_right_ends(program) { @has_right_ends(program) }
  claim if succeeds { @has_edges_from(program, index) }
  claim every edge in old @edges { @edges.has(edge) }

  @is_expanded[index] = true
  @nodes[index].first_edge = u32(@edges.size)
  for next in successors(program, @states.key_at(index)) {
    to = @reach(next.state, next.outcome)
    @nodes[index].edge_count += 1
    @edges.push(Edge { from: u32(index), to: u32(to), move: next.move, is_stale: next.is_stale })
  }
}

// Returns the state's number.
fn Exploration.reach(edit self, state: [u8], outcome: Outcome?) -> Size {
  proved require @is_expanded.size == @states.size
  claim @extends(old self) and @has(state, outcome) and @is_expanded.size == @states.size
  claim every other, is_done in @is_expanded { is_done == ((old @is_expanded).get(other) == true) }

  // A new state takes the next number, and is an end if it has an outcome.
  claim result < @states.size and @states.key_at(result) == state and @edges == old @edges
  claim @states.size == (old self).states.size
    or (@states.size == (old self).states.size + 1 and result == @states.size - 1)
  claim @ends
    == if @states.size > (old self).states.size and outcome is not none {
      old @ends + [result]
    } else {
      old @ends
    }

  // Nothing else is added.
  claim every known in @states { (old self).states.has(known) or known == state }
  claim every known, _ in @outcomes { (old self).outcomes.has(known) or known == outcome }

  index = @states.position(state) else @states.size
  if index == @states.size {
    @states.add(state)
    @nodes.push(Node {})
    @is_expanded.push(false)
    if outcome is not none { @ends.push(index) }
  }

  values = outcome else return index
  @nodes[index].first_end = u32(@outcomes.get_or_insert(values, index))
  index
}

// A dive can come to a state whose move fails, when the report should name another. So this looks
// for one that's earlier on the report's tour, for as long as the budget lasts.
fn Exploration.fail_if_earlier_fault(edit self, program: Program, faulty: Size, budget: Size) {
  proved require @is_expanded.size == @states.size

  var tour = report_tour(@nodes, budget)
  while tour.next_state(@nodes, @edges) is some(state) and state != faulty {
    if @is_expanded[state] { continue }
    if not @pay_for(program, state, budget) { return }
    @expand(program, state)
  }
}

// Takes the routes from a whole tour, and puts the outcomes in its order.
fn Exploration.take_tour(edit self, take tour: Tour) {
  claim every outcome: Outcome { @outcomes.has(outcome) == (old self).outcomes.has(outcome) }
  claim @ranks.size == @states.size

  while tour.next_state(@nodes, @edges) is not none {}
  var found = replace(edit @outcomes, Map()).into_list()
  found.sort_by_int(((_, end)) => tour.best_ends.position(end) else panic("it met every state"))
  for edit entry in found { entry.1 = tour.best_ends[entry.1] }
  @outcomes = Map.of_pairs(found)
  @routes = tour.routes
  @ranks = tour.ranks[..@states.size]
}

// The best route to a state can have a stale step though a longer one has none, and a tour may not
// meet that one until it has left the state. So this takes a walk of its own.
fn Exploration.fresh_routes(self, program: Program) -> FreshRoutes {
  proved require @is_graph_of(program)
  claim result.ends.size == @outcomes.size
  claim every position, end in result.ends {
    (end is not none) == can_end_freshly_with(program, @outcomes.key_at(position))
  }

  var walk = Walk(@edges, @states.size, :fresh)
  walk.spread_from(0)
  var ends = List<Size?>.filled(@outcomes.size, none)
  for done, end in @ends {
    invariant every position, found in ends {
      (found is not none)
        == @flags_outcome(program, @ends[..done], walk.is_reached, @outcomes.key_at(position))
    }

    if not walk.is_reached[end] { continue }
    outcome = unpack(@states.key_at(end)).outcome(program) else panic("an end has an outcome")
    position = @position_of(outcome)
    if ends[position] is some(known) and @ranks[known] < @ranks[end] { continue }
    ends[position] = end
  }

  proof fresh_outcomes_are_flagged(self, program, walk.is_reached)
  proof flagged_outcomes_are_fresh(self, program, walk.is_reached)
  FreshRoutes { last_edges: walk.reached_by, ends }
}

pub fn Exploration.state_count(self) -> Size { @states.size }

// Only a finished exploration finds a hang.
pub fn Exploration.found_hang(self) -> Bool { @trap is not none }

// Whether an execution with no stale step reaches a state from which none ends.
pub fn Exploration.found_fresh_hang(self, program: Program) -> Bool {
  proved require @is_finished and @describes(program)
  claim result == can_hang_freshly(program)

  can_end = state_graph.reached_from(@edges, @states.size, :backward, @ends)
  is_fresh = state_graph.reached_from(@edges, @states.size, :fresh, [0])
  proof fresh_states_are_flagged(self, program, is_fresh)
  proof ending_states_are_flagged(self, program, can_end)
  for index, is_reached in is_fresh {
    if is_reached and not can_end[index] { return true }
  }

  false
}

pub fn Exploration.hang(self, program: Program) -> Hang? {
  proved require @describes(program)
  claim (result is not none) == (@is_finished and can_hang(program))
  claim if result is some(hang) { hangs_at(program, hang.last_state) }

  is_trapped = try @trap
  var nearest = is_trapped.find(true) else panic("a trap has a state")

  // The furthest that a thread gets in the trap is the end of the loop that it can't leave.
  var furthest = List.filled(program.threads.size, 0)
  for index, is_inside in is_trapped {
    invariant @hangs_in(program, nearest)

    if not is_inside { continue }
    if @is_nearer(index, nearest) { nearest = index }
    for thread, counter in unpack(@states.key_at(index)).counters {
      furthest[thread] = max(furthest[thread], counter)
    }
  }

  var loops = List<EndlessLoop>()
  for thread, counter in furthest {
    instruction = program.threads[thread].code.get(counter) else continue
    line =
      instruction.while_line else panic("a thread in a trap jumps back from its furthest point")
    loops.push(EndlessLoop { thread, line })
  }

  moves = @best_moves_to(nearest)
  Hang { moves, last_state: unpack(@states.key_at(nearest)), loops }
}

fn Exploration.is_nearer(self, index: Size, other: Size) -> Bool {
  if @routes[other].is_better_than(@routes[index]) { return false }
  @routes[index].is_better_than(@routes[other]) or @ranks[index] < @ranks[other]
}

pub fn Exploration.sorted_outcomes(self) -> List<Outcome> {
  claim every outcome: Outcome { result.has(outcome) == @outcomes.has(outcome) }

  var sorted = @outcomes.keys()
  sorted.sort_by(outcome => outcome.values[..])
  sorted
}

// Returns moves that lead from the start to one of the outcomes that were found.
pub fn Exploration.execution(self, outcome: Outcome) -> List<Move> {
  best = @final_state(outcome)
  if @routes[best].stale_steps == 0 or @is_stale(outcome) { return @best_moves_to(best) }
  end = @fresh.ends[@position_of(outcome)] else panic("the outcome isn't stale")
  @moves_along(end, index => @fresh.last_edges[index])
}

fn Exploration.best_moves_to(self, last: Size) -> List<Move> {
  @moves_along(last, index => @routes[index].last_edge)
}

fn Exploration.moves_along(self, last: Size, last_edge_to: fn(Size) -> u32) -> List<Move> {
  var index = last, moves = List<Move>()
  while index != 0 {
    edge = @edges[last_edge_to(index)]
    moves.push(edge.move)
    index = edge.from
  }

  moves.reversed()
}

pub fn Exploration.execution_length(self, outcome: Outcome) -> Size {
  require not @is_finished  // A finished one may show a longer execution.

  @routes[@final_state(outcome)].length
}

// Whether that execution reads a stale store, or writes before a newer one. If exploration
// finished, it only does so if every execution with that outcome does.
pub fn Exploration.is_stale(self, outcome: Outcome) -> Bool {
  if @is_finished { return @fresh.ends[@position_of(outcome)] is none }
  @routes[@final_state(outcome)].stale_steps > 0
}

// How many stale steps there are on the best way that was found to the outcome.
pub fn Exploration.stale_step_count(self, outcome: Outcome) -> Size {
  @routes[@final_state(outcome)].stale_steps
}

fn Exploration.position_of(self, outcome: Outcome) -> Size {
  @outcomes.position(outcome) else panic("the outcome was found by this exploration")
}

fn Exploration.final_state(self, outcome: Outcome) -> Size {
  @outcomes.get(outcome) else panic("the outcome was found by this exploration")
}
