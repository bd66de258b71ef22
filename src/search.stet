// Finds a program's states, moves and outcomes within a budget. exploration.stet chooses what to
// show of them.
part search_coverage

import bytes
import ./budget { Budget, OutOfBudget, size_cost, term_cost }
import ./executions {
  Steps, can_end_with, ends_with, is_reachable, is_reached_in, is_stale_move, leads_to, moves_to,
}
import ./machine { Move, Outcome, State }
import ./program { Program }
import ./schedule { Schedule }
import ./state_graph { Edge }
import ./state_space {
  Packed, StateSpace, can_make, is_move, is_reachable_packed, spells_one, tells_end, unpack,
}
import ./tour { Node, OutcomeNumber, report_tour }

data Successor { state: Packed, outcome: Outcome?, move: Move, is_stale: Bool }

// A state is *expanded* once all its moves have been made. The search is finished if they all are.
pub data Search {
  is_finished: Bool = false,
  space: StateSpace = StateSpace {},
  outcomes: Map<Outcome, OutcomeNumber> = Map(),

  // These have an item for each state.
  nodes: List<Node> = [],
  is_expanded: List<Bool> = [],
}

// The budget only decides where the search stops. The schedule decides which way it goes.
pub fn run(program: Program, edit budget: Budget) -> Search {
  claim budget.left <= (old budget).left

  // It has only the states and outcomes of executions, and all of them if it finished.
  claim if succeeds { result.is_sound(program) }
  claim if succeeds and result.is_finished {
    result.space.maps(program) and every outcome: Outcome {
      if can_end_with(program, outcome) { result.outcomes.has(outcome) }
    }
  }

  // A finished search has the first state, and every state and outcome that a move leads to from
  // one that it has.
  claim if succeeds { result.has_state(program, State(program)) }
  claim if succeeds and result.is_finished { result.is_closed(program) }

  allowance = budget.left
  var search = Search {}
  start = State(program)
  _ = search.reach(bytes.encode(start), start.outcome(program))

  proof executions.start_is_reachable(program, start)

  var schedule = Schedule(search.nodes)
  loop {
    invariant search.has_state(program, start) and search.is_sound(program)
    invariant every index, is_done in search.is_expanded {
      if is_done {
        search.has_all_after(program, search.space.states.key_at(index))
      }
    }

    // Once every state is expanded, these make the edges a full map of the program's moves.
    invariant search.space.has_real_edges(program) and search.space.has_right_ends(program)
    invariant every index, is_done in search.is_expanded {
      if is_done { search.space.has_edges_from(program, index) }
    }

    spent = allowance - budget.left
    current =
      schedule.next_state(search.nodes, search.space.edges, search.is_expanded, spent) else break
    search.pay_for(program, current, edit budget) catch OutOfBudget(_) { return search }

    edge_count = search.space.edges.size
    search.expand(program, current) catch fault {
      search.fail_if_earlier_fault(program, current, allowance, edit budget)
      fail fault
    }

    schedule.follow(search.space.edges[edge_count..])
  }

  search.is_finished = true
  proof nothing_is_missed(search, program, start)
  search
}

spec fn Search.has(self, state: [u8], outcome: Outcome?) -> Bool {
  @space.states.has(state) and if outcome is some(values) { @outcomes.has(values) }
}

spec fn Search.extends(self, earlier: Search) -> Bool {
  @space.states.size >= earlier.space.states.size
    and (every index in 0..earlier.space.states.size {
      @space.states.key_at(index) == earlier.space.states.key_at(index)
    })
    and (every state in earlier.space.states { @space.states.has(state) })
    and (every outcome, _ in earlier.outcomes { @outcomes.has(outcome) })
}

spec fn Successor.is_for(self, program: Program, state: State) -> Bool {
  opaque

  bytes.spells(@state, state)
    and state.outcome(program) returns _
    and state.outcome(program) == @outcome
}

// Pays for expanding that state.
fn Search.pay_for(edit self, program: Program, index: Size, edit budget: Budget) {
  claim budget.left <= (old budget).left

  cost = cost_to_expand(program, @space.states.key_at(index))
  budget.spend(cost)
  @nodes[index].cost = cost
}

fn cost_to_expand(program: Program, packed: [u8]) -> Size {
  state = unpack(packed)
  state.moves(program).sum(move => {
    instruction = state.next_instruction(program, move.thread) else panic("it has a move")
    size_cost(packed.size) + term_cost(instruction.action)
  })
}

fn successors(program: Program, packed: [u8]) -> List<Successor> {
  claim if succeeds {
    every found in result {
      any next: State {
        leads_to(program, unpack(packed), found.move, next) and found.is_for(program, next)
      }
    }
  }

  claim if succeeds {
    every move: Move {
      every next: State {
        if leads_to(program, unpack(packed), move, next) {
          any found in result { found.is_for(program, next) }
        }
      }
    }
  }

  claim if succeeds and is_reachable_packed(program, packed) {
    every found in result { found.is_reachable(program) }
  }

  claim if succeeds and is_reachable_packed(program, packed) {
    every found in result {
      is_move(program, packed, found.move, found.is_stale, found.state)
    }
  }

  claim if succeeds {
    every found in result { tells_end(program, found.state, found.outcome is not none) }
  }

  claim if succeeds {
    every move: Move {
      if can_make(program, packed, move) {
        any found in result { found.move == move }
      }
    }
  }

  claim spells_one(packed)

  current = unpack(packed)
  moves = current.moves(program)
  var all_next = List<Successor>()
  for done, chosen in moves {
    invariant every move in moves[..done] {
      every next: State {
        if moves_to(program, current, move, next) {
          any found in all_next { found.move == move and found.is_for(program, next) }
        }
      }
    }

    if successor(program, current, chosen) is some(found) { all_next.push(found) }
  }

  proof all_are_reachable(program, current, all_next)
  all_next
}

fn successor(program: Program, state: State, move: Move) -> Successor? {
  claim if succeeds and result is some(found) {
    found.move == move and any next: State {
      moves_to(program, state, move, next) and found.is_for(program, next)
    }
  }

  claim if succeeds {
    every next: State {
      if moves_to(program, state, move, next) {
        result is some(found) and found.is_for(program, next)
      }
    }
  }

  claim if succeeds and result is some(found) {
    found.is_stale == is_stale_move(program, state, move)
      and tells_end(program, found.state, found.outcome is not none)
  }

  (next, effect) = try state.after(program, move)
  outcome = next.outcome(program)
  Successor { state: bytes.encode(next), outcome, move, is_stale: effect.is_stale }
}

fn Search.expand(edit self, program: Program, index: Size) {
  proved require @is_expanded.size == @space.states.size
  claim @extends(old self) and @is_expanded.size == @space.states.size
  claim every other, is_done in @is_expanded {
    is_done == (other == index or (old @is_expanded).get(other) == true)
  }

  claim if succeeds {
    @has_all_after(program, (old self).space.states.key_at(index))
  }

  claim if (old self).is_sound(program) { @is_sound(program) }
  claim if (old self).is_sound(program) and (old self).space.has_real_edges(program) {
    @space.has_real_edges(program)
  }

  claim if (old self).space.has_right_ends(program) { @space.has_right_ends(program) }
  claim if succeeds { @space.has_edges_from(program, index) }
  claim every edge in old @space.edges { @space.edges.has(edge) }

  @is_expanded[index] = true
  @nodes[index].first_edge = u32(@space.edges.size)
  for next in successors(program, @space.states.key_at(index)) {
    to = @reach(next.state, next.outcome)
    @nodes[index].edge_count += 1
    @space.edges.push(Edge {
      from: u32(index),
      to: u32(to),
      move: next.move,
      is_stale: next.is_stale,
    })
  }
}

// Returns the state's number.
fn Search.reach(edit self, state: [u8], outcome: Outcome?) -> Size {
  proved require @is_expanded.size == @space.states.size
  claim @extends(old self) and @has(state, outcome) and @is_expanded.size == @space.states.size
  claim every other, is_done in @is_expanded { is_done == ((old @is_expanded).get(other) == true) }

  // A new state takes the next number, and is an end if it has an outcome.
  claim result < @space.states.size
    and @space.states.key_at(result) == state
    and @space.edges == old @space.edges
  claim @space.states.size == (old self).space.states.size
    or (@space.states.size == (old self).space.states.size + 1 and result == @space.states.size - 1)
  claim @space.ends
    == if @space.states.size > (old self).space.states.size and outcome is not none {
      old @space.ends + [result]
    } else {
      old @space.ends
    }

  // Nothing else is added.
  claim every known in @space.states { (old self).space.states.has(known) or known == state }
  claim every known, _ in @outcomes { (old self).outcomes.has(known) or known == outcome }

  index = @space.states.position(state) else @space.states.size
  if index == @space.states.size {
    @space.states.add(state)
    @nodes.push(Node {})
    @is_expanded.push(false)
    if outcome is not none { @space.ends.push(index) }
  }

  values = outcome else return index
  @nodes[index].outcome = @outcomes.get_or_insert(values, u32(@outcomes.size))
  index
}

// A dive can come to a state whose move fails, when the report should name another. So this looks
// for one that's earlier on the report's tour, for as long as the budget lasts.
fn Search.fail_if_earlier_fault(
  edit self,
  program: Program,
  faulty: Size,
  allowance: Size,
  edit budget: Budget,
) {
  proved require @is_expanded.size == @space.states.size

  var tour = report_tour(@nodes, allowance)
  while tour.next_state(@nodes, @space.edges) is some(state) and state != faulty {
    if @is_expanded[state] { continue }
    @pay_for(program, state, edit budget) catch OutOfBudget(_) { return }
    @expand(program, state)
  }
}
