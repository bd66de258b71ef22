// The states that a search has found, and the moves that it has made between them.
part state_space_hangs
part state_space_rules
part state_space_staleness

import bytes
import ./executions {
  Steps, can_end_freshly_with, can_end_from, can_hang, ends_in, ends_with, hangs_at, has_ended,
  is_freshly_reachable, is_freshly_reached_in, is_reachable, is_stale_move, leads_to,
}
import ./machine { Move, Outcome, State }
import ./program { Program }
import ./state_graph { Edge, connects_in, is_set }

// States are kept encoded, to save memory.
pub type Packed = List<u8>

// A state is named by its index in `states`. Every execution starts from the first.
pub data StateSpace {
  states: Set<Packed> = Set(),
  edges: List<Edge> = [],
  ends: List<Size> = [],  // The states that have an outcome.
}

pub fn unpack(packed: [u8]) -> State {
  claim spells_one(packed)
  claim every state: State {
    if bytes.spells(packed, state) { result == state }
  }

  bytes.try_decode<State>(packed) else panic("the search encoded this state")
}

// The moves from the first state to this one, given the edge that leads to each on the way.
pub fn StateSpace.moves_along(self, last: Size, last_edge_to: fn(Size) -> u32) -> List<Move> {
  var index = last, moves = List<Move>()
  while index != 0 {
    edge = @edges[last_edge_to(index)]
    moves.push(edge.move)
    index = edge.from
  }

  moves.reversed()
}
