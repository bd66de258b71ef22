// What it means for a state space to be a program's, for the claims on searches and explorations.
part of state_space

// It has just the states that executions reach, and all the moves between them.
pub spec fn StateSpace.maps(self, program: Program) -> Bool {
  opaque

  @is_graph_of(program) and @has_only_reachable(program) and @has_all_reachable(program)
}

pub spec fn StateSpace.has_only_reachable(self, program: Program) -> Bool {
  every packed in @states { is_reachable_packed(program, packed) }
}

pub spec fn StateSpace.has_all_reachable(self, program: Program) -> Bool {
  every state: State {
    if is_reachable(program, state) {
      any index in 0..@states.size { @holds(index, state) }
    }
  }
}

pub spec fn is_reachable_packed(program: Program, packed: [u8]) -> Bool {
  opaque

  any state: State { bytes.spells(packed, state) and is_reachable(program, state) }
}

pub spec fn StateSpace.holds(self, index: Size, state: State) -> Bool {
  index < @states.size and bytes.spells(@states.key_at(index), state)
}

pub spec fn is_move(program: Program, from: [u8], move: Move, is_stale: Bool, to: [u8]) -> Bool {
  opaque

  any state: State {
    any next: State {
      bytes.spells(from, state)
        and bytes.spells(to, next)
        and leads_to(program, state, move, next)
        and is_stale == is_stale_move(program, state, move)
    }
  }
}

pub spec fn tells_end(program: Program, packed: [u8], is_end: Bool) -> Bool {
  opaque

  any state: State {
    bytes.spells(packed, state) and has_ended(program, state) == is_end
  }
}

// This is only known once the bytes have been decoded.
pub spec fn spells_one(packed: [u8]) -> Bool {
  opaque

  every state: State {
    every other: State {
      if bytes.spells(packed, state) and bytes.spells(packed, other) { state == other }
    }
  }
}

pub spec fn StateSpace.has_real_edges(self, program: Program) -> Bool {
  every edge in @edges {
    edge.from < @states.size
      and edge.to < @states.size
      and is_move(
        program,
        @states.key_at(edge.from),
        edge.move,
        edge.is_stale,
        @states.key_at(edge.to),
      )
  }
}

pub spec fn StateSpace.has_right_ends(self, program: Program) -> Bool {
  (every end in @ends { end < @states.size }) and every index in 0..@states.size {
    tells_end(program, @states.key_at(index), @ends.has(index))
  }
}

spec fn StateSpace.has_edge(self, from: Size, move: Move) -> Bool {
  any edge in @edges { edge.from == from and edge.move == move }
}

pub spec fn can_make(program: Program, packed: [u8], move: Move) -> Bool {
  opaque

  any state: State {
    any next: State {
      bytes.spells(packed, state) and leads_to(program, state, move, next)
    }
  }
}

pub spec fn StateSpace.has_edges_from(self, program: Program, index: Size) -> Bool {
  index < @states.size and spells_one(@states.key_at(index)) and every move: Move {
    if can_make(program, @states.key_at(index), move) { @has_edge(index, move) }
  }
}

// It has every move from every state, and knows which states are ends.
pub spec fn StateSpace.is_graph_of(self, program: Program) -> Bool {
  State(program) returns _
    and @holds(0, State(program))
    and @has_real_edges(program)
    and @has_right_ends(program)
    and every index in 0..@states.size { @has_edges_from(program, index) }
}

proof fn move_is_edge(
  space: StateSpace,
  program: Program,
  index: Size,
  state: State,
  move: Move,
  next: State,
) {
  require space.is_graph_of(program)
  require space.holds(index, state), leads_to(program, state, move, next)
  claim any edge in space.edges {
    edge.from == index
      and space.holds(edge.to, next)
      and edge.is_stale == is_stale_move(program, state, move)
  }

  prove space.has_edges_from(program, index)
}

proof fn end_has_ended(space: StateSpace, program: Program, index: Size, state: State) {
  require space.is_graph_of(program), space.holds(index, state)
  claim space.ends.has(index) == has_ended(program, state)
}
