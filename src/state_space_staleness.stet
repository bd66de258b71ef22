// Why a fresh walk over a program's state space reaches just the states and outcomes that need no
// stale step.
part of state_space

// The flagged states are those that a fresh walk reaches from the first.
pub spec fn StateSpace.flags_fresh_walk(self, flags: [Bool]) -> Bool {
  is_set(flags, 0) and state_graph.is_closed(@edges, :fresh, flags) and every index: Size {
    if is_set(flags, index) { state_graph.connects(@edges, :fresh, 0, index) }
  }
}

// One of these ends is flagged, and has the outcome.
pub spec fn StateSpace.flags_outcome(
  self,
  program: Program,
  ends: [Size],
  flags: [Bool],
  outcome: Outcome,
) -> Bool {
  any end in ends {
    is_set(flags, end)
      and any state: State { @holds(end, state) and ends_with(program, state, outcome) }
  }
}

pub proof fn fresh_outcomes_are_flagged(space: StateSpace, program: Program, flags: [Bool]) {
  require space.is_graph_of(program), space.flags_fresh_walk(flags)
  claim every outcome: Outcome {
    can_end_freshly_with(program, outcome)
      == space.flags_outcome(program, space.ends, flags, outcome)
  }

  fresh_states_are_flagged(space, program, flags)
}

pub proof fn fresh_states_are_flagged(space: StateSpace, program: Program, flags: [Bool]) {
  require space.is_graph_of(program), space.flags_fresh_walk(flags)
  claim every state: State {
    is_freshly_reachable(program, state)
      == any index: Size { is_set(flags, index) and space.holds(index, state) }
  }

  prove every steps: Steps {
    every state: State {
      if is_freshly_reached_in(program, state, steps.count) {
        any index: Size { is_set(flags, index) and space.holds(index, state) }
      }
    }
  } by {
    fresh_state_is_flagged(space, program, flags, state, steps.count)
  }

  prove every steps: Steps {
    every index: Size {
      every state: State {
        if connects_in(space.edges, :fresh, 0, index, steps.count) and space.holds(index, state) {
          is_freshly_reachable(program, state)
        }
      }
    }
  } by {
    fresh_way_is_real(space, program, index, state, steps.count)
  }
}

proof fn fresh_state_is_flagged(
  space: StateSpace,
  program: Program,
  flags: [Bool],
  state: State,
  steps: Int,
) {
  require space.is_graph_of(program), is_freshly_reached_in(program, state, steps)
  require is_set(flags, 0), state_graph.is_closed(space.edges, :fresh, flags)
  decreases steps
  claim any index: Size { is_set(flags, index) and space.holds(index, state) }

  if steps <= 0 { return }
  prove every previous: State {
    every move: Move {
      if is_freshly_reached_in(program, previous, steps - 1)
          and leads_to(program, previous, move, state)
          and not is_stale_move(program, previous, move) {
        any index: Size { is_set(flags, index) and space.holds(index, state) }
      }
    }
  } by {
    fresh_state_is_flagged(space, program, flags, previous, steps - 1)
    prove every from: Size {
      if is_set(flags, from) and space.holds(from, previous) {
        any index: Size { is_set(flags, index) and space.holds(index, state) }
      }
    } by {
      move_is_edge(space, program, from, previous, move, state)
    }
  }
}

proof fn fresh_way_is_real(
  space: StateSpace,
  program: Program,
  index: Size,
  state: State,
  steps: Int,
) {
  require space.is_graph_of(program), space.holds(index, state)
  require connects_in(space.edges, :fresh, 0, index, steps)
  decreases steps
  claim is_freshly_reached_in(program, state, steps)

  if steps <= 0 { return }
  prove every edge in space.edges {
    if edge.to == index
        and not edge.is_stale
        and connects_in(space.edges, :fresh, 0, edge.from, steps - 1) {
      is_freshly_reached_in(program, state, steps)
    }
  } by {
    prove every previous: State {
      if space.holds(edge.from, previous) { is_freshly_reached_in(program, previous, steps - 1) }
    } by {
      fresh_way_is_real(space, program, edge.from, previous, steps - 1)
    }
  }
}
