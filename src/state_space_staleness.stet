// Why a fresh walk over a program's state space reaches just the outcomes that need no stale step.
part of state_space

// One of these ends is flagged, and has the outcome.
pub spec fn StateSpace.flags_outcome(
  self,
  program: Program,
  ends: [Size],
  flags: [Bool],
  outcome: Outcome,
) -> Bool {
  any end in ends {
    is_set(flags, end)
      and any state: State { @holds(end, state) and ends_with(program, state, outcome) }
  }
}

pub proof fn fresh_outcomes_are_flagged(space: StateSpace, program: Program, flags: [Bool]) {
  require space.is_graph_of(program)
  require is_set(flags, 0), state_graph.is_closed(space.edges, :fresh, flags)
  claim every outcome: Outcome {
    if can_end_freshly_with(program, outcome) {
      space.flags_outcome(program, space.ends, flags, outcome)
    }
  }

  prove every steps: Steps {
    every state: State {
      if is_freshly_reached_in(program, state, steps.count) {
        any index: Size { is_set(flags, index) and space.holds(index, state) }
      }
    }
  } by {
    fresh_state_is_flagged(space, program, flags, state, steps.count)
  }
}

proof fn fresh_state_is_flagged(
  space: StateSpace,
  program: Program,
  flags: [Bool],
  state: State,
  steps: Int,
) {
  require space.is_graph_of(program), is_freshly_reached_in(program, state, steps)
  require is_set(flags, 0), state_graph.is_closed(space.edges, :fresh, flags)
  decreases steps
  claim any index: Size { is_set(flags, index) and space.holds(index, state) }

  if steps <= 0 { return }
  prove every previous: State {
    every move: Move {
      if is_freshly_reached_in(program, previous, steps - 1)
          and leads_to(program, previous, move, state)
          and not is_stale_move(program, previous, move) {
        any index: Size { is_set(flags, index) and space.holds(index, state) }
      }
    }
  } by {
    fresh_state_is_flagged(space, program, flags, previous, steps - 1)
    prove every from: Size {
      if is_set(flags, from) and space.holds(from, previous) {
        any index: Size { is_set(flags, index) and space.holds(index, state) }
      }
    } by {
      move_is_edge(space, program, from, previous, move, state)
    }
  }
}

pub proof fn flagged_outcomes_are_fresh(space: StateSpace, program: Program, flags: [Bool]) {
  require space.is_graph_of(program)
  require every index: Size {
    if is_set(flags, index) { state_graph.connects(space.edges, :fresh, 0, index) }
  }

  claim every outcome: Outcome {
    if space.flags_outcome(program, space.ends, flags, outcome) {
      can_end_freshly_with(program, outcome)
    }
  }

  prove every steps: Steps {
    every index: Size {
      every state: State {
        if connects_in(space.edges, :fresh, 0, index, steps.count) and space.holds(index, state) {
          is_freshly_reachable(program, state)
        }
      }
    }
  } by {
    fresh_way_is_real(space, program, index, state, steps.count)
  }
}

proof fn fresh_way_is_real(
  space: StateSpace,
  program: Program,
  index: Size,
  state: State,
  steps: Int,
) {
  require space.is_graph_of(program), space.holds(index, state)
  require connects_in(space.edges, :fresh, 0, index, steps)
  decreases steps
  claim is_freshly_reached_in(program, state, steps)

  if steps <= 0 { return }
  prove every edge in space.edges {
    if edge.to == index
        and not edge.is_stale
        and connects_in(space.edges, :fresh, 0, edge.from, steps - 1) {
      is_freshly_reached_in(program, state, steps)
    }
  } by {
    prove every previous: State {
      if space.holds(edge.from, previous) { is_freshly_reached_in(program, previous, steps - 1) }
    } by {
      fresh_way_is_real(space, program, edge.from, previous, steps - 1)
    }
  }
}
