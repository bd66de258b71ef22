// Why two walks over a program's state space show whether a hang needs a stale step.
part of state_space

pub proof fn fresh_states_are_flagged(space: StateSpace, program: Program, flags: [Bool]) {
  require space.is_graph_of(program)
  require is_set(flags, 0), state_graph.is_closed(space.edges, :fresh, flags)
  require every index: Size {
    if is_set(flags, index) { state_graph.connects(space.edges, :fresh, 0, index) }
  }

  claim every state: State {
    is_freshly_reachable(program, state)
      == any index: Size { is_set(flags, index) and space.holds(index, state) }
  }

  prove every steps: Steps {
    every state: State {
      if is_freshly_reached_in(program, state, steps.count) {
        any index: Size { is_set(flags, index) and space.holds(index, state) }
      }
    }
  } by {
    fresh_state_is_flagged(space, program, flags, state, steps.count)
  }

  prove every steps: Steps {
    every index: Size {
      every state: State {
        if connects_in(space.edges, :fresh, 0, index, steps.count) and space.holds(index, state) {
          is_freshly_reachable(program, state)
        }
      }
    }
  } by {
    fresh_way_is_real(space, program, index, state, steps.count)
  }
}

pub proof fn ending_states_are_flagged(space: StateSpace, program: Program, flags: [Bool]) {
  require space.is_graph_of(program), state_graph.is_closed(space.edges, :backward, flags)
  require every end in space.ends { is_set(flags, end) }
  require every index: Size {
    if is_set(flags, index) { state_graph.leads_to_one(space.edges, index, space.ends) }
  }

  claim every index: Size {
    every state: State {
      if space.holds(index, state) { is_set(flags, index) == can_end_from(program, state) }
    }
  }

  prove every steps: Steps {
    every index: Size {
      every state: State {
        if space.holds(index, state) and ends_in(program, state, steps.count) {
          is_set(flags, index)
        }
      }
    }
  } by {
    ending_state_is_flagged(space, program, flags, index, state, steps.count)
  }

  prove every steps: Steps {
    every end in space.ends {
      every index: Size {
        every state: State {
          if connects_in(space.edges, :backward, end, index, steps.count)
              and space.holds(index, state) {
            can_end_from(program, state)
          }
        }
      }
    }
  } by {
    way_back_ends(space, program, end, index, state, steps.count)
  }
}

proof fn ending_state_is_flagged(
  space: StateSpace,
  program: Program,
  flags: [Bool],
  index: Size,
  state: State,
  steps: Int,
) {
  require space.is_graph_of(program), state_graph.is_closed(space.edges, :backward, flags)
  require every end in space.ends { is_set(flags, end) }
  require space.holds(index, state), ends_in(program, state, steps)
  decreases steps
  claim is_set(flags, index)

  if steps <= 0 { return }
  prove every move: Move {
    every next: State {
      if leads_to(program, state, move, next) and ends_in(program, next, steps - 1) {
        is_set(flags, index)
      }
    }
  } by {
    move_is_edge(space, program, index, state, move, next)
    prove every edge in space.edges {
      if edge.from == index and space.holds(edge.to, next) { is_set(flags, edge.to) }
    } by {
      ending_state_is_flagged(space, program, flags, edge.to, next, steps - 1)
    }
  }
}
