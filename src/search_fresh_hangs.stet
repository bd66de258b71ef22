// Why two walks over a finished search show whether a hang needs a stale step.
part of search

// Its states and edges are those of the program. Callers only pass this on.
spec fn Exploration.maps(self, program: Program) -> Bool {
  opaque

  @is_graph_of(program)
}

proof fn fresh_states_are_flagged(search: Exploration, program: Program, flags: [Bool]) {
  require search.is_graph_of(program)
  require is_set(flags, 0), state_graph.is_closed(search.edges, :fresh, flags)
  require every index: Size {
    if is_set(flags, index) { state_graph.connects(search.edges, :fresh, 0, index) }
  }

  claim every state: State {
    is_freshly_reachable(program, state)
      == any index: Size { is_set(flags, index) and search.holds(index, state) }
  }

  prove every steps: Steps {
    every state: State {
      if is_freshly_reached_in(program, state, steps.count) {
        any index: Size { is_set(flags, index) and search.holds(index, state) }
      }
    }
  } by {
    fresh_state_is_flagged(search, program, flags, state, steps.count)
  }

  prove every steps: Steps {
    every index: Size {
      every state: State {
        if connects_in(search.edges, :fresh, 0, index, steps.count) and search.holds(index, state) {
          is_freshly_reachable(program, state)
        }
      }
    }
  } by {
    fresh_way_is_real(search, program, index, state, steps.count)
  }
}

proof fn ending_states_are_flagged(search: Exploration, program: Program, flags: [Bool]) {
  require search.is_graph_of(program), state_graph.is_closed(search.edges, :backward, flags)
  require every end in search.ends { is_set(flags, end) }
  require every index: Size {
    if is_set(flags, index) { state_graph.leads_to_one(search.edges, index, search.ends) }
  }

  claim every index: Size {
    every state: State {
      if search.holds(index, state) { is_set(flags, index) == can_end_from(program, state) }
    }
  }

  prove every steps: Steps {
    every index: Size {
      every state: State {
        if search.holds(index, state) and ends_in(program, state, steps.count) {
          is_set(flags, index)
        }
      }
    }
  } by {
    ending_state_is_flagged(search, program, flags, index, state, steps.count)
  }

  prove every steps: Steps {
    every end in search.ends {
      every index: Size {
        every state: State {
          if connects_in(search.edges, :backward, end, index, steps.count)
              and search.holds(index, state) {
            can_end_from(program, state)
          }
        }
      }
    }
  } by {
    way_back_ends(search, program, end, index, state, steps.count)
  }
}

proof fn ending_state_is_flagged(
  search: Exploration,
  program: Program,
  flags: [Bool],
  index: Size,
  state: State,
  steps: Int,
) {
  require search.is_graph_of(program), state_graph.is_closed(search.edges, :backward, flags)
  require every end in search.ends { is_set(flags, end) }
  require search.holds(index, state), ends_in(program, state, steps)
  decreases steps
  claim is_set(flags, index)

  if steps <= 0 { return }
  prove every move: Move {
    every next: State {
      if leads_to(program, state, move, next) and ends_in(program, next, steps - 1) {
        is_set(flags, index)
      }
    }
  } by {
    move_is_edge(search, program, index, state, move, next)
    prove every edge in search.edges {
      if edge.from == index and search.holds(edge.to, next) { is_set(flags, edge.to) }
    } by {
      ending_state_is_flagged(search, program, flags, edge.to, next, steps - 1)
    }
  }
}
