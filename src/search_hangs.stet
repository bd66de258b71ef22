// Why a finished search has a trap exactly when the program can hang.
part of search

spec fn Exploration.hangs_in(self, program: Program, index: Size) -> Bool {
  any state: State { @holds(index, state) and hangs_at(program, state) }
}

proof fn trap_is_hang(search: Exploration, program: Program) {
  require search.is_graph_of(program), search.is_sound(program), search.is_closed(program)
  require search.is_finished, search.has_state(program, State(program))
  require if search.trap is some(flags) {
    flags.size == search.states.size and state_graph.is_trap(search.edges, search.ends, flags)
  } else {
    every index in 0..search.states.size {
      state_graph.leads_to_one(search.edges, index, search.ends)
    }
  }

  claim search.describes_hangs(program)

  if search.trap is some(flags) {
    trap_hangs(search, program, flags)
  } else {
    nothing_hangs(search, program)
  }
}

proof fn trap_hangs(search: Exploration, program: Program, flags: [Bool]) {
  require search.is_graph_of(program), search.is_sound(program), flags.size == search.states.size
  require state_graph.is_trap(search.edges, search.ends, flags)
  claim every index, is_inside in flags {
    if is_inside { search.hangs_in(program, index) }
  }

  claim can_hang(program)

  prove every steps: Steps {
    every index: Size {
      every state: State {
        if is_set(flags, index) and search.holds(index, state) {
          not ends_in(program, state, steps.count)
        }
      }
    }
  } by {
    trap_never_ends(search, program, flags, index, state, steps.count)
  }

  prove every index, is_inside in flags {
    if is_inside { search.hangs_in(program, index) }
  } by {
    prove is_reachable_packed(program, search.states.key_at(index))
  }
}

proof fn trap_never_ends(
  search: Exploration,
  program: Program,
  flags: [Bool],
  index: Size,
  state: State,
  steps: Int,
) {
  require search.is_graph_of(program), state_graph.is_trap(search.edges, search.ends, flags)
  require is_set(flags, index), search.holds(index, state)
  decreases steps
  claim not ends_in(program, state, steps)

  end_has_ended(search, program, index, state)  // The trap has no end.
  if steps <= 0 { return }
  prove every move: Move {
    every next: State {
      if leads_to(program, state, move, next) { not ends_in(program, next, steps - 1) }
    }
  } by {
    move_is_edge(search, program, index, state, move, next)  // So the move stays in the trap.
    prove every edge in search.edges {
      if edge.from == index and search.holds(edge.to, next) {
        not ends_in(program, next, steps - 1)
      }
    } by {
      trap_never_ends(search, program, flags, edge.to, next, steps - 1)
    }
  }
}

proof fn nothing_hangs(search: Exploration, program: Program) {
  require search.is_graph_of(program), search.is_closed(program)
  require search.has_state(program, State(program))
  require every index in 0..search.states.size {
    state_graph.leads_to_one(search.edges, index, search.ends)
  }

  claim not can_hang(program)

  prove every steps: Steps {
    every state: State {
      if is_reached_in(program, state, steps.count) {
        any index in 0..search.states.size { search.holds(index, state) }
      }
    }
  } by {
    has_all_within(search, program, State(program), steps.count)
  }

  prove every steps: Steps {
    every end in search.ends {
      every index: Size {
        every state: State {
          if connects_in(search.edges, :backward, end, index, steps.count)
              and search.holds(index, state) {
            can_end_from(program, state)
          }
        }
      }
    }
  } by {
    way_back_ends(search, program, end, index, state, steps.count)
  }
}

proof fn way_back_ends(
  search: Exploration,
  program: Program,
  end: Size,
  index: Size,
  state: State,
  steps: Int,
) {
  require search.is_graph_of(program), search.ends.has(end), search.holds(index, state)
  require connects_in(search.edges, :backward, end, index, steps)
  decreases steps
  claim ends_in(program, state, steps)

  end_has_ended(search, program, index, state)
  if steps <= 0 { return }
  prove every edge in search.edges {
    if edge.from == index and connects_in(search.edges, :backward, end, edge.to, steps - 1) {
      ends_in(program, state, steps)
    }
  } by {
    prove every next: State {
      if search.holds(edge.to, next) { ends_in(program, next, steps - 1) }
    } by {
      way_back_ends(search, program, end, edge.to, next, steps - 1)
    }
  }
}
