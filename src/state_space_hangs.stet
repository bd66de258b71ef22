// Why a program's state space has a trap exactly when the program can hang, and why a walk back
// from its ends reaches just the states that can still end.
part of state_space

pub spec fn StateSpace.hangs_in(self, program: Program, index: Size) -> Bool {
  any state: State { @holds(index, state) and hangs_at(program, state) }
}

pub proof fn trap_hangs(space: StateSpace, program: Program, flags: [Bool]) {
  require space.maps(program), flags.size == space.states.size
  require state_graph.is_trap(space.edges, space.ends, flags)
  claim every index, is_inside in flags {
    if is_inside { space.hangs_in(program, index) }
  }

  claim can_hang(program)

  prove every steps: Steps {
    every index: Size {
      every state: State {
        if is_set(flags, index) and space.holds(index, state) {
          not ends_in(program, state, steps.count)
        }
      }
    }
  } by {
    trap_never_ends(space, program, flags, index, state, steps.count)
  }

  prove every index, is_inside in flags {
    if is_inside { space.hangs_in(program, index) }
  } by {
    prove is_reachable_packed(program, space.states.key_at(index))
  }
}

proof fn trap_never_ends(
  space: StateSpace,
  program: Program,
  flags: [Bool],
  index: Size,
  state: State,
  steps: Int,
) {
  require space.is_graph_of(program), state_graph.is_trap(space.edges, space.ends, flags)
  require is_set(flags, index), space.holds(index, state)
  decreases steps
  claim not ends_in(program, state, steps)

  end_has_ended(space, program, index, state)  // The trap has no end.
  if steps <= 0 { return }
  prove every move: Move {
    every next: State {
      if leads_to(program, state, move, next) { not ends_in(program, next, steps - 1) }
    }
  } by {
    move_is_edge(space, program, index, state, move, next)  // So the move stays in the trap.
    prove every edge in space.edges {
      if edge.from == index and space.holds(edge.to, next) { not ends_in(program, next, steps - 1) }
    } by {
      trap_never_ends(space, program, flags, edge.to, next, steps - 1)
    }
  }
}

pub proof fn nothing_hangs(space: StateSpace, program: Program) {
  require space.maps(program)
  require every index in 0..space.states.size {
    state_graph.leads_to_one(space.edges, index, space.ends)
  }

  claim not can_hang(program)

  states_before_an_end_can_end(space, program)
}

pub proof fn ending_states_are_flagged(space: StateSpace, program: Program, flags: [Bool]) {
  require space.is_graph_of(program), state_graph.is_closed(space.edges, :backward, flags)
  require every end in space.ends { is_set(flags, end) }
  require every index: Size {
    if is_set(flags, index) { state_graph.leads_to_one(space.edges, index, space.ends) }
  }

  claim every index: Size {
    every state: State {
      if space.holds(index, state) { is_set(flags, index) == can_end_from(program, state) }
    }
  }

  prove every steps: Steps {
    every index: Size {
      every state: State {
        if space.holds(index, state) and ends_in(program, state, steps.count) {
          is_set(flags, index)
        }
      }
    }
  } by {
    ending_state_is_flagged(space, program, flags, index, state, steps.count)
  }

  states_before_an_end_can_end(space, program)
}

proof fn ending_state_is_flagged(
  space: StateSpace,
  program: Program,
  flags: [Bool],
  index: Size,
  state: State,
  steps: Int,
) {
  require space.is_graph_of(program), state_graph.is_closed(space.edges, :backward, flags)
  require every end in space.ends { is_set(flags, end) }
  require space.holds(index, state), ends_in(program, state, steps)
  decreases steps
  claim is_set(flags, index)

  if steps <= 0 { return }
  prove every move: Move {
    every next: State {
      if leads_to(program, state, move, next) and ends_in(program, next, steps - 1) {
        is_set(flags, index)
      }
    }
  } by {
    move_is_edge(space, program, index, state, move, next)
    prove every edge in space.edges {
      if edge.from == index and space.holds(edge.to, next) { is_set(flags, edge.to) }
    } by {
      ending_state_is_flagged(space, program, flags, edge.to, next, steps - 1)
    }
  }
}

proof fn states_before_an_end_can_end(space: StateSpace, program: Program) {
  require space.is_graph_of(program)
  claim every index: Size {
    every state: State {
      if state_graph.leads_to_one(space.edges, index, space.ends) and space.holds(index, state) {
        can_end_from(program, state)
      }
    }
  }

  prove every steps: Steps {
    every end in space.ends {
      every index: Size {
        every state: State {
          if connects_in(space.edges, :backward, end, index, steps.count)
              and space.holds(index, state) {
            can_end_from(program, state)
          }
        }
      }
    }
  } by {
    way_back_ends(space, program, end, index, state, steps.count)
  }
}

proof fn way_back_ends(
  space: StateSpace,
  program: Program,
  end: Size,
  index: Size,
  state: State,
  steps: Int,
) {
  require space.is_graph_of(program), space.ends.has(end), space.holds(index, state)
  require connects_in(space.edges, :backward, end, index, steps)
  decreases steps
  claim ends_in(program, state, steps)

  end_has_ended(space, program, index, state)
  if steps <= 0 { return }
  prove every edge in space.edges {
    if edge.from == index and connects_in(space.edges, :backward, end, edge.to, steps - 1) {
      ends_in(program, state, steps)
    }
  } by {
    prove every next: State {
      if space.holds(edge.to, next) { ends_in(program, next, steps - 1) }
    } by {
      way_back_ends(space, program, end, edge.to, next, steps - 1)
    }
  }
}
