// Which states and outcomes a program's executions reach. This has no budget and no packed states,
// so the claims about what's allowed and forbidden are worded with it.
import ./machine { Move, Outcome, State }
import ./program { Program }

pub spec fn leads_to(program: Program, state: State, move: Move, next: State) -> Bool {
  state.is_tried(program, move) and moves_to(program, state, move, next)
}

pub spec fn moves_to(program: Program, state: State, move: Move, next: State) -> Bool {
  opaque

  state.after(program, move) returns some((reached, _)) and reached == next
}

// It reads or follows a store that isn't the newest.
pub spec fn is_stale_move(program: Program, state: State, move: Move) -> Bool {
  opaque

  state.after(program, move) returns some((_, effect)) and effect.is_stale
}

pub spec fn is_reached_in(program: Program, state: State, steps: Int) -> Bool {
  decreases steps

  if steps <= 0 { return State(program) returns _ and State(program) == state }
  any previous: State {
    is_reached_in(program, previous, steps - 1)
      and any move: Move { leads_to(program, previous, move, state) }
  }
}

// Its count has no limit, as an Int's would.
pub spec data Steps { count: Int }

pub spec fn is_reachable(program: Program, state: State) -> Bool {
  opaque

  any steps: Steps { is_reached_in(program, state, steps.count) }
}

pub spec fn can_end_with(program: Program, outcome: Outcome) -> Bool {
  opaque

  any state: State {
    is_reachable(program, state) and ends_with(program, state, outcome)
  }
}

pub spec fn ends_with(program: Program, state: State, outcome: Outcome) -> Bool {
  state.outcome(program) returns _ and state.outcome(program) == outcome
}

// The same as `is_reached_in`, but with no stale step.
pub spec fn is_freshly_reached_in(program: Program, state: State, steps: Int) -> Bool {
  decreases steps

  if steps <= 0 { return State(program) returns _ and State(program) == state }
  any previous: State {
    is_freshly_reached_in(program, previous, steps - 1) and any move: Move {
      leads_to(program, previous, move, state) and not is_stale_move(program, previous, move)
    }
  }
}

pub spec fn is_freshly_reachable(program: Program, state: State) -> Bool {
  opaque

  any steps: Steps { is_freshly_reached_in(program, state, steps.count) }
}

pub spec fn can_end_freshly_with(program: Program, outcome: Outcome) -> Bool {
  opaque

  any state: State {
    is_freshly_reachable(program, state) and ends_with(program, state, outcome)
  }
}

pub spec fn has_ended(program: Program, state: State) -> Bool {
  state.outcome(program) returns _ and state.outcome(program) is not none
}

pub spec fn ends_in(program: Program, state: State, steps: Int) -> Bool {
  decreases steps

  if steps <= 0 { return has_ended(program, state) }
  any next: State {
    ends_in(program, next, steps - 1) and any move: Move { leads_to(program, state, move, next) }
  }
}

pub spec fn can_end_from(program: Program, state: State) -> Bool {
  opaque

  any steps: Steps { ends_in(program, state, steps.count) }
}

// An execution reaches this state, and none ends from there.
pub spec fn hangs_at(program: Program, state: State) -> Bool {
  is_reachable(program, state) and not can_end_from(program, state)
}

pub spec fn can_hang(program: Program) -> Bool {
  opaque

  any state: State { hangs_at(program, state) }
}

// The same as `can_hang`, but the way to that state has no stale step.
pub spec fn can_hang_freshly(program: Program) -> Bool {
  opaque

  any state: State {
    is_freshly_reachable(program, state) and not can_end_from(program, state)
  }
}

pub proof fn start_is_reachable(program: Program, start: State) {
  require State(program) returns _ and State(program) == start
  claim is_reachable(program, start)
}

pub proof fn next_is_reachable(program: Program, state: State, move: Move, next: State) {
  require is_reachable(program, state), leads_to(program, state, move, next)
  claim is_reachable(program, next)

  prove every steps: Steps {
    if is_reached_in(program, state, steps.count) { is_reachable(program, next) }
  } by {
    prove is_reached_in(program, state, max(steps.count, 0))
    reached_is_reachable(program, next, Steps { count: max(steps.count, 0) + 1 })
  }
}

proof fn reached_is_reachable(program: Program, state: State, steps: Steps) {
  require is_reached_in(program, state, steps.count)
  claim is_reachable(program, state)
}
