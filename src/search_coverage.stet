// Why a search has only the states and outcomes of executions, and all of them if it finished.
part of search

spec fn Successor.is_reachable(self, program: Program) -> Bool {
  is_reachable_packed(program, @state)
    and if @outcome is some(outcome) { can_end_with(program, outcome) }
}

spec fn Search.is_sound(self, program: Program) -> Bool {
  @space.has_only_reachable(program)
    and every outcome, _ in @outcomes { can_end_with(program, outcome) }
}

proof fn all_are_reachable(program: Program, state: State, all_next: [Successor]) {
  require every found in all_next {
    any next: State {
      leads_to(program, state, found.move, next) and found.is_for(program, next)
    }
  }

  claim if is_reachable(program, state) {
    every found in all_next { found.is_reachable(program) }
  }

  if not is_reachable(program, state) { return }
  prove every found in all_next {
    every next: State {
      if leads_to(program, state, found.move, next) and found.is_for(program, next) {
        found.is_reachable(program)
      }
    }
  } by {
    executions.next_is_reachable(program, state, found.move, next)
  }
}

spec fn Search.has_state(self, program: Program, state: State) -> Bool {
  (any packed in @space.states { bytes.spells(packed, state) }) and every outcome: Outcome {
    if ends_with(program, state, outcome) { @outcomes.has(outcome) }
  }
}

// It has every state that a move leads to from this one.
spec fn Search.has_all_after(self, program: Program, packed: [u8]) -> Bool {
  every state: State {
    every move: Move {
      every next: State {
        if bytes.spells(packed, state) and leads_to(program, state, move, next) {
          @has_state(program, next)
        }
      }
    }
  }
}

spec fn Search.is_closed(self, program: Program) -> Bool {
  every index in 0..@space.states.size { @has_all_after(program, @space.states.key_at(index)) }
}

proof fn nothing_is_missed(search: Search, program: Program, start: State) {
  require State(program) returns _ and State(program) == start
  require search.has_state(program, start), search.is_closed(program)
  claim search.space.has_all_reachable(program)
  claim every outcome: Outcome {
    if can_end_with(program, outcome) { search.outcomes.has(outcome) }
  }

  prove every steps: Steps {
    every state: State {
      if is_reached_in(program, state, steps.count) { search.has_state(program, state) }
    }
  } by {
    has_all_within(search, program, start, steps.count)
  }
}

proof fn has_all_within(search: Search, program: Program, start: State, steps: Int) {
  require State(program) returns _ and State(program) == start
  require search.has_state(program, start), search.is_closed(program)
  claim every state: State {
    if is_reached_in(program, state, steps) { search.has_state(program, state) }
  }

  if steps > 0 { has_all_within(search, program, start, steps - 1) }
}
