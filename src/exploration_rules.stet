// What an exploration may say about a program, for the claims on it and on its users.
part of exploration

pub spec fn Exploration.describes(self, program: Program) -> Bool {
  @describes_outcomes(program)
    and @describes_hangs(program)
    and @describes_staleness(program)
    and if @is_finished { @space.maps(program) }
}

// Each outcome found is some execution's, and a finished search has those of all the executions.
spec fn Exploration.describes_outcomes(self, program: Program) -> Bool {
  (every outcome, _ in @outcomes { can_end_with(program, outcome) }) and every outcome: Outcome {
    if @is_finished and can_end_with(program, outcome) { @outcomes.has(outcome) }
  }
}

// A hang is found just if it finished and the program can hang. No state in the trap can end.
spec fn Exploration.describes_hangs(self, program: Program) -> Bool {
  @found_hang() == (@is_finished and can_hang(program))
    and if @trap is some(flags) {
      every index, is_inside in flags {
        if is_inside { @space.hangs_in(program, index) }
      }
    }
}

// If it finished, an outcome is stale just if it can't happen without a stale step.
spec fn Exploration.describes_staleness(self, program: Program) -> Bool {
  every outcome, _ in @outcomes {
    if @is_finished and @is_stale(outcome) returns is_stale {
      is_stale == not can_end_freshly_with(program, outcome)
    }
  }
}
