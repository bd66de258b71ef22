// What may be said about a program's marks, for the claims in marks.stet.
part of marks

pub spec fn Prevention.is_true_of(self, program: Program) -> Bool {
  @has_true_outcomes(program) and @has_true_hang(program)
}

// Each outcome is forbidden, but is possible without the marks, and without any one that it needs.
// If the list is complete, no such outcome or mark is left out.
spec fn Prevention.has_true_outcomes(self, program: Program) -> Bool {
  all_sites = sites(program)
  (every outcome in @outcomes {
    not can_end_with(program, outcome)
      and is_possible_without(program, all_sites, outcome)
      and every site: Site {
        is_needed = all_sites.has(site) and is_possible_without(program, [site], outcome)
        if lists(@needed, outcome, site) { is_needed } else { not (@is_complete and is_needed) }
      }
  })
    and every outcome: Outcome {
      if @is_complete and is_possible_without(program, all_sites, outcome) {
        can_end_with(program, outcome) or @outcomes.has(outcome)
      }
    }
}

// A hang is listed only if it's possible just without the marks, and without each one that's
// listed. If the list is complete, no such hang or mark is left out.
spec fn Prevention.has_true_hang(self, program: Program) -> Bool {
  all_sites = sites(program)
  is_prevented = not can_hang(program) and can_hang_without(program, all_sites)
  listed = @hang else return not (@is_complete and is_prevented)
  is_prevented and every site: Site {
    is_needed = all_sites.has(site) and can_hang_without(program, [site])
    if listed.has(site) { is_needed } else { not (@is_complete and is_needed) }
  }
}

spec fn lists(needed: Map<Outcome, List<Site>>, outcome: Outcome, site: Site) -> Bool {
  needed.get(outcome) is some(listed) and listed.has(site)
}

spec fn is_possible_without(program: Program, removed: [Site], outcome: Outcome) -> Bool {
  without(program, removed) returns _ and can_end_with(without(program, removed), outcome)
}

spec fn can_hang_without(program: Program, removed: [Site]) -> Bool {
  without(program, removed) returns _ and can_hang(without(program, removed))
}

spec fn has_mark(program: Program, site: Site) -> Bool {
  program.threads.get(site.thread) is some(thread)
    and thread.code.get(site.index) is some(instruction)
    and relaxed(instruction.action) != instruction.action
}

spec fn relaxed(action: Action) -> Action {
  match action {
    :access(access) => :access(Access { ..access, mark: :relaxed })
    :fence(_) => :fence(:relaxed)
    :set(_, _) | :jump_unless(_, _) => action
  }
}

// The instructions at those sites are relaxed, and all else that affects a run is the same.
spec fn differs_only_in_marks(program: Program, original: Program, removed: [Site]) -> Bool {
  program == Program { ..original, threads: program.threads }
    and program.threads.size == original.threads.size
    and every thread, was in original.threads {
      code = program.threads[thread].code
      code.size == was.code.size and every index, instruction in was.code {
        is_removed = removed.has(Site { thread, index })
        code[index].action
          == if is_removed { relaxed(instruction.action) } else { instruction.action }
      }
    }
}
