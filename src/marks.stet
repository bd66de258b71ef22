// Finds what a program's ordering marks prevent, by exploring it again without them.
part marks_rules

import ./budget { Budget }
import ./executions { can_end_with, can_hang }
import ./exploration { Exploration, explore }
import ./machine { Fault, Outcome }
import ./program { Access, Action, Program, Site }

pub data Prevention {
  // The forbidden outcomes that the program has without its marks, in order.
  outcomes: List<Outcome> = [],

  // For each of those, the marks whose removal alone allows it.
  needed: Map<Outcome, List<Site>> = Map(),

  // If the program can hang only without its marks, those whose removal alone allows that.
  hang: List<Site>? = none,
  fault: Fault? = none,  // Without its marks, the program's arithmetic can fail.
  is_complete: Bool = false,
}

pub fn sites(program: Program) -> List<Site> {
  claim every site: Site { result.has(site) == has_mark(program, site) }

  var found = List<Site>()
  for thread, each in program.threads {
    for index, instruction in each.code {
      invariant every site: Site {
        found.has(site)
          == (has_mark(program, site)
            and (site.thread < thread or (site.thread == thread and site.index < index)))
      }

      if instruction.is_marked() { found.push(Site { thread, index }) }
    }
  }

  found
}

pub fn without(take program: Program, removed: [Site]) -> Program {
  claim differs_only_in_marks(result, old program, removed)

  for site in removed { program.threads[site.thread].code[site.index].remove_mark() }

  program
}

// `marked` is the exploration of the program as it's written. The others share what it left of the
// budget. Returns none if it didn't finish, or if there are no marks.
pub fn prevention(program: Program, marked: Exploration, take budget: Budget) -> Prevention? {
  proved require marked.describes(program)
  claim (result is none) == (sites(program).is_empty() or not marked.is_finished)
  claim if result is some(found) { found.is_true_of(program) }
  claim if result is some(found) {
    marked.is_finished and every outcome in found.outcomes { not marked.outcomes.has(outcome) }
  }

  all_sites = sites(program)
  if all_sites.is_empty() or not marked.is_finished { return none }
  unmarked = explore(without(program, all_sites), edit budget) catch fault {
    return Prevention { fault }
  }

  outcomes = unmarked.sorted_outcomes().filter(outcome => not marked.outcomes.has(outcome))
  if not unmarked.is_finished { return Prevention { outcomes } }
  var hang: List<Site>? = if unmarked.found_hang() and not marked.found_hang() { [] } else { none }
  if outcomes.is_empty() and hang is none { return Prevention { is_complete: true } }

  var needed = Map<Outcome, List<Site>>()
  for done, site in all_sites {
    invariant every outcome: Outcome {
      every other: Site {
        lists(needed, outcome, other)
          == (outcomes.has(outcome)
            and all_sites[..done].has(other)
            and is_possible_without(program, [other], outcome))
      }
    }

    invariant (hang is not none) == (not can_hang(program) and can_hang_without(program, all_sites))
    invariant if hang is some(listed) {
      every other: Site {
        listed.has(other) == (all_sites[..done].has(other) and can_hang_without(program, [other]))
      }
    }

    weakened = explore(without(copy program, [site]), edit budget) catch _ {
      panic("a program with some marks can do nothing that it can't do with none")
    }

    add_site(edit needed, site, outcomes, weakened)
    if weakened.found_hang() and edit hang is some(listed) { listed.push(site) }

    if not weakened.is_finished { return Prevention { outcomes, needed, hang } }
  }

  Prevention { outcomes, needed, hang, is_complete: true }
}

// Records that the mark is needed to forbid those of the outcomes that were found without it.
fn add_site(
  edit needed: Map<Outcome, List<Site>>,
  site: Site,
  outcomes: [Outcome],
  weakened: Exploration,
) {
  claim every outcome: Outcome {
    every other: Site {
      lists(needed, outcome, other)
        == (lists(old needed, outcome, other)
          or (other == site and outcomes.has(outcome) and weakened.outcomes.has(outcome)))
    }
  }

  for outcome in outcomes {
    if weakened.outcomes.has(outcome) { needed.get_or_insert(outcome, []).push(site) }
  }
}
