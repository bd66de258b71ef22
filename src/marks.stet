// Finds what a program's ordering marks prevent, by exploring it again without them.
import ./machine { Fault, Outcome }
import ./program { Program }
import ./search { Exploration }

// Where a marked instruction is.
pub data Site { thread: Size, index: Size }

pub data Prevention {
  // The forbidden outcomes that the program has without its marks, in order.
  outcomes: List<Outcome> = [],

  // For each of those, the marks whose removal alone allows it.
  needed: Map<Outcome, List<Site>> = Map(),
  fault: Fault? = none,  // Without its marks, the program's arithmetic can fail.
  is_complete: Bool = false,
}

pub fn sites(program: Program) -> List<Site> {
  var found = List<Site>()
  for thread, each in program.threads {
    for index, instruction in each.code {
      if instruction.is_marked() { found.push(Site { thread, index }) }
    }
  }

  found
}

pub fn without(take program: Program, removed: [Site]) -> Program {
  for site in removed { program.threads[site.thread].code[site.index].remove_mark() }
  program
}

// `marked` is the exploration of the program as it's written. The others share what it left of the
// budget. Returns none if it didn't finish, or if there are no marks.
pub fn prevention(program: Program, marked: Exploration, budget: Size) -> Prevention? {
  require marked.spent <= budget
  claim if result is some(found) {
    marked.is_finished and every outcome in found.outcomes { not marked.outcomes.has(outcome) }
  }

  all_sites = sites(program)
  if all_sites.is_empty() or not marked.is_finished { return none }
  var left = budget - marked.spent
  unmarked = search.explore(without(program, all_sites), left) catch fault {
    return Prevention { fault }
  }

  outcomes = unmarked.sorted_outcomes().filter(outcome => not marked.outcomes.has(outcome))
  if not unmarked.is_finished { return Prevention { outcomes } }
  if outcomes.is_empty() { return Prevention { is_complete: true } }
  left -= unmarked.spent

  var needed = Map<Outcome, List<Site>>()
  for site in all_sites {
    weakened = search.explore(without(copy program, [site]), left) catch _ {
      panic("a program with some marks can do nothing that it can't do with none")
    }

    for outcome in outcomes {
      if weakened.outcomes.has(outcome) { needed.get_or_insert(outcome, []).push(site) }
    }

    if not weakened.is_finished { return Prevention { outcomes, needed } }
    left -= weakened.spent
  }

  Prevention { outcomes, needed, is_complete: true }
}
