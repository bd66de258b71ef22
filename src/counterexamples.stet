// Replays an execution that went wrong under other marks, to learn which of them could stop it.
// That's far cheaper than exploring the program with each.
//
// Stronger marks only make views newer. So an execution that's possible with some marks is possible
// with any weaker ones, and reads the same values.
import bytes
import ./budget { Budget, size_cost, term_cost }
import ./changes { Change, Layout, NewMarks, Place }
import ./machine { Effect, Move, State }
import ./memory { Memory, combined, covers }
import ./plans { Need }
import ./program { Program }

// A replay copies and keeps no states, so this many of its steps cost as much as an exploration's
// one.
const steps_per_unit = 16

data Step {
  place: Place,
  location: Size? = none,  // A fence has none.
  effect: Effect = Effect {},
}

// Its steps are the accesses and fences of an execution. There's a fence before every access, which
// does nothing unless it's given a mark.
pub type Counterexample { steps: List<Step>, step_cost: Size }

// The moves are those of a changed program, which has this layout.
pub fn record(
  changed: Program,
  layout: Layout,
  moves: [Move],
  edit budget: Budget,
) -> Counterexample {
  var state = State(changed), steps = List<Step>()
  for move in moves {
    counter = state.counters[move.thread]
    place = layout[move.thread][counter]
    action = changed.threads[move.thread].code[counter].action
    budget.spend(term_cost(action))
    made = state.step(changed, move) catch _ { panic("the search made this move without a fault") }
    effect = made else panic("the search made this move")
    match action {
      :access(access) => steps.push(Step { place, location: access.location, effect })
      :fence(_) => steps.push(Step { place })
      :set(_, _) | :jump_unless(_, _) => {}
    }
  }

  step_cost = size_cost(bytes.encode(state).size)
  budget.spend((moves.size + 1) * step_cost)
  Counterexample { steps: with_all_fences(steps, layout.size), step_cost }
}

// A fence that's missing goes just after its thread's last step. The earlier a full fence runs, the
// less it inherits, so the fewer fences seem to help when another timing would get round them.
fn with_all_fences(steps: [Step], thread_count: Size) -> List<Step> {
  var backward = List<Step>(), missing = List<Place?>.filled(thread_count, none)
  for _, step in reverse steps {
    thread = step.place.site.thread
    if missing[thread] is some(place) and place != step.place { backward.push(Step { place }) }
    backward.push(step)
    missing[thread] = step.location.map(_ => Place { ..step.place, kind: :gap })
  }

  missing.filter_map(gap => gap.map(place => Step { place })) + backward.reversed()
}

// Whether each access can still use the same store, when the program has these marks.
pub fn Counterexample.survives(
  self,
  program: Program,
  marks: NewMarks,
  edit budget: Budget,
) -> Bool {
  budget.spend((@steps.size / steps_per_unit + 1) * @step_cost)
  var memory = Memory(program.initial_values, program.threads.size)
  for step in @steps {
    (thread, mark) = (step.place.site.thread, changes.mark_at(program, marks, step.place))
    location = step.location else {
      memory.fence(thread, mark)
      continue
    }

    // Values affect no view, so every write is of 0.
    Effect { read, written, .. } = step.effect
    position = read else (written else panic("an access reads or writes")) - 1
    ahead = Size.of(position - memory.seen(thread, location)) else return false
    if written is none {
      _ = memory.load(thread, location, ahead, mark)
    } else if read is none {
      _ = memory.store(thread, location, ahead, 0, mark) else panic("the history is as it was")
    } else {
      _ = memory.update(thread, location, ahead, 0, mark) else panic("the history is as it was")
    }
  }

  true
}

// It has to survive these marks. They're made as strong as they can be while it still does, so any
// marks that stop it have a change that goes beyond those.
pub fn Counterexample.need(
  self,
  program: Program,
  take marks: NewMarks,
  edit budget: Budget,
) -> Need {
  places = Set.of(@steps.map(step => step.place)).keys().sorted_by(place => place.order())
  all_changes = places.flat_map(place => changes.choices(program, place))
  @strengthen(program, edit marks, all_changes, edit budget)
  all_changes.filter(
    change => not covers(changes.mark_at(program, marks, change.place), change.mark)
  )
}

// Adds each of the changes that it survives. Most are harmless, so they're tried many at a time.
fn Counterexample.strengthen(
  self,
  program: Program,
  edit marks: NewMarks,
  tried: [Change],
  edit budget: Budget,
) {
  var stronger = copy marks
  for Change { place, mark, .. } in tried {
    stronger[place] = combined(changes.mark_at(program, stronger, place), mark)
  }

  if @survives(program, stronger, edit budget) {
    marks = stronger
  } else if tried.size > 1 {
    @strengthen(program, edit marks, tried[..tried.size / 2], edit budget)
    @strengthen(program, edit marks, tried[tried.size / 2..], edit budget)
  }
}
