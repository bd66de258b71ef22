// The changes that may be suggested: where they can go, what they cost and what they do.
import ./memory { Mark, covers }
import ./program { Instruction, Program, Site, Verb, accepts, new_fence }

// Where a change can go, in the program without the changes.
pub data Place { site: Site, kind: PlaceKind }

pub type PlaceKind =
  | gap  // Just before the instruction, where a new fence could go.
  | statement

// Places are ordered as the program is, with a gap ahead of its instruction.
pub type PlaceOrder = (Site, Int)

pub fn Place.order(self) -> PlaceOrder { (@site, Int(@kind)) }

pub data Change { place: Place, mark: Mark, cost: Int }

// The mark that each changed place gets.
pub type NewMarks = Map<Place, Mark>

pub fn marks_of(changes: [Change]) -> NewMarks {
  Map.of(changes, change => (change.place, change.mark))
}

pub fn mark_at(program: Program, marks: NewMarks, place: Place) -> Mark {
  if marks.get(place) is some(mark) { return mark }
  if place.kind == :gap { return :relaxed }
  program.instruction(place.site).mark()
}

table price(verb: Verb, mark: Mark) -> Int {
  _      | :relaxed             => 0
  :fence | :acquire or :release => 2
  :fence | :acq_rel             => 3
  _      | :full                => 4
  _      | :acquire or :release => 1
  _      | :acq_rel             => 2
}

// The changes that can be made at a place. Each comes before any that's stronger.
pub fn choices(program: Program, place: Place) -> List<Change> {
  (verb, written) = match program.instruction(place.site).action {
    :access(access) if place.kind == :statement => (access.operation.verb(), access.mark)
    :access(_) => (Verb.fence, Mark.relaxed)

    // A relaxed fence is one that --no-marks removed.
    :fence(mark) if place.kind == :statement and mark != :relaxed => (Verb.fence, mark)
    :fence(_) | :set(_, _) | :jump_unless(_, _) => return []
  }

  Mark.all
    .filter(mark => accepts(verb, mark) and covers(mark, written) and mark != written)
    .map(mark => Change { place, mark, cost: price(verb, mark) - price(verb, written) })
}

// For each thread, the place of each instruction that it has after the changes.
pub type Layout = List<List<Place>>

pub fn layout(program: Program, marks: NewMarks) -> Layout {
  List.filled_by(program.threads.size, thread => {
    var places = List<Place>()
    for index in 0..program.threads[thread].code.size {
      site = Site { thread, index }
      gap = Place { site, kind: :gap }
      if marks.has(gap) { places.push(gap) }
      places.push(Place { site, kind: :statement })
    }

    places
  })
}

pub fn apply(program: Program, marks: NewMarks) -> Program {
  var changed = copy program
  for thread, places in layout(program, marks) {
    changed.threads[thread].code = places.map(place => {
      var instruction = instruction_at(program, place, marks.get(place))

      // A new fence is in its access's block, so a jump to that access now lands on the fence.
      if edit instruction.action is :jump_unless(_, target) {
        target = places.partition_point(other => other.site.index < target)
      }

      instruction
    })
  }

  changed
}

// What's at a place once it has this mark, or as it's written if there's none.
pub fn instruction_at(program: Program, place: Place, new_mark: Mark?) -> Instruction {
  var instruction = copy program.instruction(place.site)
  mark = new_mark else return instruction
  if place.kind == :gap { return new_fence(instruction.line, instruction.column, mark) }
  instruction.set_mark(mark)
  instruction
}
