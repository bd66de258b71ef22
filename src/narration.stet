// Replays an execution, and describes each step in words.
import ./machine { Effect, Move, Outcome, State }
import ./memory { Memory }
import ./program { Access, Program }

// An access or a fence. Branches and work on registers are left out.
pub data Step { thread: Text, line: Int, statement: Text, remarks: List<Text> }

pub data Narration {
  steps: List<Step>,
  histories: List<Text>,  // The final history of each location that was written more than once.
  outcome: Outcome?,
}

type Narrator {
  program: read Program,
  state: State,
  steps: List<Step> = [],

  // For each store in each history, the step that wrote it, or none for the initial one.
  authors: List<List<Size?>>,
}

pub fn narrate(program: Program, moves: [Move]) -> Narration {
  var narrator = Narrator {
    program,
    state: State(program),
    authors: List.filled(program.locations.size, [none]),
  }

  for move in moves { narrator.make(move) }
  histories = narrator.contested_histories()
  Narration { outcome: narrator.state.outcome(program), steps: narrator.steps, histories }
}

fn Narrator.make(edit self, move: Move) {
  thread = @program.threads[move.thread]
  instruction = thread.code[@state.counters[move.thread]]
  before = copy @state
  effect = @state.step(@program, move) else panic("the search made this move")

  var remarks = List<Text>()
  match instruction.action {
    :access(access) => remarks = @describe_access(access, move.thread, before, effect)
    :fence(mark) => if mark == :relaxed { return }  // Its mark was removed.
    :set(_, _) | :jump_unless(_, _) => return
  }

  accessed = if instruction.action is :access(access) { some(access.location) } else { none }
  inherited = @inherited(move.thread, before, except: accessed)
  if not inherited.is_empty() { remarks.push("inherits {inherited.join(", ")}") }
  @steps.push(Step {
    thread: thread.name,
    line: instruction.line,
    statement: instruction.text,
    remarks,
  })
}

fn Narrator.describe_access(
  edit self,
  access: Access,
  thread: Size,
  before: State,
  effect: Effect,
) -> List<Text> {
  location = access.location
  name = @program.locations[location]
  var remarks = List<Text>()
  if effect.read is some(position) {
    staleness = if effect.is_stale { ", STALE" } else { "" }
    remarks.push("reads {name}={@label(before.memory, location, position)}{staleness}")

    others = before.readable_by(access, thread)
      .filter(other => other != position)
      .map(other => @label(before.memory, location, other))
    if not others.is_empty() { remarks.push("could have read {others.join(", ")}") }
  }

  if effect.written is some(position) {
    @authors[location].insert(position, @steps.size + 1)
    placement = if effect.is_stale {
      ", ordered BEFORE {@label(@state.memory, location, position + 1)}"
    } else {
      ""
    }

    remarks.push("writes {name}={@state.memory.histories[location][position].value}{placement}")
  }

  remarks
}

// The stores of other locations that the last step brought into the thread's view.
fn Narrator.inherited(self, thread: Size, before: State, except: Size?) -> List<Text> {
  var stores = List<Text>()
  for location, name in @program.locations {
    position = @state.memory.seen(thread, location)
    if location != except and position > before.memory.seen(thread, location) {
      stores.push("{name}={@label(@state.memory, location, position)}")
    }
  }

  stores
}

fn Narrator.contested_histories(self) -> List<Text> {
  var histories = List<Text>()
  for location, history in @state.memory.histories {
    if history.size <= 2 { continue }
    labels = List.filled_by(history.size, position => @label(@state.memory, location, position))
    histories.push("history of {@program.locations[location]}: {labels.join(", ")}")
  }

  histories
}

// A store's value and where it came from, as in "1 (step 2)".
fn Narrator.label(self, memory: Memory, location: Size, position: Size) -> Text {
  value = memory.histories[location][position].value
  if @authors[location][position] is some(step) {
    "{value} (step {step})"
  } else {
    "{value} (initial)"
  }
}
