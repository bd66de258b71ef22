// Replays an execution, and describes each step in words.
import ./machine { Effect, Move, Outcome, State }
import ./program { Access, Action, Program }
import ./view { View }

// An access or a fence. Branches and work on registers are left out.
pub data Step { thread: Text, line: Int, statement: Text, remarks: List<Text> }

pub data Narration {
  steps: List<Step>,
  histories: List<Text>,  // The final history of each location that was written more than once.
  outcome: Outcome?,
  last_state: State,
  has_stale_step: Bool,
}

// A store that a read could choose, with its position before the step.
data Choice { position: Size, label: Text }

type Narrator {
  program: read Program,
  state: State,
  steps: List<Step> = [],
  has_stale_step: Bool = false,

  // For each store in each history, the step that wrote it, or none for the initial one.
  authors: List<List<Size?>>,
}

pub fn narrate(program: Program, moves: [Move]) -> Narration {
  var narrator = Narrator {
    program,
    state: State(program),
    authors: List.filled(program.locations.size, [none]),
  }

  for move in moves { narrator.make(move) }
  histories = narrator.contested_histories()
  outcome = narrator.state.outcome(program)
  Narration {
    steps: narrator.steps,
    histories,
    outcome,
    last_state: narrator.state,
    has_stale_step: narrator.has_stale_step,
  }
}

fn Narrator.make(edit self, move: Move) {
  thread = @program.threads[move.thread]
  instruction = thread.code[@state.counters[move.thread]]

  // The state grows with the execution, so keep only what the remarks need, and don't copy it all.
  seen_before = copy @state.memory.threads[move.thread].seen
  choices = @choices(instruction.action, move.thread)
  effect = @state.step(@program, move) else panic("the search made this move")
  if effect.is_stale { @has_stale_step = true }

  var remarks = List<Text>()
  match instruction.action {
    :access(access) => remarks = @describe_access(access, choices, effect)
    :fence(mark) => if mark == :relaxed { return }  // Its mark was removed.
    :set(_, _) | :jump_unless(_, _) => return
  }

  accessed = if instruction.action is :access(access) { some(access.location) } else { none }
  inherited = @inherited(move.thread, seen_before, except: accessed)
  if not inherited.is_empty() { remarks.push("inherits {inherited.join(", ")}") }
  @steps.push(Step {
    thread: thread.name,
    line: instruction.line,
    statement: instruction.text,
    remarks,
  })
}

// The stores that the thread's next action may read, if it reads at all.
fn Narrator.choices(self, action: Action, thread: Size) -> List<Choice> {
  :access(access) = action else return []
  if access.operation is :store(_) { return [] }
  @state.readable_by(access, thread)
    .map(position => Choice { position, label: @label(access.location, position) })
}

fn Narrator.describe_access(
  edit self,
  access: Access,
  choices: [Choice],
  effect: Effect,
) -> List<Text> {
  location = access.location
  name = @program.locations[location]
  var remarks = List<Text>()
  if effect.read is some(position) {
    staleness = if effect.is_stale { ", STALE" } else { "" }
    remarks.push("reads {name}={@label(location, position)}{staleness}")

    others = choices.filter(other => other.position != position).map(other => other.label)
    if not others.is_empty() { remarks.push("could have read {others.join(", ")}") }
  }

  if effect.written is some(position) {
    @authors[location].insert(position, @steps.size + 1)
    placement = if effect.is_stale {
      ", ordered BEFORE {@label(location, position + 1)}"
    } else {
      ""
    }

    remarks.push("writes {name}={@state.memory.histories[location][position].value}{placement}")
  }

  remarks
}

// The stores of other locations that the last step brought into the thread's view.
fn Narrator.inherited(self, thread: Size, seen_before: View, except: Size?) -> List<Text> {
  var stores = List<Text>()
  for location, name in @program.locations {
    position = @state.memory.seen(thread, location)
    if location != except and position > seen_before.at(location) {
      stores.push("{name}={@label(location, position)}")
    }
  }

  stores
}

fn Narrator.contested_histories(self) -> List<Text> {
  var histories = List<Text>()
  for location, history in @state.memory.histories {
    if history.size <= 2 { continue }
    labels = List.filled_by(history.size, position => @label(location, position))
    histories.push("history of {@program.locations[location]}: {labels.join(", ")}")
  }

  histories
}

// A store's value and where it came from, as in "1 (step 2)".
fn Narrator.label(self, location: Size, position: Size) -> Text {
  value = @state.memory.histories[location][position].value
  if @authors[location][position] is some(step) {
    "{value} (step {step})"
  } else {
    "{value} (initial)"
  }
}
