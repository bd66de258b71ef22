// A second, plain account of what an execution should say. It knows each store by the number of the
// step that wrote it, and a view is a set of those numbers, so it has no positions to keep up to
// date. Of the program's code it calls only `Expression.evaluate`.
import ./machine { Move }
import ./narration { Step }
import ./program { Access, Program }

type Stores = Set<Size>

// The initial store's step is 0.
data Write { step: Size = 0, value: Int, carries: Stores = Set(), is_update: Bool = false }

fn Write.label(self) -> Text {
  if @step == 0 { "{@value} (initial)" } else { "{@value} (step {@step})" }
}

data Runner {
  counter: Size = 0,
  knows: Stores = Set(),
  knew_at_release: Stores = Set(),
  carried_by_reads: Stores = Set(),
}

pub type Retelling {
  pub readonly steps: List<Step> = [],
  pub readonly has_stale_step: Bool = false,
  program: read Program,
  registers: List<Int>,
  runners: List<Runner>,
  writes: List<List<Write>>,
  fenced_by_all: Stores = Set(),
}

pub fn retell(program: Program, moves: [Move]) -> Retelling {
  var story = Retelling {
    program,
    registers: List.filled(program.registers.size, 0),
    runners: List.filled(program.threads.size, Runner {}),
    writes: program.initial_values.map(value => [Write { value }]),
  }

  for move in moves { story.make(move) }
  story
}

pub fn Retelling.values(self) -> List<Int> {
  @registers + @writes.map(history => history[history.size - 1].value)
}

pub fn Retelling.histories(self) -> List<Text> {
  var lines = List<Text>()
  for location, history in @writes {
    labels = history.map(write => write.label()).join(", ")
    if history.size > 2 {
      lines.push("history of {@program.locations[location]}: {labels}")
    }
  }

  lines
}

fn newest_known(history: [Write], known: Stores) -> Size {
  history.find_last_where(write => known.has(write.step)) else 0
}

fn Retelling.make(edit self, move: Move) {
  thread = @program.threads[move.thread]
  instruction = thread.code[@runners[move.thread].counter]
  @runners[move.thread].counter += 1
  var knew = copy @runners[move.thread].knows, remarks = List<Text>()
  match instruction.action {
    :set(register, value) => {
      @registers[register] = value.evaluate(@registers)
      return
    }
    :jump_unless(condition, target) => {
      if condition.evaluate(@registers) == 0 { @runners[move.thread].counter = target }
      return
    }
    :fence(mark) => {
      if mark == :relaxed { return }
      edit runner = @runners[move.thread]
      if mark != :release { runner.knows.add_all(runner.carried_by_reads) }
      if mark == :full {
        runner.knows.add_all(@fenced_by_all)
        @fenced_by_all.add_all(runner.knows)
      }

      if mark != :acquire { runner.knew_at_release = runner.knows }
    }
    :access(access) => remarks = @access(access, move, edit knew)
  }

  var inherited = List<Text>()
  for location, history in @writes {
    newest = newest_known(history, @runners[move.thread].knows)
    if newest != newest_known(history, knew) {
      inherited.push("{@program.locations[location]}={history[newest].label()}")
    }
  }

  if not inherited.is_empty() { remarks.push("inherits {inherited.join(", ")}") }
  @steps.push(Step {
    thread: thread.name,
    line: instruction.line,
    statement: instruction.text,
    remarks,
  })
}

// The stores that it reads and writes itself aren't inherited, so they're added to `knew` too.
fn Retelling.access(edit self, access: Access, move: Move, edit knew: Stores) -> List<Text> {
  Access { operation, location, mark, register } = access
  name = @program.locations[location]
  history = copy @writes[location]
  edit runner = @runners[move.thread]
  oldest = newest_known(history, runner.knows)
  chosen = oldest + move.ahead
  source = history[chosen]
  newer = history.get(chosen + 1)
  if newer is not none { @has_stale_step = true }

  var remarks = List<Text>()
  is_read = operation is not :store(_)
  if is_read {
    remarks.push("reads {name}={source.label()}{if newer is none { "" } else { ", STALE" }}")
    var others = List<Text>()
    for index in oldest..history.size {
      is_taken = history.get(index + 1) is some(next) and next.is_update
      would_write = written_value(access, history[index].value, @registers) is not none
      if index != chosen and not (is_taken and would_write) { others.push(history[index].label()) }
    }

    if not others.is_empty() { remarks.push("could have read {others.join(", ")}") }
    knew.add(source.step)
    runner.knows.add(source.step)
    runner.carried_by_reads.add_all(source.carries)
    if mark is :acquire | :acq_rel { runner.knows.add_all(source.carries) }
  }

  if written_value(access, source.value, @registers) is some(value) {
    step = @steps.size + 1
    knew.add(step)
    runner.knows.add(step)
    var carries = if mark is :release | :acq_rel { runner.knows } else { runner.knew_at_release }
    if is_read { carries.add_all(source.carries) }
    @writes[location].insert(chosen + 1, Write { step, value, carries, is_update: is_read })
    placement: Text = if newer is some(next) { ", ordered BEFORE {next.label()}" } else { "" }
    remarks.push("writes {name}={value}{placement}")
  }

  if register is some(index) { @registers[index] = source.value }
  remarks
}

fn written_value(access: Access, found: Int, registers: [Int]) -> Int? {
  match access.operation {
    :load => none
    :store(value) | :swap(value) => value.evaluate(registers)
    :add(amount) => found + amount.evaluate(registers)
    :cas(expected, value) => {
      if found == expected.evaluate(registers) { value.evaluate(registers) } else { none }
    }
  }
}
