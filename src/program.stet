// A program as it's run, with its names resolved to indexes.
import ./expression { Expression, Operator }
import ./memory { Mark }

pub data Program {
  locations: List<Text> = [],
  initial_values: List<Int> = [],
  registers: List<Text> = [],  // Those of all the threads, each named as in `reader.flag`.
  threads: List<Thread> = [],
  questions: List<Question> = [],
}

// The names of an outcome's values, in order.
pub fn Program.variable_names(self) -> List<Text> { @registers + @locations }

// The bytes of its names, statements and questions, as a measure of the work to copy it.
pub fn Program.text_size(self) -> Size {
  @variable_names().sum(name => name.size)
    + @threads.sum(thread => thread.name.size + thread.code.sum(each => each.text.size + 1))
    + @questions.sum(question => question.text.size)
}

// Asks whether the program can meet a condition.
pub data Question { line: Int, text: Text, condition: Condition, expectation: Expectation? }

pub type Condition =
  | outcome(Expression)  // Its variables are the outcome's values.
  | hang

pub type Expectation = allowed | forbidden

pub data Thread { name: Text, code: List<Instruction> }

// Where an instruction is. Sites are ordered as the program is.
pub data Site { thread: Size, index: Size }

pub Site is Ordered

pub fn Program.instruction(self, site: Site) -> read Instruction {
  @threads[site.thread].code[site.index]
}

pub data Instruction {
  line: Int,
  column: Int,
  text: Text,
  action: Action,
  while_line: Int? = none,  // If it's the jump that repeats a loop, where that loop's `while` is.
}

pub fn Instruction.mark(self) -> Mark {
  match @action {
    :access(access) => access.mark
    :fence(mark) => mark
    :set(_, _) | :jump_unless(_, _) => :relaxed
  }
}

pub fn Instruction.is_marked(self) -> Bool { @mark() != :relaxed }

// A relaxed fence does nothing.
pub fn Instruction.remove_mark(edit self) {
  match edit @action {
    :access(access) => {
      access.mark = :relaxed
      @text = @text.cut_last(',').0 + ")"  // The mark is the last argument.
    }
    :fence(mark) => mark = :relaxed
    :set(_, _) | :jump_unless(_, _) => panic("only an access or a fence has a mark")
  }
}

// Gives an access or a fence this mark, in place of any that's written.
pub fn Instruction.set_mark(edit self, mark: Mark) {
  match edit @action {
    :access(access) => {
      access.mark = mark

      // A register may be named like a mark, so only the commas tell whether one is written.
      is_written = @text.count(",") > access.operation.operand_count()
      unmarked = if is_written { @text.cut_last(',').0 } else { @text.cut_last(')').0 }
      @text = "{unmarked.trim_end()}, {mark.name})"
    }
    :fence(_) => self = new_fence(@line, @column, mark)
    :set(_, _) | :jump_unless(_, _) => panic("only an access or a fence has a mark")
  }
}

pub fn new_fence(line: Int, column: Int, mark: Mark) -> Instruction {
  Instruction { line, column, text: "fence({mark.name})", action: :fence(mark) }
}

pub type Verb = load | store | add | swap | cas | fence

pub table accepts(verb: Verb, mark: Mark) -> Bool {
  :load                 | :relaxed or :acquire                      => true
  :store                | :relaxed or :release                      => true
  :add or :swap or :cas | :relaxed or :acquire or :release or :acq_rel => true
  :fence                | :acquire or :release or :acq_rel or :full => true
  _                     | _                                         => false
}

pub type Action =
  | set(register: Size, value: Expression)
  | access(Access)
  | fence(Mark)
  | jump_unless(condition: Expression, target: Size)

// The most terms that running it can evaluate.
pub fn Action.term_count(self) -> Int {
  match self {
    :set(_, value) | :jump_unless(value, _) => value.term_count()
    :fence(_) => 0
    :access(access) => match access.operation {
      :load => 0
      :store(value) | :add(value) | :swap(value) => value.term_count()
      :cas(expected, replacement) => expected.term_count() + replacement.term_count()
    }
  }
}

pub data Access {
  operation: Operation,
  location: Size,
  mark: Mark,
  register: Size?,  // Receives the value that's read.
}

pub type Operation =
  | load
  | store(Expression)
  | add(Expression)
  | swap(Expression)
  | cas(expected: Expression, replacement: Expression)

pub fn Operation.verb(self) -> Verb {
  match self {
    :load => :load
    :store(_) => :store
    :add(_) => :add
    :swap(_) => :swap
    :cas(_, _) => :cas
  }
}

// How many values follow its location.
fn Operation.operand_count(self) -> Int {
  match self {
    :load => 0
    :store(_) | :add(_) | :swap(_) => 1
    :cas(_, _) => 2
  }
}

// Whether the operation writes, given the value that it finds. A `cas` that fails is only a load.
pub fn Operation.writes(self, found: Int, registers: [Int]) -> Bool {
  match self {
    :load => false
    :cas(expected, _) => found == expected.evaluate(registers)
    :store(_) | :add(_) | :swap(_) => true
  }
}

pub fn Operation.new_value(self, found: Int, registers: [Int]) -> Int {
  match self {
    :load => panic("a load writes nothing")
    :add(amount) => Operator.plus.apply(found, amount.evaluate(registers))
    :store(value) | :swap(value) | :cas(_, value) => value.evaluate(registers)
  }
}
