// A program as it's run, with its names resolved to indexes.
import ./expression { Expression, Operator }
import ./memory { Mark }

pub data Program {
  locations: List<Text> = [],
  initial_values: List<Int> = [],
  registers: List<Text> = [],  // Those of all the threads, each named as in `reader.flag`.
  threads: List<Thread> = [],
  questions: List<Question> = [],
}

// The names of an outcome's values, in order.
pub fn Program.variable_names(self) -> List<Text> { @registers + @locations }

// Asks whether any outcome meets a condition, whose variables are the outcome's values.
pub data Question { line: Int, text: Text, condition: Expression, expectation: Expectation? }

pub type Expectation = allowed | forbidden

pub data Thread { name: Text, code: List<Instruction> }

pub data Instruction { line: Int, text: Text, action: Action }

pub fn Instruction.is_marked(self) -> Bool {
  match @action {
    :access(access) => access.mark != :relaxed
    :fence(mark) => mark != :relaxed
    :set(_, _) | :jump_unless(_, _) => false
  }
}

// A relaxed fence does nothing.
pub fn Instruction.remove_mark(edit self) {
  match edit @action {
    :access(access) => {
      access.mark = :relaxed
      @text = @text.cut_last(',').0 + ")"  // The mark is the last argument.
    }
    :fence(mark) => mark = :relaxed
    :set(_, _) | :jump_unless(_, _) => panic("only an access or a fence has a mark")
  }
}

pub type Action =
  | set(register: Size, value: Expression)
  | access(Access)
  | fence(Mark)
  | jump_unless(condition: Expression, target: Size)

// The most terms that running it can evaluate.
pub fn Action.term_count(self) -> Int {
  match self {
    :set(_, value) | :jump_unless(value, _) => value.term_count()
    :fence(_) => 0
    :access(access) => match access.operation {
      :load => 0
      :store(value) | :add(value) | :swap(value) => value.term_count()
      :cas(expected, replacement) => expected.term_count() + replacement.term_count()
    }
  }
}

pub data Access {
  operation: Operation,
  location: Size,
  mark: Mark,
  register: Size?,  // Receives the value that's read.
}

pub type Operation =
  | load
  | store(Expression)
  | add(Expression)
  | swap(Expression)
  | cas(expected: Expression, replacement: Expression)

// Whether the operation writes, given the value that it finds. A `cas` that fails is only a load.
pub fn Operation.writes(self, found: Int, registers: [Int]) -> Bool {
  match self {
    :load => false
    :cas(expected, _) => found == expected.evaluate(registers)
    :store(_) | :add(_) | :swap(_) => true
  }
}

pub fn Operation.new_value(self, found: Int, registers: [Int]) -> Int {
  match self {
    :load => panic("a load writes nothing")
    :add(amount) => Operator.plus.apply(found, amount.evaluate(registers))
    :store(value) | :swap(value) | :cas(_, value) => value.evaluate(registers)
  }
}
