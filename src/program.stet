// A program as it's run, with its names resolved to indexes.
import ./expression { Expression }
import ./memory { Mark }

pub data Program {
  locations: List<Text> = [],
  initial_values: List<Int> = [],
  registers: List<Text> = [],  // Those of all the threads, each named as in `reader.flag`.
  threads: List<Thread> = [],
}

pub data Thread { name: Text, code: List<Instruction> }

pub data Instruction { line: Int, text: Text, action: Action }

pub type Action = set(register: Size, value: Expression) | access(Access) | fence(Mark)

pub data Access {
  operation: Operation,
  location: Size,
  mark: Mark,
  register: Size?,  // Receives the value that's read.
}

pub type Operation =
  | load
  | store(Expression)
  | add(Expression)
  | swap(Expression)
  | cas(expected: Expression, replacement: Expression)
