// Programs with branches and loops, for the axioms to judge. A sketch is unrolled into every trace
// through it, so this shares neither the parser's jumps nor the search's order of steps.
import ./axioms { Comparison, Decision, Event, Kind, Trace, Value }

// A constant, plus a register if it has a name.
pub data Operand { register: Text = "", constant: Int = 0 }

pub data Test { left: Operand, right: Operand, is_equal: Bool }

// It holds if any of its tests does.
pub type Condition = List<Test>

pub data Call {
  kind: Kind,
  mark: Text = "relaxed",
  location: Size = 0,
  register: Text = "",
  value: Operand = Operand {},
  expected: Operand = Operand {},
}

pub type Block = List<Statement>

pub type Statement =
  | call(Call)
  | set(Text, Operand)
  | branch(Condition, Block, otherwise: Block)
  | test_first(Condition, Block)
  | test_last(Block, Condition)

// Its registers are named as in `thread.register`.
pub data Sketch { threads: List<Block>, initial_values: List<Int> = [0, 0, 0] }

// Traces that go round a loop more often are left out. That loses no outcome if each loop either
// counts no higher than this, or repeats only after a pass that wrote nothing and whose registers
// are all set again, since the execution is still allowed without that pass.
const max_passes = 2

pub fn number(constant: Int) -> Operand { Operand { constant } }
pub fn plus(register: Str, constant: Int) -> Operand { Operand { register, constant } }

pub fn equals(register: Str, take right: Operand) -> Test {
  Test { left: Operand { register }, right, is_equal: true }
}

pub fn differs(register: Str, take right: Operand) -> Test {
  Test { left: Operand { register }, right, is_equal: false }
}

data Walk { trace: Trace, thread: Size = 0, registers: Map<Text, Value> = Map() }

fn Walk.value(self, operand: Operand) -> Value {
  held = @registers.get(operand.register) else Value {}
  Value { ..held, constant: held.constant + operand.constant }
}

// Supposes that the condition came out this way. The axioms drop the trace if it can't have.
fn Walk.deciding(take self, condition: Condition, was_true: Bool) -> Walk {
  any_of = condition.map(test => {
    Comparison { left: @value(test.left), right: @value(test.right), is_equal: test.is_equal }
  })

  @trace.decisions.push(Decision { any_of, was_true })
  self
}

fn Walk.through(self, block: [Statement]) -> List<Walk> {
  var walks: List<Walk> = [self]
  for statement in block { walks = walks.flat_map(walk => walk.past(statement)) }
  walks
}

fn Walk.past(take self, statement: Statement) -> List<Walk> {
  match statement {
    :call(call) => {
      Call { kind, mark, location, register, .. } = call
      (value, expected) = (@value(call.value), @value(call.expected))
      if register != "" { @registers[register] = Value { reader: @trace.events.size } }
      @trace.events.push(Event { thread: @thread, kind, location, mark, value, expected })
      [self]
    }
    :set(register, operand) => {
      @registers[register] = @value(operand)
      [self]
    }
    :branch(condition, block, otherwise) => {
      @deciding(condition, true).through(block) + @deciding(condition, false).through(otherwise)
    }
    :test_first(condition, block) => @around(condition, block, max_passes)
    :test_last(block, condition) => {
      @through(block).flat_map(walk => walk.around(condition, block, max_passes - 1))
    }
  }
}

fn Walk.around(self, condition: Condition, block: [Statement], passes_left: Int) -> List<Walk> {
  leaving: List<Walk> = [@deciding(condition, false)]
  if passes_left == 0 { return leaving }
  again = @deciding(condition, true).through(block)
  leaving + again.flat_map(walk => walk.around(condition, block, passes_left - 1))
}

// The sorted outcomes that the axioms allow, each with these registers and then the locations.
pub fn Sketch.outcomes(self, registers: [Text]) -> List<List<Int>> {
  var walks: List<Walk> = [Walk { trace: Trace { initial_values: @initial_values } }]
  for thread, block in @threads {
    walks = walks.flat_map(walk => Walk { ..walk, thread }.through(block))
  }

  var found = Set<List<Int>>()
  for walk in walks {
    values = registers.map(register => walk.value(Operand { register }))
    found.add_all(axioms.outcomes(walk.trace, values))
  }

  found.keys().sorted()
}

pub fn Sketch.source(self) -> Text {
  locations = List.filled_by(@initial_values.size, index => "v{index} = {@initial_values[index]}")
  var source = "shared {locations.join(", ")}\n"
  for thread, block in @threads { source.add("thread t{thread} {block_source(block)}\n") }
  source
}

fn block_source(block: [Statement]) -> Text {
  "\{ {block.map(statement => statement.source()).join("; ")} }"
}

fn Statement.source(self) -> Text {
  match self {
    :call(call) => call.source()
    :set(register, operand) => "{short_name(register)} = {operand.source()}"
    :branch(condition, block, otherwise) => {
      rest: Text = match otherwise {
        [] => ""
        [only] if only is :branch(_, _, _) => " else {only.source()}"
        else => " else {block_source(otherwise)}"
      }

      "if {condition_source(condition)} {block_source(block)}{rest}"
    }
    :test_first(condition, block) => "while {condition_source(condition)} {block_source(block)}"
    :test_last(block, condition) => "do {block_source(block)} while {condition_source(condition)}"
  }
}

fn Call.source(self) -> Text {
  arguments: Text = match @kind {
    :fence => ""
    :load => "v{@location}, "
    :cas => "v{@location}, {@expected.source()}, {@value.source()}, "
    :store | :add | :swap => "v{@location}, {@value.source()}, "
  }

  target: Text = if @register == "" { "" } else { "{short_name(@register)} = " }
  "{target}{@kind.name}({arguments}{@mark})"
}

fn condition_source(condition: [Test]) -> Text {
  tests = condition.map(test => {
    "{test.left.source()} {if test.is_equal { "==" } else { "!=" }} {test.right.source()}"
  })

  tests.join(" or ")
}

fn Operand.source(self) -> Text {
  if @register == "" { "{@constant}" } else { "{short_name(@register)} + {@constant}" }
}

fn short_name(register: Str) -> Str {
  register.cut('.').1 else panic("a register names its thread")
}
