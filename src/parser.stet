// Turns source text into a Program. README.md describes the language.
import scan { Scanner }
import ./expression { Expression, Scope, UnknownName, name_bytes }
import ./memory { Mark }
import ./program {
  Access, Action, Condition, Expectation, Instruction, Operation, Program, Question, Thread, Verb,
  accepts,
}

const keywords: List<Text> = ["shared", "thread", "if", "else", "while", "do", "and", "or", "not"]

const register_advice = "use a register that's set above, as by `r = load(x)`"
const question_advice = "name a location, or a register as `thread.register`"

const always_jump = Expression.number(0)

type Parser {
  input: Scanner,
  line_starts: List<Size>,
  program: Program = Program {},
  locations: Set<Text> = Set(),
  thread_names: Set<Text> = Set(),

  // These describe the thread that's being parsed.
  thread: Thread = Thread { name: "", code: [] },
  registers: Scope = Map(),
}

pub fn parse(written: Str) -> Program {
  // A CR alone ends a line too, but the scanner only knows LF.
  source = written.replace("\r\n", "\n").replace("\r", "\n")
  var parser = Parser {
    input: scan.new(source, scan.Comments { line: "//" }),
    line_starts: line_starts(source),
  }

  parser.whole_program() catch TooDeep(_) { fail parser.input.error("this is nested too deeply") }
  parser.program
}

// scan.LineIndex would count along the whole line for the column of each statement on it.
fn line_starts(source: Str) -> List<Size> {
  var starts: List<Size> = [0]
  for offset, byte in source.bytes {
    if byte == '\n' { starts.push(offset + 1) }
  }

  starts
}

fn Parser.line_at(self, offset: Size) -> Int {
  @line_starts.partition_point(start => start <= offset)
}

fn Parser.whole_program(edit self) {
  while @eat("shared") {
    @location_declaration()
    while @input.eat_token(",") { @location_declaration() }
    @skip_semicolons()
  }

  while @eat("thread") {
    @thread_declaration()
    @skip_semicolons()
  }

  if @program.threads.is_empty() { fail @input.error("expected `shared` or `thread`") }

  var scope = Scope()
  for index, name in @program.variable_names() { scope[name] = index }
  while @input.skip_to_token() is not none {
    @question(scope)
    @skip_semicolons()
  }
}

fn Parser.skip_semicolons(edit self) {
  while @input.eat_token(";") {}
}

fn Parser.question(edit self, scope: Scope) {
  var expectation: Expectation? = none
  if @eat("expect") {
    word_start = @token_start()
    expectation = Expectation.from_name(@input.eat_word(name_bytes))
    if expectation is none {
      fail @input.error_at(word_start, "expected `allowed` or `forbidden`")
    }
  } else if not @eat("ask") {
    fail @input.error(
      "expected `ask` or `expect`. Locations come first, then threads, then questions"
    )
  }

  start = @token_start()
  condition: Condition = if @eat_hang() { :hang } else { :outcome(@outcome_condition(scope)) }
  line = @line_at(start)
  @program.questions.push(Question { line, text: @text_since(start), condition, expectation })
}

// Takes `hang`, unless that's a location's name or the start of a longer condition.
fn Parser.eat_hang(edit self) -> Bool {
  var ahead = copy @input
  if @locations.has("hang") or not ahead.eat_keyword("hang", name_bytes) { return false }
  not expression.starts_operator(ahead) and @eat("hang")
}

fn Parser.outcome_condition(edit self, scope: Scope) -> Expression {
  expression.parse(edit @input, scope) catch UnknownName(unknown) {
    if unknown.name != "hang" { fail @no_value_error(unknown, question_advice) }
    fail @input.error_at(unknown.start, "`hang` has to stand alone, as the whole condition")
  }
}

fn Parser.location_declaration(edit self) {
  start = @token_start()
  name = @name()
  if not @locations.add(name) { fail @input.error_at(start, "`{name}` is declared twice") }
  value = if @input.eat_token("=") { expression.parse_number(edit @input) } else { 0 }
  @program.locations.push(name)
  @program.initial_values.push(value)
}

fn Parser.thread_declaration(edit self) {
  start = @token_start()
  name = @name()
  if not @thread_names.add(name) { fail @input.error_at(start, "`{name}` is declared twice") }
  @thread = Thread { name, code: [] }
  @registers.clear()
  @block()
  @program.threads.push(@thread)
}

fn Parser.block(edit self) {
  max_depth 100

  @input.expect_token("\{")
  while not @input.eat_token("}") {
    if @input.is_at_end() { fail @input.error("expected `}`") }
    if not @input.eat_token(";") { @statement() }
  }
}

fn Parser.statement(edit self) {
  start = @token_start()
  top = @thread.code.size
  if @eat("if") {
    @conditional()
  } else if @eat("while") {
    exit = @condition()
    @block()
    @emit(start, :jump_unless(always_jump, top), while_line: @line_at(start))
    @land(exit)
  } else if @eat("do") {
    @block()
    while_line = @line_at(@token_start())
    if not @eat("while") { fail @input.error("expected `while`") }
    condition_start = @token_start()
    @emit(condition_start, :jump_unless(@value().negated(), top), while_line)
  } else {
    @emit(start, if @eat_verb() is some(verb) { @call(verb) } else { @assignment() })
  }
}

// Parses what follows `if`, with any `else if` and `else`.
fn Parser.conditional(edit self) {
  var exits = List<Size>()
  loop {
    skip = @condition()
    @block()
    has_else = @eat("else")
    if has_else { exits.push(@emit_forward_jump(@input.offset(), always_jump)) }
    @land(skip)
    if not has_else { break }
    if not @eat("if") {
      @block()
      break
    }
  }

  for exit in exits { @land(exit) }
}

// Parses a condition, and returns the jump that's taken if it doesn't hold.
fn Parser.condition(edit self) -> Size {
  start = @token_start()
  @emit_forward_jump(start, @value())
}

// The jump has no target until it's passed to `land`.
fn Parser.emit_forward_jump(edit self, start: Size, take condition: Expression) -> Size {
  @emit(start, :jump_unless(condition, 0))
  @thread.code.size - 1
}

// Makes a forward jump go to the next instruction that's emitted.
fn Parser.land(edit self, jump: Size) {
  here = @thread.code.size
  :jump_unless(_, target) = edit @thread.code[jump].action else panic("only a jump can land")
  target = here
}

fn Parser.assignment(edit self) -> Action {
  start = @token_start()
  name = @name()
  if @locations.has(name) {
    fail @input.error_at(start, "`{name}` is shared, so write `store({name}, value)`")
  }

  if not @input.eat_token("=") {
    fail @input.error_at(start, "expected load, store, add, swap, cas, fence or `{name} = value`")
  }

  // The right side is parsed first, so that it can't use a register that's new here.
  verb_start = @token_start()
  verb = @eat_verb() else {
    value = @value()
    return :set(@register(name), value)
  }

  if verb is not :store and @call(verb) is :access(access) {
    return :access(Access { ..access, register: @register(name) })
  }

  fail @input.error_at(verb_start, "a {verb.name} has no result")
}

// Parses the arguments of a verb.
fn Parser.call(edit self, verb: Verb) -> Action {
  @input.expect_token("(")
  if verb == :fence {
    mark = @mark(verb)
    @input.expect_token(")")
    return :fence(mark)
  }

  location = @location()
  operation: Operation = match verb {
    :load => :load
    :store => :store(@operand())
    :add => :add(@operand())
    :swap => :swap(@operand())
    :cas => :cas(@operand(), @operand())
    :fence => panic("a fence was handled above")
  }

  mark: Mark = if @input.eat_token(",") { @mark(verb) } else { :relaxed }
  @input.expect_token(")")
  :access(Access { operation, location, mark, register: none })
}

fn Parser.mark(edit self, verb: Verb) -> Mark {
  start = @token_start()
  if Mark.from_name(@input.eat_word(name_bytes)) is some(mark) and accepts(verb, mark) {
    return mark
  }

  choices = Mark.all.filter(mark => accepts(verb, mark)).map(mark => mark.name).join(", ")
  fail @input.error_at(start, "expected a mark that suits {verb.name}: {choices}")
}

fn Parser.location(edit self) -> Size {
  start = @token_start()
  name = @name()
  @locations.position(name)
    else fail @input.error_at(start, "`{name}` isn't declared: add `shared {name}` at the top")
}

// Returns the index of the thread's register, which is created when it's first set.
fn Parser.register(edit self, name: Str) -> Size {
  if @registers.get(name) is some(index) { return index }
  index = @program.registers.size
  @registers[name] = index
  @program.registers.push("{@thread.name}.{name}")
  index
}

fn Parser.operand(edit self) -> Expression {
  @input.expect_token(",")
  @value()
}

fn Parser.value(edit self) -> Expression {
  expression.parse(edit @input, @registers) catch UnknownName(unknown) {
    fail @no_value_error(unknown, register_advice)
  }
}

fn Parser.no_value_error(self, unknown: UnknownName, advice: Str) -> scan.ParseError {
  @input.error_at(unknown.start, "`{unknown.name}` has no value here: {advice}")
}

fn Parser.name(edit self) -> Text {
  start = @token_start()
  name = @input.eat_word(name_bytes)
  if name.is_empty() or name[0].is_digit() or name.has('.') {
    fail @input.error_at(start, "expected a name")
  }

  if keywords.has(name) or Verb.from_name(name) is not none {
    fail @input.error_at(start, "expected a name, but `{name}` is a reserved word")
  }

  name
}

fn Parser.eat(edit self, keyword: Str) -> Bool { @input.eat_keyword(keyword, name_bytes) }

fn Parser.eat_verb(edit self) -> Verb? {
  for verb in Verb.all {
    if @eat(verb.name) { return verb }
  }

  none
}

fn Parser.token_start(edit self) -> Size {
  _ = @input.skip_to_token()
  @input.offset()
}

fn Parser.emit(edit self, start: Size, take action: Action, while_line: Int? = none) {
  line = @line_at(start)
  column = start - @line_starts[line - 1] + 1  // Outside a comment, a character is one byte.
  @thread.code.push(Instruction { line, column, text: @text_since(start), action, while_line })
}

// Returns the source on one line, without its comments.
fn Parser.text_since(self, start: Size) -> Text {
  lines = @input.text_since(start).lines()
  lines.flat_map(line => line.cut_text("//").0.words().list()).join(" ")
}
