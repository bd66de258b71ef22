// Arithmetic and conditions on 64-bit integers. As in C, a condition holds if it isn't 0.
import scan { Scanner }

// Operators at a higher level bind more tightly. A symbol comes before any that it starts with.
pub table Operator | symbol: Str | level: Int {
  either           | "or"        | 1
  both             | "and"       | 2
  equal            | "=="        | 3
  unequal          | "!="        | 3
  at_most          | "<="        | 3
  less             | "<"         | 3
  at_least         | ">="        | 3
  greater          | ">"         | 3
  plus             | "+"         | 4
  minus            | "-"         | 4
  times            | "*"         | 5
  divide           | "/"         | 5
  remainder        | "%"         | 5
}

const comparison_level = 3
const highest_level = 5

pub type Expression =
  | number(Int)
  | variable(Size)
  | chain(Expression, List<(Operator, Expression)>)  // Applied from left to right.

pub table ArithmeticError | message: Str {
  overflow                | "a value doesn't fit in 64 bits"
  division_by_zero        | "a value is divided by zero"
}

pub fn Expression.evaluate(self, variables: [Int]) -> Int {
  match self {
    :number(value) => value
    :variable(index) => variables[index]
    :chain(first, rest) => {
      var value = first.evaluate(variables)
      for (operator, operand) in rest {
        if operator == :either and value != 0 { return 1 }
        if operator == :both and value == 0 { return 0 }
        value = operator.apply(value, operand.evaluate(variables))
      }

      value
    }
  }
}

// How many numbers and variables it has.
pub fn Expression.term_count(self) -> Int {
  :chain(first, rest) = self else return 1
  first.term_count() + rest.sum(((_, operand)) => operand.term_count())
}

pub fn Expression.negated(take self) -> Expression { :chain(:number(0), [(:equal, self)]) }

pub fn Operator.apply(self, left: Int, right: Int) -> Int {
  if self is :divide | :remainder and right == 0 { fail ArithmeticError.division_by_zero }
  exact: i128 = match self {
    :either => Int(left != 0 or right != 0)
    :both => Int(left != 0 and right != 0)
    :equal => Int(left == right)
    :unequal => Int(left != right)
    :at_most => Int(left <= right)
    :less => Int(left < right)
    :at_least => Int(left >= right)
    :greater => Int(left > right)
    :plus => i128(left) + right
    :minus => i128(left) - right
    :times => i128(left) * right
    :divide => i128(left) / right
    :remainder => i128(left) % right
  }

  Int.of(exact) else fail ArithmeticError.overflow
}

// The index of each variable that an expression may name.
pub type Scope = Map<Text, Size>

// An expression has a name that isn't in its scope. What to advise is up to the caller.
pub data UnknownName { name: Text, start: Size }

// A name may have a dot, as `reader.flag` does.
pub const name_bytes = ascii_set_where(c => c is 'a'..='z' | 'A'..='Z' | '0'..='9' | '_' | '.')

pub fn parse(edit input: Scanner, scope: Scope) -> Expression { parse_level(edit input, scope, 1) }

// Parses an expression that has no operators below this level, outside parentheses.
fn parse_level(edit input: Scanner, scope: Scope, level: Int) -> Expression {
  max_depth 600  // Each pair of parentheses takes six.

  if level == comparison_level and input.eat_keyword("not", name_bytes) {
    return parse_level(edit input, scope, level).negated()
  }

  if level > highest_level {
    if input.eat_token("(") {
      inner = parse_level(edit input, scope, 1)
      input.expect_token(")")
      return inner
    }

    if starts_number(edit input) { return :number(parse_number(edit input)) }
    if input.eat_token("-") {
      return :chain(:number(0), [(:minus, parse_level(edit input, scope, level))])
    }

    return parse_variable(edit input, scope)
  }

  first = parse_level(edit input, scope, level + 1)
  var rest = List<(Operator, Expression)>()
  while eat_operator(edit input, level) is some(operator) {
    if level == comparison_level and not rest.is_empty() {
      fail input.error("comparisons can't be chained, so join them with `and`")
    }

    rest.push((operator, parse_level(edit input, scope, level + 1)))
  }

  if rest.is_empty() { first } else { :chain(first, rest) }
}

fn eat_operator(edit input: Scanner, level: Int) -> Operator? {
  for operator in Operator.all {
    if operator.level != level { continue }
    is_word = operator is :either | :both
    if is_word and input.eat_keyword(operator.symbol, name_bytes) { return operator }
    if not is_word and input.eat_token(operator.symbol) { return operator }
  }

  none
}

pub fn starts_operator(input: Scanner) -> Bool {
  var ahead = copy input
  for level in 1..=highest_level {
    if eat_operator(edit ahead, level) is not none { return true }
  }

  false
}

fn starts_number(edit input: Scanner) -> Bool {
  _ = input.skip_to_token()
  input.rest.trim_prefix("-").get(0) is some(first) and first.is_digit()
}

pub fn parse_number(edit input: Scanner) -> Int {
  if not starts_number(edit input) { fail input.error("expected a number") }
  start = input.offset()
  _ = input.eat("-")
  input.skip_while(name_bytes)
  input.text_since(start).to_int()
    else fail input.error_at(start, "expected a decimal integer that fits in 64 bits")
}

fn parse_variable(edit input: Scanner, scope: Scope) -> Expression {
  _ = input.skip_to_token()
  start = input.offset()
  name = input.eat_word(name_bytes)
  if name.is_empty() { fail input.error("expected a value") }
  :variable(scope.get(name) else fail UnknownName { name, start })
}
