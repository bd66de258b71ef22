// Evaluates with a = 7 and t.b = 0.
fn value_of(text: Str) -> Int {
  var input = scan.new(text)
  scope: Scope = Map.of_pairs([("a", 0), ("t.b", 1)])
  expression = parse(edit input, scope)
  input.expect_end()
  expression.evaluate([7, 0])
}

test value_of {
  "1 + 2 * 3"                 => 7
  "(1 + 2) * 3"               => 9
  "10 - 3 -2"                 => 5
  "-a / 2"                    => -3
  "-a % 2"                    => -1
  "a == 7 and t.b != 1"       => 1
  "1 or 1 and 0"              => 1
  "not a == 1"                => 1
  "not a and 1"               => 0
  "5 and 6"                   => 1
  "0 or 6"                    => 1
  "t.b != 0 and a / t.b"      => 0
  "t.b == 0 or a / t.b"       => 1
  "-9223372036854775808"      => Int.min_value()
  "-9223372036854775808 % -1" => 0
}

test "comparisons" (a: i8, b: i8) {
  right = each(a, b)
  expect value_of("{a} < {right}") == Int(a < right)
  expect value_of("{a} <= {right}") == Int(a <= right)
  expect value_of("{a} > {right}") == Int(a > right)
  expect value_of("{a} >= {right}") == Int(a >= right)
}

test "arithmetic never wraps" {
  expect value_of("9223372036854775807 + 1") fails ArithmeticError.overflow
  expect value_of("-9223372036854775808 / -1") fails ArithmeticError.overflow
  expect value_of("a % t.b") fails ArithmeticError.division_by_zero
}

test "a mistake is reported where it is" {
  expect value_of("1 + c") fails UnknownName { name: "c", start: 4 }
  expect value_of("1 +") fails scan.ParseError { message: "expected a value", .. }
  expect value_of("9223372036854775808") fails scan.ParseError { column: 1, .. }
  expect value_of("0x10") fails scan.ParseError { column: 1, .. }
  expect value_of("1 < a < 9") fails scan.ParseError { column: 8, .. }
}

test "a long expression is fine, but very deep nesting is refused" {
  expect value_of("0" + " + 1".repeat(5000)) == 5000
  expect value_of("(".repeat(90) + "1" + ")".repeat(90)) == 1
  expect value_of("(".repeat(1000)) fails TooDeep {}
}
