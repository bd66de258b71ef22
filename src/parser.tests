import random
import ./samples

test "names are resolved, and each thread has its own registers" {
  source = `
    shared x, y = -3
    thread a { r = 5; store(y, r, release) }
    thread b {
      fence(full)
      r = cas(x, 0,  // a comment
              1)
    }
    `
  parsed = parse(source)
  expect parsed.locations == ["x", "y"] and parsed.initial_values == [0, -3]
  expect parsed.registers == ["a.r", "b.r"]

  store = Access { operation: :store(:variable(0)), location: 1, mark: :release, register: none }
  expect parsed.threads[0].code.map(each => each.action) == [:set(0, :number(5)), :access(store)]

  cas = Access { operation: :cas(:number(0), :number(1)), location: 0, mark: :relaxed, register: 1 }
  expect parsed.threads[1].code == [
    Instruction { line: 4, column: 3, text: "fence(full)", action: :fence(:full) },
    Instruction { line: 5, column: 3, text: "r = cas(x, 0, 1)", action: :access(cas) },
  ]
}

fn mistake(source: Str) -> Text {
  _ = parse(source) catch e { return "{e.column}: {e.message}" }
  "none"
}

test mistake {
  ""                         => "1: expected `shared` or `thread`"
  "shared x, x"              => "11: `x` is declared twice"
  "shared load"              => "8: expected a name, but `load` is a reserved word"
  `thread a {} thread a {}`  => "20: `a` is declared twice"
  `thread a {} shared x`     => "13: expected `ask` or `expect`. Locations come first, then threads, then questions"
  `thread a {} expect 1`     => "20: expected `allowed` or `forbidden`"
  `thread a { r = 1 } ask r` => "24: `r` has no value here: name a location, or a register as `thread.register`"
  `thread a {`               => "11: expected `}`"
}

fn mistake_in_thread(body: Str) -> Text { mistake("shared x thread a \{\n{body} }") }

test mistake_in_thread {
  "x = 1"                => "1: `x` is shared, so write `store(x, value)`"
  "r = x"                => "5: `x` has no value here: {register_advice}"
  "r = add(x, r)"        => "12: `r` has no value here: {register_advice}"
  "r = load(y)"          => "10: `y` isn't declared: add `shared y` at the top"
  "r = store(x, 1)"      => "5: a store has no result"
  "r = fence(full)"      => "5: a fence has no result"
  "r = load(x, release)" => "13: expected a mark that suits load: relaxed, acquire"
  "store(x, 1, acquire)" => "13: expected a mark that suits store: relaxed, release"
  "fence()"              => "7: expected a mark that suits fence: acquire, release, acq_rel, full"
  "smp_mb()"             => "1: expected load, store, add, swap, cas, fence or `smp_mb = value`"
}

test "a do needs its while" {
  expect mistake_in_thread(`do {} r = 1`) == "7: expected `while`"
}

test "deep nesting is a parse error" {
  expect mistake_in_thread(`if 1 {`.repeat(1000)).ends_with("this is nested too deeply")
  expect mistake_in_thread("r = " + "(".repeat(1000)).ends_with("this is nested too deeply")
}

test "a `;` may follow a declaration, a thread or a question" {
  expect parse(`shared x; thread a { store(x, 1); }; expect allowed x == 1;`)
    == parse(`shared x  thread a { store(x, 1)  }  expect allowed x == 1`)
}

fn conditions(source: Str) -> List<Condition> {
  parse(source).questions.map(question => question.condition)
}

test "`hang` is a question's condition, whatever ends it" {
  gap = each(" ", ";", "\n", " // and x\n", "// and x\r\n;")
  source = `shared x thread a {} ask hang` + "{gap}expect allowed x{gap}expect forbidden hang{gap}"
  expect conditions(source) == [:hang, :outcome(:variable(0)), :hang]
  expect parse(source).questions.map(question => question.text) == ["hang", "x", "hang"]
}

test "`hang` has to stand alone" {
  before = each("", "not ", "-", "(", "x or ", "1 + (")
  after = each(" and x == 1", " or hang", "==1", " < 1", " -1", "*2", " // comment\n and x")
  refusal = "{before.size + 1}: `hang` has to stand alone, as the whole condition"
  start = `shared x thread a {} ask` + "\n"
  expect mistake("{start}{before}hang{after}") == refusal
  if before != "" { expect mistake("{start}{before}hang") == refusal }
}

test "`hang` isn't a reserved word, and only a location takes its place in a question" {
  expect conditions(`shared hang thread a {} ask hang ask (hang)`)
    == [:outcome(:variable(0)), :outcome(:variable(0))]
  expect conditions(`shared hangs thread hang { hang = 1 } ask hang.hang ask hangs ask hang`)
    == [:outcome(:variable(0)), :outcome(:variable(1)), :hang]
  expect mistake_in_thread("r = hang") == "5: `hang` has no value here: {register_advice}"
}

// A loop's jump keeps the source of the whole loop as its text, which is never shown.
fn without_jump_texts(take parsed: Program) -> Program {
  for edit thread in parsed.threads {
    for edit instruction in thread.code {
      if instruction.action is :jump_unless(_, _) { instruction.text = "" }
    }
  }

  parsed
}

test "ending any lines with `;` leaves the program as it was" (seed: u64) {
  var rng = random.new(seed)
  statements = samples.random_sketch(edit rng).source().replace("; ", "\n")
  source = "shared first, second = -1\n{statements}ask v0 == 1\nexpect forbidden not v1"
  ended = source.lines().map(line => line + samples.pick(edit rng, ["", ";", " ; ; // comment"]))
  expect without_jump_texts(parse(ended.join("\n"))) == without_jump_texts(parse(source))
}
