import ./parser

// Makes the moves, each a thread and how far ahead it reads, and returns the final values.
fn run(source: Str, moves: [(Size, Size)]) -> List<Int>? {
  parsed = parser.parse(source)
  var state = State(parsed)
  for (thread, ahead) in moves {
    expect state.moves(parsed).has(Move { thread, ahead })
    _ = try state.step(parsed, Move { thread, ahead })
  }

  state.outcome(parsed)?.values
}

test "a load may read the old value or the new one" {
  source = `shared x thread a { store(x, 1) } thread b { r = load(x) }`
  expect run(source, [(0, 0), (1, 0)]) == [0, 1]
  expect run(source, [(0, 0), (1, 1)]) == [1, 1]
  expect run(source, [(0, 0)]) is none
}

test "each update returns the value that it found" {
  source =
    `shared x = 5 thread t { a = add(x, 2) b = swap(x, a) c = cas(x, 0, 1) d = cas(x, c, 9) }`
  expect run(source, [(0, 0); 4]) == [5, 7, 5, 5, 9]
}

test "a cas that fails may read a store that an update has replaced, but one that works can't" {
  source = `shared x thread a { add(x, 1) } thread b { r = cas(x, 7, 8) } thread c { cas(x, 0, 8) }`
  expect run(source, [(0, 0), (1, 0), (2, 1)]) == [0, 1]
  expect run(source, [(0, 0), (1, 0), (2, 0)]) is none
}

test "an overflow is reported with its line, but only if it can happen" {
  start = "shared x = 9223372036854775807\n"
  expect run(start + `thread a { add(x, 1) }`, [(0, 0)]) fails Fault { line: 2, .. }
  expect run(start + `thread a { swap(x, 0) } thread b { add(x, 1) }`, [(0, 0), (1, 0)]) is none
}
