import random
import runtime
import ./parser
import ./retelling
import ./samples

fn story_of(source: Str, moves: [(Size, Size)]) -> Narration {
  narrate(parser.parse(source), moves.map(((thread, ahead)) => Move { thread, ahead }))
}

fn Narration.remarks(self) -> List<Text> { @steps.map(step => step.remarks.join("; ")) }

test "an acquiring read shows what it inherits, and work on registers isn't a step" {
  source = `
    shared x, y
    thread a { v = 7 store(x, v) store(y, 1, release) }
    thread b { load(y, acquire) load(x) }
    `
  expect story_of(source, [(0, 0), (0, 0), (0, 0), (1, 1), (1, 0)]).remarks() == [
    "writes x=7",
    "writes y=1",
    "reads y=1 (step 2); could have read 0 (initial); inherits x=7 (step 1)",
    "reads x=7 (step 1)",
  ]
}

test "a fence shows what it inherits" {
  source = `shared x thread a { store(x, 1) fence(full) } thread b { fence(full) }`
  expect story_of(source, [(0, 0), (0, 0), (1, 0)]).remarks()
    == ["writes x=1", "", "inherits x=1 (step 1)"]
}

test "stores with equal values are told apart, even after one is ordered before another" {
  source = `shared x thread a { store(x, 1) load(x) } thread b { store(x, 1) load(x) }`
  story = story_of(source, [(0, 0), (1, 0), (0, 0), (1, 0)])
  expect story.remarks() == [
    "writes x=1",
    "writes x=1, ordered BEFORE 1 (step 1)",
    "reads x=1 (step 1)",
    "reads x=1 (step 2), STALE; could have read 1 (step 1)",
  ]
  expect story.histories == ["history of x: 0 (initial), 1 (step 2), 1 (step 1)"]
}

test "an update isn't said to have had a choice that another update took" {
  source = `shared x thread a { add(x, 1) } thread b { add(x, 1) } thread c { cas(x, 1, 5) }`
  expect story_of(source, [(0, 0), (1, 1), (2, 2)]).remarks() == [
    "reads x=0 (initial); writes x=1",
    "reads x=1 (step 1); writes x=2",
    "reads x=2 (step 2); could have read 0 (initial)",
  ]
}

// The search shows only executions with few stale steps, so these are chosen at random instead.
fn random_execution(edit rng: random.Rng, program: Program) -> List<Move> {
  var state = State(program), made = List<Move>()
  for _ in 0..100 {
    move = rng.choice(state.moves(program)) else break
    (next, _) = state.after(program, move) else continue
    state = next
    made.push(move)
  }

  made
}

test "every remark in an execution is the one that a plain account gives" (seed: u64) {
  set_time_limit(120s)
  var rng = random.new(seed)
  for _ in 0..20 {
    // If every store writes the same value, only its step tells it from the others.
    var source = samples.random_sketch(edit rng).source()
    if rng.below(2) == 0 {
      source = source.replace(", 2, ", ", 1, ").replace(", 3, ", ", 1, ")
    }

    parsed = parser.parse(source)
    for _ in 0..5 {
      moves = random_execution(edit rng, parsed)
      (story, expected) = (narrate(parsed, moves), retelling.retell(parsed, moves))
      expect (source, story.steps, story.histories)
        == (source, expected.steps, expected.histories())
      if story.outcome is some(outcome) { expect outcome.values == expected.values() }
    }
  }
}

// Counts the runtime's steps, which unlike a time are the same on any machine.
fn work_of(job: fn()) -> Int {
  start = runtime.read(:test_steps) else panic("a test's steps are counted")
  job()
  (runtime.read(:test_steps) else panic("a test's steps are counted")) - start
}

// The execution of a program that has one thread.
fn only_execution(program: Program) -> List<Move> {
  var state = State(program), made = List<Move>()
  while state.moves(program) is [move] {
    _ = state.step(program, move) catch _ { panic("the program has no fault") }
    made.push(move)
  }

  made
}

test "a loop's reads are as quick to narrate after many stores as after few" {
  costs = [1, 300].map(stores => {
    parsed = parser.parse("""
      shared x, y
      thread a \{
        i = 0 while i < {stores} \{ store(x, i, release) i = i + 1 }
        i = 0 while i < 3000 \{ load(y) i = i + 1 }
      }
      """)
    moves = only_execution(parsed)
    work_of(() => {
      _ = narrate(parsed, moves) catch _ { panic("the program has no fault") }
    })
  })

  expect costs[1] < 3 * costs[0]
}

// One of each kind of step, including those that aren't shown.
const every_kind_of_step: List<Text> = [
  "load(x)",
  "load(y, acquire)",
  "store(x, 1, release)",
  "add(x, 1, acq_rel)",
  "swap(y, 1)",
  "cas(x, -1, 1)",
  "fence(acquire)",
  "fence(full)",
  "r = i",
  `if i {}`,
]

test "narrating a step adds a fixed amount to the work of running it" (stores: u8) {
  set_time_limit(120s)
  statement = every_kind_of_step[each(0..every_kind_of_step.size)]
  parsed = parser.parse("""
    shared x, y
    thread a \{
      i = 0 while i < {stores} \{ store(x, i, release) i = i + 1 }
      i = 0 while i < 100 \{ {statement} i = i + 1 }
    }
    """)
  moves = only_execution(parsed)
  running = work_of(() => {
    var state = State(parsed)
    for move in moves {
      _ = state.step(parsed, move) catch _ { panic("the program has no fault") }
    }
  })

  narrating = work_of(() => {
    _ = narrate(parsed, moves) catch _ { panic("the program has no fault") }
  })

  expect narrating - running <= 500 * moves.size
}
