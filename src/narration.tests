import ./parser

fn story_of(source: Str, moves: [(Size, Size)]) -> Narration {
  narrate(parser.parse(source), moves.map(((thread, ahead)) => Move { thread, ahead }))
}

fn Narration.remarks(self) -> List<Text> { @steps.map(step => step.remarks.join("; ")) }

test "an acquiring read shows what it inherits, and work on registers isn't a step" {
  source = `
    shared x, y
    thread a { v = 7 store(x, v) store(y, 1, release) }
    thread b { load(y, acquire) load(x) }
    `
  expect story_of(source, [(0, 0), (0, 0), (0, 0), (1, 1), (1, 0)]).remarks() == [
    "writes x=7",
    "writes y=1",
    "reads y=1 (step 2); could have read 0 (initial); inherits x=7 (step 1)",
    "reads x=7 (step 1)",
  ]
}

test "a fence shows what it inherits" {
  source = `shared x thread a { store(x, 1) fence(full) } thread b { fence(full) }`
  expect story_of(source, [(0, 0), (0, 0), (1, 0)]).remarks()
    == ["writes x=1", "", "inherits x=1 (step 1)"]
}

test "stores with equal values are told apart, even after one is ordered before another" {
  source = `shared x thread a { store(x, 1) load(x) } thread b { store(x, 1) load(x) }`
  story = story_of(source, [(0, 0), (1, 0), (0, 0), (1, 0)])
  expect story.remarks() == [
    "writes x=1",
    "writes x=1, ordered BEFORE 1 (step 1)",
    "reads x=1 (step 1)",
    "reads x=1 (step 2), STALE; could have read 1 (step 1)",
  ]
  expect story.histories == ["history of x: 0 (initial), 1 (step 2), 1 (step 1)"]
}

test "an update isn't said to have had a choice that another update took" {
  source = `shared x thread a { add(x, 1) } thread b { add(x, 1) } thread c { cas(x, 1, 5) }`
  expect story_of(source, [(0, 0), (1, 1), (2, 2)]).remarks() == [
    "reads x=0 (initial); writes x=1",
    "reads x=1 (step 1); writes x=2",
    "reads x=2 (step 2); could have read 0 (initial)",
  ]
}
