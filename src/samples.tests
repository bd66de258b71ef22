// Generates small programs, for the tests of several modules.
import random
import ./axioms { Event, Kind, Value }
import ./exploration { explore_within }
import ./parser
import ./program { Program }
import ./sketches { Block, Call, Sketch, Statement, differs, equals, number, plus }

// Random programs seldom have the shapes where ordering matters, so most start from these classics.
// Each word is a thread, in which a capital writes a location and a small letter reads it.
const shapes: List<Text> = [
  "XY yx", "Xy Yx", "xY yX", "XY YX", "XY Yx", "XY yX", "XX xx", "X xY yx", "X xy Yx", "XY Y yx",
  "XY yZ zx", "Xy Yz Zx", "X Y xy yx", "XY yz Zx", "XYY yx", "XY yyx", "XY yY yx", "XY yx X",
  "Xy Yx X", "XY yx X Y",
]

pub fn pick<T: Copy>(edit rng: random.Rng, items: [T]) -> T { items[rng.below(items.size)] }

fn random_shape(edit rng: random.Rng) -> Text {
  if rng.below(4) != 0 { return pick(edit rng, shapes) }
  var shape = ""
  for _ in 0..5 {
    shape.add(pick(edit rng, ["x", "X", "y", "Y", " x", " X", " y", " Y"]))
  }

  shape
}

// Fills a shape in with marks, fences and updates.
pub fn random_events(edit rng: random.Rng) -> List<Event> {
  var events = List<Event>()
  shape = random_shape(edit rng)
  for thread, word in shape.words().list() {
    for index, letter in word.bytes {
      if index > 0 and rng.below(2) == 0 {
        mark = pick(edit rng, ["acquire", "release", "acq_rel", "full", "full"])
        events.push(Event { thread, kind: :fence, location: 0, mark })
      }

      plain: Kind = if letter < 'a' { :store } else { :load }
      kind = if rng.below(5) == 0 { pick(edit rng, [Kind.add, Kind.swap, Kind.cas]) } else { plain }
      mark = match kind {
        :load => pick(edit rng, ["relaxed", "acquire"])
        :store => pick(edit rng, ["relaxed", "release"])
        else => pick(edit rng, ["relaxed", "acquire", "release", "acq_rel"])
      }

      location = Int(letter.lower_ascii() - 'x')
      value = 1 + events.count(event => event.kind != :fence and event.location == location)
      expected = Value { constant: rng.below(2) }
      events.push(Event {
        thread,
        kind,
        location,
        mark,
        value: Value { constant: value },
        expected,
      })
    }
  }

  events
}

pub fn source_of(events: [Event]) -> Text {
  var source = "shared v0, v1, v2"
  for id, event in events {
    if id == 0 or events[id - 1].thread != event.thread {
      source.add("{if id == 0 { "" } else { "}" }}\nthread t{event.thread} \{\n")
    }

    arguments = match event.kind {
      :fence => ""
      :load => "v{event.location}, "
      :cas => "v{event.location}, {event.expected.constant}, {event.value.constant}, "
      :store | :add | :swap => "v{event.location}, {event.value.constant}, "
    }

    if event.reads() { source.add("r{id} = ") }
    source.add("{event.kind.name}({arguments}{event.mark})\n")
  }

  source + "}"
}

// Adds branches, work on registers and a loop to such a program. Every one can be explored to the
// end, and its loop is of a kind that Sketch.outcomes covers.
pub fn random_sketch(edit rng: random.Rng) -> Sketch {
  events = random_events(edit rng)
  looped = rng.below(events.size)
  var threads = List.filled(events[events.size - 1].thread + 1, Block())

  // Each thread is built from its end, so that a branch can take in the rest of it.
  for id, event in reverse events {
    Event { thread, kind, location, mark, value, expected } = event
    register: Text = if event.reads() { "t{thread}.r{id}" } else { "" }
    var call = Call {
      kind,
      mark,
      location,
      register,
      value: number(value.constant),
      expected: number(expected.constant),
    }

    // It may write a value that the thread has read.
    reader = events[..id].find_last_where(earlier => earlier.thread == thread and earlier.reads())
    if reader is some(earlier) and rng.below(3) == 0 {
      call.value = plus("t{thread}.r{earlier}", 1)
    }

    first: Block = if id == looped {
      random_loop(edit rng, call, "t{thread}.i")
    } else {
      [:call(call)]
    }

    rest = if event.reads() and rng.below(2) == 0 {
      [random_branch(edit rng, call, "t{thread}.other", threads[thread])]
    } else {
      copy threads[thread]
    }

    threads[thread] = first + rest
  }

  Sketch { threads }
}

fn random_loop(edit rng: random.Rng, call: Call, spare: Str) -> Block {
  register = call.register
  fence =
    Statement.call(Call { kind: :fence, mark: pick(edit rng, ["acquire", "release", "full"]) })
  body: Block = if rng.below(3) == 0 { [:call(call), fence] } else { [:call(call)] }
  waits = equals(register, number(rng.below(2)))
  counts = body + [:set(spare, plus(spare, 1))]
  is_unfinished = differs(spare, number(1 + rng.below(2)))
  match (call.kind, rng.below(4)) {
    // It waits for a value, takes a lock, or retries an increment.
    (:load, 0) => [:test_last(body, [waits])]
    (:load, 1) => [:set(register, waits.right), :test_first([waits], body)]
    (:cas, 0 | 1) => [:test_last(body, [differs(register, call.expected)])]
    (:add | :swap, 0) => {
      load = Call { kind: :load, location: call.location, register: spare }
      cas = Call { ..call, kind: :cas, expected: plus(spare, 0), value: plus(spare, 1) }
      [:test_last([:call(load), :call(cas)], [differs(register, plus(spare, 0))])]
    }

    // It counts.
    (_, 2) => [:set(spare, number(0)), :test_first([is_unfinished], counts)]
    else => [:set(spare, number(0)), :test_last(counts, [is_unfinished])]
  }
}

// Runs `rest` only if the call read a certain value, or only if it didn't.
fn random_branch(edit rng: random.Rng, call: Call, spare: Str, rest: Block) -> Statement {
  test = equals(call.register, number(rng.below(2)))
  notes: Block = [:set(spare, plus(call.register, 5))]
  writes: Block = [:call(Call { kind: :store, location: rng.below(2), value: number(9) })]
  match rng.below(5) {
    0 => :branch([test], rest, [])
    1 => :branch([test], rest, writes)
    2 => :branch([test], notes, rest)
    3 => :branch([differs(call.register, test.right)], rest, [])
    else => :branch([equals(call.register, number(2))], writes, [:branch([test], rest, notes)])
  }
}

// A program with loops that may never end. Every one can be explored to the end.
fn random_waiting_source(edit rng: random.Rng) -> Text {
  if rng.below(3) == 0 { random_sketch(edit rng).source() } else { random_wakeup(edit rng) }
}

// One of those programs, and the least budget with which its exploration finishes.
pub data WaitingProgram { source: Text, parsed: Program, needed: Size }

pub fn random_waiting_program(edit rng: random.Rng) -> WaitingProgram {
  source = random_waiting_source(edit rng)
  trace(source)
  parsed = parser.parse(source)
  WaitingProgram { source, parsed, needed: explore_within(parsed, 1_000_000).spent }
}

// Each thread that reads certain values goes to sleep, and each that reads others wakes them. Those
// values are often ones that the marks forbid.
fn random_wakeup(edit rng: random.Rng) -> Text {
  (events, values) = if rng.below(2) == 0 {
    forbidden_outcome(edit rng)
  } else {
    any_outcome(edit rng)
  }

  var tests = List.filled(events[events.size - 1].thread + 1, List<Text>()), read_count = 0
  for id, event in events {
    if not event.reads() { continue }
    tests[event.thread].push("r{id} == {values[read_count]}")
    read_count += 1
  }

  var source = ""
  for thread, part in source_of(events).split('}').list()[..tests.size] {
    condition = tests[thread].join(" and ")
    sleep = pick(edit rng, sleeps)
    ending: Text = if condition == "" {
      ""
    } else {
      "if {condition} \{\n{sleep}\n} else \{\nstore(woken, 1)\n}\n"
    }

    source.add("{part}{ending}}")
  }

  source.replace("shared ", "shared woken, ")
}

fn any_outcome(edit rng: random.Rng) -> (List<Event>, List<Int>) {
  events = random_events(edit rng)
  values = pick(edit rng, unmarked_outcomes(events))
  (events, values)
}

fn forbidden_outcome(edit rng: random.Rng) -> (List<Event>, List<Int>) {
  loop {
    events = random_events(edit rng)
    allowed = axioms.straight_outcomes(events)
    forbidden = unmarked_outcomes(events).filter(values => not allowed.has(values))
    if forbidden.is_empty() { continue }
    values = pick(edit rng, forbidden)
    return (events, values)
  }
}

fn unmarked_outcomes(events: [Event]) -> List<List<Int>> {
  axioms.straight_outcomes(events.map(event => Event { ..event, mark: "relaxed" })).keys()
}

const sleeps: List<Text> = [
  "do \{\nk = load(woken)\n} while not k",
  "k = 0\nwhile not k \{\nk = cas(woken, 2, 3)\nif k \{\n} else \{\nj = 1\n}\n}",
  "k = load(woken)\nwhile not k \{\nk = load(woken)\n}",
  "while 1 \{\n}",
]

// Threads that spin on `swap`, so there's no end of states. With no marks, an increment can be
// lost.
pub fn swap_lock(thread_count: Int) -> Text {
  body = `{ do { h = swap(lock, 1) } while h  n = load(count) store(count, n + 1) store(lock, 0) }`
  threads = List.filled_by(thread_count, index => "thread t{index} {body}\n")
  "shared lock, count\n{threads.join("")}expect forbidden count != {thread_count}\n"
}

// A program that may have no end of states, since its threads can spin on a write or count.
pub fn random_endless_source(edit rng: random.Rng) -> Text {
  source = random_waiting_source(edit rng)
  match rng.below(4) {
    0 => swap_lock(2 + rng.below(5))
    1 => source + ` thread counter { n = 0 do { r = load(v0) n = n + 1 } while r == 0 }`
    2 => source + ` thread spinner { do { r = swap(v1, 0) } while r == 0 }`
    else => source
  }
}

// A program with a statement on each line. It may hang, and may ask about that. Its other questions
// are mostly about outcomes that are stale.
pub fn random_troubled_source(edit rng: random.Rng) -> Text {
  var source =
    random_waiting_source(edit rng).replace("; ", "\n").replace("\{ ", "\{\n").replace(" }", "\n}")
  if rng.below(2) == 0 { source = without_marks(source) }
  parsed = parser.parse(source)
  exploration = explore_within(parsed, 1_000_000)
  found = exploration.sorted_outcomes()
  stale = found.filter(outcome => exploration.is_stale(outcome))
  for kind in ["expect forbidden", "expect allowed", "ask", "expect forbidden"] {
    if rng.below(3) == 0 { source.add("\n{kind} hang") }
    if found.is_empty() or rng.below(4) == 0 { continue }
    outcome = pick(edit rng, if stale.is_empty() or rng.below(5) == 0 { found } else { stale })
    tests = List.filled_by(outcome.values.size, index => {
      "{parsed.variable_names()[index]} == {outcome.values[index]}"
    })

    source.add("\n{kind} {tests.join(" and ")}")
  }

  source
}

pub fn without_marks(take source: Text) -> Text {
  for mark in ["acquire", "release", "acq_rel", "full"] {
    source = source.replace("fence({mark})", "").replace(", {mark})", ")")
  }

  source
}
