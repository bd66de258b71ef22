// Generates small programs without branches, for the tests of several modules.
import random
import ./axioms { Event, Kind, Value }

// Random programs seldom have the shapes where ordering matters, so most start from these classics.
// Each word is a thread, in which a capital writes a location and a small letter reads it.
const shapes: List<Text> = [
  "XY yx", "Xy Yx", "xY yX", "XY YX", "XY Yx", "XY yX", "XX xx", "X xY yx", "X xy Yx", "XY Y yx",
  "XY yZ zx", "Xy Yz Zx", "X Y xy yx", "XY yz Zx", "XYY yx", "XY yyx", "XY yY yx", "XY yx X",
  "Xy Yx X", "XY yx X Y",
]

pub fn pick<T: Copy>(edit rng: random.Rng, items: [T]) -> T { items[rng.below(items.size)] }

fn random_shape(edit rng: random.Rng) -> Text {
  if rng.below(4) != 0 { return pick(edit rng, shapes) }
  var shape = ""
  for _ in 0..5 {
    shape.add(pick(edit rng, ["x", "X", "y", "Y", " x", " X", " y", " Y"]))
  }

  shape
}

// Fills a shape in with marks, fences and updates.
pub fn random_events(edit rng: random.Rng) -> List<Event> {
  var events = List<Event>()
  shape = random_shape(edit rng)
  for thread, word in shape.words().list() {
    for index, letter in word.bytes {
      if index > 0 and rng.below(2) == 0 {
        mark = pick(edit rng, ["acquire", "release", "acq_rel", "full", "full"])
        events.push(Event { thread, kind: :fence, location: 0, mark })
      }

      plain: Kind = if letter < 'a' { :store } else { :load }
      kind = if rng.below(5) == 0 { pick(edit rng, [Kind.add, Kind.swap, Kind.cas]) } else { plain }
      mark = match kind {
        :load => pick(edit rng, ["relaxed", "acquire"])
        :store => pick(edit rng, ["relaxed", "release"])
        else => pick(edit rng, ["relaxed", "acquire", "release", "acq_rel"])
      }

      location = Int(letter.lower_ascii() - 'x')
      value = 1 + events.count(event => event.kind != :fence and event.location == location)
      expected = Value { constant: rng.below(2) }
      events.push(Event {
        thread,
        kind,
        location,
        mark,
        value: Value { constant: value },
        expected,
      })
    }
  }

  events
}

pub fn source_of(events: [Event]) -> Text {
  var source = "shared v0, v1, v2"
  for id, event in events {
    if id == 0 or events[id - 1].thread != event.thread {
      source.add("{if id == 0 { "" } else { "}" }}\nthread t{event.thread} \{\n")
    }

    arguments = match event.kind {
      :fence => ""
      :load => "v{event.location}, "
      :cas => "v{event.location}, {event.expected.constant}, {event.value.constant}, "
      :store | :add | :swap => "v{event.location}, {event.value.constant}, "
    }

    if event.reads() { source.add("r{id} = ") }
    source.add("{event.kind.name}({arguments}{event.mark})\n")
  }

  source + "}"
}
