// A second, slow definition of the model, in the style of C11's. It has no views and no steps. It
// tries every choice of a source for each read and an order for each location's writes, and keeps
// those that satisfy four axioms. It calls none of the program's code.

pub type Kind = load | store | add | swap | cas | fence

// A constant, plus what an earlier event read.
pub data Value { constant: Int = 0, reader: Size? = none }

pub data Event {
  thread: Size,
  kind: Kind,
  location: Size,
  mark: Text,
  value: Value = Value {},
  expected: Value = Value {},  // Only a cas has this.
}

pub data Comparison { left: Value, right: Value, is_equal: Bool }

// A branch went one way, so one of its comparisons was true, or else none was.
pub data Decision { any_of: List<Comparison>, was_true: Bool }

// One way through the code of every thread. Its events are listed thread by thread.
pub data Trace {
  events: List<Event> = [],
  decisions: List<Decision> = [],
  initial_values: List<Int> = [0, 0, 0],
}

pub fn Event.reads(self) -> Bool { @kind is not :store | :fence }
fn Event.acquires(self) -> Bool { ["acquire", "acq_rel", "full"].has(@mark) }
fn Event.releases(self) -> Bool { ["release", "acq_rel", "full"].has(@mark) }

// Bit b of row a is set if a is related to b.
type Relation { rows: List<u64> }

fn relation(size: Size, holds: fn(Size, Size) -> Bool) -> Relation {
  var rows = List.filled(size, u64(0))
  for a in 0..size {
    for b in 0..size {
      if holds(a, b) { rows[a] |= u64(1) << b }
    }
  }

  Relation { rows }
}

fn Relation.has(self, a: Size, b: Size) -> Bool { ((@rows[a] >> b) & 1) == 1 }

fn Relation.then(self, next: Relation) -> Relation {
  var rows = List.filled(@rows.size, u64(0))
  for a in 0..rows.size {
    for b in 0..rows.size {
      if @has(a, b) { rows[a] |= next.rows[b] }
    }
  }

  Relation { rows }
}

fn Relation.closure(self) -> Relation {
  var rows = copy @rows
  for via in 0..rows.size {
    for a in 0..rows.size {
      if ((rows[a] >> via) & 1) == 1 { rows[a] |= rows[via] }
    }
  }

  Relation { rows }
}

fn Relation.is_acyclic(self) -> Bool {
  closed = @closure()
  every a in 0..@rows.size { not closed.has(a, a) }
}

// Every list that takes one item from each of the choices.
fn product<T: Copy>(choices: [List<T>]) -> List<List<T>> {
  var lists: List<List<T>> = [[]]
  for items in choices {
    lists = lists.flat_map(list => items.map(item => list + [item]))
  }

  lists
}

fn permutations(items: [Size]) -> List<List<Size>> {
  if items.is_empty() { return [[]] }
  items.flat_map(first => permutations(items.filter(x => x != first)).map(rest => [first] + rest))
}

// A source of none is the initial value.
type Candidate { events: [Event], initial_values: [Int], sources: [Size?] }

fn Candidate.in_program_order(self, a: Size, b: Size) -> Bool {
  a < b and @events[a].thread == @events[b].thread
}

fn Candidate.is_cause(self, a: Size, b: Size) -> Bool {
  @in_program_order(a, b) or @sources[b] == a
}

// Returns none if the source is a cas that failed.
fn Candidate.value_read(self, id: Size) -> Int? {
  if @sources[id] is some(source) {
    @value_written(source)
  } else {
    @initial_values[@events[id].location]
  }
}

fn Candidate.evaluate(self, value: Value) -> Int? {
  value.constant + if value.reader is some(id) { try @value_read(id) } else { 0 }
}

fn Candidate.agrees_with(self, decision: Decision) -> Bool {
  decision.was_true
    == decision.any_of.any(each => (@evaluate(each.left) == @evaluate(each.right)) == each.is_equal)
}

fn Candidate.value_written(self, id: Size) -> Int? {
  event = @events[id]
  match event.kind {
    :load | :fence => none
    :store | :swap => @evaluate(event.value)
    :add => (try @value_read(id)) + (try @evaluate(event.value))
    :cas => if @value_read(id) == @evaluate(event.expected) { @evaluate(event.value) } else { none }
  }
}

fn Candidate.happens_before(self) -> Relation {
  events = @events
  size = events.size
  releases_by = relation(size, (a, write) => {
    events[a].releases()
      and (a == write or (events[a].kind == :fence and @in_program_order(a, write)))
  })

  acquires_at = relation(size, (reading, b) => {
    events[b].acquires()
      and (b == reading or (events[b].kind == :fence and @in_program_order(reading, b)))
  })

  // A read may be at the end of a chain of updates.
  feeds = relation(size, (a, b) => @sources[b] == a).closure()
  synchronizes = releases_by.then(feeds).then(acquires_at)
  relation(size, (a, b) => @in_program_order(a, b) or synchronizes.has(a, b)).closure()
}

fn Candidate.allows(self, orders: [List<Size>], before: Relation) -> Bool {
  events = @events
  size = events.size

  // The nth write to a location is at time 2n, and a load is just after its source.
  var times = List.filled(size, 0)
  for order in orders {
    for rank, id in order { times[id] = 2 * (rank + 1) }
  }

  for id, event in events {
    if not event.reads() { continue }
    source_time = if @sources[id] is some(source) { times[source] } else { 0 }
    if @value_written(id) is none { times[id] = source_time + 1 }

    // Atomicity: an update is the next write after its source.
    if @value_written(id) is not none and times[id] != source_time + 2 { return false }
  }

  is_older = relation(size, (a, b) => {
    events[a].location == events[b].location and 0 < times[a] < times[b]
  })

  // Coherence: nothing happens before an older access to its location.
  overtakes = before.then(is_older)
  if any a in 0..size { overtakes.has(a, a) } { return false }

  // The full fences fall in one order, which agrees with what's older and with cause and effect.
  forced = overtakes.then(before)
  relation(size, (a, b) => {
    @is_cause(a, b) or (events[a].mark == "full" and events[b].mark == "full" and forced.has(a, b))
  }).is_acyclic()
}

// Each outcome has the value of every read, and then the final value of each location.
pub fn straight_outcomes(events: [Event]) -> Set<List<Int>> {
  readers = List.filled_by(events.size, id => Size(id)).filter(id => events[id].reads())
  outcomes(Trace { events: copy events }, readers.map(reader => Value { reader }))
}

// Each outcome has the values of the registers, and then the final value of each location.
pub fn outcomes(trace: Trace, registers: [Value]) -> Set<List<Int>> {
  Trace { events, decisions, initial_values } = trace
  ids = List.filled_by(events.size, id => Size(id))
  choices = ids.map(id => {
    var sources: List<Size?> = [none]
    for other, event in events {
      may_write = event.kind is not :load | :fence and event.location == events[id].location
      if events[id].reads() and may_write and other != id { sources.push(other) }
    }

    sources
  })

  var found = Set<List<Int>>()
  for sources in product(choices) {
    candidate = Candidate { events, initial_values, sources }

    // Causality: no read depends on itself.
    if not relation(events.size, (a, b) => candidate.is_cause(a, b)).is_acyclic() { continue }
    if ids.any(id => candidate.value_read(id) is none) { continue }
    if not decisions.all(decision => candidate.agrees_with(decision)) { continue }

    values = registers.filter_map(value => candidate.evaluate(value))
    before = candidate.happens_before()
    writes = ids.filter(id => candidate.value_written(id) is not none)
    all_orders = List.filled_by(initial_values.size, location => {
      permutations(writes.filter(id => events[id].location == location))
    })

    for orders in product(all_orders) {
      if not candidate.allows(orders, before) { continue }
      var finals = copy initial_values
      for location, order in orders {
        last = order.last() else continue
        finals[location] = candidate.value_written(last) else panic("an order has only writes")
      }

      found.add(values + finals)
    }
  }

  found
}
