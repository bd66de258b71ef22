// A second, slow definition of the model, in the style of C11's. It has no views and no steps. It
// tries every choice of a source for each read and an order for each location's writes, and keeps
// those that satisfy four axioms. It calls none of the program's code.

pub type Kind = load | store | add | swap | cas | fence

pub data Event {
  thread: Size,
  kind: Kind,
  location: Size,
  mark: Text,
  value: Int,
  expected: Int,  // Only a cas has this.
}

pub const location_count = 3

pub fn Event.reads(self) -> Bool { @kind is not :store | :fence }
fn Event.acquires(self) -> Bool { ["acquire", "acq_rel", "full"].has(@mark) }
fn Event.releases(self) -> Bool { ["release", "acq_rel", "full"].has(@mark) }

// Bit b of row a is set if a is related to b.
type Relation { rows: List<u64> }

fn relation(size: Size, holds: fn(Size, Size) -> Bool) -> Relation {
  var rows = List.filled(size, u64(0))
  for a in 0..size {
    for b in 0..size {
      if holds(a, b) { rows[a] |= u64(1) << b }
    }
  }

  Relation { rows }
}

fn Relation.has(self, a: Size, b: Size) -> Bool { ((@rows[a] >> b) & 1) == 1 }

fn Relation.then(self, next: Relation) -> Relation {
  var rows = List.filled(@rows.size, u64(0))
  for a in 0..rows.size {
    for b in 0..rows.size {
      if @has(a, b) { rows[a] |= next.rows[b] }
    }
  }

  Relation { rows }
}

fn Relation.closure(self) -> Relation {
  var rows = copy @rows
  for via in 0..rows.size {
    for a in 0..rows.size {
      if ((rows[a] >> via) & 1) == 1 { rows[a] |= rows[via] }
    }
  }

  Relation { rows }
}

fn Relation.is_acyclic(self) -> Bool {
  closed = @closure()
  every a in 0..@rows.size { not closed.has(a, a) }
}

// Every list that takes one item from each of the choices.
fn product<T: Copy>(choices: [List<T>]) -> List<List<T>> {
  var lists: List<List<T>> = [[]]
  for items in choices {
    lists = lists.flat_map(list => items.map(item => list + [item]))
  }

  lists
}

fn permutations(items: [Size]) -> List<List<Size>> {
  if items.is_empty() { return [[]] }
  items.flat_map(first => permutations(items.filter(x => x != first)).map(rest => [first] + rest))
}

// Events are listed thread by thread. A source of none is the initial 0.
type Candidate { events: List<Event>, sources: List<Size?> }

fn Candidate.in_program_order(self, a: Size, b: Size) -> Bool {
  a < b and @events[a].thread == @events[b].thread
}

fn Candidate.is_cause(self, a: Size, b: Size) -> Bool {
  @in_program_order(a, b) or @sources[b] == a
}

// Returns none if the source is a cas that failed.
fn Candidate.value_read(self, id: Size) -> Int? {
  if @sources[id] is some(source) { @value_written(source) } else { 0 }
}

fn Candidate.value_written(self, id: Size) -> Int? {
  event = @events[id]
  match event.kind {
    :load | :fence => none
    :store | :swap => event.value
    :add => (try @value_read(id)) + event.value
    :cas => if @value_read(id) == event.expected { event.value } else { none }
  }
}

fn Candidate.happens_before(self) -> Relation {
  events = @events
  size = events.size
  releases_by = relation(size, (a, write) => {
    events[a].releases()
      and (a == write or (events[a].kind == :fence and @in_program_order(a, write)))
  })

  acquires_at = relation(size, (reading, b) => {
    events[b].acquires()
      and (b == reading or (events[b].kind == :fence and @in_program_order(reading, b)))
  })

  // A read may be at the end of a chain of updates.
  feeds = relation(size, (a, b) => @sources[b] == a).closure()
  synchronizes = releases_by.then(feeds).then(acquires_at)
  relation(size, (a, b) => @in_program_order(a, b) or synchronizes.has(a, b)).closure()
}

fn Candidate.allows(self, orders: [List<Size>], before: Relation) -> Bool {
  events = @events
  size = events.size

  // The nth write to a location is at time 2n, and a load is just after its source.
  var times = List.filled(size, 0)
  for order in orders {
    for rank, id in order { times[id] = 2 * (rank + 1) }
  }

  for id, event in events {
    if not event.reads() { continue }
    source_time = if @sources[id] is some(source) { times[source] } else { 0 }
    if @value_written(id) is none { times[id] = source_time + 1 }

    // Atomicity: an update is the next write after its source.
    if @value_written(id) is not none and times[id] != source_time + 2 { return false }
  }

  is_older = relation(size, (a, b) => {
    events[a].location == events[b].location and 0 < times[a] < times[b]
  })

  // Coherence: nothing happens before an older access to its location.
  overtakes = before.then(is_older)
  if any a in 0..size { overtakes.has(a, a) } { return false }

  // The full fences fall in one order, which agrees with what's older and with cause and effect.
  forced = overtakes.then(before)
  relation(size, (a, b) => {
    @is_cause(a, b) or (events[a].mark == "full" and events[b].mark == "full" and forced.has(a, b))
  }).is_acyclic()
}

// Each outcome has the value of every read, and then the final value of each location.
pub fn outcomes(events: [Event]) -> Set<List<Int>> {
  ids = List.filled_by(events.size, id => Size(id))
  choices = ids.map(id => {
    var sources: List<Size?> = [none]
    for other, event in events {
      may_write = event.kind is not :load | :fence and event.location == events[id].location
      if events[id].reads() and may_write and other != id { sources.push(other) }
    }

    sources
  })

  var found = Set<List<Int>>()
  for sources in product(choices) {
    candidate = Candidate { events, sources }

    // Causality: no read depends on itself.
    if not relation(events.size, (a, b) => candidate.is_cause(a, b)).is_acyclic() { continue }
    if ids.any(id => candidate.value_read(id) is none) { continue }

    values = ids.filter(id => events[id].reads()).filter_map(id => candidate.value_read(id))
    before = candidate.happens_before()
    writes = ids.filter(id => candidate.value_written(id) is not none)
    all_orders = List.filled_by(location_count, location => {
      permutations(writes.filter(id => events[id].location == location))
    })

    for orders in product(all_orders) {
      if not candidate.allows(orders, before) { continue }
      finals = orders.filter_map(order => {
        if order.last() is some(last) { candidate.value_written(last) } else { 0 }
      })

      found.add(values + finals)
    }
  }

  found
}
