// The memory model: a history of stores for each location, and a view of them for each thread.
//
// An access names a store by `ahead`, which counts forward from the newest one that its thread has
// seen. So there's no way to ask for an older one.
import ./view { View }

pub table Mark | acquires: Bool | releases: Bool {
  relaxed      | false          | false
  acquire      | true           | false
  release      | false          | true
}

pub data Store {
  value: Int,
  published: View,  // What an acquiring read of this store inherits.
}

pub data ThreadViews { seen: View }

pub type Memory {
  pub readonly histories: List<List<Store>>,  // Each runs from the oldest store to the newest.
  pub readonly threads: List<ThreadViews>,
}

pub fn Memory.new(initial_values: [Int], thread_count: Size) -> Memory {
  Memory {
    histories: initial_values.map(value => [Store { value, published: View() }]),
    threads: List.filled(thread_count, ThreadViews { seen: View() }),
  }
}

// The position of the newest store that the thread has seen.
pub fn Memory.seen(self, thread: Size, location: Size) -> Size {
  @threads[thread].seen.at(location)
}

// The stores that the thread may read, from the one that it has seen to the newest.
pub fn Memory.readable(self, thread: Size, location: Size) -> [Store] {
  @histories[location][@seen(thread, location)..]
}

pub fn Memory.newest_values(self) -> List<Int> {
  @histories.map(history => history[history.size - 1].value)
}

// Returns the position of the store that was read.
pub fn Memory.load(edit self, thread: Size, location: Size, ahead: Size, mark: Mark) -> Size {
  // The store is no older than one that the thread has seen, and from now on it counts as seen.
  claim (old self).seen(thread, location) <= result <= @seen(thread, location)
  claim @threads[thread].seen.covers((old self).threads[thread].seen)

  // An acquiring read inherits what the store published, and any other read inherits nothing.
  claim if mark.acquires {
    @threads[thread].seen.covers(@histories[location][result].published)
  }

  claim every other: Size {
    if not mark.acquires and other != location {
      @seen(thread, other) == (old self).seen(thread, other)
    }
  }

  position = @seen(thread, location) + ahead
  store = @histories[location][position]
  edit views = @threads[thread]
  views.seen.see(location, position)
  if mark.acquires { views.seen.inherit(store.published) }
  position
}

// Puts a new store just after the one that `ahead` names, and returns its position.
pub fn Memory.store(
  edit self,
  thread: Size,
  location: Size,
  ahead: Size,
  value: Int,
  mark: Mark,
) -> Size {
  // The store is newer than any that the thread has seen, and from now on it counts as seen.
  claim (old self).seen(thread, location) < result == @seen(thread, location)
  claim @threads[thread].seen.covers((old self).threads[thread].seen)
  claim @histories[location][result].value == value

  // A releasing write publishes the thread's whole view.
  claim if mark.releases {
    @histories[location][result].published.covers(@threads[thread].seen)
  }

  after = @seen(thread, location) + ahead
  @make_room(location, after)
  edit views = @threads[thread]
  views.seen.see(location, after + 1)
  published = if mark.releases { views.seen } else { View() }
  @histories[location].insert(after + 1, Store { value, published })
  after + 1
}

// Renumbers every view, for a store that's about to be inserted just after position `after`.
fn Memory.make_room(edit self, location: Size, after: Size) {
  for edit views in @threads { views.seen.follow_insertion(location, after) }
  for edit history in @histories {
    for edit store in history { store.published.follow_insertion(location, after) }
  }
}
