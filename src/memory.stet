// The memory model: a history of stores for each location, and a view of them for each thread.
//
// An access names a store by `ahead`, which counts forward from the newest one that its thread has
// seen. So there's no way to ask for an older one.
part memory_rules, memory_runs

import bytes { Bytes }
import ./view { View }

pub table Mark | acquires: Bool | releases: Bool {
  relaxed      | false          | false
  acquire      | true           | false
  release      | false          | true
  acq_rel      | true           | true
  full         | true           | true  // Only a fence can have this mark.
}

// Whether this mark orders all that the other one does.
pub table covers(mark: Mark, other: Mark) -> Bool {
  :full    | _                                => true
  :acq_rel | :acquire or :release or :acq_rel => true
  :acquire | :acquire                         => true
  :release | :release                         => true
  _        | :relaxed                         => true
  _        | _                                => false
}

// The weakest mark that covers both.
pub fn combined(mark: Mark, other: Mark) -> Mark {
  if covers(mark, other) { mark } else if covers(other, mark) { other } else { :acq_rel }
}

pub data Store {
  value: Int,
  published: View,  // What an acquiring read of this store inherits.
  is_update: Bool,  // An atomic update stays right after the store that it read.
}

pub data ThreadViews {
  seen: View,
  pending: View,  // What the stores that it has read published. An acquire fence inherits this.
  fenced: View,   // What it had seen at its last release fence. Its relaxed stores publish this.
}

pub type Memory {
  pub readonly histories: List<List<Store>>,  // Each runs from the oldest store to the newest.
  pub readonly threads: List<ThreadViews>,
  pub readonly last_full_fence: View,  // Each full fence hands its thread's view to the next one.
}
  // Whatever any thread does, no thread's view goes back.
  claim every method {
    @threads.size == old @threads.size
      and every thread, views in @threads { views.seen.covers((old self).threads[thread].seen) }
  }

  // No store changes once it's written. memory_runs.stet says what follows for a whole run.
  claim every pub method {
    @continues(old self, none) or any new: Insertion { @continues(old self, new) }
  }

  // A view past the end of a history would leave its thread nothing to read, and the executions
  // that it's in would be lost.
  claim every pub method {
    if (old self).names_only_real_stores() { @names_only_real_stores() }
  }

pub Memory is Bytes

pub fn Memory.new(initial_values: [Int], thread_count: Size) -> Memory {
  claim result.is_initial(initial_values, thread_count) and result.names_only_real_stores()

  Memory {
    histories: initial_values.map(value => [Store { value, published: View(), is_update: false }]),
    threads: List.filled(thread_count, ThreadViews {
      seen: View(),
      pending: View(),
      fenced: View(),
    }),
    last_full_fence: View(),
  }
}

// The position of the newest store that the thread has seen.
pub fn Memory.seen(self, thread: Size, location: Size) -> Size {
  @threads[thread].seen.at(location)
}

// The stores that the thread may read, from the one that it has seen to the newest.
pub fn Memory.readable(self, thread: Size, location: Size) -> [Store] {
  claim if @names_only_real_stores() { not result.is_empty() }

  @histories[location][@seen(thread, location)..]
}

pub fn Memory.newest_values(self) -> List<Int> {
  @histories.map(history => history[history.size - 1].value)
}

// Whether a new store may go just after this position, which it can't if an update is there.
pub fn Memory.has_room_after(self, location: Size, position: Size) -> Bool {
  claim result == not @has_update_at(location, position + 1)
  claim if position == @histories[location].size - 1 { result }  // So a write can always go ahead.

  not (@histories[location].get(position + 1) is some(next) and next.is_update)
}

// Returns the position of the store that was read.
pub fn Memory.load(edit self, thread: Size, location: Size, ahead: Size, mark: Mark) -> Size {
  claim @is_after_load(old self, thread, location, result, mark)

  // The store is no older than one that the thread has seen, and from now on it counts as seen.
  claim (old self).seen(thread, location) <= result <= @seen(thread, location)
  claim result == (old self).seen(thread, location) + ahead

  // An acquiring read inherits what the store published, and any other read inherits nothing.
  claim if mark.acquires {
    @threads[thread].seen.covers(@histories[location][result].published)
  }

  claim every other: Size {
    if not mark.acquires and other != location {
      @seen(thread, other) == (old self).seen(thread, other)
    }
  }

  // Either way, a later acquire fence will inherit it.
  claim @threads[thread].pending.covers(@histories[location][result].published)
  claim @threads[thread].pending.covers((old self).threads[thread].pending)

  position = @seen(thread, location) + ahead
  store = @histories[location][position]
  edit views = @threads[thread]
  views.seen.see(location, position)
  views.pending.inherit(store.published)
  if mark.acquires { views.seen.inherit(store.published) }
  position
}

// Puts a new store just after the one that `ahead` names, and returns its position. Returns none if
// an update has that place.
pub fn Memory.store(
  edit self,
  thread: Size,
  location: Size,
  ahead: Size,
  value: Int,
  mark: Mark,
) -> Size? {
  claim (result is not none)
    == (old self).has_room_after(location, (old self).seen(thread, location) + ahead)

  claim if result is some(position) {
    position == (old self).seen(thread, location) + ahead + 1
      and @is_after_write(old self, thread, location, position - 1, value, mark, is_update: false)
  } else {
    self == old self
  }

  // The store is newer than any that the thread has seen, and from now on it counts as seen.
  claim if result is some(position) {
    (old self).seen(thread, location) < position <= @seen(thread, location)
      and @histories[location][position].value == value
  }

  // A releasing write publishes the thread's whole view.
  claim if mark.releases and result is some(position) {
    @histories[location][position].published.covers(@threads[thread].seen)
  }

  after = @seen(thread, location) + ahead
  if not @has_room_after(location, after) { return none }
  @insert(thread, location, after, value, mark, is_update: false)
  prove @continues(old self, Insertion { location, after })
  after + 1
}

// Reads the store that `ahead` names, and puts a new one right after it. Returns the position of
// the one that was read, or none if another update has already read it.
pub fn Memory.update(
  edit self,
  thread: Size,
  location: Size,
  ahead: Size,
  value: Int,
  mark: Mark,
) -> Size? {
  claim (result is not none)
    == (old self).has_room_after(location, (old self).seen(thread, location) + ahead)
  claim if result is some(position) {
    (old self).seen(thread, location) <= position < @seen(thread, location)
      and @histories[location][position + 1].value == value
      and @histories[location][position + 1].is_update
  }

  claim if result is some(position) {
    position == (old self).seen(thread, location) + ahead
      and @is_after_write(old self, thread, location, position, value, mark, is_update: true)
  } else {
    self == old self
  }

  // It acquires as a load does, and releases as a store does.
  claim if mark.acquires and result is some(position) {
    @threads[thread].seen.covers(@histories[location][position].published)
  }

  claim if mark.releases and result is some(position) {
    @histories[location][position + 1].published.covers(@threads[thread].seen)
  }

  if not @has_room_after(location, @seen(thread, location) + ahead) { return none }
  position = @load(thread, location, ahead, mark)
  @insert(thread, location, position, value, mark, is_update: true)
  position
}

pub fn Memory.fence(edit self, thread: Size, mark: Mark) {
  claim @is_after_fence(old self, thread, mark)
  claim if mark.acquires {
    @threads[thread].seen.covers((old self).threads[thread].pending)
  }

  claim if mark.releases { @threads[thread].fenced.covers(@threads[thread].seen) }

  edit views = @threads[thread]
  if mark.acquires { views.seen.inherit(views.pending) }
  if mark == :full {
    views.seen.inherit(@last_full_fence)
    @last_full_fence = views.seen
  }

  if mark.releases { views.fenced = views.seen }
}

fn Memory.insert(
  edit self,
  thread: Size,
  location: Size,
  after: Size,
  value: Int,
  mark: Mark,
  is_update: Bool,
) {
  // Nothing ever comes between an update and the store that it read.
  proved require location < @histories.size and @has_room_after(location, after)
  claim if @histories[location].get(after + 2) is some(next) { not next.is_update }

  // The other stores keep their order, and the other threads' views stay on the same stores.
  claim @histories[location].size == (old self).histories[location].size + 1
  claim every position, store in (old self).histories[location] {
    @histories[location][if position > after { position + 1 } else { position }].is_same_as(store)
  }

  claim every other, views in @threads {
    if other != thread { views.follows((old self).threads[other], location, after) }
  }

  @renumber_views(location, after)
  edit views = @threads[thread]
  views.seen.see(location, after + 1)
  var published = if mark.releases { views.seen } else { views.fenced }

  // An update passes on what it read, so that a release reaches the end of a chain of updates.
  if is_update { published.inherit(@histories[location][after].published) }
  @histories[location].insert(after + 1, Store { value, published, is_update })
}

// Keeps every view on the same stores, when one is about to be inserted just after `after`.
fn Memory.renumber_views(edit self, location: Size, after: Size) {
  claim @threads.size == old @threads.size and @histories.size == old @histories.size
  claim every thread, views in @threads {
    views.follows((old self).threads[thread], location, after)
  }

  claim every each, history in @histories {
    history_follows(history, (old self).histories[each], location, after)
  }

  claim @last_full_fence.follows(old @last_full_fence, location, after)

  for edit views in @threads {
    views.seen.follow_insertion(location, after)
    views.pending.follow_insertion(location, after)
    views.fenced.follow_insertion(location, after)
  }

  for edit history in @histories { renumber_history(edit history, location, after) }
  @last_full_fence.follow_insertion(location, after)
}

fn renumber_history(edit history: List<Store>, location: Size, after: Size) {
  claim history_follows(history, old history, location, after)

  for edit store in history { store.published.follow_insertion(location, after) }
}

spec fn ThreadViews.follows(self, earlier: ThreadViews, location: Size, after: Size) -> Bool {
  @seen.follows(earlier.seen, location, after)
    and @pending.follows(earlier.pending, location, after)
    and @fenced.follows(earlier.fenced, location, after)
}

spec fn Store.is_same_as(self, other: Store) -> Bool {
  @value == other.value and @is_update == other.is_update
}

spec fn history_follows(history: [Store], earlier: [Store], location: Size, after: Size) -> Bool {
  history.size == earlier.size and every position, store in history {
    store.is_same_as(earlier[position])
      and store.published.follows(earlier[position].published, location, after)
  }
}
