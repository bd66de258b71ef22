// What holds over a whole run, however many operations of other threads come in between.
//
// A store's position changes when another goes in before it, so these lemmas follow each store
// through the run's insertions.
part of memory

// A new store went just after position `after`.
pub data Insertion { location: Size, after: Size }

pub spec fn position_after(change: Insertion?, location: Int, position: Int) -> Int {
  if change is some(new) and new.location == location {
    moved(position, new.after)
  } else {
    position
  }
}

// What every operation keeps: the stores and what they published, each update's place right after
// its source, and all that each thread has seen.
pub spec fn Memory.continues(self, earlier: Memory, change: Insertion?) -> Bool {
  keeps_histories = if change is some(new) {
    @keeps_stores(earlier, new.location, new.after)
      and not earlier.has_update_at(new.location, new.after + 1)
  } else {
    @histories == earlier.histories
  }

  keeps_histories and @threads.size == earlier.threads.size and every thread, views in @threads {
    every each: Size {
      views.seen.at(each) >= position_after(change, each, earlier.threads[thread].seen.at(each))
    }
  }
}

pub spec fn Memory.has_update_at(self, location: Int, position: Int) -> Bool {
  @has_store(location, position) and @histories[location][position].is_update
}

// The memory before and after each of some operations, and the store that each one added, if any.
pub spec fn is_run(memories: [Memory], changes: [Insertion?]) -> Bool {
  memories.size == changes.size + 1
    and every index, change in changes { memories[index + 1].continues(memories[index], change) }
}

// Where the store that began at `position` is after the first `count` changes.
pub spec fn tracked(changes: [Insertion?], count: Int, location: Int, position: Int) -> Int {
  claim result >= position

  if count <= 0 or count > changes.size { return position }
  position_after(changes[count - 1], location, tracked(changes, count - 1, location, position))
}

// A store keeps its value for good, and goes on publishing just the stores that it did at first.
pub proof fn stores_never_change(
  memories: [Memory],
  changes: [Insertion?],
  count: Int,
  location: Size,
  position: Size,
  each: Size,
) {
  require is_run(memories, changes), 0 <= count <= changes.size
  require memories[0].has_store(location, position)
  claim memories[count].has_store(location, tracked(changes, count, location, position))
  claim {
    first = memories[0].histories[location][position]
    later = memories[count].histories[location][tracked(changes, count, location, position)]
    later.is_same_as(first)
      and later.published.at(each) == tracked(changes, count, each, first.published.at(each))
  }

  if count > 0 {
    stores_never_change(memories, changes, count - 1, location, position, each)
  }
}

// A thread's view never falls behind a store that it once saw, wherever that store has moved.
pub proof fn nothing_is_unseen(
  memories: [Memory],
  changes: [Insertion?],
  count: Int,
  thread: Size,
  location: Size,
) {
  require is_run(memories, changes), 0 <= count <= changes.size, thread < memories[0].threads.size
  claim thread < memories[count].threads.size
  claim memories[count].threads[thread].seen.at(location)
    >= tracked(changes, count, location, memories[0].threads[thread].seen.at(location))

  if count > 0 {
    nothing_is_unseen(memories, changes, count - 1, thread, location)
  }
}

// An update stays right after the store that it read.
pub proof fn updates_stay_atomic(
  memories: [Memory],
  changes: [Insertion?],
  count: Int,
  location: Size,
  source: Size,
  update: Size,
) {
  require is_run(memories, changes), 0 <= count <= changes.size
  require update == source + 1, memories[0].has_update_at(location, update)
  claim tracked(changes, count, location, update) == tracked(changes, count, location, source) + 1

  if count > 0 {
    updates_stay_atomic(memories, changes, count - 1, location, source, update)
    stores_never_change(memories, changes, count - 1, location, update, location)
  }
}

// A run begins just after a releasing write to `flag`, and after it a thread acquires that write.
// The reader has then seen every store that the writer had, so it can't read stale data.
pub proof fn the_flag_brings_its_data(
  before: Memory,
  memories: [Memory],
  changes: [Insertion?],
  end: Memory,
  writer: Size,
  reader: Size,
  flag: Size,
  after: Size,
  value: Int,
  is_update: Bool,
  write_mark: Mark,
  read_mark: Mark,
  payload: Size,
) {
  require is_run(memories, changes), is_releasing(write_mark), is_acquiring(read_mark)
  require memories[0].is_after_write(before, writer, flag, after, value, write_mark, is_update)
  require end.is_after_load(
    memories[changes.size],
    reader,
    flag,
    tracked(changes, changes.size, flag, after + 1),
    read_mark,
  )
  claim end.threads[reader].seen.at(payload)
    >= tracked(changes, changes.size, payload, memories[0].threads[writer].seen.at(payload))

  stores_never_change(memories, changes, changes.size, flag, after + 1, payload)
  order_is_kept(
    changes,
    changes.size,
    payload,
    memories[0].threads[writer].seen.at(payload),
    memories[0].histories[flag][after + 1].published.at(payload),
  )
}

// No two stores ever change places.
pub proof fn order_is_kept(changes: [Insertion?], count: Int, location: Int, a: Int, b: Int) {
  claim (tracked(changes, count, location, a) <= tracked(changes, count, location, b)) == (a <= b)
}
