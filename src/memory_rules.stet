// The model's rules, for the claims on Memory. Each gives the whole memory after an operation,
// since a thread that saw or published too much would make an outcome "forbidden" that isn't.
part of memory

// The rules name the marks themselves, so that they don't share a slip in the Mark table.
spec fn is_acquiring(mark: Mark) -> Bool { mark is :acquire | :acq_rel | :full }
spec fn is_releasing(mark: Mark) -> Bool { mark is :release | :acq_rel | :full }

// Position 0 has been seen by everyone, so it adds nothing to a view.
spec fn only_if(condition: Bool, position: Int) -> Int {
  if condition { position } else { 0 }
}

// Each location has just its initial store, and nothing else has been seen.
pub spec fn Memory.is_initial(self, values: [Int], thread_count: Int) -> Bool {
  @histories.size == values.size
    and (every location, history in @histories {
      history.size == 1
        and history[0].value == values[location]
        and not history[0].is_update
        and history[0].published.is_empty()
    })
    and @threads.size == thread_count
    and (every views in @threads {
      views.seen.is_empty() and views.pending.is_empty() and views.fenced.is_empty()
    })
    and @last_full_fence.is_empty()
}

// The thread has read the store at `position`. It has now seen that store, and if it acquired, what
// the store published.
pub spec fn Memory.is_after_load(
  self,
  earlier: Memory,
  thread: Size,
  location: Size,
  position: Int,
  mark: Mark,
) -> Bool {
  if not (earlier.has_store(location, position) and @keeps_others(earlier, thread)) { return false }
  now = @threads[thread]
  was = earlier.threads[thread]
  published = earlier.histories[location][position].published
  @histories == earlier.histories
    and @last_full_fence == earlier.last_full_fence
    and now.fenced == was.fenced
    and every each: Size {
      gained =
        max(only_if(each == location, position), only_if(is_acquiring(mark), published.at(each)))

      now.seen.at(each) == max(was.seen.at(each), gained)
        and now.pending.at(each) == max(was.pending.at(each), published.at(each))
    }
}

// The thread has put a store just after position `after`, and has seen it. An update has also read
// the store at `after`, as a load would, and passes on what that one published.
pub spec fn Memory.is_after_write(
  self,
  earlier: Memory,
  thread: Size,
  location: Size,
  after: Size,
  value: Int,
  mark: Mark,
  is_update: Bool,
) -> Bool {
  if not (@keeps_stores(earlier, location, after)
      and thread < @threads.size == earlier.threads.size) {
    return false
  }

  now = @threads[thread]
  was = earlier.threads[thread]
  source = @histories[location][after]
  written = @histories[location][after + 1]
  written.value == value
    and written.is_update == is_update
    and @last_full_fence.follows(earlier.last_full_fence, location, after)
    and (every other, views in @threads {
      other == thread or views.follows(earlier.threads[other], location, after)
    })
    and now.fenced.follows(was.fenced, location, after)
    and every each: Size {
      passed_on = only_if(is_update, source.published.at(each))
      seen = if each == location { after + 1 } else { was.seen.at(each) }
      pending = if each == location {
        moved(was.pending.at(each), after)
      } else {
        was.pending.at(each)
      }

      carried = if is_releasing(mark) { now.seen } else { now.fenced }

      now.seen.at(each) == max(seen, only_if(is_acquiring(mark), passed_on))
        and now.pending.at(each) == max(pending, passed_on)
        and written.published.at(each) == max(carried.at(each), passed_on)
    }
}

// An acquire fence inherits from the thread's earlier reads, and a full one from the last full
// fence too. The resulting view is what a release fence records, and what a full one hands on.
pub spec fn Memory.is_after_fence(self, earlier: Memory, thread: Size, mark: Mark) -> Bool {
  if not @keeps_others(earlier, thread) { return false }
  now = @threads[thread]
  was = earlier.threads[thread]
  @histories == earlier.histories
    and now.pending == was.pending
    and now.fenced == (if is_releasing(mark) { now.seen } else { was.fenced })
    and @last_full_fence == (if mark == :full { now.seen } else { earlier.last_full_fence })
    and every each: Size {
      gained = max(
        only_if(is_acquiring(mark), was.pending.at(each)),
        only_if(mark == :full, earlier.last_full_fence.at(each)),
      )

      now.seen.at(each) == max(was.seen.at(each), gained)
    }
}

// Where a store is, once another has been put just after position `after` of its history.
pub spec fn moved(position: Int, after: Int) -> Int {
  if position > after { position + 1 } else { position }
}

// There's one more store, just after `after`. Every earlier store of every location is still there,
// in the same order and with the same value, and it publishes the same stores as it did.
pub spec fn Memory.keeps_stores(self, earlier: Memory, location: Size, after: Size) -> Bool {
  earlier.has_store(location, after)
    and @histories.size == earlier.histories.size
    and every each, history in earlier.histories {
      @histories[each].size == history.size + only_if(each == location, 1)
        and every position, store in history {
          kept = @histories[each][if each == location { moved(position, after) } else { position }]
          kept.is_same_as(store) and kept.published.follows(store.published, location, after)
        }
    }
}

pub spec fn Memory.names_only_real_stores(self) -> Bool {
  @contains(@last_full_fence)
    and (every views in @threads {
      @contains(views.seen) and @contains(views.pending) and @contains(views.fenced)
    })
    and every history in @histories {
      every store in history { @contains(store.published) }
    }
}

spec fn Memory.contains(self, view: View) -> Bool {
  every location, history in @histories { view.at(location) < history.size }
}

pub spec fn Memory.has_store(self, location: Int, position: Int) -> Bool {
  0 <= location < @histories.size and 0 <= position < @histories[location].size
}

// Every thread's views are unchanged, apart from this one's.
spec fn Memory.keeps_others(self, earlier: Memory, thread: Size) -> Bool {
  thread < @threads.size == earlier.threads.size
    and every other, views in @threads { other == thread or views == earlier.threads[other] }
}
