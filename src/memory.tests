const writer = 0
const reader = 1
const payload = 0
const flag = 1

fn Memory.readable_values(self, thread: Size, location: Size) -> List<Int> {
  @readable(thread, location).map(store => store.value)
}

// The writer stores the payload and then the flag, and the reader sees the flag.
fn pass_message(store_mark: Mark, load_mark: Mark) -> Memory {
  var memory = Memory([0, 0], 2)
  _ = memory.store(writer, payload, 0, 42, :relaxed)
  _ = memory.store(writer, flag, 0, 1, store_mark)
  _ = memory.load(reader, flag, 1, load_mark)
  memory
}

test "a thread can't go back to a store older than one that it has read or written" {
  memory = pass_message(:relaxed, :relaxed)
  expect memory.readable_values(reader, flag) == [1]
  expect memory.readable_values(writer, payload) == [42]
}

test "it takes both a release and an acquire to hide the stale payload" {
  expect pass_message(:release, :acquire).readable_values(reader, payload) == [42]
  expect pass_message(:release, :relaxed).readable_values(reader, payload) == [0, 42]
  expect pass_message(:relaxed, :acquire).readable_values(reader, payload) == [0, 42]
}

test "a store can go before one that its thread hasn't seen, and every view keeps its place" {
  var memory = Memory([0, 0], 3)
  _ = memory.store(writer, payload, 0, 42, :relaxed)
  _ = memory.store(writer, flag, 0, 1, :release)
  expect memory.store(2, payload, 0, 7, :relaxed) == 1
  _ = memory.load(reader, flag, 1, :acquire)

  expect memory.readable_values(2, payload) == [7, 42]
  expect memory.readable_values(writer, payload) == [42]
  expect memory.readable_values(reader, payload) == [42]
  expect memory.newest_values() == [42, 1]
}

test "nothing can come between an update and the store that it read" {
  var memory = Memory([0], 2)
  expect memory.update(writer, payload, 0, 1, :relaxed) == 0
  expect memory.update(reader, payload, 0, 1, :relaxed) is none
  expect memory.store(reader, payload, 0, 9, :relaxed) is none
  expect memory.update(reader, payload, 1, 2, :relaxed) == 1
  expect memory.newest_values() == [2]
}

test "a relaxed update passes on the release that it read" {
  var memory = Memory([0, 0], 3)
  _ = memory.store(writer, payload, 0, 42, :relaxed)
  _ = memory.store(writer, flag, 0, 1, :release)
  _ = memory.update(2, flag, 1, 2, :relaxed)
  _ = memory.load(reader, flag, 2, :acquire)
  expect memory.readable_values(2, payload) == [0, 42]
  expect memory.readable_values(reader, payload) == [42]
}

test "a release fence and an acquire fence order relaxed accesses" {
  var memory = Memory([0, 0], 2)
  _ = memory.store(writer, payload, 0, 42, :relaxed)
  memory.fence(writer, :release)
  _ = memory.store(writer, flag, 0, 1, :relaxed)
  _ = memory.load(reader, flag, 1, :relaxed)
  expect memory.readable_values(reader, payload) == [0, 42]
  memory.fence(reader, :acquire)
  expect memory.readable_values(reader, payload) == [42]
}

test "only full fences pass on a view with no store between them" {
  mark = each(Mark.all)
  var memory = Memory([0], 2)
  _ = memory.store(writer, payload, 0, 42, :relaxed)
  memory.fence(writer, mark)
  memory.fence(reader, mark)
  expect memory.readable_values(reader, payload).has(0) == (mark != :full)
}

test "views that a fence will hand on also keep their place when a store goes in before them" {
  var memory = Memory([0, 0], 5)
  _ = memory.store(writer, payload, 0, 42, :relaxed)
  memory.fence(writer, :full)
  _ = memory.store(writer, flag, 0, 1, :relaxed)
  _ = memory.load(reader, flag, 1, :relaxed)
  _ = memory.store(2, payload, 0, 7, :relaxed)

  memory.fence(reader, :acquire)
  expect memory.readable_values(reader, payload) == [42]
  memory.fence(3, :full)
  expect memory.readable_values(3, payload) == [42]
  _ = memory.store(writer, flag, 0, 2, :relaxed)
  _ = memory.load(4, flag, 2, :acquire)
  expect memory.readable_values(4, payload) == [42]
}
