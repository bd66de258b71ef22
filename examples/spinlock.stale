// A lock needs its marks, or its next holder can read a stale count.
shared lock, count

thread left {
  do { held = cas(lock, 0, 1, acquire) } while held
  n = load(count)
  store(count, n + 1)
  store(lock, 0, release)
}

thread right {
  do { held = cas(lock, 0, 1, acquire) } while held
  n = load(count)
  store(count, n + 1)
  store(lock, 0, release)
}

expect forbidden count != 2
