// Each thread writes and then reads, so only full fences stop both from missing the other's write.
// With acq_rel in place of full, the sleeper can go to sleep and never be woken.
shared sleeping, work

thread sleeper {
  store(sleeping, 1)
  fence(full)
  has_work = load(work)
}

thread waker {
  store(work, 1)
  fence(full)
  wakes = load(sleeping)
}

expect forbidden not sleeper.has_work and not waker.wakes
