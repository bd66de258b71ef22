// Small programs that the tests of several files use. Many of those tests name their lines.

pub const message_passing = `
  shared data, flag
  thread writer {
    store(data, 1)
    store(flag, 1)
  }
  thread reader {
    f = load(flag)
    d = load(data)
  }
  `

pub const marked_message_passing: Text =
  message_passing.replace("flag, 1", "flag, 1, release").replace("(flag)", "(flag, acquire)")

pub const relaxed_flag = `
  shared data, flag
  thread writer {
    store(data, 42)
    store(flag, 1, relaxed)
  }
  thread reader {
    f = load(flag)
    d = load(data)
  }
  expect forbidden reader.f == 1 and reader.d == 0
  `

pub const two_fields = `
  shared a, b, flag
  thread writer {
    store(a, 1)
    store(b, 1)
    store(flag, 1, release)
  }
  thread reader {
    do { f = load(flag, acquire) } while not f
    x = load(a)
    y = load(b)
    while not y { }
  }
  `

pub const spinning_reader = `
  shared flag
  thread writer { store(flag, 1) }
  thread reader { do { f = load(flag) } while not f }
  `

pub const store_buffering = `
  shared x, y
  thread a { store(x, 1) r = load(y) }
  thread b { store(y, 1) r = load(x) }
  ask x == 1
  expect forbidden a.r == 0 and b.r == 0
  `

pub const lost_wakeup = `
  shared sleeping, work, woken
  thread sleeper {
    store(sleeping, 1)
    w = load(work)
    if not w { do { k = load(woken) } while not k }
  }
  thread waker {
    store(work, 1)
    s = load(sleeping)
    if s { store(woken, 1) }
  }
  expect forbidden not sleeper.w and not waker.s
  `

pub const mended_wakeup = `
  shared sleeping, work, woken
  thread sleeper {
    store(sleeping, 1)
    fence(full)
    w = load(work)
    if not w { do { k = load(woken) } while not k }
  }
  thread waker {
    store(work, 1)
    fence(full)
    s = load(sleeping)
    if s { store(woken, 1) }
  }
  expect forbidden hang
  `

pub const two_locks = `
  shared a, b
  thread one {
    do { r = cas(a, 0, 1) } while r
    do { r = cas(b, 0, 1) } while r
    store(b, 0)
    store(a, 0)
  }
  thread two {
    do { r = cas(b, 0, 1) } while r
    do { r = cas(a, 0, 1) } while r
    store(a, 0)
    store(b, 0)
  }
  `

pub const every_feature = `
  shared x = -1, y  // comment
  thread a { r = swap(x, 2 * (3 - 1), acq_rel); if r < 0 { add(y, 1) } else { r = 7 / r } }
  thread b { do { s = cas(y, 1, 0, acquire) } while not s fence(full) while s % 2 == 0 { load(x) } }
  expect forbidden a.r == 1 or b.s > y and x != 4
  expect allowed hang
  `
