// A flag can become visible before the data that it announces.
shared data, flag

thread writer {
  store(data, 42)
  store(flag, 1)
}

thread reader {
  f = load(flag)
  d = load(data)
}

expect allowed reader.f == 1 and reader.d == 0
