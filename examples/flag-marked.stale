// A release and an acquire keep the flag behind its data.
shared data, flag

thread writer {
  store(data, 42)
  store(flag, 1, release)
}

thread reader {
  f = load(flag, acquire)
  d = load(data)
}

expect forbidden reader.f == 1 and reader.d == 0
