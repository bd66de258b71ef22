// The reader retries until the sequence number is even and unchanged, so it never keeps a torn pair.
shared sequence, low, high

thread writer {
  store(sequence, 1)
  fence(release)
  store(low, 7)
  store(high, 7)
  store(sequence, 2, release)
}

thread reader {
  do {
    before = load(sequence, acquire)
    l = load(low)
    h = load(high)
    fence(acquire)
    after = load(sequence)
  } while before % 2 == 1 or before != after
}

expect forbidden reader.l != reader.h
expect allowed reader.l == 7
