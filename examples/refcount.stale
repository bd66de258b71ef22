// Whoever drops the last reference frees the object, and has to see the other's last write to it.
shared references = 2, first_done, second_done

thread first {
  store(first_done, 1)
  had = add(references, -1, release)
  if had == 1 {
    fence(acquire)
    other_done = load(second_done)
  }
}

thread second {
  store(second_done, 1)
  had = add(references, -1, release)
  if had == 1 {
    fence(acquire)
    other_done = load(first_done)
  }
}

expect forbidden first.had == second.had
expect forbidden first.other_done + second.other_done != 1
