// Two readers can disagree about which of two writes came first, even if they acquire (IRIW).
shared x, y

thread set_x { store(x, 1, release) }
thread set_y { store(y, 1, release) }

thread left {
  x_seen = load(x, acquire)
  y_seen = load(y, acquire)
}

thread right {
  y_seen = load(y, acquire)
  x_seen = load(x, acquire)
}

expect allowed left.x_seen and not left.y_seen and right.y_seen and not right.x_seen
