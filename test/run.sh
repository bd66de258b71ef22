#!/bin/sh
# Tests the output and exit codes of the built program, $PROGRAM. It runs in an empty folder.
set -eu

# Runs a command, saves what it prints in the files out and err, and checks its exit code.
expect_exit() {
  expected_code=$1
  shift
  code=0
  "$@" > out 2> err || code=$?
  if [ "$code" != "$expected_code" ]; then
    echo "$*: expected exit code $expected_code, but got $code: $(cat err)"
    exit 1
  fi
}

expect_text() {
  grep -qF -- "$2" "$1" || { echo "expected '$2' in $1, but got: $(cat "$1")"; exit 1; }
}

# Writes a program to the file in. Each of $1 threads takes a lock by $2, adds 1 to a count, and
# unlocks by $3. It expects no increment to be lost.
write_lock() {
  echo 'shared lock, count' > in
  for n in $(seq "$1"); do
    echo "thread t$n { do { held = $2 } while held
      n = load(count) store(count, n + 1) $3 }" >> in
  done
  echo "expect forbidden count != $1" >> in
}

echo 'shared x thread a { store(x, 1) } thread b { r = load(x) }' > in
expect_exit 0 "$PROGRAM" in
expect_text out 'found 2 outcomes'

expect_exit 2 "$PROGRAM" missing
expect_text err 'no such file or folder'

expect_exit 0 "$PROGRAM" --help
expect_text out usage

if [ -w /dev/full ]; then
  expect_exit 4 sh -c '"$PROGRAM" in > /dev/full'
  expect_text err 'the output is incomplete'
fi

# Each of these uses up the whole default budget: by a growing history, by a growing list of
# outcomes, and by sheer size.
echo 'shared x thread a { while 1 { store(x, 1) } } ask x == 2' > in
expect_exit 3 "$PROGRAM" in
expect_text out 'x == 2    unknown'

echo 'shared f thread a { n = 0 do { r = load(f) n = n + 1 } while r == 0 }
  thread b { store(f, 1) }' > in
expect_exit 3 "$PROGRAM" in
expect_text out "The budget didn't cover printing"

echo 'shared x, y' > in
for n in 1 2 3 4 5 6; do echo "thread t$n { store(x, $n) r = load(y) store(y, $n) }" >> in; done
expect_exit 3 "$PROGRAM" in
expect_text out 'Outcome 1: '

# Four threads take a lock in any of 24 orders, and none loses another's increment.
write_lock 4 'cas(lock, 0, 1, acquire)' 'store(lock, 0, release)'
expect_exit 0 "$PROGRAM" in
expect_text out 'found 24 outcomes'

# Finding a hang and an outcome's fresh execution costs none of the budget, though these searches
# take nearly all of it.
echo 'shared x thread a { i = 0 do { i = i + 1 } while i < 499000 while 1 {} }' > in
expect_exit 0 "$PROGRAM" in
expect_text out 'finished after 998,003 states'
expect_text out '  a loops forever at line 1'

echo 'shared x thread a { i = 0 do { i = i + 1 } while i < 199000 r = load(x) while r == 0 {} }
  thread b { store(x, 1) }' > in
expect_exit 0 "$PROGRAM" in
expect_text out 'Some executions hang'
expect_text out 'Outcome 1: a.i=199000 a.r=1 x=1'
expect_text out '  a loops forever at line 1'

# A script never gets 0 for that hang if it's expected to be forbidden, even if the budget runs out.
echo 'expect forbidden hang' >> in
expect_exit 1 "$PROGRAM" -q in
expect_text out 'hang      allowed, but EXPECTED forbidden'
expect_exit 3 "$PROGRAM" -q -b 900000 in
expect_text out 'hang      unknown'

# The search for marks uses up what's left of the default budget: by replaying a very long
# execution, and by exploring a ring of threads that each need a full fence.
echo 'shared x, y thread a { store(x, 1) store(y, 1) } thread b { f = load(y) d = load(x)
  if f > d { i = 0 do { load(y) load(y) load(y) i = i + 1 } while i < 80000 } }
  expect forbidden b.f > b.d' > in
expect_exit 1 "$PROGRAM" --suggest -q in
expect_text out 'The budget ran out before the cheapest marks were found.'

echo 'shared x0, x1, x2, x3, x4, x5' > in
for n in 0 1 2 3 4 5; do echo "thread t$n { store(x$n, 1) r = load(x$(((n + 1) % 6))) }" >> in; done
echo 'expect forbidden t0.r + t1.r + t2.r + t3.r + t4.r + t5.r == 0' >> in
expect_exit 1 "$PROGRAM" --suggest -q in
expect_text out 'The budget ran out before the cheapest marks were found.'

# Four threads that take a lock each need an acquire and a release.
write_lock 4 'cas(lock, 0, 1)' 'store(lock, 0)'
expect_exit 1 "$PROGRAM" --suggest -q in
[ "$(grep -c 'becomes held = cas(lock, 0, 1, acquire)$' out)" = 4 ]
[ "$(grep -c 'becomes store(lock, 0, release)$' out)" = 4 ]
[ "$(grep -c '^  line [0-9]*:\|budget ran out' out)" = 8 ]

# Columns take no longer to find on a very long line.
awk 'BEGIN {
  printf "shared d, f thread w { if 0 {"
  for (n = 0; n < 200000; n++) printf " store(f, 1)"
  print " } store(d, 1) store(f, 1) }"
}' > in
echo 'thread r { a = load(f) b = load(d) } expect forbidden r.a > r.b' >> in
expect_exit 1 timeout 20 "$PROGRAM" --suggest -q in
expect_text out '  line 1, column 2400045: store(f, 1) becomes store(f, 1, release)'

# A lock that spins on `swap` can't be explored to the end, but its lost increment is found.
for thread_count in 2 3 4 5 6; do
  write_lock $thread_count 'swap(lock, 1)' 'store(lock, 0)'
  expect_exit 1 "$PROGRAM" -q in
done

write_lock 5 'swap(lock, 1)' 'store(lock, 0)'
expect_exit 1 "$PROGRAM" -q -b 2000000 in
