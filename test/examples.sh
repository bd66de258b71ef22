#!/bin/sh
# Every example finishes within the default budget and meets its expectations. Those that expect
# something to be forbidden rely on their marks, so they fail without them.
set -eu

for example in "$(dirname "$0")"/../examples/*.stale; do
  "$PROGRAM" "$example" > out || { echo "$example: exit code $?"; cat out; exit 1; }
  grep -q 'as expected' out

  if grep -q '^expect forbidden' "$example"; then
    code=0
    "$PROGRAM" --no-marks "$example" > out || code=$?
    [ "$code" = 1 ] || { echo "$example: exit code $code without its marks"; exit 1; }
  fi
done

# The default budget is enough to find each one's marks afresh.
for example in "$(dirname "$0")"/../examples/*.stale; do
  "$PROGRAM" --suggest --no-marks "$example" > out || true
  if grep -q '^expect forbidden' "$example"; then heading='Suggested marks:'; else heading='No more marks'; fi
  grep -q "^$heading" out || { echo "$example: expected '$heading'"; cat out; exit 1; }
  if grep -q 'budget ran out' out; then echo "$example: the budget ran out"; exit 1; fi
done
