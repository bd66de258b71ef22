#!/bin/sh
# Every example finishes within the default budget and meets its expectations. Those that expect
# something to be forbidden rely on their marks, so they fail without them.
set -eu

for example in "$(dirname "$0")"/../examples/*.stale; do
  "$PROGRAM" "$example" > out || { echo "$example: exit code $?"; cat out; exit 1; }
  grep -q 'as expected' out

  if grep -q '^expect forbidden' "$example"; then
    code=0
    "$PROGRAM" --no-marks "$example" > out || code=$?
    [ "$code" = 1 ] || { echo "$example: exit code $code without its marks"; exit 1; }
  fi
done
