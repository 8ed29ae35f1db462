#!/bin/sh
# Has the built program, $PROGRAM, pad a short scene out to a 90-minute film, and trim a longer one
# that has a loop and a lock on every frame.
set -eu

length=129600
header() { printf 'xsheet 1\nframes %s\ncycle walk A B C\n' "$1"; }
echo "length $length" > slot

# Takes the last line that's expected on standard error.
fits() {
  timeout 60 "$PROGRAM" film --edits slot --out new 2> messages
  cmp expected new
  test "$(tail -n 1 messages)" = "$1"
}

{ header 3; printf 'layer hero\n  loop walk 3\n'; } > film
{ header $length; printf 'layer hero\n  loop walk 3\n  hold C %s\n' $((length - 3)); } > expected
fits "added $((length - 3)) frames at the end"

# Takes the number of frames.
stutter() {
  header "$1"
  seq "$1" | sed 's/.*/lock line& & &/'
  echo 'layer hero'
  seq "$1" | sed 's/.*/  loop walk 1/'
}

stutter $((length + 1000)) > film
stutter $length > expected
fits 'dropped 1000 frames from the end'
