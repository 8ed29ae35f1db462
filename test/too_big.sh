#!/bin/sh
# Gives the built program, $PROGRAM, small inputs that would spell out to gigabytes. Each has to be
# refused at once, with nothing written.
set -eu

# Takes the exit code, the start of the message, and the program's arguments.
refused() {
  code=$1 start=$2
  shift 2
  status=0
  timeout 30 "$PROGRAM" "$@" --out new 2> message || status=$?
  echo "xsheet: $start would have more than 10000000 cells (see --max-cells)" | diff - message
  test "$status" = "$code"
  test ! -e new
}

printf 'xsheet 1\nframes 2\nlayer park\n  hold PARK 2\n' > scene

{ cat scene; echo 'cycle c A*999999999'; } > cycle
refused 2 'cycle:5: the cycles and tracks' cycle

printf 'xsheet 1\nframes 999999999\nlayer park\n  hold PARK 999999999\n' > hold
refused 2 'hold:3: the layers' hold

printf 'xsheet 1\nframes 100000\ncycle c A B C\nlayer hero\n  loop c 100000\n' > chorus
for first in $(seq 1000); do echo "lock line$first $first 100000"; done >> chorus
refused 2 'chorus: the locks' chorus

echo 'insert 900000000 after 1' > pause
refused 1 'pause: the layers' scene --edits pause

printf 'insert 900000000 after 1\n  show park A*900000000\n' > filled
refused 1 'filled: the layers' scene --edits filled

echo 'length 999999999' > slot
refused 1 'slot: the layers' scene --edits slot
