#!/bin/sh
# Runs the built program, $PROGRAM, with its Python, on real files.
set -eu

printf 'xsheet 1\nframes 2\nlayer park\n  hold PARK 2\n' > scene
printf 'xsheet 1\nframes 2\nlayer park\n  hold PARK 1\n  hold PARK 1\n' > expected
"$PROGRAM" scene --frame-by-frame --out old
diff expected old
"$PROGRAM" old > new
diff scene new
