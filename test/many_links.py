#!/usr/bin/env python3
"""Gives the built program, $PROGRAM, a 90-minute film whose edits leave a link on every frame.

Any step that compares each link with every edit or every other link takes far too long here, and so
does one that searches a layer for each `show` line.
"""

import os
import resource
import subprocess
from pathlib import Path

LENGTH = 90 * 60 * 24
MAX_SECONDS = 5  # A run needs well under one, without its Python's time.


def sheet(length, dog, mouth):
    head = f"xsheet 1\nframes {length}\ncycle walk 1 2 3 4\ncycle trot 1 2 3 4\ntrack hum M\ntrack oo oo\n"
    return "".join([head, "layer dog\n", *dog, "layer mouth\n", *mouth])


# The drawing `oo` has a track's name, and only comes up in the last frame, which is cut.
Path("film").write_text(sheet(LENGTH, [f"loop trot {LENGTH}\n"], ["play hum\n" * (LENGTH - 1), "play oo\n"]))

edits, dog, mouth = [], [], []
for frame in range(1, LENGTH + 1):
    if frame % 3 == 0:
        edits.append(f"cut {frame} {frame}\n")
        continue
    edits.append(f"insert 1 after {frame}\nshow dog SIT\nshow mouth oo\n")
    place = (frame - 1) % 4 + 1
    dog += ["  loop trot 1\n" if place == 1 else f"  loop trot 1 from {place}\n", "  hold SIT 1\n"]
    mouth += ["  play hum\n", "  hold oo 1\n"]
Path("edits").write_text("".join(edits))

subprocess.run([os.environ["PROGRAM"], "film", "--edits", "edits", "--out", "edited"], check=True)
assert Path("edited").read_text() == sheet(len(dog), dog, mouth)

taken = resource.getrusage(resource.RUSAGE_CHILDREN).ru_utime
assert taken <= MAX_SECONDS, f"that took {taken:.0f} seconds"
