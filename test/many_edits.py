#!/usr/bin/env python3
"""Gives the built program, $PROGRAM, a 90-minute film that's full of edits and locks.

Any step that compares each edit with every other, or with every lock, takes far too long here.
"""

import os
import resource
import subprocess
from pathlib import Path

LENGTH = 90 * 60 * 24
MAX_SECONDS = 5  # A run needs well under one.


def seconds(*arguments):
    """Returns a run's processor time, without its Python's. Other work hardly changes that."""
    before = resource.getrusage(resource.RUSAGE_CHILDREN).ru_utime
    subprocess.run([os.environ["PROGRAM"], *arguments], check=True)
    return resource.getrusage(resource.RUSAGE_CHILDREN).ru_utime - before


def film(copies):
    """Shows each frame of the original this many times, and locks the first of each."""
    locks, holds, length = [], [], 0
    for frame, count in copies.items():
        if count:
            locks.append(f"lock line{frame} {length + 1} {length + 1}\n")
            holds.append(f"  hold A{frame} {count}\n")
            length += count
    return "".join([f"xsheet 1\nframes {length}\n", *locks, "layer hero\n", *holds])


frames = range(1, LENGTH + 1)
Path("film").write_text(film(dict.fromkeys(frames, 1)))

# Frames take turns to be cut (0), left alone (1) or held for a second frame (2).
slow = {}
for name, turns in {"insertions": [2], "cuts": [0, 1], "both": [0, 2, 2]}.items():
    copies = {frame: turns[frame % len(turns)] for frame in frames}
    edits = [f"cut {frame} {frame}\n" for frame in frames if copies[frame] == 0]
    edits += [f"insert 1 after {frame}\n" for frame in frames if copies[frame] == 2]
    Path("edits").write_text("".join(edits))

    taken = seconds("film", "--edits", "edits", "--out", "edited")
    assert Path("edited").read_text() == film(copies)
    if taken > MAX_SECONDS:
        slow[name] = round(taken)
assert not slow, f"these took too many seconds: {slow}"
