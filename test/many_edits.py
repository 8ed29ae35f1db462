#!/usr/bin/env python3
"""Gives the built program, $PROGRAM, a 90-minute film that's full of edits and locks.

Any step that compares each edit with every other, or with every lock, takes far too long here.
"""

from pathlib import Path

from timed_runs import FEATURE_LENGTH, run_quickly


def film(copies):
    """Shows each frame of the original this many times, and locks the first of each."""
    locks, holds, length = [], [], 0
    for frame, count in copies.items():
        if count:
            locks.append(f"lock line{frame} {length + 1} {length + 1}\n")
            holds.append(f"  hold A{frame} {count}\n")
            length += count
    return "".join([f"xsheet 1\nframes {length}\n", *locks, "layer hero\n", *holds])


frames = range(1, FEATURE_LENGTH + 1)
Path("film").write_text(film(dict.fromkeys(frames, 1)))

# Frames take turns to be cut (0), left alone (1) or held for a second frame (2).
for turns in [[2], [0, 1], [0, 2, 2]]:
    copies = {frame: turns[frame % len(turns)] for frame in frames}
    edits = [f"cut {frame} {frame}\n" for frame in frames if copies[frame] == 0]
    edits += [f"insert 1 after {frame}\n" for frame in frames if copies[frame] == 2]
    Path("edits").write_text("".join(edits))

    run_quickly("film", "--edits", "edits", "--out", "edited")
    assert Path("edited").read_text() == film(copies)
