#!/usr/bin/env python3
"""Gives the built program, $PROGRAM, an edit for every frame of a 90-minute film."""

import os
import resource
import subprocess
from pathlib import Path

LENGTH = 90 * 60 * 24
MAX_SECONDS = 5  # A run needs well under one.


def seconds(*arguments):
    """Returns a run's processor time, without its Python's. Other work hardly changes that."""
    before = resource.getrusage(resource.RUSAGE_CHILDREN).ru_utime
    subprocess.run([os.environ["PROGRAM"], *arguments], check=True)
    return resource.getrusage(resource.RUSAGE_CHILDREN).ru_utime - before


def film(frames):
    """Each drawing is named for its frame in the original, and there's a count for each."""
    holds = "".join(f"  hold A{frame} {count}\n" for frame, count in frames.items())
    return f"xsheet 1\nframes {sum(frames.values())}\nlayer hero\n{holds}"


frames = range(1, LENGTH + 1)
Path("film").write_text(film(dict.fromkeys(frames, 1)))
Path("edits").write_text("".join(f"insert 1 after {frame}\n" for frame in frames))

taken = seconds("film", "--edits", "edits", "--out", "edited")
assert Path("edited").read_text() == film(dict.fromkeys(frames, 2))
assert taken < MAX_SECONDS, f"that took {taken:.1f} s"
