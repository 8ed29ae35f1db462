#!/usr/bin/env python3
"""Gives the built program, $PROGRAM, a 90-minute film whose edits leave a link on every frame.

Any step that compares each link with every edit or every other link takes far too long here, and so
does one that searches a layer for each `show` line.
"""

from pathlib import Path

from timed_runs import FEATURE_LENGTH, run_quickly


def sheet(length, dog, mouth):
    head = f"xsheet 1\nframes {length}\ncycle walk 1 2 3 4\ncycle trot 1 2 3 4\ntrack hum M\ntrack oo oo\n"
    return "".join([head, "layer dog\n", *dog, "layer mouth\n", *mouth])


# The drawing `oo` has a track's name, and only comes up in the last frame, which is cut.
plays = ["play hum\n" * (FEATURE_LENGTH - 1), "play oo\n"]
Path("film").write_text(sheet(FEATURE_LENGTH, [f"loop trot {FEATURE_LENGTH}\n"], plays))

edits, dog, mouth = [], [], []
for frame in range(1, FEATURE_LENGTH + 1):
    if frame % 3 == 0:
        edits.append(f"cut {frame} {frame}\n")
        continue
    edits.append(f"insert 1 after {frame}\nshow dog SIT\nshow mouth oo\n")
    place = (frame - 1) % 4 + 1
    dog += ["  loop trot 1\n" if place == 1 else f"  loop trot 1 from {place}\n", "  hold SIT 1\n"]
    mouth += ["  play hum\n", "  hold oo 1\n"]
Path("edits").write_text("".join(edits))

run_quickly("film", "--edits", "edits", "--out", "edited")
assert Path("edited").read_text() == sheet(len(dog), dog, mouth)
