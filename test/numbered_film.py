#!/usr/bin/env python3
"""Times the built program, $PROGRAM, on films whose scenes all number their drawings from 1.

Each is compared with the same film where no two layers share a drawing's name.
"""

import os
import random
import subprocess
import time
from concurrent.futures import ThreadPoolExecutor
from pathlib import Path
from typing import NamedTuple

rng = random.Random(1)


def timed(last):
    return [number for number in range(1, last + 1) for _ in range(rng.choice((1, 2, 2, 2, 3)))]


def scenes(length):
    """Each lasts 2 to 6 seconds, and half are short cycles."""
    frames = []
    while len(frames) < length:
        size = rng.randint(48, 144)
        frames += (timed(rng.randint(4, 12)) * size if rng.random() < 0.5 else timed(size))[:size]
    return frames[:length]


def holds(frames):
    return "".join(f"hold @{number} 1\n" for number in frames)


class Run(NamedTuple):
    seconds: float
    own_seconds: float  # The processor's time, without that of the program's Python.
    lines: int


def write(name):
    began = time.monotonic()
    program = subprocess.Popen([os.environ["PROGRAM"], name, "--out", f"{name}.new"])
    _, status, usage = os.wait4(program.pid, 0)
    assert status == 0
    return Run(time.monotonic() - began, usage.ru_utime, Path(f"{name}.new").read_text().count("\n"))


def write_both(length, layers):
    """Takes each layer's lines, with @ in front of each drawing."""
    for name, prefix in [("numbered", ""), ("separate", "{}_")]:
        body = "".join(f"layer l{at}\n" + lines.replace("@", prefix.format(at)) for at, lines in enumerate(layers))
        Path(name).write_text(f"xsheet 1\nframes {length}\n{body}")
    with ThreadPoolExecutor() as pool:
        return pool.map(write, ["numbered", "separate"])


# Python has the same work either way, so this says that the film takes at most twice as long.
LENGTH = 90 * 60 * 24
numbered, separate = write_both(LENGTH, [holds(scenes(LENGTH)) for _ in range(30)])
assert numbered.own_seconds - separate.own_seconds <= separate.seconds, (numbered, separate)
assert numbered.lines < separate.lines  # Layers still share their cycles.
