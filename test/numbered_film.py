#!/usr/bin/env python3
"""Times the built program, $PROGRAM, on films whose scenes all number their drawings from 1.

Each is compared with the same film where no two layers share a drawing's name.
"""

import os
import random
import re
import subprocess
import time
from concurrent.futures import ThreadPoolExecutor
from pathlib import Path
from typing import NamedTuple

rng = random.Random(1)


def timed(last):
    return [number for number in range(1, last + 1) for _ in range(rng.choice((1, 2, 2, 2, 3)))]


def scenes(length):
    """Each lasts 2 to 6 seconds, and half are short cycles."""
    frames = []
    while len(frames) < length:
        size = rng.randint(48, 144)
        frames += (timed(rng.randint(4, 12)) * size if rng.random() < 0.5 else timed(size))[:size]
    return frames[:length]


def holds(layer, length):
    return "".join(f"hold {layer}_{number} 1\n" for number in scenes(length))


class Run(NamedTuple):
    seconds: float
    own_seconds: float  # The processor's time, without that of the program's Python.
    lines: int


def write(name):
    began = time.monotonic()
    program = subprocess.Popen([os.environ["PROGRAM"], name, "--out", f"{name}.new"])
    _, status, usage = os.wait4(program.pid, 0)
    assert status == 0
    return Run(time.monotonic() - began, usage.ru_utime, Path(f"{name}.new").read_text().count("\n"))


def write_both(length, layers, head=""):
    """Takes each layer's lines, where a drawing's name begins with its layer's number, as in 7_1."""
    body = "".join(f"layer l{at}\n{lines}" for at, lines in enumerate(layers))
    text = f"xsheet 1\nframes {length}\n{head}{body}"
    Path("separate").write_text(text)
    Path("numbered").write_text(re.sub(r" \d+_", " ", text))
    with ThreadPoolExecutor() as pool:
        return pool.map(write, ["numbered", "separate"])


# Python has the same work either way, so this says that the film takes at most twice as long.
LENGTH = 90 * 60 * 24
numbered, separate = write_both(LENGTH, [holds(layer, LENGTH) for layer in range(30)])
assert numbered.own_seconds - separate.own_seconds <= separate.seconds, (numbered, separate)
assert numbered.lines < separate.lines  # Layers still share their cycles.

# On any number of layers, the work for a hold mustn't grow with the patterns that share its
# drawings, whether they're new cycles, new tracks or the sheet's own.
LENGTH = 3 * 60 * 24
layers = [holds(layer, LENGTH) for layer in range(250)]
locks = "".join(f"lock line{start} {start + 1} {start + 12}\n" for start in range(0, LENGTH, 24))
cycles = "".join(
    f"cycle c{layer}.{at} " + " ".join(f"{layer}_{number}" for number in timed(rng.randint(4, 12))) + "\n"
    for layer in range(len(layers))
    for at in range(20)
)
looped = [f"loop c{layer}.0 1\n{lines}" for layer, lines in enumerate(layers)]
for film in [(LENGTH, layers, locks), (LENGTH + 1, looped, cycles)]:
    numbered, separate = write_both(*film)
    assert numbered.own_seconds <= 3 * separate.own_seconds + 1, (numbered, separate)
