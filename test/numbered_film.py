#!/usr/bin/env python3
"""Times the built program, $PROGRAM, on films whose scenes all number their drawings from 1.

Each is compared with the same film where no two layers share a drawing's name.
"""

import random
import re
from concurrent.futures import ThreadPoolExecutor
from pathlib import Path

from timed_runs import FEATURE_LENGTH, MINUTE, run

SHORT_LENGTH = 3 * MINUTE
rng = random.Random(1)


def timed(last):
    return [number for number in range(1, last + 1) for _ in range(rng.choice((1, 2, 2, 2, 3)))]


def scenes(length):
    """Each lasts 2 to 6 seconds, and half are short cycles."""
    frames = []
    while len(frames) < length:
        size = rng.randint(48, 144)
        frames += (timed(rng.randint(4, 12)) * size if rng.random() < 0.5 else timed(size))[:size]
    return frames[:length]


def holds(layer, length):
    return "".join(f"hold {layer}_{number} 1\n" for number in scenes(length))


def write_both(length, layers, head=""):
    """Takes each layer's lines, where a drawing's name begins with its layer's number, as in 7_1.

    Returns the numbered film's run and the other's, which leave numbered.new and separate.new.
    """
    body = "".join(f"layer l{at}\n{lines}" for at, lines in enumerate(layers))
    text = f"xsheet 1\nframes {length}\n{head}{body}"
    Path("separate").write_text(text)
    Path("numbered").write_text(re.sub(r" \d+_", " ", text))
    with ThreadPoolExecutor() as pool:
        return pool.map(lambda name: run(name, "--out", f"{name}.new"), ["numbered", "separate"])


def line_count(name):
    return Path(name).read_text().count("\n")


# Python has the same work either way, so this says that the film takes at most twice as long.
numbered, separate = write_both(FEATURE_LENGTH, [holds(layer, FEATURE_LENGTH) for layer in range(30)])
assert numbered.own_seconds - separate.own_seconds <= separate.seconds, (numbered, separate)
assert line_count("numbered.new") < line_count("separate.new")  # Layers still share their cycles.

# On any number of layers, the work for a hold mustn't grow with the patterns that share its
# drawings, whether they're new cycles, new tracks or the sheet's own.
layers = [holds(layer, SHORT_LENGTH) for layer in range(250)]
locks = "".join(f"lock line{start} {start + 1} {start + 12}\n" for start in range(0, SHORT_LENGTH, 24))
cycles = "".join(
    f"cycle c{layer}.{at} " + " ".join(f"{layer}_{number}" for number in timed(rng.randint(4, 12))) + "\n"
    for layer in range(len(layers))
    for at in range(20)
)
looped = [f"loop c{layer}.0 1\n{lines}" for layer, lines in enumerate(layers)]
for film in [(SHORT_LENGTH, layers, locks), (SHORT_LENGTH + 1, looped, cycles)]:
    numbered, separate = write_both(*film)
    assert numbered.own_seconds <= 3 * separate.own_seconds + 1, (numbered, separate)
