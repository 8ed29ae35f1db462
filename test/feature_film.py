#!/usr/bin/env python3
"""Edits a 90-minute film with the built program, $PROGRAM, and checks it against a plain model."""

import random
import sys
from pathlib import Path

sys.dont_write_bytecode = True
sys.path.insert(0, str(Path(__file__).resolve().parent.parent / "legacy"))
import oldsheet
from timed_runs import FEATURE_LENGTH, run

SCENE = 120  # Each scene has a locked line in its first 48 frames, and one edit after that.
rng = random.Random(1)


def joined(next_piece):
    drawings = []
    while len(drawings) < FEATURE_LENGTH:
        drawings += next_piece()
    return drawings[:FEATURE_LENGTH]


def walk():
    return [f"W{step}" for step in range(1, 9) for _ in range(2)]


def fibonacci_word():
    """It has repeats of every size inside one another, which is the hardest case for finding them."""
    shorter, word = ["A"], ["A", "B"]
    while len(word) < FEATURE_LENGTH:
        shorter, word = word, word + shorter
    return word


lines = [[shape for shape in rng.choices("ABCDEFGH", k=24) for _ in range(2)] for _ in range(200)]
mouth = joined(lambda: rng.choice(lines) + ["REST"] * (SCENE - 48))
layers = {
    "background": joined(lambda: [f"BG{rng.randrange(99)}"] * rng.randint(50, 500)),
    "walker": joined(walk),
    "hero": joined(lambda: walk() * rng.randint(2, 9) + ["STAND"] * rng.randint(1, 40)),
    "acting": [f"A{frame // 2}" for frame in range(FEATURE_LENGTH)],
    "stock_footage": [f"S{frame % (FEATURE_LENGTH * 5 // 9)}" for frame in range(FEATURE_LENGTH)],
    "mouth": mouth,
    "twin_mouth": mouth,
    "flicker": joined(lambda: rng.choices("AB")),
    "fibonacci": joined(fibonacci_word),
    "blank": ["-"] * FEATURE_LENGTH,
}
scenes = range(0, FEATURE_LENGTH - SCENE + 1, SCENE)
locks = {f"line{start}": (start + 1, start + 48) for start in scenes}
Path("film").write_text(oldsheet.write(oldsheet.Sheet(FEATURE_LENGTH, layers, locks)))

# copies[n] is how many times frame n, counted from 1, is in the edited film.
copies = dict.fromkeys(range(1, FEATURE_LENGTH + 1), 1)
edits = []
for start in scenes:
    frame, count = start + rng.randint(49, 100), rng.randint(1, 20)
    if rng.random() < 0.5:
        edits.append(f"cut {frame} {frame + count - 1}")
        copies.update(dict.fromkeys(range(frame, frame + count), 0))
    else:
        edits.append(f"insert {count} after {frame}")
        copies[frame] += count
rng.shuffle(edits)
Path("edits").write_text("\n".join(edits))

run("film", "--edits", "edits", "--out", "edited")

text = Path("edited").read_text()
edited = oldsheet.read(text)
sources = [frame for frame, count in copies.items() for _ in range(count)]
assert edited.layers == {name: [shown[frame - 1] for frame in sources] for name, shown in layers.items()}
assert {name: (sources[first - 1], sources[last - 1]) for name, (first, last) in edited.locks.items()} == locks

# The walk takes a loop for each edit, and a hold for each insertion. The twins share every line.
entries = {part.split()[0]: part.splitlines()[1:] for part in text.split("\nlayer ")[1:]}
assert len(entries["walker"]) <= 2 * len(edits) + 1
assert entries["mouth"] == entries["twin_mouth"]
assert sum("play" in entry for entry in entries["mouth"]) == len(locks)
