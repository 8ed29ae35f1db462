#!/usr/bin/env python3
"""Gives the built program, $PROGRAM, a 90-minute film with `carry` under every edit.

Any step that goes over the rest of a run for each edit, or over all the cuts that touch for each of
them, takes far too long here.
"""

from pathlib import Path

from timed_runs import FEATURE_LENGTH, run_quickly


def locks(starts):
    return "".join(f"lock line{at} {start + 1} {start + 6}\n" for at, start in enumerate(starts))


def sheet(length, hero, flag, locked=""):
    head = f"xsheet 1\nframes {length}\ncycle walk 0 1 2 3 4 5 6\n"
    return "".join([head, locked, "layer hero\n", *hero, "layer flag\n", *flag])


# The hero is one run of many loops, and the flag has a run for every six frames.
hero = [f"loop walk 1 from {frame % 7 + 1}\n" for frame in range(FEATURE_LENGTH)]
Path("film").write_text(sheet(FEATURE_LENGTH, hero, ["loop walk 6\n"] * (FEATURE_LENGTH // 6)))


def check(edits, length, flag, one_offs, poses, locked=""):
    """However the hero is edited, it has to come out as one loop."""
    Path("edits").write_text("".join(f"{edit}\ncarry\n" for edit in edits))
    run = run_quickly("film", "--edits", "edits")
    assert run.stdout == sheet(length, [f"  loop walk {length}\n"], flag, locked)
    hero_pose = f"hero now ends walk at frame {length} on {(length - 1) % 7}, not {(FEATURE_LENGTH - 1) % 7}"
    assert run.stderr.splitlines()[3:] == [*one_offs, hero_pose, *poses]


# The flag's runs are shorter than a round.
ends = range(6, FEATURE_LENGTH + 1, 6)
one_offs = [f"flag was carried, but never repeats walk in frames {end - 5} to {end}" for end in ends]

# Every frame is doubled, so each of the flag's runs gets twice as far.
insertions = [f"insert 1 {'after' if frame % 2 else 'before'} {frame}" for frame in range(1, FEATURE_LENGTH + 1)]
poses = [f"flag now ends walk at frame {2 * end} on 4, not 5" for end in ends]
check(insertions, 2 * FEATURE_LENGTH, ["  loop walk 12\n"] * len(ends), one_offs, poses)

# Each of the flag's runs loses its last frame, and is carried on into the next.
cuts = [f"cut {frame} {frame}" for frame in range(6, FEATURE_LENGTH, 6)]
length = FEATURE_LENGTH - len(cuts)
poses = [f"flag now ends walk at frame {length} on {(length - 1) % 7}, not 5"]
check(cuts, length, [f"  loop walk {length}\n"], one_offs[1:], poses)

# All these cuts touch.
cuts = [f"cut {frame} {frame}" for frame in range(3, FEATURE_LENGTH)]
check(cuts, 3, ["  loop walk 3\n"], one_offs[-1:], ["flag now ends walk at frame 3 on 2, not 5"])

# Each of the flag's runs fills a lock, so only the hero is carried.
starts = range(0, FEATURE_LENGTH, 6)
Path("film").write_text(sheet(FEATURE_LENGTH, hero, ["loop walk 6\n"] * len(starts), locks(starts)))
insertions = [f"insert 1 after {start + 6}" for start in starts]
length = FEATURE_LENGTH + len(starts)
check(insertions, length, ["  loop walk 6\n  hold 5 1\n"] * len(starts), [], [], locks(range(0, length, 7)))
