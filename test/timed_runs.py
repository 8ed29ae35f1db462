"""What the scripts share: the length of a film, and one way to run and time the built program."""

import os
import subprocess
import tempfile
import time
from typing import NamedTuple

MINUTE = 60 * 24  # In frames.
FEATURE_LENGTH = 90 * MINUTE
MAX_OWN_SECONDS = 5  # Editing a feature film of a layer or two needs well under one.


class Run(NamedTuple):
    stdout: str
    stderr: str
    seconds: float
    own_seconds: float  # The processor's time, without its Python's. Other work hardly changes that.


def run(*arguments):
    """Runs $PROGRAM, which has to succeed. Several threads can each time a run at once."""
    with tempfile.TemporaryFile("w+") as stdout, tempfile.TemporaryFile("w+") as stderr:
        began = time.monotonic()
        program = subprocess.Popen([os.environ["PROGRAM"], *arguments], stdout=stdout, stderr=stderr)
        _, status, usage = os.wait4(program.pid, 0)
        seconds = time.monotonic() - began
        stdout.seek(0)
        stderr.seek(0)
        assert status == 0, stderr.read()
        return Run(stdout.read(), stderr.read(), seconds, usage.ru_utime)


def run_quickly(*arguments):
    """Like `run`, for a run that mustn't take more than MAX_OWN_SECONDS."""
    done = run(*arguments)
    assert done.own_seconds <= MAX_OWN_SECONDS, f"that took {done.own_seconds:.0f} seconds"
    return done
