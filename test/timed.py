"""What the scripts for large jobs share. With no #! line, it isn't run as a test itself."""

import math
import os
import subprocess
import time
from fractions import Fraction

slowest = {}


def bidday(*arguments, stdin=None, exit_code=0):
    """Runs and times a command, checks its exit code, and returns all that it prints."""
    start = time.monotonic()
    run = subprocess.run([os.environ["PROGRAM"], *arguments], input=stdin, text=True, capture_output=True)
    slowest[arguments[0]] = max(slowest.get(arguments[0], 0), time.monotonic() - start)
    assert run.returncode == exit_code, (arguments, run.returncode, run.stderr)
    return run.stdout + run.stderr


def print_slowest():
    print(", ".join(f"{command} {seconds:.2f}s" for command, seconds in slowest.items()))


def nearest(exact):
    return math.floor(exact + Fraction(1, 2))


def money(amount):
    return f"{amount // 100:,}.{amount % 100:02}"
