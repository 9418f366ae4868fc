#!/usr/bin/env python3
"""Checks that the built program, $PROGRAM, takes about as long over one long file as over many short ones."""
import os
import subprocess
import sys
import time

sys.dont_write_bytecode = True
from harness import write

COUNT, PER_FILE = 15_000, 100


def seconds(start, item, per_file):
    firsts = range(0, COUNT, per_file)
    write({f"m{at}.py": start + "".join(item.replace("N", str(n)) for n in range(at, at + per_file)) for at in firsts})
    began = time.monotonic()
    subprocess.run([os.environ["PROGRAM"], "project", "*.py"], check=True, stdout=subprocess.DEVNULL)
    return time.monotonic() - began


def is_slow(start, item):
    # A busy machine may hold up any one run.
    return all(seconds(start, item, COUNT) > 3 * seconds(start, item, PER_FILE) for _ in range(2))


assert not is_slow("", "def fN(): pass\n"), "a long file of functions is slow"
