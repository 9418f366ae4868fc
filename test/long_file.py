#!/usr/bin/env python3
"""Checks that the built program, $PROGRAM, takes about as long over one long file as over many short ones."""
import os
import subprocess
import sys
import time

sys.dont_write_bytecode = True
from harness import write

COUNT, PER_FILE = 10_000, 100

# Each kind of scope, and something that it may have many of.
SHAPES = {
    "functions": ("", "def fN(): pass\n"),
    "methods": ("class A:\n", "  def fN(): pass\n"),
    "inner classes": ("class A:\n", "  class CN: pass\n"),
    "lambdas": ("", "AN = lambda: 0\n"),
    "imports": ("", "from a import fN\n"),
    "assignments in a try": ("", "try: A = f(A, BN)\nfinally: pass\n"),
}


def seconds(start, item, per_file):
    firsts = range(0, COUNT, per_file)
    write({f"m{at}.py": start + "".join(item.replace("N", str(n)) for n in range(at, at + per_file)) for at in firsts})
    began = time.monotonic()
    subprocess.run([os.environ["PROGRAM"], "project", "*.py"], check=True, stdout=subprocess.DEVNULL)
    return time.monotonic() - began


def is_slow(start, item):
    # A busy machine may hold up any one run.
    return all(seconds(start, item, COUNT) > 3 * seconds(start, item, PER_FILE) for _ in range(2))


slow = [title for title, shape in SHAPES.items() if is_slow(*shape)]
assert not slow, f"these are slow in one long file: {', '.join(slow)}"
