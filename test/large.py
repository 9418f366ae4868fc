#!/usr/bin/env python3
"""Runs the built program, $PROGRAM, on 200,000 lines: a live chain of calls and a dead ring.

Each file also imports half of the next one's functions by name, and doesn't use those names.
If one file is left, its part of the ring needs all the rest.
"""
import os
import subprocess
from pathlib import Path

FILE_COUNT, LINK_COUNT = 1000, 50

Path("large").mkdir()
for file in range(FILE_COUNT):
    following = f"m{(file + 1) % FILE_COUNT}"
    code = f"import {following}\n"
    for kind in "live", "dead":
        names = ", ".join(f"{kind}{link} as next_{kind}{link}" for link in range(0, LINK_COUNT, 2))
        code += f"from {following} import {names}\n"
        for link in range(LINK_COUNT):
            callee = f"{kind}{link + 1}" if link + 1 < LINK_COUNT else f"{following}.{kind}0"
            code += f"def {kind}{link}(x):\n    return {callee}(x.field)\n"
    Path(f"large/m{file}.py").write_text(code)

report = subprocess.run([os.environ["PROGRAM"], "large", "m0:live0"], check=True, stdout=subprocess.PIPE, text=True)
summary = report.stdout.splitlines()[-1]
assert summary == "50,000 dead in 1 batch, 100,000 lines to remove.", summary
assert report.stdout.count(" import dead") == 25_000 and " import live" not in report.stdout

command = [os.environ["PROGRAM"], "large", "m0:live0", "--leave", "m500.py"]
summary = subprocess.check_output(command, text=True).splitlines()[-1]
assert summary == "Nothing is known to be dead. 49,950 uncertain.", summary
