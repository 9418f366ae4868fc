"""Times --doubts in the built program, $PROGRAM, on a project with 900 lookups.

Each lookup is in a different module, and keeps one ring of functions that's nearly all of the code.
"""
import os
import subprocess
import time
from pathlib import Path

FILE_COUNT = 900


def write_ring(functions_per_file):
    Path("lookups").mkdir()
    for file in range(FILE_COUNT):
        following = f"m{(file + 1) % FILE_COUNT}"
        code = f"import {following}\ndef load(name):\n    return globals()['ring0' + name]\nload\n"
        for link in range(functions_per_file):
            callee = f"ring{link + 1}" if link + 1 < functions_per_file else f"{following}.ring0"
            others = f"ring{link // 2}, {following}.ring{link * 7 % functions_per_file}"
            code += f"def ring{link}(x):\n    return {callee}(x.field, {others})\n"
        Path(f"lookups/m{file}.py").write_text(code)


def timed(*options):
    """Returns the output's lines, the time by the clock, and the processor time."""
    clock, processor = time.monotonic(), os.times().children_user
    output = subprocess.check_output([os.environ["PROGRAM"], "lookups", "m0", *options], text=True)
    return output.splitlines(), time.monotonic() - clock, os.times().children_user - processor


def check_doubts(functions_per_file):
    write_ring(functions_per_file)
    kept = f"{FILE_COUNT * functions_per_file:,}"
    report, sweep_time, sweep_work = timed()
    assert report[-1] == f"Nothing is known to be dead. {kept} uncertain.", report[-1]

    rows, _, doubts_work = timed("--doubts")
    assert rows[-1] == "900 to answer." and all(row.endswith(f"line 3  keeps {kept}") for row in rows[1:-2]), rows[:3]

    # Other scripts may hold up either run, so what the list adds is measured in processor time.
    added = doubts_work - sweep_work
    assert added < sweep_time, f"--doubts added {added:.1f} s to a sweep of {sweep_time:.1f} s"
