"""Runs a project, sweeps it with the built program, $PROGRAM, and deletes batches from it.

A project is a dict from paths to their code, and starts at main.py.
"""
import contextlib
import os
import re
import shutil
import subprocess
import sys
import tempfile
from collections import namedtuple
from concurrent.futures import ProcessPoolExecutor
from functools import partial
from pathlib import Path

# One row of a batch. Its kind is a word such as "class" or "import", or "whole" for a file.
Row = namedtuple("Row", "batch path lines kind name")


def write(files):
    shutil.rmtree("project", ignore_errors=True)
    for path, text in files.items():
        Path("project", path).parent.mkdir(parents=True, exist_ok=True)
        Path("project", path).write_text(text)


def output_of(*command, stderr=None):
    return subprocess.run(command, check=True, stdout=subprocess.PIPE, stderr=stderr, text=True).stdout


def run(files, stderr=None):
    write(files)
    return output_of(sys.executable, "-BS", "project/main.py", stderr=stderr)


def read_report(folder, *arguments):
    """Sweeps a folder, and returns the batches' line counts and their rows."""
    report = output_of(os.environ["PROGRAM"], folder, *arguments)
    counts, rows = [], []
    for batch, (count, text) in enumerate(re.findall(r"^Batch \d+: ([\d,]+) lines?\n((?:  .*\n)+)", report, re.M)):
        counts.append(int(count.replace(",", "")))
        for path, first, last, kind, name in re.findall(r"  ([^: ]+):?(\d*)-?(\d*) +(\w+) (.*)\n", text):
            end = int(last or first or len(Path(folder, path).read_bytes().splitlines()))
            rows.append(Row(batch, path, range(int(first or 1), end + 1), kind, name))
    assert not counts or f" {sum(counts):,} line" in report.splitlines()[-1], folder
    return counts, rows


def sweep(files, *arguments):
    """Returns each batch's line count, its items as (path, first line, last line, name), and its
    imports as (path, line, name). A whole file's name is None."""
    write(files)
    counts, rows = read_report("project", *arguments)
    batches = [(count, [], []) for count in counts]
    for batch, path, lines, kind, name in rows:
        _, items, imports = batches[batch]
        if kind == "import":
            imports.append((path, lines.start, name))
        else:
            items.append((path, lines.start, lines.stop - 1, None if kind == "whole" else name))
    return batches


def lines_of(items):
    return {(path, line) for path, first, last, _ in items for line in range(first, last + 1)}


def delete(files, items, imports):
    """Puts `pass` where each outermost item was, in case that leaves its block empty."""
    kept = {path: text.splitlines() for path, text in files.items()}
    for path, line, name in imports:
        start, module, names = re.fullmatch(r"(.*)from (\S+) import (.*)", kept[path][line - 1]).groups()
        left = ", ".join(other for other in names.split(", ") if other != name)
        kept[path][line - 1] = start + (f"from {module} import {left}" if left else f"import {module}")
    for path, first, last, _ in sorted(items, key=lambda item: item[2] - item[1]):
        if last >= first:
            indent = re.match(" *", files[path].splitlines()[first - 1])[0]
            kept[path][first - 1 : last] = [indent + "pass"] + [""] * (last - first)
    gone = {path for path, _, _, name in items if name is None}
    return {path: "\n".join(lines) + "\n" for path, lines in kept.items() if path not in gone}


def fault_in(files, arguments, is_spare_dead):
    """Says what's wrong if the project can't do without some batch, or if `spare` gets the wrong verdict."""
    with tempfile.TemporaryDirectory(dir=".") as folder, contextlib.chdir(folder):
        expected = run(files)
        batches = sweep(files, *arguments)
        for _, items, imports in batches:
            try:
                is_same = run(delete(files, items, imports), stderr=subprocess.DEVNULL) == expected
            except subprocess.CalledProcessError:
                is_same = False
            if not is_same:
                return f"{items} can't be deleted"
    dead = {name.split(".")[-1] for _, items, _ in batches for _, _, _, name in items if name}
    if ("spare" in dead) != is_spare_dead:
        return "spare isn't called dead" if is_spare_dead else "spare is called dead"


def check_all(projects, arguments=("main.py",), is_spare_dead=True):
    """Checks each project, given by its title. Each has a `spare`, so it's no answer to doubt everything."""
    with ProcessPoolExecutor(4) as pool:
        found = pool.map(partial(fault_in, arguments=arguments, is_spare_dead=is_spare_dead), projects.values())
        faults = [f"{title}: {fault}" for title, fault in zip(projects, found) if fault]
    if faults:
        sys.exit("\n".join([*faults, f"{len(faults)} of {len(projects)} projects failed"]))
