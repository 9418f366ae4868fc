"""Runs a project, sweeps it with the built program, $PROGRAM, and deletes batches from it.

A project is a dict from paths to their code, and starts at main.py.
"""
import os
import re
import shutil
import subprocess
import sys
from pathlib import Path


def write(files):
    shutil.rmtree("project", ignore_errors=True)
    for path, text in files.items():
        Path("project", path).parent.mkdir(parents=True, exist_ok=True)
        Path("project", path).write_text(text)


def output_of(*command):
    return subprocess.run(command, check=True, stdout=subprocess.PIPE, text=True).stdout


def run(files):
    write(files)
    return output_of(sys.executable, "-BS", "project/main.py")


def sweep(files, *entry_points):
    """Returns each batch's line count, its items as (path, first line, last line, name), and its
    imports as (path, line, name)."""
    write(files)
    report = output_of(os.environ["PROGRAM"], "project", *entry_points)
    batches = []
    for count, rows in re.findall(r"^Batch \d+: (\d+) lines?\n((?:  .*\n)+)", report, re.M):
        items, imports = [], []
        for path, first, last, kind, name in re.findall(r"  ([^: ]+):?(\d*)-?(\d*) +(\w+) (.*)\n", rows):
            if kind == "import":
                imports.append((path, int(first), name))
            else:
                whole = (path, 1, files[path].count("\n"), None)
                items.append((path, int(first), int(last or first), name) if first else whole)
        batches.append((int(count), items, imports))
    return batches


def lines_of(items):
    return {(path, line) for path, first, last, _ in items for line in range(first, last + 1)}


def delete(files, items, imports):
    """Puts `pass` where each outermost item was, in case that leaves its block empty."""
    kept = {path: text.splitlines() for path, text in files.items()}
    for path, line, name in imports:
        start, module, names = re.fullmatch(r"(.*)from (\S+) import (.*)", kept[path][line - 1]).groups()
        left = ", ".join(other for other in names.split(", ") if other != name)
        kept[path][line - 1] = start + (f"from {module} import {left}" if left else f"import {module}")
    for path, first, last, _ in sorted(items, key=lambda item: item[2] - item[1]):
        if last >= first:
            indent = re.match(" *", files[path].splitlines()[first - 1])[0]
            kept[path][first - 1 : last] = [indent + "pass"] + [""] * (last - first)
    gone = {path for path, _, _, name in items if name is None}
    return {path: "\n".join(lines) + "\n" for path, lines in kept.items() if path not in gone}
