#!/usr/bin/env python3
"""Checks the built program, $PROGRAM, against Python itself, on random projects.

Each batch is deleted by itself, and then all of them are. The project has to print what it did
before, and what's left mustn't name anything that was deleted.
"""
import os
import random
import re
import shutil
import subprocess
import sys
from pathlib import Path

MODULES = ["app", "lib.a", "lib.b", "lib.c"]
THING_COUNT = 10

# Ways to define thing N, with BODY for the things that it uses. Each is used by calling fN().
DEFINITIONS = [
    "def fN():\n    if visit(N):\n        BODY",
    "@functools.cache\ndef fN():\n    if visit(N):\n        BODY",
    "@register\ndef fN():\n    if visit(N):\n        BODY",
    "def gN():\n    if visit(N):\n        BODY\nfN = gN",
    "def gN():\n    if visit(N):\n        BODY\ndef fN():\n    globals()['g' + str(N)]()",
    "class CN:\n    def mN(self):\n        BODY\n    def spareN(self): pass\nfN = lambda: visit(N) and CN().mN()",
    "class CN:\n    def mN(self):\n        BODY\ndef fN():\n    if visit(N): getattr(CN(), 'm%d' % N)()",
    "class CN(abc.ABC):\n    @abc.abstractmethod\n    def mN(self): pass\n"
    "class fN(CN):\n    def mN(self): pass\n    def __init__(self):\n        if visit(N): BODY",
]

# Ways to use thing N of MODULE from inside a function.
USES = [
    "import MODULE; MODULE.fN()",
    "import MODULE as mod; mod.fN()",
    "from MODULE import fN as use; use()",
    "import MODULE as mod; [mod][0].fN()",
    "import MODULE as mod; getattr(mod, 'fN')()",
    "importlib.import_module('MODULE').fN()",
    "importlib.import_module('MODULE' + str()).fN()",
]

TRACE = """
seen, registered = [], []
def visit(n):
    seen.append(n)
    return seen.count(n) == 1
def register(function):
    registered.append(function)
    return function
"""


def make_project(rng):
    homes = [rng.choice(MODULES) for _ in range(THING_COUNT)]

    def uses(count):
        chosen = rng.sample(range(THING_COUNT), count)
        return "; ".join(rng.choice(USES).replace("N", str(n)).replace("MODULE", homes[n]) for n in chosen) or "pass"

    code = {module: "import abc, functools, importlib\nfrom probe import *\n" for module in MODULES}
    for n, home in enumerate(homes):
        code[home] += rng.choice(DEFINITIONS).replace("N", str(n)).replace("BODY", uses(rng.randrange(3))) + "\n"

    files = {module.replace(".", "/") + ".py": text for module, text in code.items()}
    main = f"import importlib\nfrom probe import *\ndef main():\n    {uses(1)}\nmain()\nfor f in registered: f()\nprint(seen)\n"
    return {**files, "lib/__init__.py": "", "probe.py": TRACE, "main.py": main}


def write(files):
    shutil.rmtree("project", ignore_errors=True)
    for path, text in files.items():
        Path("project", path).parent.mkdir(parents=True, exist_ok=True)
        Path("project", path).write_text(text)


def output_of(*command):
    return subprocess.run(command, check=True, stdout=subprocess.PIPE, text=True).stdout


def run(files):
    write(files)
    return output_of(sys.executable, "-BS", "project/main.py")


def sweep(files, *entry_points):
    """Returns each batch's line count, and its items as (path, first line, last line, name)."""
    write(files)
    report = output_of(os.environ["PROGRAM"], "project", *entry_points)
    batches = []
    for count, rows in re.findall(r"^Batch \d+: (\d+) lines?\n((?:  .*\n)+)", report, re.M):
        items = []
        for path, first, last, name in re.findall(r"  ([^: ]+):?(\d*)-?(\d*) +\w+ (.*)\n", rows):
            whole = (path, 1, files[path].count("\n"), None)
            items.append((path, int(first), int(last or first), name) if first else whole)
        batches.append((int(count), items))
    return batches


def lines_of(items):
    return {(path, line) for path, first, last, _ in items for line in range(first, last + 1)}


def delete(files, items):
    """Puts `pass` where each outermost item was, in case that leaves its block empty."""
    kept = {path: text.splitlines() for path, text in files.items()}
    for path, first, last, _ in sorted(items, key=lambda item: item[2] - item[1]):
        if last >= first:
            indent = re.match(" *", files[path].splitlines()[first - 1])[0]
            kept[path][first - 1 : last] = [indent + "pass"] + [""] * (last - first)
    gone = {path for path, _, _, name in items if name is None}
    return {path: "\n".join(lines) + "\n" for path, lines in kept.items() if path not in gone}


def check(seed):
    rng = random.Random(seed)
    files = make_project(rng)
    expected = run(files)
    batches = sweep(files, "main.py")
    dead = [item for _, items in batches for item in items]
    assert sum(count for count, _ in batches) == len(lines_of(dead))

    for count, items in [*batches, (len(lines_of(dead)), dead)]:
        assert count == len(lines_of(items)), items
        left = delete(files, items)
        assert run(left) == expected, items

        # Every name but __init__ belongs to one thing here, so a plain search finds its mentions.
        words = set(re.findall(r"\w+", "".join(left.values()))) - {"__init__"}
        assert not [name for _, _, _, name in items if name and name.split(".")[-1] in words], items

    more = sweep(files, "main.py", rng.choice(MODULES) + rng.choice(["", ":*"]))
    assert {item for _, items in more for item in items} <= set(dead)
    return len(dead)


dead_count = 0
for seed in range(int(sys.argv[1]) if len(sys.argv) > 1 else 40):
    try:
        dead_count += check(seed)
    except Exception:
        print(f"seed {seed} failed", file=sys.stderr)
        raise
assert dead_count > 200, "too little was dead for this to show much"
