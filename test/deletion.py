#!/usr/bin/env python3
"""Checks the built program, $PROGRAM, against Python itself, on random projects.

Each batch is deleted by itself, and then all of them are. The project has to print what it did
before, and what's left mustn't name anything that was deleted. Some projects are swept again, with
true answers for their things' lookups, and the others with some of their files left.
"""
import random
import re
import sys
from collections import Counter
from pathlib import Path

sys.dont_write_bytecode = True
from harness import delete, lines_of, run, sweep

MODULES = ["app", "lib.a", "lib.b", "lib.c"]
THING_COUNT = 10

# Ways to define thing N, with BODY for the things that it uses. Each is used by calling fN().
DEFINITIONS = [
    "def fN():\n    if visit(N):\n        BODY",
    "@functools.cache\ndef fN():\n    if visit(N):\n        BODY",
    "@register\ndef fN():\n    if visit(N):\n        BODY",
    "def gN():\n    if visit(N):\n        BODY\nfN = gN",
    "def gN():\n    if visit(N):\n        BODY\ndef fN():\n    globals()['g' + str(N)]()",
    "class CN:\n    def mN(self):\n        BODY\n    def spareN(self): pass\nfN = lambda: visit(N) and CN().mN()",
    "class CN:\n    def mN(self):\n        BODY\ndef fN():\n    if visit(N): getattr(CN(), 'm%d' % N)()",
    "class CN(abc.ABC):\n    @abc.abstractmethod\n    def mN(self): pass\n"
    "class fN(CN):\n    def mN(self): pass\n    def __init__(self):\n        if visit(N): BODY",
]

# Ways to use thing N of MODULE from inside a function.
USES = [
    "import MODULE; MODULE.fN()",
    "import MODULE as mod; mod.fN()",
    "from MODULE import fN as use; use()",
    "import MODULE as mod; [mod][0].fN()",
    "import MODULE as mod; getattr(mod, 'fN')()",
    "importlib.import_module('MODULE').fN()",
    "importlib.import_module('MODULE' + str()).fN()",
]

# Ways to import a NAME at the top of a file.
IMPORTS = [
    "from MODULE import NAME",
    "from MODULE import visit, NAME",
    "from MODULE import NAME as NAME_again",
    "if visit: from MODULE import NAME",
]

# Ways to put a NAME in `__all__`. The module `listed` has it in its own.
EXPORTS = [
    "__all__ = ['NAME']",
    "names = ['NAME']\n__all__ = names + []",
    "__all__ = 'NAME visit'.split()",
    "__all__ = []\nfor name in ['NAME']: __all__.append(name)",
    "__all__ = []\n__all__ += [name for name in dir() if name[:1] == 'f']",
    "import listed\n__all__ = listed.__all__",
    "from listed import __all__",
]

TRACE = """
seen, registered = [], []
def visit(n):
    seen.append(n)
    return seen.count(n) == 1
def register(function):
    registered.append(function)
    return function
"""


def answer(place, home, code):
    """Returns a line that says what the lookups in the code find, or "" if it has none."""
    targets = re.findall(r"import_module\('([\w.]+)' \+", code)
    targets += [f"{home}:g{n}" for n in re.findall(r"globals\(\)\['g' \+ str\((\d+)", code)]
    targets += [f"{home}:C{n}.m{n}" for n in re.findall(r"getattr\(C(\d+)", code)]
    return f"{home}:{place} finds {' '.join(targets)}\n" if targets else ""


def make_project(rng):
    """Returns the files, and the answers."""
    homes = [rng.choice(MODULES) for _ in range(THING_COUNT)]
    code = dict.fromkeys([*MODULES, "api", "main"], "import abc, functools, importlib\nfrom probe import *\n")
    imports = dict.fromkeys(code, "")  # They follow the definitions, so that cycles do no harm.

    def import_line(module, name):
        line = rng.choice(IMPORTS).replace("MODULE", module).replace("NAME", name)
        return line + "\n", line.split()[-1]

    def share(n, user):
        """Imports thing N at the top of a file, perhaps by way of others, and returns its name there."""
        module, name = homes[n], f"f{n}"
        for _ in range(rng.randrange(3)):
            line, name = import_line(module, name)
            module = f"relay{len(code)}"
            code[module] = "from probe import *\n" + line
        line, name = import_line(module, name)
        imports[user] += line
        return name

    def use(n, user):
        if rng.randrange(3) == 0:
            return share(n, user) + "()"
        return rng.choice(USES).replace("N", str(n)).replace("MODULE", homes[n])

    def uses(count, user):
        return "; ".join(use(n, user) for n in rng.sample(range(THING_COUNT), count)) or "pass"

    answers = ""
    for n, home in enumerate(homes):
        thing = rng.choice(DEFINITIONS).replace("N", str(n)).replace("BODY", uses(rng.randrange(3), home))
        code[home] += thing + "\n"
        answers += answer(f"?{n}", home, thing)
    for user in "main", rng.choice(MODULES):
        share(rng.randrange(THING_COUNT), user)  # Nothing uses these.
    exported = share(rng.randrange(THING_COUNT), "api")
    imports["api"] += rng.choice(EXPORTS).replace("NAME", exported) + "\n"
    code["listed"] = f"{exported} = None; __all__ = ['{exported}']\n"
    code["main"] += f"def main():\n    {uses(1, 'main')}\n"
    answers += answer("main", "main", code["main"])

    files = {module.replace(".", "/") + ".py": text + imports.get(module, "") for module, text in code.items()}
    files["main.py"] += "from api import *\nmain()\nfor f in registered: f()\nprint(seen)\n"
    return {**files, "lib/__init__.py": "", "probe.py": TRACE}, answers


def check(seed, *options, left_share=0):
    """Returns the dead items, the imports that go with them, and the files that were left."""
    rng = random.Random(seed)
    files, answers = make_project(rng)
    left_files = random.Random(seed).sample(sorted(files), round(left_share * len(files)))
    options = [*options, *(f"--leave=/{path}" for path in left_files)]
    Path("answers.txt").write_text(answers)
    expected = run(files)
    batches = sweep(files, "main.py", *options)
    dead = [item for _, items, _ in batches for item in items]
    all_imports = {row for _, _, imports in batches for row in imports}
    assert sum(count for count, _, _ in batches) == len(lines_of(dead))
    assert not [row for row in [*dead, *all_imports] if row[0] in left_files]

    for count, items, imports in [*batches, (len(lines_of(dead)), dead, all_imports)]:
        assert count == len(lines_of(items)), items
        left = delete(files, items, imports)
        assert run(left) == expected, items

        # Every name but __init__ belongs to one thing here, so a plain search finds its mentions.
        words = set(re.findall(r"\w+", "".join(left.values()))) - {"__init__"}
        assert not [name for _, _, _, name in items if name and name.split(".")[-1] in words], items

    more = sweep(files, "main.py", rng.choice(MODULES) + rng.choice(["", ":*"]), *options)
    assert {item for _, items, _ in more for item in items} <= set(dead)
    return set(dead), all_imports, left_files


totals = Counter()
for seed in range(int(sys.argv[1]) if len(sys.argv) > 1 else 40):
    try:
        dead, imports, _ = check(seed)
        totals += Counter(dead=len(dead), imports=len(imports))
        if seed % 2 == 0:
            answered, _, _ = check(seed, "--answers", "answers.txt")
            totals["answered"] += len(answered) > len(dead)
        else:
            shown, _, left_files = check(seed, left_share=0.3)
            assert shown <= dead
            totals += Counter(shown=len(shown), needed=sum(item[0] not in left_files for item in dead - shown))
    except Exception:
        print(f"seed {seed} failed", file=sys.stderr)
        raise
assert totals["dead"] > 200, "too little was dead for this to show much"
assert totals["imports"] > 40, "too few imports were listed for this to show much"
assert totals["answered"] > 2, "the answers made too little difference for this to show much"
assert totals["shown"] > 40 and totals["needed"] > 10, "the left files did too little for this to show much"
