#!/usr/bin/env python3
"""Checks the built program, $PROGRAM, against Python itself, on the ways to get hold of a module.

Each way is tried in a package's own file and in one of its modules, at the top and in a method, since
a name may mean something else in each. Python decides what it means: whatever it calls has to stay.
"""
import sys

sys.dont_write_bytecode = True
from harness import check_all

# Each of these binds `m` to some module.
IMPORTS = [
    "import p as m",
    "import p.q.__init__ as m",
    "from p import q as m",
    "from .. import b as m",
    "from ..__init__ import b as m",
    "import __hidden as m",
    "from p import __hidden as m",
]

NAMES = ["'p.q'", "'p.__init__'", "__name__", "__package__", "f'{__package__}.a'", "__spec__.parent"]
FINDERS = ["import_module(NAME)", "__import__(NAME)", "sys.modules.get(NAME) or import_module(NAME)"]
RELATIVE = ["'.'", "'..'", "'.a'", "'..b'", "'.__init__'"]

WAYS = [
    *IMPORTS,
    *("m = " + finder.replace("NAME", name) for finder in FINDERS for name in NAMES),
    *(f"m = import_module({name}, __package__)" for name in RELATIVE),
    "m = getattr(sys.modules[__package__], 'a', sys.modules[__name__])",
]

PLACES = {
    "the top": "WAY\nm.work()\n",
    "a method": "class A:\n    def __init__(self):\n        WAY\n        m.work()\nA()\n",
}

MODULES = "p/__init__ p/b p/q/__init__ p/q/a __hidden _A__hidden p/__hidden p/_A__hidden".split()


def project(home, code):
    files = {f"{module}.py": "def work(): print(__name__)\n" for module in MODULES}
    files["p/__init__.py"] += "from . import b, _A__hidden\n"

    # A second run of an __init__.py, under that name, mustn't look for itself.
    guarded = "".join(f"    {line}\n" for line in code.splitlines())
    files[home] += f"import sys\nfrom importlib import import_module\nif '__init__' not in __name__:\n{guarded}"
    return {**files, "main.py": "import p.q.a\ndef spare(): pass\n"}


check_all({
    f"{way}, in {place} of {home}": project(home, code.replace("WAY", way))
    for way in WAYS
    for place, code in PLACES.items()
    for home in ["p/q/__init__.py", "p/q/a.py"]
})
