#!/usr/bin/env python3
"""Checks the built program, $PROGRAM, against unittest, on the functions that it finds in a module by itself.

unittest says which names those are. A module gets each in each way that it can, and whatever is called
has to stay.
"""
import sys
import types
import unittest

sys.dont_write_bytecode = True
from harness import check_all


def names_looked_up():
    """Runs the one test of a module that records each name that it's asked for and hasn't got."""
    names = set()

    def record(name):
        names.add(name)
        raise AttributeError(name)

    module = sys.modules["probe"] = types.ModuleType("probe")
    module.__getattr__ = record
    module.Case = type("Case", (unittest.TestCase,), {"__module__": "probe", "test": lambda self: None})
    unittest.defaultTestLoader.loadTestsFromModule(module).run(unittest.TestResult())
    return sorted(name for name in names if not name.startswith("__"))


# `load_tests` has to return the tests, which are its second argument.
FUNCTION = "def NAME(*given): print('called'); return given and given[1]\n"

WAYS = [
    FUNCTION,
    "if unittest:\n    " + FUNCTION,
    "try: import missing\nexcept ImportError:\n    " + FUNCTION,
    "from named import NAME",
    "from named import *",
    "from relay import *",
    "from other import work as NAME",
    "if unittest:\n    from other import work as NAME",
    "from relay import work as NAME",
    "import other\nNAME = other.work",
    "from other import work\nunused, NAME = 1, work",
    "from other import work\ntry: NAME = work\nfinally: pass",
]

MAIN = """
import test_a, unittest
print(unittest.defaultTestLoader.loadTestsFromModule(test_a).run(unittest.TestResult()))
"""

names = names_looked_up()
assert "setUpModule" in names, names
check_all({
    f"{name}, by {way!r}": {
        "main.py": MAIN,
        "test_a.py": f"import unittest\n{way.replace('NAME', name)}\nclass A(unittest.TestCase):\n    def test(self): pass\n",
        "named.py": FUNCTION.replace("NAME", name),
        "other.py": FUNCTION.replace("NAME", "work") + "def spare(): pass\n",
        "relay.py": f"from other import work, work as {name}\n",
    }
    for name in names
    for way in WAYS
})
