#!/usr/bin/env python3
"""Checks the built program, $PROGRAM, against Python itself, on every lookup in every kind of holder.

Whatever Python finds has to stay.
"""
import sys

sys.dont_write_bytecode = True
from harness import check_all

# Each of these prints something about the attribute `work` of IT. KEY is that name.
LOOKUPS = [
    "getattr(IT, KEY).__name__",
    "hasattr(IT, KEY)",
    "vars(IT).get(KEY).__name__",
    "IT.__dict__[KEY].__name__",
    "getattr(IT, '__dict__')[KEY].__name__",
    "getattr(IT, '__dict__', {}).get(KEY).__name__",
    "type(IT).__getattribute__(IT, KEY).__name__",
    "operator.attrgetter(KEY)(IT).__name__",
    "inspect.getattr_static(IT, KEY).__name__",
    "dict(inspect.getmembers(IT))[KEY].__name__",
    "dict(inspect.getmembers_static(IT))[KEY].__name__",
    "KEY in dir(IT)",
    "eval('IT.' + KEY).__name__",
    "getattr(locals()['IT'], KEY).__name__",
    "getattr(vars()['IT'], KEY).__name__",
]

# Each has a name for a holder, and prints a LOOKUP in it.
HOLDERS = [
    ("tool", "import tool\nprint(LOOKUP)"),
    ("tool", "def f():\n    import tool\n    print(LOOKUP)\nf()"),
    ("self", "import tool as self\nprint(LOOKUP)"),
    ("self", "import tool\nclass A:\n    def f(_, self): print(LOOKUP)\nA().f(tool)"),
    ("A", "class A:\n    def work(self): pass\nprint(LOOKUP)"),
    ("self", "class A:\n    @classmethod\n    def f(self): print(LOOKUP)\n    def work(self): pass\nA.f()"),
    ("self", "class A:\n    def __new__(self): print(LOOKUP)\n    def work(self): pass\nA()"),
]

# These only work on a module.
MODULE_LOOKUPS = [
    "KEY in dir()",
    "KEY in vars()",
    "getattr(f, '__globals__')[KEY].__name__",
    "tool.__getattribute__(KEY).__name__",
    "tool.__delattr__(KEY)",
]

programs = [
    code.replace("LOOKUP", lookup.replace("IT", name)) for name, code in HOLDERS for lookup in LOOKUPS
] + [f"import tool\ndef f(): pass\ndef work(): pass\nprint({lookup})" for lookup in MODULE_LOOKUPS]

check_all({
    repr(program): {
        "main.py": f"import inspect, operator\n{program}\n",
        "tool.py": "def work(): pass\n",
        "old.py": "def spare(): pass\n",
    }
    for program in (one.replace("KEY", key) for one in programs for key in ["'work'", "'wo' + str('rk')"])
})
