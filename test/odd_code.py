#!/usr/bin/env python3
"""Checks the built program, $PROGRAM, against Python itself, on code that uses things unusually.

Each program has to print the same without any one batch. Each also has a function, `spare`, that
has to be called dead, so that it's no answer to doubt everything.
"""
import sys

sys.dont_write_bytecode = True
from harness import delete, run, sweep

PROPERTY = """
class A:
    @property
    def x(self): print("get"); return [self]
    @x.setter
    def x(self, value): print("set")
    @x.deleter
    def x(self): print("delete")
    @property
    def y(self): return 1
"""

# Ways to use a property without writing `.x`.
ATTRIBUTES = [
    "object.__setattr__(A(), 'x', 1)",
    "A().__setattr__('x' + str(), 1)",
    "object.__delattr__(A(), 'x')",
    "A().__delattr__('x')",
    "print('{0[0].y}'.format([A()]))",
    "print('{a.x[0].y:>3}'.format(a=A()))",
    "class B(A): __match_args__ = ('y',)\nmatch B():\n    case B(value): print(value)",
    "class B(A): __match_args__ = tuple('y')\nmatch B():\n    case B(value): print(value)",
    "import dataclasses\n@dataclasses.dataclass\nclass B(A): x: int\nB(1)",
]

PROGRAMS = [PROPERTY + code for code in ATTRIBUTES]

for program in PROGRAMS:
    files = {"main.py": f"def spare(): pass\n{program}\n"}
    expected = run(files)
    batches = sweep(files, "main.py")
    assert "spare" in [name for _, items, _ in batches for _, _, _, name in items], program
    for _, items, imports in batches:
        try:
            assert run(delete(files, items, imports)) == expected
        except Exception:
            print(f"{items} can't be deleted from:\n{program}", file=sys.stderr)
            raise
