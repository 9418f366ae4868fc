#!/usr/bin/env python3
"""Checks the built program, $PROGRAM, against Python itself, on code that uses things unusually.

Each program has to print the same without any one batch.
"""
import sys

sys.dont_write_bytecode = True
from harness import check_all

PROPERTY = """
class A:
    @property
    def x(self): print("get"); return [self]
    @x.setter
    def x(self, value): print("set")
    @x.deleter
    def x(self): print("delete")
    @property
    def y(self): return 1
"""

# Ways to use a property without writing `.x`.
ATTRIBUTES = [
    "object.__setattr__(A(), 'x', 1)",
    "A().__setattr__('x' + str(), 1)",
    "object.__delattr__(A(), 'x')",
    "A().__delattr__('x')",
    "print('{0[0].y}'.format([A()]))",
    "print('{a.x[0].y:>3}'.format(a=A()))",
    "class B(A): __match_args__ = ('y',)\nmatch B():\n    case B(value): print(value)",
    "class B(A): __match_args__ = tuple('y')\nmatch B():\n    case B(value): print(value)",
    "import dataclasses\n@dataclasses.dataclass\nclass B(A): x: int\nB(1)",
]

LIBRARY = {
    "lib/__init__.py": "",
    "lib/__main__.py": "print('lib')\n",
    "tool.py": "print('tool')\ndef work(): print('work')\n",
}

# Ways to get at one of those modules by its name.
MODULES = [
    "import pkgutil; pkgutil.resolve_name('tool')",
    "from pydoc import locate; locate('tool' + '.work')()",
    "from importlib.util import *; m = module_from_spec(s := find_spec('tool')); s.loader.exec_module(m); m.work()",
    "import runpy; runpy.run_module('lib')",
    "import runpy; runpy.run_module('tool')['work']()",
    "import sys, tool; sys.modules.pop('tool').work()",
    "import sys, tool; dict(sys.modules)['tool'].work()",
    "import tool; from sys import modules; loaded = modules; loaded['tool'].work()",
    "import sys; from tool import work; sys._getframe().f_locals['work']()",
]

# Definitions that nothing mentions, but that do something when they're run.
EFFECTS = [
    "import enum\n@enum.global_enum\nclass Color(enum.Enum): RED = 1\nprint(RED)",
    "from collections.abc import Sized\nclass A: pass\nB = Sized.register(A)\nprint(issubclass(A, Sized))",
    "def f(a=(shared := 1)): pass\nprint(shared)",
    "class A: import tool",
    "class A:\n    class B: from tool import work",
]

# A path may lead to any module, and its dict to any name, so this does leave everything in doubt.
ANYTHING = "import runpy; runpy.run_path('project/tool.py')['work']()"

PROGRAMS = [PROPERTY + code for code in ATTRIBUTES] + MODULES + EFFECTS


def project(program):
    return {**LIBRARY, "main.py": f"{program}\n", "old.py": "class spare: pass\n"}


check_all({repr(program): project(program) for program in PROGRAMS})
check_all({repr(ANYTHING): project(ANYTHING)}, is_spare_dead=False)
