#!/usr/bin/env python3
"""Checks the built program, $PROGRAM, against Python itself, on what's used only by way of a base.

A class gets a method from a mixin in each way that a base can be written. Then a library calls it, or
an entry point says that something will. Python shows that the class has it, so it has to stay.
So does whatever a base demands or registers, in each way that the base can say so.
"""
import sys

sys.dont_write_bytecode = True
from harness import check_all, sweep

MIXINS = """
class Mixin:
    def do_work(self, line): print("work")
class Outer:
    class Inner:
        def do_work(self, line): print("inner")
def same(base): return base
Alias = Mixin
"""

# What comes first, and then the base.
BASES = [
    ("", "Mixin"),
    ("", "Alias"),
    ("Again = Alias", "Again"),
    ("import mixins", "mixins.Alias"),
    ("import mixins; module = mixins", "module.Mixin"),
    ("", "Outer.Inner"),
    ("Short = Outer.Inner", "Short"),
    ("", "same(Mixin)"),
    ("Made = same(base=Mixin)", "Made"),
    ("", "Mixin if same else object"),
    ("BOTH = [Mixin]", "*BOTH"),
    ("TABLE = {1: Mixin}", "TABLE[1]"),
    ("class Middle(Alias): pass", "Middle"),
]

# Ways to make the class Shell from a BASE and a library's class.
MAKERS = [
    "class Shell(BASE, cmd.Cmd): pass",
    "Shell = type('Shell', (BASE, cmd.Cmd), {})",
    "Shell = types.new_class('Shell', bases=(BASE, cmd.Cmd))",
    "def make():\n    class Local(BASE, cmd.Cmd): pass\n    return Local\nShell = make()",
]

HELPERS = """
from abc import ABC, ABCMeta, abstractmethod, abstractproperty as needed
must = abstractmethod
def wrap(method): return abstractmethod(method)
def register(cls): print("registered")
class Abstract(ABC): pass
"""

# The bodies of bases that act on their subclasses, though nothing mentions `work` or `Spare`.
HOOKS = [
    "@abstractmethod\n    def work(self): pass",
    "@must\n    def work(self): pass",
    "@wrap\n    def work(self): pass",
    "@property\n    @must\n    def work(self): pass",
    "work = abstractmethod(lambda self: 1)",
    "work: object = property(abstractmethod(lambda self: 1))",
    "work = other = needed()",
    "work = wrap(lambda self: 1)",
    "def __init_subclass__(cls): register(cls)",
    "__init_subclass__ = classmethod(register)",
    "if register: __init_subclass__ = classmethod(register)",
]

HOOKED = """
class Base(PARENT):
    HOOK
class Used(Base):
    def work(self): pass
    def other(self): pass
class Spare(Base): pass
Used()
"""

DECORATORS = """
import dataclasses, typing
T = typing.TypeVar("T")
class Meta(type):
    def __init__(cls, name, bases, body): print(name)
def add_metaclass(meta): return lambda cls: meta(cls.__name__, cls.__bases__, {})
def hook(cls):
    cls.__init_subclass__ = classmethod(lambda sub: print(sub.__name__))
    return cls
def dataclass(cls): return hook(cls)
"""

# Bases that act on their subclasses only because of a decorator.
DECORATED = [
    "@add_metaclass(Meta)\nclass Base: pass",
    "@hook\nclass Base: pass",
    "@dataclass\nclass Base: pass",
    "@dataclasses.dataclass\n@hook\nclass Base: pass",
    "@hook\n@dataclasses.dataclass\nclass Base: pass",
    "@(lambda cls: hook(cls))\nclass Base: pass",
    "class Base: pass\nBase = hook(Base)",
]

# Ways to derive a class from Base. Nothing mentions `Last`.
DERIVED = [
    "class Last(Base): pass",
    "class Middle(Base): pass\nclass Last(Middle): pass",
    "class Last(Mixin, Base): pass",
    "class Middle(typing.Generic[T], Base): pass\nclass Last(Middle[int]): pass",
    "class Holder:\n    class Last(Base): pass",
]


def project(first, code):
    main = f"import cmd, types\nfrom mixins import *\n{first}\n{code}\n"
    return {"main.py": main, "mixins.py": MIXINS, "old.py": "def spare(): pass\n"}


for first, base in BASES:
    files = project(first, f"class Shell({base}): pass\nPublic = Shell")
    wanted = "Outer.Inner.do_work" if "Inner" in first + base else "Mixin.do_work"
    for entry_point in ["main:Shell", "main:Public", "main:Shell.do_*"]:
        dead = {name for _, items, _ in sweep(files, entry_point) for _, _, _, name in items}
        assert "spare" in dead and wanted not in dead, f"{entry_point} loses its base {base}"

check_all({
    f"{base}, in {maker!r}": project(first, maker.replace("BASE", base) + "\nShell().onecmd('work')")
    for first, base in BASES
    for maker in MAKERS
} | {
    f"{hook!r}, in Base({parent})": project(HELPERS, HOOKED.replace("PARENT", parent).replace("HOOK", hook))
    for hook in HOOKS
    for parent in ["ABC", "Abstract", "metaclass=ABCMeta"]
} | {
    f"{derived!r}, after {base!r}": project(DECORATORS + base, derived)
    for base in DECORATED
    for derived in DERIVED
})
