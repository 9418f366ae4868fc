#!/usr/bin/env python3
"""Checks the built program, $PROGRAM, against Python itself, on methods that only outside code calls.

A class gets a method from a mixin in each way that a base can be written. Then a library calls it, or
an entry point says that something will. Python shows that the class has it, so it has to stay.
"""
import sys

sys.dont_write_bytecode = True
from harness import check_all, sweep

MIXINS = """
class Mixin:
    def do_work(self, line): print("work")
class Outer:
    class Inner:
        def do_work(self, line): print("inner")
def same(base): return base
Alias = Mixin
"""

# What comes first, and then the base.
BASES = [
    ("", "Mixin"),
    ("", "Alias"),
    ("Again = Alias", "Again"),
    ("import mixins", "mixins.Alias"),
    ("import mixins; module = mixins", "module.Mixin"),
    ("", "Outer.Inner"),
    ("Short = Outer.Inner", "Short"),
    ("", "same(Mixin)"),
    ("Made = same(base=Mixin)", "Made"),
    ("", "Mixin if same else object"),
    ("BOTH = [Mixin]", "*BOTH"),
    ("TABLE = {1: Mixin}", "TABLE[1]"),
    ("class Middle(Alias): pass", "Middle"),
]

# Ways to make the class Shell from a BASE and a library's class.
MAKERS = [
    "class Shell(BASE, cmd.Cmd): pass",
    "Shell = type('Shell', (BASE, cmd.Cmd), {})",
    "Shell = types.new_class('Shell', bases=(BASE, cmd.Cmd))",
    "def make():\n    class Local(BASE, cmd.Cmd): pass\n    return Local\nShell = make()",
]


def project(first, code):
    main = f"import cmd, types\nfrom mixins import *\n{first}\n{code}\n"
    return {"main.py": main, "mixins.py": MIXINS, "old.py": "def spare(): pass\n"}


for first, base in BASES:
    files = project(first, f"class Shell({base}): pass\nPublic = Shell")
    wanted = "Outer.Inner.do_work" if "Inner" in first + base else "Mixin.do_work"
    for entry_point in ["main:Shell", "main:Public", "main:Shell.do_*"]:
        dead = {name for _, items, _ in sweep(files, entry_point) for _, _, _, name in items}
        assert "spare" in dead and wanted not in dead, f"{entry_point} loses its base {base}"

check_all({
    f"{base}, in {maker!r}": project(first, maker.replace("BASE", base) + "\nShell().onecmd('work')")
    for first, base in BASES
    for maker in MAKERS
})
