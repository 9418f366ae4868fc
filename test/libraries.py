#!/usr/bin/env python3
"""Checks the built program, $PROGRAM, against Python itself, on the ways that a library offers a class.

main.py stands for the library's users, and the sweep is only told `shop:*`. Whatever they call has to stay.
"""
import sys

sys.dont_write_bytecode = True
from harness import check_all

PURE = """
class Base:
    def inherited(self): print("inherited")
class Real(Base):
    def own(self): print("own")
class Outer:
    class Inner(Real):
        def own(self): print("inner")
class Private:
    def spare(self): pass
Private()
"""

# What comes first, and then an expression for the class.
CLASSES = [
    ("from . import pure", "pure.Real"),
    ("from .pure import Real as _Real", "_Real"),
    ("from . import pure", "pure.Outer.Inner"),
    ("from . import pure\n_TABLE = {1: pure.Real}", "_TABLE[1]"),
]

# Ways for a module to offer the CLASS as `Public`.
OFFERS = [
    "Public = CLASS",
    "if __name__:\n    Public = CLASS",
    "if __name__: Public = CLASS",
    "try:\n    from _speedups import Public\nexcept ImportError:\n    Public = CLASS",
    "try: Public: type = CLASS\nfinally: pass",
    "try: _first, _other = CLASS, 1\nexcept* ImportError: pass\nelse: Public = _first",
    "try: _base = CLASS\nfinally: pass\nclass Public(_base): pass",
    "import contextlib\nwith contextlib.suppress(ImportError):\n    Public = CLASS",
    "def __getattr__(name):\n    if name != 'Public': raise AttributeError(name)\n    return CLASS",
    "def _find(name):\n    if name != 'Public': raise AttributeError(name)\n    return CLASS\n__getattr__ = _find",
]

LAZY = """
def __getattr__(name):
    if name != "Public": raise AttributeError(name)
    from .pure import Real
    return Real
"""


def project(code, is_relayed):
    """If it's relayed, shop takes only the one name from another of its modules."""
    name = "__getattr__" if "__getattr__" in code else "Public"
    return {
        "main.py": "import shop\nshop.Public().own()\nshop.Public().inherited()\n",
        "shop/__init__.py": "VERSION = 1\n" + (f"from .relay import {name}\n" if is_relayed else code),
        "shop/relay.py": code,
        "shop/pure.py": PURE,
    }


programs = [LAZY] + [f"{first}\n{offer.replace('CLASS', name)}\n" for first, name in CLASSES for offer in OFFERS]
check_all(
    {f"{code!r}, relayed: {is_relayed}": project(code, is_relayed) for code in programs for is_relayed in [False, True]},
    ["shop:*", "--exclude", "main.py"],
)
