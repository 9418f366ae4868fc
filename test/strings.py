#!/usr/bin/env python3
"""Checks the built program, $PROGRAM, against Python itself, on strings that name a definition.

Each way to name a module is put into each kind of string, in each way that the two can be joined.
Python's own libraries then find what the string names, so that has to stay.
"""
import sys

sys.dont_write_bytecode = True
from harness import check_all

# The file that has the string, the file that it names, and the module's name as a literal or as code.
MODULES = [
    ("main.py", "main.py", "'__main__'"),
    ("main.py", "main.py", "__name__"),
    ("shop/user.py", "main.py", "'__main__'"),
    ("shop/user.py", "main.py", "SCRIPT"),
    ("shop/user.py", "shop/user.py", "__name__"),
    ("shop/user.py", "shop/__init__.py", "__package__"),
    ("shop/user.py", "shop/tool.py", "'shop.tool'"),
    ("shop/user.py", "shop/tool.py", "TOOL"),
]

# What's done with the string, and its text before and after the module's name.
USES = [
    ("from unittest import mock; print(mock.patch(STRING).get_original()[0]())", "", ".work"),
    ("from logging.config import BaseConfigurator; print(BaseConfigurator({}).convert(STRING)())", "ext://", ".work"),
    ("load(STRING)", "shop-admin = ", ":work"),
    ("load(STRING)", "shop=", ":work [extra]"),
    ("load(STRING)", "\n  [console_scripts]\n  shop = ", ":work\n"),
]

START = """
SCRIPT = "__main__"
TOOL: str = "shop.tool"
def load(text):
    from importlib.metadata import EntryPoint
    name, value = text.split("=")
    print(EntryPoint(name, value.strip(), "group").load()())
"""


def spellings(before, module, after):
    if module.startswith("'"):
        return [repr(before + module.strip("'") + after)]
    return ["f" + repr(before + "{" + module + "}" + after), f"{before!r} + {module} + {after!r}".removeprefix("'' + ")]


def project(user, named, code):
    files = {"main.py": "", "shop/__init__.py": "", "shop/user.py": "", "shop/tool.py": ""}
    files[named] += "def work(): return 'work'\ndef spare(): pass\n"
    files[user] += f"{START}def go(): {code}\n"
    files["main.py"] += "go()\n" if user == "main.py" else "import shop.user\nshop.user.go()\n"
    return files


check_all({
    f"{string}, in {user}": project(user, named, use.replace("STRING", string))
    for user, named, module in MODULES
    for use, before, after in USES
    for string in spellings(before, module, after)
})
