#!/usr/bin/env python3
"""Checks the built program, $PROGRAM, against Python's compiler, on libraries that come with Python.

The sweeper reads syntax trees, and this reads bytecode, so the two share no mistake about scopes or
lines. An instruction may only name a dead definition if it's deleted in the same batch.
"""
import dis
import re
import sys
import sysconfig
import types
from collections import Counter, defaultdict
from pathlib import Path

sys.dont_write_bytecode = True
from harness import read_report

# Each of these is swept by itself, with only its top-level code in use.
LIBRARIES = """argparse calendar codecs configparser curses difflib ftplib ipaddress logging mailbox optparse
    pathlib pickletools shutil smtplib statistics tarfile tempfile threading urllib xmlrpc zipfile""".split()


def copy(library):
    """Copies a module or a package to a folder of its own, without the `__all__` that keeps it alive."""
    home = Path(sysconfig.get_path("stdlib"))
    for file in [*home.glob(f"{library}.py"), *home.glob(f"{library}/**/*.py")]:
        target = Path("libraries", library, file.relative_to(home))
        target.parent.mkdir(parents=True, exist_ok=True)
        target.write_bytes(file.read_bytes().replace(b"__all__", b"all_names"))
    return Path("libraries", library)


def code_objects(source):
    found = [compile(source, "source", "exec")]
    for code in found:
        found.extend(value for value in code.co_consts if isinstance(value, types.CodeType))
    return found


def names_used(source):
    """Yields (line, how, name) for each global that's loaded, and each attribute of `self`."""
    for code in code_objects(source):
        before = None
        for step in dis.get_instructions(code):
            if step.opname in ("LOAD_GLOBAL", "LOAD_NAME"):
                yield step.positions.lineno, "global", step.argval
            elif step.opname in ("LOAD_ATTR", "LOAD_METHOD") and before.argval == "self":
                yield step.positions.lineno, "attribute", step.argval
            if step.opname != "EXTENDED_ARG":
                before = step


def check_names(folder, rows, batch_at):
    """Returns how many uses of dead names there were."""
    dead_classes = {(row.path, row.name) for row in rows if row.kind == "class"}
    owners = defaultdict(set)
    for row in rows:
        holder, _, name = row.name.rpartition(".")
        if row.kind == "import":
            owners["global", row.path, name.split()[-1]].add(row.batch)
        elif not holder and row.kind != "whole":
            for one in name.split(", "):
                owners["global", row.path, one].add(row.batch)
        elif holder and (row.path, holder) not in dead_classes:
            owners["attribute", None, name].add(row.batch)

    use_count = 0
    for file in folder.rglob("*.py"):
        path = str(file.relative_to(folder))
        for line, how, name in names_used(file.read_bytes()):
            if batches := owners.get((how, path if how == "global" else None, name)):
                assert batches == {batch_at.get((path, line))}, f"{file}:{line} still uses {name}"
                use_count += 1
    return use_count


def check_deletion(file, rows):
    """Deleting the rows has to leave valid code, with just the functions and classes that began elsewhere."""
    source = file.read_bytes()
    lines = source.splitlines()
    kept = list(lines)
    for row in sorted(rows, key=lambda row: len(row.lines)):
        indent = re.match(rb"\s*", lines[row.lines[0] - 1])[0]
        kept[row.lines[0] - 1 : row.lines[-1]] = [indent + b"pass"] + [b""] * (len(row.lines) - 1)

    def outline(text):
        return {(code.co_qualname, code.co_firstlineno) for code in code_objects(text)[1:]}

    expected = {(name, line) for name, line in outline(source) if not any(line in row.lines for row in rows)}
    assert outline(b"\n".join(kept)) == expected, file


def check(folder):
    counts, rows = read_report(folder, "*.py")
    items = [row for row in rows if row.kind != "import"]
    batch_at = {(row.path, line): row.batch for row in items for line in row.lines}
    sizes = Counter(batch_at.values())
    assert counts == [sizes[batch] for batch in range(len(counts))], folder

    for path in {row.path for row in items} - {row.path for row in items if row.kind == "whole"}:
        check_deletion(folder / path, [row for row in items if row.path == path])
    return Counter(batches=len(counts), uses=check_names(folder, rows, batch_at))


totals = Counter()
for library in LIBRARIES:
    totals += check(copy(library))
assert totals["batches"] > 100 and totals["uses"] > 500, f"too little was dead for this to show much: {totals}"
