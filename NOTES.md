# Notes

## Open questions
- **Does an unused import keep its target alive?** Here it does. `from util import helper` is live
  code that mentions `helper`, and would fail without it. So a helper in another file may only show
  up in a second run, once its dead caller and the import are gone.
- **Does `x.run()` keep every method named `run` alive?** Only those of classes that can be reached.
  A class that nothing reaches has no instances, so it's dead with all of its methods.
- **Does a lookup by a wholly unknown name, in dead code, join batches?** No, or one dead
  `getattr(x, name)` would join nearly all of them. So that's an exception to rule 6: such a lookup
  may be left to find less than it did, but only in code that's dead too.

## Rules that must always hold
1. Nothing that live code mentions is called dead.
2. Nothing that a computed lookup might find is called dead.
3. Definitions that only call each other are dead together, in one batch.
4. Adding an entry point never lengthens the dead list.
5. Each removable line is counted once.
6. I can delete any one batch without the others, and nothing that's left mentions it.
7. My code is never run or changed.

## Other rules
- The files are those that end in .py, and those with no extension whose #! line names python. Hidden
  names and virtual environments are skipped. Which files are read never depends on the entry points.
- A file that can't be read or parsed, or a symbolic link, is listed as uncertain if nothing reaches it.
- A constant is any assignment to plain names at the top of a file, or in an `if` there, that has its
  lines to itself. `A, B = 1, 2` is one definition. Other assignments, such as `A = 1; B = 2` and
  those in a class, are part of the code around them, as is whatever a function defines.
- All of an imported file's top-level code is live, even under `if __name__ == "__main__"`.
- A file that nothing reaches is dead as a whole, with its comments and blank lines. Otherwise a
  definition's lines run from its first decorator to its last statement.
- What's inside a dead file or class is listed too, and counts as one more dead item.
- The search path isn't known, so `import a.b` reaches every a/b.py, at any depth, and the names of
  the folder and those above it count. If a name is bound twice, a mention keeps both.
- A module's own functions are matched by name, like methods, once the module is used as a value.
- Names such as `__init__` are alive with their class or file. The names in `__all__`, and types in
  quotes, are mentions.
- An abstract method mentions its own name, so its overrides stay as long as it does.
- A decorator, or a call that a definition makes on import, makes it uncertain unless it's a standard
  one that only makes a value. src/effects.stet lists those, and the methods that libraries call.
- A live class with a library's base or a metaclass has all of its methods uncertain at least. A
  class that nothing mentions is uncertain if a base may register it: one from unittest or from
  outside the standard library, one with `__init_subclass__`, or one with a metaclass.
- A string that ends in NAME.py makes each module of that name uncertain at least.
- Batches with the same number of lines are in the folder's order.
