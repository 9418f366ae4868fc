# Notes

## Rules that must always hold
The code cites these by number. The known exceptions are among README.md's limits.

1. Nothing that live code mentions is called dead.
2. Nothing that a computed lookup might find is called dead. One that I've answered finds just what I
   said, so this rule and rule 6 are only as true as my answers.
3. Definitions that only call each other are dead together, in one batch, also when they import each
   other by name at the top of their files.
4. With any one set of answers, adding an entry point never lengthens the dead list.
5. Each removable line is counted once.
6. I can delete any one batch, with its imports and without the other batches, and the project still
   imports and does what it did. Nothing that's left mentions it, apart from the lookups of rule 9.
7. My code is never run or changed.
8. `x.run()` keeps only the `run` methods of classes that can be reached. A class that nothing reaches
   is dead with all of its methods.
9. An unanswered lookup by a wholly unknown name in dead code, such as `getattr(x, name)`, joins no
   batches, keeps nothing for a left file, and may be left to find less than it did. But one in a known
   module joins what it may find there.
10. Whatever is live without answers is live with them, and so is all that an answered lookup in live
    code finds.
11. If I answer each place that `--doubts` lists with `finds nothing`, no lookup leaves anything
    uncertain, apart from one in a left file's dead code. `--doubts` prints what it would without
    `--leave`, so it doesn't list that one, but an answer for its place frees what it may find.
12. No batch asks me to change a left file, or has anything that a left file imports by name, mentions
    or may look up (but see rule 9), even in its dead code. If nothing else reaches such code, it's
    listed as uncertain, with the left code as its reason.
13. Nothing is called dead with `--leave` that isn't called dead without it.

## Other rules

### Files and definitions
- The files are those that end in .py, and those with no extension whose #! line names python. Hidden
  names are skipped, and a symbolic link counts as a file that can't be read. Which files are read never
  depends on the entry points.
- A constant is any assignment to plain names at the top of a file, or in an `if` there, that has its
  lines to itself. `A, B = 1, 2` is one definition. Other assignments, such as `A = 1; B = 2` and
  those in a class, are part of the code around them, as is whatever a function defines.
- Any other name that top-level code sets with `=`, as in a `try`, a `with` or `A = 1; B = 2`, is a
  variable. It's followed like a constant, and may be an entry point or a target, but is no place.

### Mentions
- All of an imported file's top-level code is live, even under `if __name__ == "__main__"`.
- If a name is bound twice, a mention keeps both.
- Names such as `__init__` are alive with their class or file, as is what a file imports under such
  a name.
- Types in quotes are mentions. They're also read in the value of a `type` statement or of an assignment
  that's marked `TypeAlias`, and in `cast`, `NewType`, `NamedTuple`, `TypedDict` and their like.
- The fields of a decorated class, the names in `__match_args__` and the attributes in a format
  string are mentions of methods by name, since each may be a property.
- An `__all__` is written out if only lists, tuples, sets, `+` and `*` put it together, so `sorted(…)`
  makes it computed. A package's computed `__all__` may name its submodules too. Where a file's
  `__all__` takes in another module's, the names in that are mentions in both files.

### Modules and imports
- The search path isn't known, so `import a.b` reaches every a/b.py, at any depth, and the names of
  the folder and those above it count, both in its real path and as it's given.
- If the name in `from shop import till` is both a submodule and a definition, the import is a mention,
  unless shop itself takes the name from that submodule.
- runpy, `find_spec`, `pkgutil.resolve_name` and `pydoc.locate` count as imports.
- A module's own functions are matched by name, like methods, once the module is used as a value. Once
  it's reached as another's attribute, as in `app.db = Fake()`, something may stand in for it, so
  `db.save` matches methods by name too.
- Code that uses `__main__`, `inspect.getmodule`, a function's or a frame's names, or `sys.modules` as
  a value may have any module that has run, so those modules' functions are matched by name, and are
  uncertain.

### Classes, decorators and calls on import
- A base is followed through constants, conditions and a call's arguments, as in `mix(Base, Mixin)`.
- An abstract method mentions its own name, so its overrides stay as long as it does. In a live
  abstract class, a name with an unknown decorator or a computed value may be abstract too.
- A live class with a library's base or a metaclass has all of its methods uncertain at least.
- A class that nothing mentions is uncertain if a base may register it: one from unittest or from
  outside the standard library, or one with `__init_subclass__`, a metaclass or a decorator that raises a
  doubt. The base needn't be a direct one.
- A decorator, or a call that a definition makes on import, raises no doubt if it's a standard one that
  only makes a value. src/effects.stet lists those, and the methods that libraries call.
- A definition is uncertain if running it imports, uses `:=` or `+=`, declares a global, or changes an
  item or an attribute, as a class's body may.

### Lookups and strings
- A lookup is whatever the report would call a computed lookup or a computed import, even if it can
  find none of the project's code. That includes `x.__setattr__` and `x.__delattr__`, a computed
  `__all__`, and a string that ends in NAME.py or NAME/__init__.py, which makes each module of that name
  uncertain at least. No other doubt is a lookup to answer.
- A lookup may find anything if it takes all of a function's or a frame's names, or if another file has
  renamed it, as in `from builtins import getattr as get`.
- It's a lookup by a wholly unknown name to use runpy's result, or to make a class with several bases in
  a function or by `type()`.
- A string is read as setup.py's entry points if each of its lines is one, or is blank, a comment or a
  heading in brackets. What follows the `=` needs a dot or a colon.
- If a constant is set to several strings, one that's put together from it may have any of them.

### Entry points and targets
- One that names a constant or a variable keeps the methods of the classes that it may stand for. One
  such as `Test*.test_*` matches inherited methods too.
- Any one that matches a module's `__getattr__` keeps the methods that `'shop:*'` would keep by way of
  it, even if it's imported or assigned. A name that only it hands out matches no definition.
- One that begins with the folder's path is read without that, unless it makes sense as it stands. If it
  only does so by way of a variable, or of a `**/` that matches no folder, it's read both ways. `***/` is
  the same as `**/`.
- A target with a name, such as `util:to_xml`, uses its file as a value too, so a live `x.spare()` keeps
  util's `spare`.

### Places, answers and `--doubts`
- A lookup in a decorator, a default or a constant's value has that definition as its place. If the
  definition does something on import, the lookup is as alive as the file's top-level code.
- A place's name follows no import and no base class, and a package alone doesn't cover its
  `__main__.py`. A private method is `Shell.__run` or `Shell._Shell__run`, and `A, B = …` is `A` or `B`.
- A place may begin with the folder's path, which is taken off only if it matches nothing as it stands.
- A place may cover only dead lookups, so whether a line is refused never depends on the entry points.
- In an answers file, any white space parts the words, and may stand before the first or before a `#`.
  `nothing` is a module's name unless it's the only target.
- Where a path can't be pasted as it is, as with a space or a colon in it, `--doubts` gives a pattern.
- Rows of `--doubts` with the same count are in the folder's order, and then go by their first lookup's
  line. That's so of top-level code too.
- Two definitions with one name, such as a getter and its setter, each have their own row and count in
  `--doubts`, though the rows read the same and an answer to either covers both.

### Left files
- Left code needs all that it would keep if it were live, apart from what rule 9's lookups may find.
  That includes the `__init__.py` of each package above it. A file that can't be read needs no more.
- `--leave` splits no batch, even if only left code joined it. It joins two if a class has to stay, and
  the dead code in one names a method of it that's in the other.

### The report
- A file that nothing reaches is dead as a whole, with its comments and blank lines, and is in one batch
  with the dead definitions that it imports, used or not. Otherwise a definition's lines run from its
  first decorator to its last statement.
- What's inside a dead file or class is listed too, and counts as one more dead item.
- Batches with the same number of lines are in the folder's order. So are a batch's rows, and then
  they go by line, and from left to right. An import's row has the line where the name stands.
- If an imported name has several targets, its row is in the batch of each one that's dead, even if
  another is alive. The row doesn't join those batches.
- The doubt about `setUpModule` and its like, and the reason for what left code needs, give the
  definition's first line, or the line where the imported name stands. A left file's top-level code is
  at line 1.
