# Notes

## Rules that must always hold
1. Nothing that live code mentions is called dead.
2. Nothing that a computed lookup might find is called dead. One that I've answered finds just what I
   said, so this rule and rule 6 are only as true as my answers.
3. Definitions that only call each other are dead together, in one batch, also when they import each
   other by name at the top of their files.
4. With any one set of answers, adding an entry point never lengthens the dead list.
5. Each removable line is counted once.
6. I can delete any one batch, with its imports and without the other batches, and the project still
   imports and does what it did. Nothing that's left mentions it, apart from the lookups of rule 9.
7. My code is never run or changed.
8. `x.run()` keeps only the `run` methods of classes that can be reached. A class that nothing reaches
   is dead with all of its methods.
9. An unanswered lookup by a wholly unknown name in dead code, such as `getattr(x, name)`, joins no
   batches, and may be left to find less than it did. But one in a known module joins what it may find
   there.
10. Whatever is live without answers is live with them, and so is all that an answered lookup in live
    code finds.
11. If I answer each place that `--doubts` lists with `finds nothing`, no lookup leaves anything
    uncertain, apart from one in a left file's dead code (rule 15).
12. No batch asks me to change a left file.
13. Nothing is called dead with `--leave` that isn't called dead without it.
14. Whatever a left file imports by name or mentions, even in its dead code, is in no batch. If nothing
    else reaches it, it's listed as uncertain, with the left code as its reason.
15. `--doubts` prints what it would without `--leave`, so it lists no lookup in a left file's dead code.
    What such a lookup may find is needed by left code, unless its name is wholly unknown. An answer
    for that place frees it.

## Other rules
- The files are those that end in .py, and those with no extension whose #! line names python. Hidden
  names and virtual environments are skipped. Which files are read never depends on the entry points.
- A file that can't be read or parsed, or a symbolic link, is listed as uncertain if nothing reaches it.
- A constant is any assignment to plain names at the top of a file, or in an `if` there, that has its
  lines to itself. `A, B = 1, 2` is one definition. Other assignments, such as `A = 1; B = 2` and
  those in a class, are part of the code around them, as is whatever a function defines.
- All of an imported file's top-level code is live, even under `if __name__ == "__main__"`.
- A dead file is in one batch with the dead definitions that it imports, used or not.
- A file that nothing reaches is dead as a whole, with its comments and blank lines. Otherwise a
  definition's lines run from its first decorator to its last statement.
- What's inside a dead file or class is listed too, and counts as one more dead item.
- The search path isn't known, so `import a.b` reaches every a/b.py, at any depth, and the names of
  the folder and those above it count, both in its real path and as it's given. If a name is bound
  twice, a mention keeps both.
- A module's own functions are matched by name, like methods, once the module is used as a value.
- Once a module is reached as another's attribute, as in `app.db = Fake()`, something may stand in for
  it, so `db.save` is matched by name too.
- Names such as `__init__` are alive with their class or file, as is what a file imports under such
  a name. The names in `__all__`, and types in quotes, are mentions.
- The value of an assignment that's marked `TypeAlias`, or of a `type` statement, is a type.
- An `__all__` is written out if only lists, tuples, sets, `+` and `*` put it together, so `sorted(…)`
  makes it computed. A package's computed `__all__` may name its submodules too.
- Where a file's `__all__` takes in another module's, the names in that are mentions in both files.
- A quoted type is also read in `cast`, `NewType`, `NamedTuple`, `TypedDict` and their like.
- The fields of a decorated class, the names in `__match_args__` and the attributes in a format
  string are mentions of methods by name, since each may be a property. `x.__setattr__` and
  `x.__delattr__` are lookups, like `setattr`.
- Code that uses `__main__`, `inspect.getmodule`, a function's or a frame's names, or `sys.modules` as
  a value may have any module that has run, so those modules' functions are matched by name, and are
  uncertain. If it takes all of a function's or a frame's names, it may find anything.
- A lookup that another file has renamed, as in `from builtins import getattr as get`, may find anything.
- runpy, `find_spec`, `pkgutil.resolve_name` and `pydoc.locate` count as imports. If runpy's result is
  used, that's a lookup by a wholly unknown name.
- An abstract method mentions its own name, so its overrides stay as long as it does. In a live
  abstract class, a name with an unknown decorator or a computed value may be abstract too.
- A decorator, or a call that a definition makes on import, makes it uncertain unless it's a standard
  one that only makes a value. src/effects.stet lists those, and the methods that libraries call.
  It's uncertain too if running it imports, uses `:=` or `+=`, declares a global, or changes an item
  or an attribute, as a class's body may.
- The doubt about `setUpModule` and its like is at the definition's first line, or at the line where the
  imported name stands. Neither it nor a string's or a base's doubt is a lookup to answer, apart from
  that of a string such as "tool.py".
- A live class with a library's base or a metaclass has all of its methods uncertain at least. A
  class that nothing mentions is uncertain if a base may register it: one from unittest or from
  outside the standard library, or one with `__init_subclass__`, a metaclass or a decorator that raises a
  doubt. The base needn't be a direct one. Neither that method nor that decorator keeps the class's own
  methods, which go by name as usual.
- A base is followed through constants, conditions and a call's arguments, as in `mix(Base, Mixin)`.
  So an entry point that names a constant keeps the methods of the classes that it may stand for, and
  one such as `Test*.test_*` matches inherited methods too.
- Any other name that top-level code sets with `=`, as in a `try`, a `with` or `A = 1; B = 2`, is followed
  like a constant, and may be an entry point or a target. It's no place, since it's no definition.
- An entry point or a target that matches a module's `__getattr__` keeps the methods of the classes that
  it mentions, even if it's imported or assigned. A name that only it hands out matches no definition.
- If a function or `type()` makes a class with several bases, that's a lookup by a wholly unknown name.
- A string is read as setup.py's entry points if each of its lines is one, or is blank, a comment or a
  heading in brackets. What follows the `=` needs a dot or a colon.
- If a constant is set to several strings, one that's put together from it may have any of them.
- A string that ends in NAME.py or NAME/__init__.py makes each module of that name uncertain at least.
- Batches with the same number of lines are in the folder's order. So are a batch's rows, and then
  they go by line, and from left to right. An import's row has the line where the name stands.
- If an imported name has several targets, its row is in the batch of each one that's dead, even if
  another is alive. The row doesn't join those batches.
- If the name in `from shop import till` is both a submodule and a definition, the import is a mention,
  unless shop itself takes the name from that submodule.
- Only a call or a statement is taken to do anything, so an unused `ORDER = first >> second` is dead.
- Nothing that README.md lists as unseen raises a doubt, though each can break rule 1, 2 or 6.
- `'shop:*'` keeps shop's own names, and the methods of its classes and of those that its `__getattr__`
  mentions, and no more. With `from . import till` or `client = Client()` in shop, `till.pay` and
  `Client.get` may be dead.
- A lookup is whatever the report would call a computed lookup or a computed import, even if it can
  find none of the project's code. That includes a computed `__all__`, and a string such as "tool.py".
- A lookup in a decorator, a default or a constant's value has that definition as its place. If the
  definition does something on import, the lookup is as alive as the file's top-level code.
- A place's name follows no import and no base class, and a package alone doesn't cover its
  `__main__.py`. A private method is `Shell.__run` or `Shell._Shell__run`, and `A, B = …` is `A` or `B`.
- An entry point or a target that begins with the folder's path is read without that, unless it makes
  sense as it stands. If it only does so by way of a `**/` that matches no folder, or of a name that's
  no definition, it's read both ways. `***/` is the same as `**/`.
- A place may cover only dead lookups, so whether a line is refused never depends on the entry points.
- In an answers file, any white space parts the words, and may stand before the first or before a `#`.
  `nothing` is a module's name unless it's the only target. A path may begin with the folder's.
- Where a path can't be pasted as it is, as with a space or a colon in it, `--doubts` gives a pattern.
- A tie in `--doubts` goes by the first line that the row shows, so that of the place's first lookup.
  Top-level code doesn't come first just because it starts at line 1.
- A target with a name, such as `util:to_xml`, uses its file as a value too, so a live `x.spare()` keeps
  util's `spare`.
- Two definitions with one name, such as a getter and its setter, each have their own row and count in
  `--doubts`, though the rows read the same and an answer to either covers both.
- `--leave` splits no batch, even if only left code joined it. It joins two if a class has to stay, and
  the dead code in one names a method of it that's in the other.
- Left code needs all that it would keep if it were live, apart from what rule 9's lookups may find.
  That includes the `__init__.py` of each package above it. A file that can't be read needs no more.
- The reason for what left code needs gives the line of a left import, or the first line of a left
  definition, or line 1 for a file's top-level code.
