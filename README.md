# Dead Code Sweeper

Old projects collect helpers that only other forgotten helpers call. This command finds them in a
Python 3 project. You give it a folder and the entry points, which are the places where the program
starts, and it lists the functions, classes, methods and constants that none of those can reach. It
groups them in batches that are meant to be deleted one at a time. It only reads your code, and never
runs or changes it.

The search and the grouping are proved, but the reading of your Python is only tested, and it has
[limits](#limits). So run your own tests after you delete a batch.

## Sweeping a project

You need Stet, Python 3.11 or later, and a C compiler called `cc`. The command has this form:

```
sweep FOLDER ENTRY... [--exclude PATTERN] [--leave PATTERN] [--answers FILE] [--doubts]
```

From the top of this repository, build it, and sweep the small project in example/, which starts at
app.py:

    stet build -o tmp/sweep
    tmp/sweep example app.py

```
Batch 1: 8 lines
  app.py:10-11     function export
  prices.py:12-13  method Basket.describe
  prices.py:16-17  function to_xml
  prices.py:20-21  function list_to_xml

Batch 2: 1 line
  prices.py:2  constant OLD_TAX_PERCENT

Uncertain, and so in no batch:
  app.py:6-7      function command_total  computed lookup at app.py:14
  prices.py:1     constant TAX_PERCENT    computed lookup at app.py:14
  prices.py:5-13  class Basket            computed lookup at app.py:14
  prices.py:6-7   method Basket.__init__  computed lookup at app.py:14
  prices.py:9-10  method Basket.total     computed lookup at app.py:14

5 dead in 2 batches, 9 lines to remove. 5 uncertain.
```

Each row of a batch gives a file, some lines, and the definition that stands on them. The batch with the
most lines comes first. The four definitions in batch 1 go together, because `export` uses `describe`
and `to_xml`, and `to_xml` and `list_to_xml` call each other.

The uncertain rows aren't known to be dead, so leave them in. Here line 14 of app.py picks a function by
a name that it computes, so the sweep can't tell whether `command_total` is used. You can
[tell it](#saying-what-a-lookup-finds).

The exit code is 0 whether or not anything is dead, and 3 if output was lost. It's 2 if an entry point
matches nothing, if an answer is refused, or if the sweep finds that code may run which it can't read.

## Deleting a batch

Delete all of the lines that one batch lists, and check that the project still works. This does that for
batch 1, in a copy of the example:

    rm -rf tmp/copy && cp -R example tmp/copy
    sed -i.bak '10,11d' tmp/copy/app.py
    sed -i.bak '12,13d; 16,17d; 20,21d' tmp/copy/prices.py
    python3 tmp/copy/app.py total

The program prints `8.4`, as it did before. The line numbers have now changed, so sweep again before you
delete the next batch:

    tmp/sweep tmp/copy app.py

The report now has one batch, which is the constant `OLD_TAX_PERCENT`.

If a deletion leaves a class or an `if` empty, put `pass` there. A row that says `whole file` means that
you delete the file. A row such as `app.py:3  import to_xml as xml` means that you take that name out of
the import. If it was the only name there, see [Imports](#imports) for what to put in its place.

## Entry points

Give every place where your program starts, including its tests, or what only those use is called dead.
You can give any number of these:

| Entry point | What's in use |
|-|-|
| `app.py` or `shop.cli` | The top-level code of that file or module |
| `shop.cli:main`, `shop/till.py:Till.open` | That, and the definition. For a class, all of its methods too |
| `'shop:*'` | Every name that the module defines or imports, as for a library |
| `'tests/*.py:[tT]est*'` | Whatever matches. A `*` matches slashes too |
| `'tests/**/*.py:test*'` | At the start of a path or after a slash, `**/` matches any number of folders, or none |

`'shop:*'` doesn't reach into the modules that shop imports whole, or keep the methods of an object
that shop only makes or returns. If shop has a module `__getattr__`, it keeps the methods of each class
which that function itself imports or mentions, but not of one that it gets from another function or
by a computed name. Name those too, as in `'shop.till:*'` and `shop.client:Client`.

A name that's assigned in a top-level `try`, as in `Parser = pure.PyParser`, keeps the same classes and
methods as a constant would. The assignment itself is never listed.

## Leaving files out

The sweep skips hidden files and folders, and any folder inside yours that has a `pyvenv.cfg`, which it
takes for a virtual environment. For the rest, `--leave` and `--exclude` each take a .gitignore pattern,
which is matched against the paths inside the folder. Both may be repeated. A pattern may match nothing,
and a file that both match is excluded.

Use `--exclude` for what's no part of the program, such as a copy in `build/`. It isn't read, so what
only that code mentions is called dead.

Use `--leave` for code that may run but that you mustn't edit, such as vendored or generated files, as in
`--leave vendor/ --leave '*_pb2.py'`.

A left file is read like any other. Its live code keeps what it mentions, its lookups raise doubts,
and `--doubts` still lists them. But the report has no row for it, and the counts and the ranking go
by what's printed. An import of yours isn't listed if it only leads to left code.

Since you can't take anything out of a left file, no batch has what it imports by name or mentions,
even in its dead code, or what that mentions in turn. If nothing else reaches such code of yours,
it's uncertain:

```
  util.py:1  function tidy  needed by left code at gen.py:2
```

## Saying what a lookup finds

A lookup is code that finds something by a computed name, as `getattr(x, name)` and
`import_module(name)` do. One of them can leave hundreds of things uncertain. If you know what yours
find, say so. First list them:

    tmp/sweep example app.py --doubts

```
Lookups to answer:
  app.py  line 14  keeps 5

1 to answer.
```

Each row has a place, which is a definition or a file's top-level code, and its lookups' lines. It
"keeps" the items that those lookups alone would save from being called dead. Lookups in code that
may turn out to be dead are left out. Read the lines, and answer in a file, which may be anywhere:

    echo 'app.py finds app.py:command_*' > tmp/answers.txt
    tmp/sweep example app.py --answers tmp/answers.txt --doubts

What you name may have lookups of its own, so go round until it says `Nothing to answer.` Then sweep:

    tmp/sweep example app.py --answers tmp/answers.txt

Now `command_total` and all that it uses are live, and nothing is uncertain.

**A wrong answer can make code in use look dead.** Nothing checks that an answer is true. It also
covers any lookup that's later added to its place, so read your answers again when that code changes.

Each line is `PLACE finds TARGET...` or `PLACE finds nothing`, unless it's blank or starts with `#`.
Places and targets are written like entry points, with patterns but without quotes.

| Answer | What it says |
|-|-|
| `app.py finds nothing` | The lookups in app.py's top-level code find none of your code |
| `app.py:Shell.run finds app:Shell.do_*` | Those in that method find just the methods that match |
| `app:Shell finds nothing` | That's so of the class's body, and of all that's inside it |
| `app:load finds plugins/*.py` | They find those files, so `x.start()` keeps each one's `start` |

A place covers only what's written in its file. A lookup finds the targets of all the lines that
cover it. A target keeps what it would as an entry point, but is only as alive as the lookup. The
sweep is refused, with the first bad line, if a line has another form, a place covers no lookup, or a
target matches nothing.

## What's uncertain

Something is uncertain, and in no batch, if it may be used without a plain mention: by `getattr`,
`globals()`, `dir()`, `eval`, a computed import, a string such as `"shop.cli:main"`, a decorator, a
call that's made on import, or a base class that's from a library or has a decorator itself. Each comes
with a line that raised the doubt. A live `exec` can leave a whole project uncertain.

unittest and pytest call some functions by name, so whatever a file that has run defines or imports at
its top is uncertain too if it's called `setUpModule`, `tearDownModule`, `load_tests`, `setup_module`,
`teardown_module`, `setup_function` or `teardown_function`.

A string that names code may also be `"ext://settings.LEVEL"`, or `"shop = shop.cli:main"` as in
setup.py. In `"__main__.Loud"`, the module may be any of your files that has run. A string that's put
together is worked out only if `+` or an f-string joins written-out text to one name, as in
`f"{__name__}.Loud"` or `M + ".fetch"`. That name has to be `__name__`, `__package__`, or a constant
that the same file sets to a written-out string. Any other way, such as `%`, `format` or `join`, is
unseen.

The strings that are written out in `__all__` are mentions. Where it's set or extended from anything
but those and other modules' `__all__`, as in `__all__ = NAMES + ["close"]`, the value isn't worked
out. That's a computed lookup of any name that the file defines or imports, so none of them is called
dead. It can't see what a library's `__all__` holds, or what's added to yours under another name.

## Imports

Importing a name isn't using it. A name in a `from M import name` at the top of a file, or in an `if`
there, keeps its target only as alive as the code that uses the name. Anywhere else, as in a `try`, a
function or a class, an import is a mention by the code around it.

A batch lists each such import that leads to one of its definitions, except in a file that's dead as
a whole. Those rows add nothing to the counts. Where no name would be left in an import, put a plain
import of M there, so that it still runs:

| In place of | Put |
|-|-|
| `from shop.till import pay` | `import shop.till` |
| `from .till import pay` | `from . import till` |
| `from ..shop.till import pay` | `from ..shop import till` |
| `from . import pay` or `from .. import pay` | `pass`, since that package is already imported |

If `shop` or `till` already means something else in that file, or in one that imports `*` from it,
run the module without giving it a name: `__import__("shop.till")`, or for `.till`,
`__import__("till", globals(), level=1)`, with a level for each leading dot.

## Limits

Unless it says otherwise, each of these can have code that's in use called dead, with no warning. If you
know that something is used, give it as an entry point, and it will stay. The likeliest come first.

- **Frameworks.** The sweep can't see names in templates, config files or pickles, or lookups that a
  library makes in a plain object or module that you hand it, apart from well-known ones such as `write`.
  Give those as entry points, along with conftest.py and anything else that a framework finds by itself.
- **Options.** A second `--answers` replaces the first, so keep all of your answers in one file.
  `--leave ./gen` and `--leave FOLDER/gen` match nothing, so write `--leave /gen`. The same goes for
  `--exclude`, and a pattern such as `build/` matches at any depth unless it begins with a slash. If there's
  a shop/shop/main.py, `sweep shop shop/main.py` takes that one, so write `main.py` for the outer file.
- **Virtual environments.** Your own code beside a `pyvenv.cfg` is skipped, so what only it uses is called
  dead. A virtual environment at the folder's top isn't skipped, so its libraries are swept as if they
  were yours. Keep the environment in a folder of its own. If it has to be at the top, `--exclude` its
  `/lib/` and `/bin/`.
- **Symbolic links.** An import from a linked folder is missed if it's computed or doesn't name that
  folder, so what only the linked code uses is called dead. Sweep a copy that has the real files, as
  `cp -RL` makes. A link to data may have the sweep refused, if it has a name that your code seems to
  import or to name in a string. You can `--exclude` that link, but not one to code that runs.
- **Modules that it doesn't follow.** A relative import misses the other half of a namespace package
  that's split between two folders. `import a.b as c` misses a function that a has under the name b. A
  script that your code runs is missed if its name is computed or has a space. Give each as an entry point.
- **Answers.** An answer for a class covers its methods too, so give their lookups lines of their own. An
  `exec` of conf.py needs the target `conf.py:*`, and each name that conf.py takes from its caller. If
  there's a spare copy of a target's file, a batch may take out an import that's in use, so `--exclude`
  the copy.
- **Registered classes.** Where a base's decorator or `__init_subclass__` may register a class, the class
  is uncertain, but a method of it that only a library calls may be called dead. Give the class as an
  entry point.
- **Memory.** It grows as the square of the number of top-level assignments to one name, as in an exported
  notebook, so that 2,000 of them can take a gigabyte. You can `--exclude` that file, and give what it uses
  as entry points.

These are unseen too, so a batch may not be safe to delete if you rely on one:

- Code in a comment, such as `# type: Till`, or in a string that a library or another process runs,
  as in a doctest, `cProfile.run("main()")` or `python -m tool`.
- A module that's imported under another name or replaced, by a change to `sys.modules` or `__path__`,
  or by a link to the folder that isn't in the path that you give.
- A mixin that gets to a library's class by way of a function's result, or of a variable that
  top-level code doesn't set with `=`.
- The `__subclasses__()` of a library's class.
- What an operator, a property, a loop or a sort key does besides making a value. So an unused
  `ORDER = first >> second` is dead, whatever `>>` does, and so is one that uses up an iterator.
- An unused `class` or `def` in a `try` that's only there to see if it raises.

The rest are rare. The sweep takes any `@x.setter` in a class for a property's, and misses a quoted type in
`DAO["User"]`, where the generic class's name is all capitals. It can miss a lookup that's been given
another name by `=`, or that has a built-in's name by an import, one in `__main__` if the project has a
`__main__.py`, and a module whose name runs on from `__package__`. It misses what `pkgutil.walk_packages`,
`pkgutil.get_data` and SQLite's aggregates find, a mixin's methods in a decorated or wrapped class that a
function makes, a protocol's inherited field, a stand-in that an answered `setattr` puts in, and some
names in format strings that aren't ASCII.

A batch can also have something that matters only by being there, such as an `Enum` whose `__init__`
registers its members, an unused `Q = dataclass(P)`, a class's only abstract method, an import that's meant
to fail, or a method that an unused `OLD = A.__dict__[name]` finds on import. Leave those in. A file with
a byte that isn't valid in its encoding has the sweep refused if it may run, even if Python would import
it, so mend that byte.

## What's proved

Python's `ast` and `symtable` say what each definition mentions, and those mentions become links,
which are sure or doubtful. The proofs start from the links that were found, and stop short of
printing. **Finding the links is only tested, so it isn't proved that a batch is safe to delete.** If
a use is missed, code that runs can be called dead. The limits above are the known cases.

With any entry points, any left files and any one set of answers:

- Code is called dead just if no entry point can reach it, even through a doubt, and no left file
  needs it. Mentions by other dead code don't save it.
- Code is called uncertain just if it can be reached only through a doubt, or only a left file needs it.
- No entry point is dead, and adding one makes nothing dead that wasn't.
- Nothing in a left file is called dead or uncertain, and no batch takes an import out of one. Nothing
  is dead with `--leave` that isn't dead without it.
- Each dead definition is in just one batch, and nothing outside a batch mentions what's in it, apart
  from imports. So two dead definitions are together if one mentions the other.
- Definitions share a batch only if links or imports in unreached code join them.
- A batch lists just the imports that lead into it, apart from those in a file that goes with it. An
  imported name may lead to live code as well, and it isn't proved that such an import can go.
- A batch's count is the number of lines that its definitions stand on, with each line counted once.
  The largest batch comes first.
- An answered lookup raises no doubt, and surely mentions each of its targets. Answers take away no
  other mention or doubt.
- `--doubts` starts by supposing that every unanswered lookup finds nothing, and lists just the places
  where one would still be reached. A place's count is how many more items would be reached if its own
  lookups were put back, so two places may count the same item. The largest count comes first.
- With valid entry points and answers, a sweep or `--doubts` is refused just if links lead from an
  entry point to a file that can't be read, whether or not it's left.

Those rules have two exceptions:

- A file that can't be read, and that no link reaches, is never called dead. It's listed as uncertain,
  unless it's left. Its mentions aren't known, so what only it uses is called dead, even if it's left.
  A linked folder counts as one such file, and an import that's computed or that doesn't name the folder
  may not reach it.
- In unreached code, a lookup by a wholly unknown name, such as `getattr(x, name)`, counts for nothing.
  It joins no batches, and keeps nothing for a left file.

These are about runs that finish. It isn't proved that the program never panics.

## What's checked as it runs

- No line is in two batches, so the total counts each line once. If one were, the program would
  panic, and print no report.
- It only reads the folder and the answers. The limits in package.stet enforce that, and put Python
  in a sandbox.

## What's only tested

- Finding the definitions and their lines, the links, and the imports that can be taken out. That
  includes what a computed lookup may find, and that a method needs both its name and its class.
- That dead code isn't joined by a wholly unknown lookup, or by a name that leads to none of it, as
  when two functions both say `x.append`.
- Reading the folder, what an entry point names, the reason for each doubt, and printing.
- Which methods an entry point or a target keeps, and all that it keeps by way of a name that's
  assigned in a `try`, or of a module's `__getattr__`.
- Which files `--leave` matches, that it splits no batch, and that `--doubts` ignores it.
- That your code is never run.
- Finding the lookups with their places and lines, reading the answers, and what a place covers.
- That an answer adds no more than a mention of its targets would, and that no lookup leaves anything
  uncertain once each listed place is answered with `finds nothing`. The exception is a lookup in a
  left file's dead code, which isn't listed, but can be answered too.

The tests compare batches with plain models. They delete each batch, with its imports, from random
projects and from odd ones, and have Python show that what's left still does the same. The odd ones
combine ways to name a module, to replace one, to look up a name or put it in a string, to write or
decorate a base class, to offer a library's class and to give unittest its functions. The tests also
check the batches of some of Python's own libraries against their bytecode, and path patterns against
those of `--exclude`. Answers and doubts are compared with plain sweeps of code that's rewritten to say
the same. The models and the random projects are also swept with some of their files left.

## Speed

It gets through 10,000 to 20,000 lines a second. It's several times slower, and may need a gigabyte, where
hundreds of modules have one name or import `*` from each other. Thousands of assignments to one name are
worse still, as the limits say. `--doubts` takes about as long as a sweep, or half as long again if 900
lookups each keep nearly all of 200,000 lines.

## Working on it

`stet prove --thorough` checks the proofs, and `stet test --thorough --scripts` runs the tests. NOTES.md has
the rules that a change has to keep. In src/, outline.py reads one file, project.stet works out what names
stand for, links.stet turns mentions into links, and sweep.stet goes from those to the batches.

slow/many_lookups.py times `--doubts` on 200,000 lines. It takes over a minute, so the tests only run a
smaller one, test/many_lookups.py. Run the slow one by hand in an empty folder, with `PROGRAM` set to the
built program's full path.
