# Reviews

A finding is taken out once it's mended, and the others keep their numbers.

## 2027-01-06, at 7225235

I swept about 60 small projects, deleted each batch, and had Python run what was left. That found the
bugs below. These found nothing wrong:

- Odd file names, encodings and line endings, a file cut short, a named pipe, looping links, a full
  disk, and answers from a pipe or a link, or with a byte order mark.
- 40 random sets of patterns, which `--leave` and `--exclude` matched alike.
- pip, with its 172 places answered and with folders left. Rules 4, 11, 12 and 13 held.
- 8,000 files with 1,000 answers, 100,000 constants in one file, and 20,000 classes in a left file.
  Each took under 20 s. Python's whole standard library, with its tests, took 67 s.

### Bugs, worst first

The command is `sweep . main.py` unless more is given, and each exits with 0. In all but 5, the
project runs, and the batch would break it or change what it does, against rule 6.

**2. A relative import misses the other half of a namespace package.** There's no `__init__.py`.

| File | Code |
|-|-|
| main.py | `import sys`, `sys.path += ["core", "addons"]`, `from acme.cli import run`, `run()` |
| core/acme/cli.py | `from .report import show`, `def run(): show()` |
| addons/acme/report.py | `def show(): print("ok")` |

Nothing should be dead (rule 1), and nothing is if cli.py says `from acme.report import show`. But all
of addons/acme/report.py is called dead. Without it there's a ModuleNotFoundError.

**3. With a true answer and a spare copy of a file, a batch takes out an import that's in use.**
commands.py and old/commands.py each have `def cmd_add(): print("added")`. The one line of
`--answers` is `main.py finds commands.py:cmd_*`, and main.py is:

```python
from commands import cmd_add
name = "add"
globals()["cmd_" + name]()
```

The batch should have only the old copy, since rule 6 is as true as the answers. It also has
`main.py:1  import cmd_add`, and taking that out gives a KeyError. NOTES.md lets such a row be listed
"even if another is alive", but here that contradicts rule 6.

**4. Live code imports a module from a linked folder, and the sweep isn't refused.** `libs` is a link
to `../common`, where helper.py has `import util` and `util.tidy()`. The project has util.py, and its
main.py has `sys.path.append("libs")` and `import helper`.

README.md gives exit code 2 "if code that may run can't be read". But all of util.py is called dead,
and `libs` is listed as "not reached", which is untrue. With `--leave libs`, even that row goes.

**5. A virtual environment at the top of the folder is swept.** main.py is `print(1)`, and
`python3 -m venv .` has been run beside it. NOTES.md says that virtual environments are skipped, so
nothing should be dead. The report asks me to delete pip and setuptools: "15,306 dead in 1 batch,
267,190 lines to remove."

**6. A decorator called `.setter` raises no doubt, even if it isn't `property`'s.**

```python
class field:
    def __init__(self, get): self.fget = get
    def setter(self, put): self.fset = put; return self
    def __get__(self, o, t): return self.fget(o)
    def __set__(self, o, v): self.fset(o, v)
class Box:
    @field
    def size(self): return self._size
    @size.setter
    def _set_size(self, v): self._size = v
b = Box(); b.size = 3; print(b.size)
```

`Box._set_size` should be uncertain, since its decorator isn't a standard one, and `field.setter` runs
on import. Both are called dead. Without them there's an AttributeError.

**7. `import a.b as c` is taken to give a module, where it gives a function.** shop/pay.py has
`def pay(): print("paid")`, and `shop/__init__.py` has `from .pay import pay`. main.py has
`import shop.pay as pay` and `pay()`, and prints "paid". So `pay` is live (rule 1), but it's called dead.

**8. A quoted type is missed if the generic class's name is all capitals.** `DAO` is a `Generic[T]`,
and live code has `X = DAO["User"]`. Types in quotes are mentions, so `User` is live, as it is with
`Dao["User"]`. It's called dead, and `get_type_hints` of a function that takes an `X` then fails.

**9. Four rare ones,** each against rule 2 or 6:

- In pk/b.py, `import_module(f"{__package__}{n}.a")` with `n = "_x"` finds pk_x/a.py, which is called dead.
- After `try: from fast import getter as getattr`, with `except ImportError: pass`, a live
  `getattr(A(), n)()` raises no doubt. The method that it finds is called dead.
- A `@runtime_checkable` protocol inherits `title: str` from an undecorated one. A's property `title`
  is called dead, and without it `isinstance(A(), P)` turns false.
- main.py has `import fast` in a `try`, and fast.py has `from plat import epoll`, which plat.py defines
  only on another platform. The batch takes out `epoll` and that import, so the fallback no longer runs.

### For the owner to decide

These follow README.md, NOTES.md or the ticket. I tried each, and each could hurt a user.

- **A left file that can't be parsed loses what it needs, with no warning.** An unreached gen.py has
  `from util import tidy` and `type X = int`, which Python 3.11 can't parse. With `--leave gen.py`,
  `tidy` is dead, and the row that would say that gen.py can't be read is hidden. Should it warn?
- **A pattern that a shell completed matches nothing.** In `sweep shop main.py --leave shop/vendor/`, or
  with `--leave ./vendor`, the batches have the vendored files. Entry points may be written both ways.
- **A completed entry point can name another file.** With shop/main.py and shop/shop/main.py,
  `sweep shop shop/main.py` takes the inner one, and calls the one that I typed dead.
- **My own code beside a `pyvenv.cfg` is skipped, with no row.** If backend/ has one, then what only
  backend/api.py uses is dead, though main.py imports `backend.api`.
- **An answer for a class silences its methods too.** `--doubts` has one row for `main.py:S`, which
  keeps 0, and one for `main.py:S.run`. If I answer the first with `finds nothing`, which is true of its
  line, the `do_*` methods that `run` finds are dead.
- **`main.py finds conf.py` isn't enough for an `exec` of conf.py.** Its `PORT` is dead, though main.py
  goes on to `print(PORT)`. It takes `conf.py:*`.
- **Standard libraries find things unseen.** All of these are called dead: a helper that only a doctest
  or a `timeit` string calls, `step` and `finalize` of an SQLite aggregate, a subpackage that
  `pkgutil.walk_packages` imports, and the empty `assets/__init__.py` without which
  `pkgutil.get_data("assets", "a.txt")` returns None.
- **The other gaps in README.md raise no doubt either.** A batch changed what the program did for a
  module renamed in `sys.modules`, a mixin that a function returns, a built-in's `__subclasses__()`,
  an unused `ORDER = a >> b`, and a `class` in a `try`. `'shop:*'` calls the public `shop.till.pay` dead.

## 2027-01-06, a second review, at 1b2cc4e

I looked where the first review didn't, and don't repeat its findings. I swept about 50 more small
projects, deleted each batch, and had Python run what was left. These found nothing wrong:

- 27 short programs, each with a copy of a real library such as Flask, libcst or SymPy. Eight had
  batches, and did the same with all of them deleted. In the other 19, nothing was known to be dead.
- `PYTHONPATH=.` in a project that has its own ast.py and sitecustomize.py. Neither was run.
- Computed imports below a folder with `[`, `*`, `?` or `\` in its name, and pasting places that have
  Unicode spaces from `--doubts` into an answer.
- A 200,000-line table, strings of several megabytes, a list that names 6,000 scripts, and a package
  with 600 star imports. Each took under 20 s.

### Bugs, worst first

The command is `sweep . main.py` unless more is given. In all but 5 and 7, the project runs, the sweep
exits with 0, and a batch would break the project or change what it does, against rule 6.

**4. A computed import from a linked folder isn't refused, though it names the folder.** `plugins` is a
link to `ext`, which is beside it and has a.py. main.py has `name = "a"` and
`import_module(f"plugins.{name}")`.

The sweep should exit with 2, as it does for `import_module("plugins.a")`. README.md lets off only "an
import that doesn't name the folder". But ext/a.py is dead, against rule 2, and `plugins` is listed as
"not reached". If the link leads out of the project, then what only the plugins use is dead.

**5. A script that keeps assigning to one name takes gigabytes.** main.py has `import pandas` and
`df = pandas.read_csv('a')`, and then N lines such as `df = df[df.c1 > 0].copy()`, as an exported
notebook or a generated script may.

| N | Time | Memory |
|-|-|-|
| 2,000 | 3 s | 0.9 GB |
| 4,000 | 10 s | 3.6 GB |
| 6,000 | 21 s | 8 GB |

README.md gives 10,000 to 20,000 lines a second, and warns only of "a gigabyte" with hundreds of
modules. With a new name on each line, 6,000 take 1.3 s and 19 MB. A left file that nothing reaches is
no better: 4,000 such lines took 6 GB.

**6. An unrelated `__main__.py` hides a lookup in the running script.**

| File | Code |
|-|-|
| main.py | `import cli`, `def cmd_a(): print(1)`, `cli.go("a")` |
| cli.py | `import __main__`, `def go(n): getattr(__main__, "cmd_" + n)()` |
| `__main__.py` | `print(0)` |

`cmd_a` should be uncertain (rule 2), as it is without the third file. It's called dead.

**7. Three projects that run are refused,** with exit code 2 and "may run, but can't be read". Each
should get a report, since all of its code is there to be read.

- `data` is a link to `../disk`, which has only data.csv. main.py opens
  `os.path.join("data", "data.csv")`. With `"data/data.csv"`, the sweep isn't refused.
- `config` is a link to the plain file `../x.conf`, and main.py imports the config.py beside it.
- main.py imports u.py, which has the Latin-1 byte E9 in a comment and no coding line. Python 3.11
  imports that, though it wouldn't run it as a script.

The first two also tell the user to edit package.stet or use `Path.any_links`, which is advice for the
sweeper's programmer. That's printed even when the sweep isn't refused.

**8. A script with a space in its name is called dead.** main.py has
`subprocess.run([sys.executable, "make report.py"], check=True)`. By NOTES.md, a string that ends in
NAME.py makes that file uncertain, and `make_report.py` is kept. All of `make report.py` is dead.

**9. Seven rare ones.** What each says is dead should be uncertain or live.

- A function has `class A(six.with_metaclass(abc.ABCMeta, M, cmd.Cmd)): pass`, and calls
  `A().onecmd("x")`. `M.do_x` is dead. So is a method of `M` that a library's decorator calls, where a
  function has `@lib.register` on `class A(M)`.
- Nothing mentions `class Unit(Enum)`, whose `__init__` puts each member in a dict that's in use. `Unit`
  is dead, and without it the dict is empty.
- Live code picks from `P.__subclasses__()` by `not inspect.isabstract(c)`. The one abstract method of
  `Mid(P)` is never called, and is dead. Without it, `Mid` is picked too.
- After `Q = dataclass(P)`, the code calls `P(1)`. `Q` is dead, and without it there's a TypeError.
- u.py has `calc = eval`, and main.py imports that and calls `calc("f()")`. Its `f` is dead.
- main.py has `setattr(app, n, Fake())` with `n = "db"`, and the answer `main.py finds db.py`.
  `Fake.save` is dead, though app.py's `db.save()` calls it.
- A property with a Hindi name is dead, though `"{0.नाम}".format(A())` uses it.

### For the owner to decide

These follow README.md or `--help`. I tried each, and each could hurt a user.

- **A second `--answers` silently replaces the first.** a.txt has `main.py finds main:a`, and b.txt has
  `main.py finds main:b`. With `--answers a.txt --answers b.txt`, `a` is dead. Should that be refused?
- **A refusal's advice can kill live code.** settings.py is a link to settings_prod.py beside it, and
  main.py imports `settings`. The sweep says "Mend it, or --exclude it". With `--exclude settings.py`,
  all of settings_prod.py is dead.
- **Nothing warns when live code imports what's excluded.** README.md's example of `build/` matches
  shop/build/ too. main.py imports that, and what only it uses is dead.
- **A script that's run by a computed name is dead,** as with
  `subprocess.run([sys.executable, f"jobs/{n}_job.py"])`, though a name that's written out keeps it.
- **An answer of `finds conf.py` for an `exec` loses what conf.py takes from its caller.** conf.py is
  `setup()`, which main.py defines. `setup` is dead.
- **Rule 9 lets a batch break an import.** An unused `OLD = A.__dict__[N]`, with `N = "go"`, is dead but
  still runs. `A.go` is in a batch of its own, and deleting just that one gives a KeyError.
