// These tests run the real main on a simulated machine.
import file_details
import server/scenarios { CommandResult, run_command, write_file }

with scenarios

// Runs the scene on a machine that starts with these files, each a path and its text.
fn with_files(files: [(Str, Str)], scene: fn()) {
  scenarios.run(main, autostart: false, () => {
    for (path, text) in files { write_file(path, text) }
    scene()
  })
}

fn report_of(arguments: Str) -> Text {
  ended = run_command(arguments)
  expect ended.exit_code == 0 and ended.stderr == ""
  ended.stdout
}

// The same, for one command on a machine of its own.
fn report_on(files: [(Str, Str)], arguments: Str) -> Text {
  var report = ""
  with_files(files, () => { report = report_of(arguments) })
  report
}

fn refusal(message: Str) -> CommandResult {
  CommandResult { exit_code: 2, stderr: "sweep: {message}\n" }
}

// ## The folder and the report

const app = """
  import util

  def forgotten():
      return util.pad(WIDTH)

  WIDTH = 8
  util.greet()
  """

const util = """
  def greet(): pass
  def pad(width): pass
  class Old:
      def run(self): pass
  """

fn with_shop(scene: fn()) {
  with_files([("shop/app.py", app), ("shop/util.py", util)], scene)
}

const shop_report = """
  Batch 1: 4 lines
    app.py:3-4  function forgotten
    app.py:6    constant WIDTH
    util.py:2   function pad

  Batch 2: 2 lines
    util.py:3-4  class Old
    util.py:4    method Old.run

  5 dead in 2 batches, 6 lines to remove.

  """

test "prints the batches, largest first" {
  with_shop(() => {
    for arguments in ["shop app.py", "shop app", "shop/ shop/app.py", "./shop shop/app.py"] {
      expect run_command(arguments) == CommandResult { stdout: shop_report }
    }

    expect run_command("shop app:forgotten util:Old")
      == CommandResult { stdout: "Nothing is known to be dead.\n" }
  })
}

test "what's uncertain is listed with its reason, and isn't counted" {
  with_shop(() => {
    write_file("shop/app.py", "import util\nutil.greet()\ngetattr(util, 'p' + input())")
    expect run_command("shop app.py").stdout == """
      Batch 1: 2 lines
        util.py:3-4  class Old
        util.py:4    method Old.run

      Uncertain, and so in no batch:
        util.py:2  function pad  computed lookup at app.py:3

      2 dead in 1 batch, 2 lines to remove. 1 uncertain.

      """
  })
}

test "a class that nothing reaches is dead with a method whose name is in use" {
  files = [
    (
      "proj/app.py",
      """
        class Till:
            def run(self): pass
            def lock(self): pass
        class Safe:
            def run(self): pass
        Till().run()
        """,
    ),
  ]
  expect report_on(files, "proj app.py") == """
    Batch 1: 2 lines
      app.py:4-5  class Safe
      app.py:5    method Safe.run

    Batch 2: 1 line
      app.py:3  method Till.lock

    3 dead in 2 batches, 3 lines to remove.

    """
}

test "hidden folders, virtual environments and excluded paths are left out" {
  with_shop(() => {
    write_file("shop/.tox/a.py", "A = 1")
    write_file("shop/env/pyvenv.cfg", "")
    write_file("shop/env/lib/a.py", "A = 1")
    write_file("shop/build/a.py", "A = 1")
    write_file("shop/lib/a_pb2.py", "A = 1")
    write_file("shop/LICENSE", "Use python as you like.")
    expect run_command("shop app.py --exclude build/ --exclude *_pb2.py")
      == CommandResult { stdout: shop_report }
  })
}

test "a script needs no extension" {
  with_shop(() => {
    write_file("shop/bin/run", "#!/usr/bin/env python3\nfrom app import forgotten\nforgotten()\n")
    expect run_command("shop app.py").stdout.contains("bin/run     whole file")
    expect run_command("shop bin/run util:Old").stdout == "Nothing is known to be dead.\n"
  })
}

test "a script may be the entry point, beside a virtual environment and a broken file" {
  files = [
    ("proj/bin/run", "#!/usr/bin/env python3\nimport util\nutil.used()\n"),
    ("proj/util.py", "def used(): pass\ndef spare(): pass\n"),
    ("proj/ancient.py", "x = = 1\n"),
    ("proj/env/pyvenv.cfg", "home = bin\n"),
    ("proj/env/lib/a.py", "A = 1\n"),
  ]
  expect report_on(files, "proj bin/run") == """
    Batch 1: 1 line
      util.py:2  function spare

    Uncertain, and so in no batch:
      ancient.py  whole file  not reached, but can't be read: line 1: invalid syntax

    1 dead in 1 batch, 1 line to remove. 1 uncertain.

    """
}

test "a wrong folder or entry point is refused" {
  with_shop(() => {
    expect run_command("shed app.py") == refusal("shed: no such file or folder")
    expect run_command("shop app.py ap.py")
      == refusal("the entry point ap.py matches no Python file or module in the folder")
    expect run_command("shop app:main") == refusal("the entry point app:main matches no definition")
    expect run_command("shop").exit_code == 2
  })
}

test "a file that can't be parsed stops the sweep only if it may run" {
  with_shop(() => {
    write_file("shop/ancient.py", "x = = 1")
    expect run_command("shop app:forgotten util:Old").stdout == """
      Uncertain, and so in no batch:
        ancient.py  whole file  not reached, but can't be read: line 1: invalid syntax

      Nothing is known to be dead. 1 uncertain.

      """

    write_file("shop/app.py", "{app}\nimport ancient")
    expect run_command("shop app.py") == refusal(
      "ancient.py may run, but can't be read: line 1: invalid syntax. Mend it, or --exclude it"
    )
    expect run_command("shop app.py --exclude ancient.py") == CommandResult { stdout: shop_report }
  })
}

// ## Entry points

test "**/ in an entry point matches no folder too" {
  files = [
    ("proj/tests/test_a.py", "def test_a(): pass\ndef spare(): pass\n"),
    ("proj/tests/u/test_b.py", "def test_b(): pass\n"),
  ]
  expect report_on(files, "proj tests/**/*.py:test*") == """
    Batch 1: 1 line
      tests/test_a.py:2  function spare

    1 dead in 1 batch, 1 line to remove.

    """
}

test "an entry point is read with and without the folder if **/ matches no folder" {
  files = [
    ("shop/shop/tests/a.py", "print(1)\n"),
    ("shop/tests/u/b.py", "print(2)\n"),
    ("shop/old.py", "print(3)\n"),
  ]
  expect report_on(files, "shop shop/tests/**/*.py") == """
    Batch 1: 1 line
      old.py  whole file

    1 dead in 1 batch, 1 line to remove.

    """
}

test "a library's class keeps its methods if its name is assigned in a try" {
  files = [
    (
      "proj/shop/__init__.py",
      """
        from . import pure
        try:
            from _speedups import Parser
        except ImportError:
            Parser = pure.PyParser
        def version(): return 1
        """,
    ),
    (
      "proj/shop/pure.py",
      """
        class PyParser:
            def parse(self): pass
        def spare(): pass
        """,
    ),
  ]
  expect report_on(files, "proj shop:*") == """
    Batch 1: 1 line
      shop/pure.py:3  function spare

    1 dead in 1 batch, 1 line to remove.

    """
  expect report_on(files, "proj shop:Parser shop:version") == report_on(files, "proj shop:*")
}

test "an entry point may be a name that's set with = in a with" {
  files = [
    (
      "proj/shop/__init__.py",
      """
        import contextlib
        from . import pure
        with contextlib.suppress(ImportError):
            Parser = pure.Fast
        """,
    ),
    (
      "proj/shop/pure.py",
      """
        class Fast:
            def parse(self): pass
        class Slow:
            def parse(self): pass
        """,
    ),
  ]
  expect report_on(files, "proj shop:Parser") == """
    Batch 1: 2 lines
      shop/pure.py:3-4  class Slow
      shop/pure.py:4    method Slow.parse

    2 dead in 1 batch, 2 lines to remove.

    """
}

test "an entry point can't be a name that only a for binds" {
  files = [
    ("proj/shop/__init__.py", "from . import pure\nfor Parser in [pure.Fast]:\n    pass\n"),
    (
      "proj/shop/pure.py",
      """
        class Fast:
            def parse(self): pass
        class Slow:
            def parse(self): pass
        """,
    ),
  ]
  with_files(files, () => {
    expect run_command("proj shop:Parser")
      == refusal("the entry point shop:Parser matches no definition")
  })
}

test "a library's class keeps its methods if the module's __getattr__ hands it out" {
  files = [
    (
      "proj/shop/__init__.py",
      """
        __all__ = ["Client"]
        def __getattr__(name):
            if name != "Client": raise AttributeError(name)
            from .client import Client
            return Client
        """,
    ),
    (
      "proj/shop/client.py",
      """
        class Client:
            def fetch(self): pass
        def spare(): pass
        """,
    ),
  ]
  expect report_on(files, "proj shop:*") == """
    Batch 1: 1 line
      shop/client.py:3  function spare

    1 dead in 1 batch, 1 line to remove.

    """
}

// ## Imports

test "functions that import and call only each other are dead together" {
  files = [
    ("proj/app.py", "import a\na.live()\n"),
    ("proj/a.py", "from b import pong\ndef live(): print(1)\ndef ping(): pong()\n"),
    ("proj/b.py", "import a\ndef pong(): a.ping()\n"),
  ]
  expect report_on(files, "proj app.py") == """
    Batch 1: 2 lines
      a.py:1  import pong
      a.py:3  function ping
      b.py:2  function pong

    2 dead in 1 batch, 2 lines to remove.

    """
}

test "each name in an import goes with its own target" {
  files = [
    (
      "proj/app.py",
      """
        from util import (
            used,
            to_xml as xml,
            LIMIT,
        )
        def export():
            return xml()
        used()
        """,
    ),
    (
      "proj/util.py",
      """
        LIMIT = 5
        def used(): pass
        def to_xml():
            return escape()
        def escape(): pass
        """,
    ),
  ]
  expect report_on(files, "proj app.py") == """
    Batch 1: 5 lines
      app.py:3     import to_xml as xml
      app.py:6-7   function export
      util.py:3-4  function to_xml
      util.py:5    function escape

    Batch 2: 1 line
      app.py:4   import LIMIT
      util.py:1  constant LIMIT

    4 dead in 2 batches, 6 lines to remove.

    """
}

test "imports are listed through a package, but not in a dead file" {
  files = [
    ("proj/app.py", "from shop import pay, refund, fee\npay()\n"),
    ("proj/old.py", "from shop import refund\nrefund()\n"),
    ("proj/shop/__init__.py", "from .till import pay, refund, fee\n"),
    ("proj/shop/till.py", "def pay(): fee()\ndef refund(): pass\ndef fee(): pass\n"),
  ]
  expect report_on(files, "proj app.py") == """
    Batch 1: 3 lines
      app.py:1            import refund
      old.py              whole file
      shop/__init__.py:1  import refund
      shop/till.py:2      function refund

    2 dead in 1 batch, 3 lines to remove.

    """
  expect report_on(files, "proj app.py shop:*") == """
    Batch 1: 2 lines
      old.py  whole file

    1 dead in 1 batch, 2 lines to remove.

    """
}

test "a lookup may use an import, and one in a try or a function is a use" {
  files = [
    (
      "proj/app.py",
      """
        from util import cmd_a, spare
        try:
            from util import probe
        except ImportError:
            print("old")
        def main(name):
            from util import inner
            globals()["cmd_" + name]()
        main("a")
        """,
    ),
    (
      "proj/util.py",
      """
        def cmd_a(): pass
        def spare(): pass
        def probe(): pass
        def inner(): pass
        """,
    ),
  ]
  expect report_on(files, "proj app.py") == """
    Batch 1: 1 line
      app.py:1   import spare
      util.py:2  function spare

    Uncertain, and so in no batch:
      util.py:1  function cmd_a  computed lookup at app.py:8

    1 dead in 1 batch, 1 line to remove. 1 uncertain.

    """
}

test "the quoted names in a type alias are mentions" {
  files = [
    (
      "proj/app.py",
      """
        from typing import TYPE_CHECKING, TypeAlias
        if TYPE_CHECKING:
            from kinds import Card, Cheque
        class Cash: pass
        Payment: TypeAlias = "Cash | Card"
        def pay(how: Payment): pass
        pay(None)
        """,
    ),
    ("proj/kinds.py", "class Card: pass\nclass Cheque: pass\n"),
  ]
  expect report_on(files, "proj app.py") == """
    Batch 1: 1 line
      app.py:3    import Cheque
      kinds.py:2  class Cheque

    1 dead in 1 batch, 1 line to remove.

    """
}

test "imports may use the folder's real path, or the one that it's given by" {
  (folder, package) =
    each(("shop", "shop"), ("./shop/", "shop"), ("store/../shop", "shop"), ("mall/v1", "mall.v1"))
  code = each(
    "from NAME import util\nutil.used()",
    "import NAME.util\nNAME.util.used()",
    "import_module('NAME.u' + x).used()",
    "patch('NAME.util.used')",
  )
  name = each(package, "store.v1")
  files = [
    ("store/v1/app.py", code.replace("NAME", name)[..]),
    ("store/v1/util.py", "def used(): pass\ndef spare(): pass"),
  ]
  with_files(files, () => {
    scenarios.main_host().edit_disk(disk => {
      with Fs, Disk, FileInfo, FileControl = edit disk {
        file_details.make_symlink("store/v1", "shop")
        file_details.make_symlink("store", "mall")
      }
    })

    expect report_of("{folder} app.py")
      .starts_with("Batch 1: 1 line\n  util.py:2  function spare\n\n")
  })
}

// ## What's uncertain

test "a base, a well-known method, __subclasses__() and a call on import each give their reason" {
  files = [
    (
      "proj/app.py",
      """
        import cmd
        class Shell(cmd.Cmd):
            def do_pay(self, line): pass
        class Log:
            def write(self, text): pass
        class Base: pass
        class Csv(Base): pass
        STAMP = input()
        print(Shell(), Base.__subclasses__(), file=Log())
        """,
    ),
  ]
  expect report_on(files, "proj app.py") == """
    Uncertain, and so in no batch:
      app.py:3  method Shell.do_pay  outside base class at app.py:2
      app.py:5  method Log.write     method that libraries call at app.py:5
      app.py:7  class Csv            __subclasses__() may list the class at app.py:7
      app.py:8  constant STAMP       call on import at app.py:8

    Nothing is known to be dead. 4 uncertain.

    """
}

test "a computed __all__ may name anything that its file defines or imports" {
  files = [
    ("proj/app.py", "from shop import *\n"),
    (
      "proj/shop.py",
      """
        from till import pay
        NAMES = ["pay", "total"]
        __all__ = NAMES + ["close"]
        def total(): pass
        def close(): pass
        """,
    ),
    ("proj/till.py", "def pay(): pass\ndef spare(): pass\n"),
  ]
  expect report_on(files, "proj app.py") == """
    Batch 1: 1 line
      till.py:2  function spare

    Uncertain, and so in no batch:
      shop.py:4  function total  computed lookup at shop.py:3
      till.py:1  function pay    computed lookup at shop.py:3

    1 dead in 1 batch, 1 line to remove. 2 uncertain.

    """
}

test "a string may name a class by __main__ or __name__" {
  files = [
    (
      "proj/main.py",
      """
        import logging.config
        import logs
        class Loud(logging.Formatter): pass
        class Quiet(logging.Formatter): pass
        logging.config.dictConfig(\{"version": 1, "formatters": \{"f": \{"()": "__main__.Loud"}}})
        """,
    ),
    (
      "proj/logs.py",
      """
        import logging.config
        class Plain(logging.Formatter): pass
        logging.config.dictConfig(\{"version": 1, "formatters": \{"f": \{"()": f"\{__name__}.Plain"}}})
        """,
    ),
  ]
  expect report_on(files, "proj main.py") == """
    Batch 1: 1 line
      main.py:4  class Quiet

    Uncertain, and so in no batch:
      logs.py:2  class Plain  name in a string at logs.py:3
      main.py:3  class Loud   name in a string at main.py:5

    1 dead in 1 batch, 1 line to remove. 2 uncertain.

    """
}

test "a string may be one of setup.py's entry points" {
  files = [
    (
      "proj/setup.py",
      """
        from setuptools import setup
        setup(entry_points=\{"console_scripts": ["shop = shop.cli:main"]})
        """,
    ),
    ("proj/shop/__init__.py", ""),
    ("proj/shop/cli.py", "def main(): print(1)\ndef spare(): pass\n"),
  ]
  expect report_on(files, "proj setup.py") == """
    Batch 1: 1 line
      shop/cli.py:2  function spare

    Uncertain, and so in no batch:
      shop/__init__.py  whole file     name in a string at setup.py:2
      shop/cli.py       whole file     name in a string at setup.py:2
      shop/cli.py:1     function main  name in a string at setup.py:2

    1 dead in 1 batch, 1 line to remove. 3 uncertain.

    """
}

test "a string may begin with ext://, or with one of its file's constants" {
  files = [
    (
      "proj/main.py",
      """
        import logging.config
        from unittest import mock
        M = "shop"
        logging.config.dictConfig(\{"version": 1, "root": \{"level": "ext://settings.LEVEL"}})
        with mock.patch(f"\{M}.fetch"): print(M)
        """,
    ),
    ("proj/settings.py", "LEVEL = \"INFO\"\n"),
    ("proj/shop.py", "def fetch(): pass\ndef spare(): pass\n"),
  ]
  expect report_on(files, "proj main.py") == """
    Batch 1: 1 line
      shop.py:2  function spare

    Uncertain, and so in no batch:
      settings.py    whole file      name in a string at main.py:4
      settings.py:1  constant LEVEL  name in a string at main.py:4
      shop.py        whole file      name in a string at main.py:5
      shop.py:1      function fetch  name in a string at main.py:5

    1 dead in 1 batch, 1 line to remove. 4 uncertain.

    """
}

test "a base's decorator may register a class that nothing mentions" {
  files = [
    (
      "proj/main.py",
      """
        import six
        FORMATS = \{}
        class Registry(type):
            def __init__(cls, name, bases, body): FORMATS[name] = cls
        @six.add_metaclass(Registry)
        class Format(object): pass
        class Csv(Format):
            def dump(self): print("csv")
        def spare(): pass
        FORMATS["Csv"]().dump()
        """,
    ),
  ]
  expect report_on(files, "proj main.py") == """
    Batch 1: 1 line
      main.py:9  function spare

    Uncertain, and so in no batch:
      main.py:7-8  class Csv        base class that may register it at main.py:7
      main.py:8    method Csv.dump  base class that may register it at main.py:7

    1 dead in 1 batch, 1 line to remove. 2 uncertain.

    """
}

test "a test runner may call setUpModule and its like, in a file that has run" {
  files = [
    ("proj/tests/old.py", "def setUpModule(): pass\n"),
    ("proj/tests/support.py", "def finish(): print(\"down\")\ndef spare():\n    pass\n"),
    (
      "proj/tests/test_a.py",
      """
        import unittest
        from support import finish as tearDownModule
        def setUpModule(): print("up")
        class TestA(unittest.TestCase):
            def test_a(self): pass
        """,
    ),
  ]
  expect report_on(files, "proj tests/test_*.py:[tT]est*") == """
    Batch 1: 2 lines
      tests/support.py:2-3  function spare

    Batch 2: 1 line
      tests/old.py    whole file
      tests/old.py:1  function setUpModule

    Uncertain, and so in no batch:
      tests/support.py:1  function finish       function that libraries call at tests/test_a.py:2
      tests/test_a.py:3   function setUpModule  function that libraries call at tests/test_a.py:3

    3 dead in 2 batches, 3 lines to remove. 2 uncertain.

    """
}

// ## Answers

const shell = """
  import sys
  class Shell:
      def run(self, name):
          return getattr(self, name)()
      def pay(self): return fee()
      def refund(self): return audit()
  def fee(): pass
  def audit(): pass
  Shell().run(sys.argv[1])
  """

test "an answered lookup finds just its targets" {
  files = [
    ("proj/app.py", shell),
    ("answers.txt", "# checked by hand\n\napp.py:Shell.run finds app.py:Shell.pay\n"),
  ]
  expect report_on(files, "proj app.py --answers answers.txt") == """
    Batch 1: 2 lines
      app.py:6  method Shell.refund
      app.py:8  function audit

    2 dead in 1 batch, 2 lines to remove.

    """
}

test "an entry point, a place and a target may each begin with the folder" {
  files = [
    (
      "proj/app.py",
      """
        def cmd_a(): pass
        def cmd_b(): pass
        def run(name): globals()["cmd_" + name]()
        run(input())
        """,
    ),
    ("answers.txt", "proj/app.py:run finds proj/app.py:cmd_a\n"),
  ]
  expect report_on(files, "proj proj/app.py --answers answers.txt") == """
    Batch 1: 1 line
      app.py:2  function cmd_b

    1 dead in 1 batch, 1 line to remove.

    """
}

test "a file that a lookup finds is used as a value" {
  files = [
    (
      "proj/app.py",
      """
        import importlib, sys
        def load(name):
            importlib.import_module(name).begin()
        load(sys.argv[1])
        """,
    ),
    ("proj/plugins/a.py", "def begin(): pass\ndef spare(): pass\n"),
    ("proj/plugins/b.py", "# not used\ndef begin(): pass\n"),
    ("answers.txt", "app:load finds plugins/a.py\n"),
  ]
  expect report_on(files, "proj app.py --answers answers.txt") == """
    Batch 1: 2 lines
      plugins/b.py    whole file
      plugins/b.py:2  function begin

    Batch 2: 1 line
      plugins/a.py:2  function spare

    3 dead in 2 batches, 3 lines to remove.

    """
}

test "a dead lookup shares a batch with its dead target" {
  files = [
    (
      "proj/app.py",
      """
        from util import to_xml
        def old(x, name):
            return getattr(x, name)()
        print(1)
        """,
    ),
    ("proj/util.py", "def to_xml(): pass\ndef spare(): pass\n"),
    ("answers.txt", "app.py:old finds util:to_xml\n"),
  ]
  expect report_on(files, "proj app.py --answers answers.txt") == """
    Batch 1: 3 lines
      app.py:1    import to_xml
      app.py:2-3  function old
      util.py:1   function to_xml

    Batch 2: 1 line
      util.py:2  function spare

    3 dead in 2 batches, 4 lines to remove.

    """
}

test "an uncertain lookup passes on its reason, to the targets of each line" {
  files = [
    (
      "proj/app.py",
      """
        import atexit
        @atexit.register
        def bye():
            globals()[input()]()
        def tidy(): pass
        def shut(): pass
        def spare(): pass
        """,
    ),
    ("answers.txt", "app.py:b* finds app:tidy\napp:bye finds app:shut\n"),
  ]
  expect report_on(files, "proj app.py --answers answers.txt") == """
    Batch 1: 1 line
      app.py:7  function spare

    Uncertain, and so in no batch:
      app.py:2-4  function bye   decorator at app.py:2
      app.py:5    function tidy  decorator at app.py:2
      app.py:6    function shut  decorator at app.py:2

    1 dead in 1 batch, 1 line to remove. 3 uncertain.

    """
}

test "answers that are wrong or can't be read are refused" {
  files = [("proj/app.py", shell)]
  with_files(files, () => {
    command = "proj app.py --answers answers.txt{each("", " --doubts")}"
    expect run_command(command) == refusal("answers.txt: no such file or folder")

    write_file(
      "answers.txt",
      "app.py:Shell.run finds app.py:Shell.pay\napp.py:Shell.run finds app.py:Shell.refnud\n",
    )
    expect run_command(command)
      == refusal("answers.txt:2: the target app.py:Shell.refnud matches no definition")
  })
}

// ## The list of lookups to answer

const plugin_shell = """
  import importlib, sys
  class Shell:
      def run(self, name):
          if hasattr(self, name):
              getattr(self, name)()
      def pay(self): fee()
      def show(self): print(globals())
  def fee(): pass
  def cmd_a(): pass
  def load(name): importlib.import_module("plugins." + name).begin()
  def old(x, name): return getattr(x, name)
  Shell().run(sys.argv[1])
  load(sys.argv[2])
  globals()["cmd_" + sys.argv[3]]()
  """

fn with_plugin_shell(scene: fn()) {
  plugin = "def begin(): pass\ndef spare(): pass\n"
  with_files([("proj/app.py", plugin_shell), ("proj/plugins/a.py", plugin)], scene)
}

test "--doubts lists the places to answer, with those that keep most first" {
  with_plugin_shell(() => {
    expect report_of("proj app.py --doubts") == """
      Lookups to answer:
        app.py:Shell.run  lines 4, 5  keeps 3
        app.py:load       line 10     keeps 2
        app.py            line 14     keeps 1

      3 to answer.

      """
  })
}

test "an answer may bring another lookup to life" {
  with_plugin_shell(() => {
    write_file("answers.txt", "app.py:Shell.run finds app:Shell.show\napp.py finds nothing\n")
    expect report_of("proj app.py --answers answers.txt --doubts") == """
      Lookups to answer:
        app.py:Shell.show  line 7   keeps 3
        app.py:load        line 10  keeps 2

      2 to answer.

      """
  })
}

test "patterns may leave nothing to answer" {
  with_plugin_shell(() => {
    write_file("answers.txt", "*.py:* finds nothing\napp finds app:cmd_*\n")
    expect report_of("proj app.py --answers answers.txt --doubts") == "Nothing to answer.\n"
  })
}

test "--doubts is refused wherever the sweep would be" {
  with_plugin_shell(() => {
    option = each("", " --doubts")
    expect run_command("proj app:main{option}")
      == refusal("the entry point app:main matches no definition")

    // Only a lookup leads to this file, until it's answered.
    write_file("proj/plugins/old.py", "x = = 1")
    unread = refusal(
      "plugins/old.py may run, but can't be read: line 1: invalid syntax. Mend it, or --exclude it"
    )
    expect run_command("proj app.py{option}") == unread

    write_file("answers.txt", "app:load finds plugins/a.py")
    expect run_command("proj app.py --answers answers.txt{option}").exit_code == 0

    write_file("answers.txt", "app:load finds plugins/*")
    expect run_command("proj app.py --answers answers.txt{option}") == unread
  })
}

// ## Left files

const vendored = """
  def pad(text):
      return ' ' + text

  def trim(text):
      text = text.strip()
      return text
  """

test "a left file has no rows, and a batch of only left code isn't printed" {
  files = [
    ("proj/vendor/lib.py", vendored),
    ("proj/app.py", "from vendor.lib import pad\n\ndef old():\n    return 1\n\nprint(pad('a'))\n"),
  ]
  with_files(files, () => {
    expect report_of("proj app.py --leave vendor") == """
      Batch 1: 2 lines
        app.py:3-4  function old

      1 dead in 1 batch, 2 lines to remove.

      """

    write_file("proj/app.py", "from vendor.lib import pad, trim\n\nprint(pad('a'))\n")
    write_file("proj/vendor/extra.py", "X = 1\n")
    expect report_of("proj app.py --leave vendor") == "Nothing is known to be dead.\n"
  })
}

test "a left file may be an entry point, and keeps what it uses" {
  files = [
    ("proj/gen/run.py", "import hooks\n\ndef spare():\n    return 0\n\nhooks.start()\n"),
    ("proj/hooks.py", "def start():\n    print('go')\n\ndef stop():\n    print('end')\n"),
  ]
  expect report_on(files, "proj gen/run.py --leave gen/") == """
    Batch 1: 2 lines
      hooks.py:4-5  function stop

    1 dead in 1 batch, 2 lines to remove.

    """
}

test "the imports, the counts and the ranking go by what's printed" {
  files = [
    (
      "proj/app.py",
      """
        from vendor.lib import pad, trim
        from util import tidy
        import shop_pb2

        def old(text):
            return trim(text)

        print(pad('a'))
        """,
    ),
    ("proj/util.py", "def tidy(text):\n    text = text.lower()\n    return text\n"),
    ("proj/shop_pb2.py", "ORDER = 1\n"),
    ("proj/vendor/lib.py", vendored),
  ]
  expect report_on(files, "proj app.py --leave *_pb2.py --leave vendor/") == """
    Batch 1: 3 lines
      app.py:2     import tidy
      util.py:1-3  function tidy

    Batch 2: 2 lines
      app.py:5-6  function old

    2 dead in 2 batches, 5 lines to remove.

    """
}

test "a left file that can't be parsed stops the sweep only if it may run" {
  files = [("proj/app.py", "import vendor.lib\n"), ("proj/vendor/lib.py", "def pad(:\n")]
  with_files(files, () => {
    expect run_command("proj app.py --leave vendor") == refusal(
      "vendor/lib.py may run, but can't be read: line 1: invalid syntax. Mend it, or --exclude it"
    )

    write_file("proj/app.py", "")
    expect report_of("proj app.py --leave vendor") == "Nothing is known to be dead.\n"

    // Left code that never runs doesn't make it run.
    write_file("proj/gen.py", "import vendor.lib\n")
    expect report_of("proj app.py --leave gen.py") == """
      Uncertain, and so in no batch:
        vendor/lib.py  whole file  not reached, but can't be read: line 1: invalid syntax

      Nothing is known to be dead. 1 uncertain.

      """
  })
}

test "a file that's left and excluded is excluded, and a pattern may match nothing" {
  files = [
    ("proj/app.py", "import gen.run\n\ndef hook():\n    return 1\n"),
    ("proj/gen/run.py", "import app\n\napp.hook()\n"),
  ]
  expect report_on(files, "proj app.py --leave gen --exclude gen --leave nowhere") == """
    Batch 1: 2 lines
      app.py:3-4  function hook

    1 dead in 1 batch, 2 lines to remove.

    """
}

test "what a left file needs is uncertain, and the rest of its batch can still go" {
  files = [
    ("proj/app.py", "import gen\nfrom util import tidy, old\n"),
    ("proj/gen.py", "import util\nfrom util import tidy\nclass Spare(util.Base): pass\n"),
    ("proj/util.py", "def tidy(): pass\ndef old(): tidy()\nclass Base: pass\n"),
  ]
  expect report_on(files, "proj app.py --leave gen.py") == """
    Batch 1: 1 line
      app.py:2   import old
      util.py:2  function old

    Uncertain, and so in no batch:
      util.py:1  function tidy  needed by left code at gen.py:2
      util.py:3  class Base     needed by left code at gen.py:3

    1 dead in 1 batch, 1 line to remove. 2 uncertain.

    """
}

test "a left file needs what it imports, and what that calls" {
  files = [
    ("proj/app.py", "import gen\n"),
    ("proj/gen.py", "# generated\nfrom util import tidy\n"),
    ("proj/util.py", "def tidy(): return trim()\ndef trim(): pass\ndef spare(): pass\n"),
  ]
  expect report_on(files, "proj app.py --leave gen.py") == """
    Batch 1: 1 line
      util.py:3  function spare

    Uncertain, and so in no batch:
      util.py:1  function tidy  needed by left code at gen.py:2
      util.py:2  function trim  needed by left code at gen.py:2

    1 dead in 1 batch, 1 line to remove. 2 uncertain.

    """
}

test "a dead file that has to stay has its imports listed" {
  files = [
    ("proj/app.py", "import util\n"),
    ("proj/gen.py", "import old\n"),
    ("proj/old.py", "from util import tidy\ndef spare(): tidy()\n"),
    ("proj/util.py", "def tidy(): pass\n"),
  ]
  expect report_on(files, "proj app.py --leave gen.py") == """
    Batch 1: 2 lines
      old.py:1   import tidy
      old.py:2   function spare
      util.py:1  function tidy

    Uncertain, and so in no batch:
      old.py  whole file  needed by left code at gen.py:1

    2 dead in 1 batch, 2 lines to remove. 1 uncertain.

    """
}

test "a left file's lookups raise the same doubts, and can be answered" {
  files = [
    (
      "proj/app.py",
      """
        import vendor.shell

        class Till:
            def do_pay(self):
                return 1

        vendor.shell.run(Till(), input())
        """,
    ),
    (
      "proj/vendor/shell.py",
      """
        class Base:
            def do_help(self):
                return 0

        def run(it, word):
            return getattr(it or Base(), 'do_' + word)()
        """,
    ),
  ]
  with_files(files, () => {
    expect report_of("proj app.py --leave vendor") == """
      Uncertain, and so in no batch:
        app.py:4-5  method Till.do_pay  computed lookup at vendor/shell.py:6

      Nothing is known to be dead. 1 uncertain.

      """
    expect report_of("proj app.py --leave vendor --doubts") == """
      Lookups to answer:
        vendor/shell.py:run  line 6  keeps 2

      1 to answer.

      """

    write_file("answers.txt", "vendor/shell.py:run finds app:Till.do_pay vendor.shell:Base.do_help")
    expect report_of("proj app.py --leave vendor --answers answers.txt")
      == "Nothing is known to be dead.\n"
  })
}

test "a lookup in a left file's dead code isn't listed, but can be answered" {
  files = [
    ("proj/app.py", "import gen\n"),
    ("proj/gen.py", "import util\ndef load(name): getattr(util, name)\n"),
    ("proj/util.py", "def tidy(): pass\n"),
  ]
  with_files(files, () => {
    expect report_of("proj app.py --leave gen.py --doubts") == "Nothing to answer.\n"
    expect report_of("proj app.py --leave gen.py")
      .contains("util.py:1  function tidy  needed by left code at gen.py:2")

    write_file("answers.txt", "gen:load finds nothing")
    expect report_of("proj app.py --leave gen.py --answers answers.txt")
      .starts_with("Batch 1: 1 line\n  util.py:1  function tidy\n")
  })
}
