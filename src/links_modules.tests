// What links.stet makes of a module that code gets hold of other than by a plain import.
import ./helpers { dead, f_and_g, uncertain, visitor, with_plugins }

// ## Computed imports

test "a computed import makes the modules that it may match uncertain" {
  call = each(
    "importlib.import_module('plugins.' + y)",
    "import_module('.' + y, __name__)",
    "import_module(f'\{__package__}.\{y}')",
    "import_module('.a', y)",
    "import_module('..plugins.a', __name__)",
    "sys.modules['plugins.%s' % y]",
    "__import__('plugins', fromlist=y)",
    "run('bin/a.py')",
  )
  expect uncertain(with_plugins("{call}.f()")) == "plugins/a.py plugins/a.py:f"
  expect dead(with_plugins("{call}.f()")) == "plugins/a.py:g other.py"
}

test "an import by a wholly unknown name may find any module" {
  call = each("__import__(y)", "exec(y)", "runpy.run_path(y)", "sys.modules.values()")
  expect uncertain(with_plugins(call)).ends_with("other.py")
}

test "an import by a literal name is sure" {
  code = each("import_module('plugins.a').f", "__import__('plugins.a').a.f")
  expect uncertain(with_plugins(code)) == ""
    and dead(with_plugins(code)) == "plugins/a.py:g other.py"
}

test "pkgutil, pydoc, runpy and find_spec find a module by its name, and may use what's in it" {
  code = each(
    "import pkgutil\npkgutil.resolve_name(y)",
    "from pydoc import locate as find\nfind(y)",
    "use(runpy.run_path(y))",
    "use(runpy.run_module(y))",
  )
  expect dead(with_plugins(code)) == ""
  expect dead(with_plugins("importlib.util.find_spec('other')"))
    == "plugins/a.py plugins/a.py:f plugins/a.py:g"
}

test "a locate or a resolve_name that isn't pydoc's or pkgutil's finds nothing" {
  code = each("def locate(y): pass\nlocate(y)", "x.locate(y)", "importlib.util.resolve_name(y, x)")
  expect uncertain(with_plugins(code)) == ""
}

test "to run a package is to run its __main__.py" {
  files = [("main.py", "runpy.run_module('p')"), ("p/__main__.py", f_and_g), ("p/a.py", "")]
  expect dead(files) == "p/__main__.py:f p/__main__.py:g p/a.py"
}

test "a path to an __init__.py names its package" {
  files = [("main.py", "open('p/__init__.py')"), ("p/__init__.py", ""), ("q/__init__.py", "")]
  expect dead(files) == "q/__init__.py"
}

// ## sys.modules, and the modules that have run

test "sys.modules gives any module that has run to code that it's handed to" {
  start = "import a, sys\nfrom sys import modules as table\nx.f"
  use = each("m = TABLE\nm", "TABLE.copy()", "TABLE.pop(y)", "[*TABLE]", "getattr(TABLE, 'get')")
  code = "{start}\n{use.replace("TABLE", each("sys.modules", "table"))}"
  files = [("main.py", code[..]), ("a.py", f_and_g), ("b.py", "")]
  expect uncertain(files) == "a.py:f" and dead(files) == "a.py:g b.py"
}

test "it raises no doubt to test or change sys.modules, or to take a known module from it" {
  code = each(
    "y in sys.modules",
    "sys.modules[y] = x",
    "del sys.modules[y]",
    "sys.modules['os'].sep",
    "sys.modules.get('os')",
  )
  expect dead([("main.py", "import a, sys\nx.f\n{code}"), ("a.py", f_and_g)]) == "a.py:f a.py:g"
}

test "a project's own `modules` isn't mistaken for that of sys" {
  files = [
    ("main.py", "from . import modules\nmodules.get('x')"),
    ("modules.py", "def get(x): pass"),
  ]
  expect dead(files) == ""
}

test "__main__, or a function's globals, may be any module that has run" {
  code = each(
    "import __main__\n__main__.f()",
    "import __main__ as m\ngetattr(m, 'f' + y)",
    "from __main__ import f as h",
    "sys.modules['__main__'].f",
    "x.__globals__['f']",
    "sys._getframe(1).f_globals.get('f' + y)",
    "inspect.getmodule(x).f",
  )
  files = [("main.py", "import a\n{f_and_g}"), ("a.py", code), ("b.py", f_and_g)]
  expect uncertain(files) == "f" and dead(files) == "g b.py b.py:f b.py:g"
  expect uncertain([files[0], ("a.py", "from __main__ import *"), files[2]]) == "f g"
}

test "the whole of a function's globals may be anything" {
  code = each("use(x.__globals__)", "x.f_globals.items()", "x.f_globals[y]")
  expect dead([("main.py", "import a\n{f_and_g}"), ("a.py", code)]) == ""
}

// ## Modules as values, and what stands in for them

test "a module's functions are matched by name only if the module is passed around" {
  expect dead([("main.py", "import a, b\na.f()\nx.g()"), ("a.py", f_and_g), ("b.py", f_and_g)])
    == "a.py:g b.py:f b.py:g"

  code = each("import a\nm = a\nm.f()", "import a\nfor m in [a]: m.f()", "import b\nid(b).a.f")
  expect dead([("main.py", "import b\n{code}"), ("a.py", f_and_g), ("b.py", "import a")])
    == "a.py:g"
  expect dead([("main.py", "import b\nid(b).f"), ("a.py", f_and_g), ("b.py", "from a import *")])
    == "a.py:g"
}

test "a name that a module makes up as it runs may come from one that it passes around" {
  files = [
    ("main.py", "from a import f"),
    ("a.py", "import b\n__getattr__ = lazy(b)"),
    ("b.py", f_and_g),
  ]
  expect dead(files) == "b.py:g"
}

test "what stands in for a module has to keep the names that are taken from that" {
  code = each("app.db = Fake()", "patch('app.db', Fake())", "patch.object(app, 'db', Fake())")
  files = [
    ("main.py", "import app\nclass Fake:\n  def f(self): pass\n  def g(self): pass\n{code}"),
    ("app.py", "import db\ndb.f()"),
    ("db.py", f_and_g),
  ]
  expect dead(files) == "Fake.g db.py:g"
}

test "a function's import may be replaced by way of nonlocal" {
  code = "def h():\n  import a\n  def i():\n    nonlocal a\n    a = Visitor()\n  a.other()\nh"
  expect dead([("main.py", "{visitor}\n{code}"), ("a.py", "def other(): pass")])
    == "Visitor.on_name Unused Unused.on_name helper on_top"
}
