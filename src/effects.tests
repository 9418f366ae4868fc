// What may matter although nothing mentions it, going by the links that it gets.
import ./helpers { dead, dead_in, f_and_g, uncertain, uncertain_in }

// ## Decorators, and calls on import

test "a decorator may register what it wraps" {
  code = """
    def route(function): pass
    def helper(): pass
    @route
    def index(): helper()
    @app.plugin()
    class Plugin:
        def start(self): pass
    class Job:
        @app.daily
        def clean(self): pass
        def other(self): pass
    """
  expect uncertain_in(code) == "helper index Plugin Plugin.start Job Job.clean"
  expect dead_in(code) == "Job.other"
  expect uncertain([("main.py", ""), ("a.py", code)]) == ""
}

test "a standard decorator registers nothing, but another of the same name may" {
  code = """
    import functools
    from dataclasses import dataclass, field
    @functools.lru_cache(maxsize=1)
    def f(): pass
    @dataclass
    class A:
        b: list = field(default_factory=list)
        @property
        def c(self): pass
        @c.setter
        def c(self, value): pass
    """
  expect dead_in(code) == "f A A.c A.c"
  expect uncertain_in("def property(f): pass\n@property\ndef f(): pass") == "f"
}

test "a call that's made on import is live, even if its result is unused" {
  code = each("X = f(g)", "X = str(f(g))", "def X(a=f(g)): pass", "class X: a = [f(b) for b in g]")
  expect uncertain_in("{f_and_g}\n{code}") == "X" and dead_in("{f_and_g}\n{code}") == ""
}

test "a constant that only makes a value is dead with what it mentions" {
  code = each("X = f, g", "X = lambda: f(g)", "X = re.compile(f, g)", "X = 'a'.split(f, g)")
  expect dead_in("import re\n{f_and_g}\n{code}") == "f g X"
}

test "to delete a name doesn't make it a variable" {
  expect dead_in("import re\nX = re.compile('a')\ndel re") == "X"
}

test "a class whose body changes something outside it isn't dead" {
  body = each("R['a'] = f", "R.a, b = f, 1", "del R[f]", "R += [f]", "global R; R = f")
  code = "{f_and_g}\nclass A:\n  if x: {body}"
  expect uncertain_in(code) == "A" and dead_in(code) == "g"
  expect dead_in("{f_and_g}\nclass A:\n  def b(self): {body}") == "f g A A.b"
}

test "a definition that binds a global, registers a class or imports as it's run isn't dead" {
  code = each(
    "import enum\n@enum.global_enum\nclass A(enum.Enum): B = 1",
    "import collections.abc\nA = collections.abc.Sized.register(x)",
    "def A(b=(c := 1)): pass",
    "class A: import b",
  )
  expect uncertain_in(code) == "A"
  expect dead_in(each("def A(): (b := 1)", "def A(): import b", "A = 1\nimport b")) == "A"
}

// ## Bases that call a class's methods

test "an outside base may call any method, even one that's inherited or mixed in" {
  code = """
    from http.server import BaseHTTPRequestHandler
    class Mixin:
        def do_HEAD(self): pass
    class Base(BaseHTTPRequestHandler): pass
    class Handler(Mixin, Base):
        def do_GET(self): pass
    class Unused(Base):
        def do_GET(self): pass
    serve(Handler)
    """
  expect uncertain_in(code) == "Mixin.do_HEAD Handler.do_GET"
  expect dead_in(code) == "Unused Unused.do_GET"

  mixin = "class Mixin:\n  def do_GET(self): pass"
  expect uncertain_in("{mixin}\ndef f():\n  class A(Mixin, B): pass\nf()") == "Mixin.do_GET"
}

test "an outside base may call the methods of a class that's named after it" {
  code = "import logging\nclass Handler(logging.Handler):\n  def emit(self): pass\nHandler()"
  expect uncertain([("logging.py", code)]) == "logging.py:Handler.emit"
}

test "a library may call a mixin's methods, however the mixin is named among the bases" {
  code = each(
    "Base = Mixin\nclass A(Base, Handler): pass\nA",
    "try: Base = Mixin\nfinally: pass\nclass A(Base, Handler): pass\nA",
    "class A(with_metaclass(Meta, Mixin, Handler)): pass\nA",
    "class A(Mixin if x else object, Handler): pass\nA",
    "type('A', (Mixin, Handler), \{})",
  )
  expect dead_in("class Mixin:\n  def do_GET(self): pass\n{code}") == ""

  inner = "class B:\n  class Mixin:\n    def do_GET(self): pass\nclass A(B.Mixin, Handler): pass\nA"
  expect dead_in(inner) == ""
}

test "a plain base, such as object or ValueError, calls none of a class's methods" {
  base = each("object", "ValueError", "abc.ABC", "typing.Generic[T]", "metaclass=abc.ABCMeta")
  expect dead_in("import abc, typing\nclass A({base}):\n  def f(self): pass\nA") == "A.f"
}

test "a method may be made abstract by an assignment, or by a decorator of any name" {
  base = each(
    "class A(abc.ABC): f = abc.abstractmethod(lambda self: 1)",
    "must = abc.abstractmethod\nclass A(metaclass=abc.ABCMeta):\n  @must\n  def f(self): pass",
  )
  code = "import abc\n{base}\nclass B(A):\n  def f(self): pass\n  def g(self): pass\nB"
  expect dead_in(code) == "B.g"
}

// ## Bases that register or list their subclasses

test "a base or a metaclass may register a class that nothing mentions" {
  start = each(
    "from django.db.models import Model as Base",
    "from django.db.models import *",
    "from unittest import TestCase as Base",
    "for Base in x: pass",
    "class Base(metaclass=Meta): pass\nBase",
  )
  expect uncertain_in("{start}\nclass A(Base):\n  def f(self): pass") == "A A.f"

  hook = "class Base:\n  def __init_subclass__(cls): pass\nclass A(Base): pass\nclass B(A): pass"
  expect uncertain_in(hook) == "B"
}

test "an __init_subclass__ that's assigned may register a class" {
  expect uncertain_in("class A: __init_subclass__ = classmethod(x)\nclass B(A): pass\nA") == "B"
}

test "a base's decorator may register a class whose file has run, unless it's a standard one" {
  start = "import dataclasses, functools\nDECORATOR\nclass Base: size = f()\nBase"
  derived = "class A(Base): pass\nclass B(A): pass"
  standard = each("", "@dataclasses.dataclass(order=True)", "@functools.total_ordering")
  expect dead_in("{start.replace("DECORATOR", standard)}\n{derived}") == "A B"

  code = start.replace("DECORATOR", "{standard}\n@register")
  files = [("main.py", "{code}\n{derived}"[..]), ("a.py", "from main import Base\n{derived}")]
  expect uncertain(files) == "B" and dead(files) == "a.py a.py:A a.py:B"
}

test "__subclasses__ finds the subclasses of live classes, in files that have run" {
  code = "class A: pass\nclass B(A): pass\nclass C: pass\nclass D(C): pass\nA.__subclasses__()"
  files = [("main.py", code), ("a.py", "from main import A\nclass E(A): pass")]
  expect uncertain(files) == "B" and dead(files) == "C D a.py a.py:E"
}

// ## What libraries call by name

test "a library may call a well-known method on whatever it's handed" {
  code = "class A:\n  def write(self, s): pass\n  def other(self): pass\nprint(1, file=A())"
  expect uncertain_in(code) == "A.write" and dead_in(code) == "A.other"
}

test "a library may call a hook such as _repr_html_, or use the classes inside one of its own" {
  expect uncertain_in("class A:\n  def _repr_html_(self): pass\n  def _b(self): pass\nA")
    == "A._repr_html_"
  expect uncertain_in("class A(B):\n  class Meta:\n    def c(self): pass\nA") == "A.Meta A.Meta.c"
}

test "a test runner may call what a file that has run defines or imports under certain names" {
  name = each(
    "setUpModule",
    "tearDownModule",
    "load_tests",
    "setup_module",
    "teardown_module",
    "setup_function",
    "teardown_function",
  )
  (code, expected) = each(
    ("def NAME(): pass", "NAME"),
    ("class NAME: pass", "NAME"),
    ("from a import f\nNAME = f", "NAME a.py:f"),
    ("from a import f as NAME, g", "a.py:f"),
    ("class A:\n  def NAME(self): pass\nA", ""),
  )
  files = [("main.py", code.replace("NAME", name)[..]), ("a.py", f_and_g)]
  expect uncertain(files) == expected.replace("NAME", name)
  expect uncertain([("other.py", ""), files[0], files[1]]) == ""
}
