// Plain mentions and imports. The other links are tested in links_*.tests and effects.tests.
import ./helpers { dead, dead_in, f_and_g }

// ## Mentions

test "what only dead code mentions is dead" {
  code = """
    USED = 1
    UNUSED = 2
    def run(ping): return USED + ping
    def ping(): return pong(UNUSED)
    def pong(n): return ping()
    run(1)
    """
  expect dead_in(code) == "UNUSED ping pong"
}

test "a method is alive if its name is mentioned and its class is alive" {
  code = """
    class Cat:
        def __init__(self): self.wake()
        def wake(self): pass
        def speak(self): pass
        def purr(self): pass
    class Cow:
        def speak(self): pass
    class Dog:
        def __init__(self): pass
        def speak(self): self.purr()
    def speak(): pass
    for pet in Cat(), Cow(): pet.speak()
    """
  expect dead_in(code) == "Cat.purr Dog Dog.__init__ Dog.speak speak"
}

test "a class keeps its bases alive, and a file keeps its special names" {
  expect dead_in("__version__ = 1\nclass A: pass\nclass B(A): pass\nclass C(A): pass\nB") == "C"
}

// ## Imports

test "an import keeps alive the top-level code that it runs" {
  expect dead([("main.py", "from a import f"), ("a.py", "{f_and_g}\ng()")]) == "a.py:f"
  expect dead([("main.py", "import a"), ("a.py", "{f_and_g}\ng()")]) == "a.py:f"
  expect dead([("main.py", "from a import *"), ("a.py", "{f_and_g}\n__all__ = ['f']")]) == "a.py:g"
  expect dead([("main.py", "def h(): import a"), ("a.py", "{f_and_g}\ng()")])
    == "h a.py a.py:f a.py:g"
}

test "any use of an imported name keeps its target" {
  code = each(
    "from b import h\nh",
    "from b import h\ndel h",
    "from b import h\nx: 'h'",
    "from b import h\neval(x)",
    "from b import *\nh",
    "import b\nid(b).h",
    "import b\ngetattr(b, 'h' + x)",
    "patch('b.h')",
    "from b import h as __getattr__",
  )
  expect dead([("main.py", code), ("a.py", f_and_g), ("b.py", "from a import f as h, g")])
    == "a.py:g"
}

test "an import is a mention unless only ifs surround it" {
  code = each(
    "try:\n  if x: from a import f\nexcept E: pass",
    "try: pass\nexcept E: from a import f",
    "with x: from a import f",
    "for x in y: from a import f",
    "match x:\n  case 1: from a import f",
    "def h():\n  if x: from a import f\nh",
    "def h():\n  global f\n  from a import f\nh",
    "class A: from a import f\nA",
  )
  expect dead([("main.py", code), ("a.py", f_and_g)]) == "a.py:g"
}

test "an import that may be what runs a submodule has to stay, and so do its other targets" {
  code = each("", "if x: f = None", "from . import f\ndef f(): pass")
  expect dead([("main.py", "from p import f"), ("p/__init__.py", code), ("p/f.py", "")]) == ""
  expect dead([
    ("main.py", "from p import f"),
    ("p/__init__.py", "from .f import f"),
    ("p/f.py", "def f(): pass"),
  ]) == "p/f.py:f"
}

test "an import runs the packages on its way, even to a module that isn't Python" {
  code = each("import p.native", "from p.native import x", "import p")
  expect dead([("main.py", code), ("p/__init__.py", ""), ("p/a.py", "")]) == "p/a.py"
  expect dead([("p/main.py", ""), ("p/__init__.py", "")]) == ""
}

test "an import in a class takes private names as Python spells them" {
  code = "class A:\n  def __init__(self): from __a import __f\nA"
  expect dead([("main.py", code), ("_A__a.py", "def _A__f(): pass\ndef __f(): pass")])
    == "_A__a.py:__f"
}

test "a module may name its package by __package__, by a dot, or as __init__" {
  code = each(
    "from .__init__ import f\nf()",
    "from __init__ import f\nf()",
    "import p.__init__ as m\nm.f()",
    "getattr(sys.modules[__package__], 'f' + y)",
    "import_module(__package__).f()",
    "import_module('.', __package__).f()",
    "__import__(__name__).f()",
  )
  expect dead([("p/a.py", code), ("p/__init__.py", f_and_g)]) == "p/__init__.py:g"
}
