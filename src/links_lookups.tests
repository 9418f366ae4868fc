// What links.stet makes of an attribute that's taken by a name in a string.
import ./helpers {
  dead, dead_in, every_lookup, f_and_g, label_of, lookup_imports, project_of, renaming_tool,
  uncertain, uncertain_in, visitor, with_plugins,
}
import ./links { Web }

// ## What a lookup may find

test "a computed attribute makes the methods that it may match uncertain, with all that they use" {
  lookup = each(
    "getattr(x, 'on_' + y)",
    "setattr(x, 'on_' + y, 1)",
    "vars(Visitor)[f'on_\{y}']",
    "type(x).__dict__.get('on_%s' % y)",
    "operator.methodcaller('on_' + y, 1)",
    "from operator import attrgetter as get\nget('on_' + y)",
    "x.__getattribute__('on_' + y)",
  )
  expect uncertain_in("{visitor}\n{lookup}") == "Visitor.on_name helper"
  expect dead_in("{visitor}\n{lookup}") == "Visitor.other Unused Unused.on_name on_top"
}

test "a lookup by a wholly unknown name may find any method of a live class" {
  lookup = each(
    "getattr(x, y)",
    "getattr(*x, 'a')",
    "reduce(getattr, y, x)",
    "inspect.getmembers(x)",
    "Visitor.__dict__.items()",
    "map(vars, x)",
  )
  expect dead_in("{visitor}\n{lookup}") == "Unused Unused.on_name on_top"
}

test "a lookup in a module stays in that module" {
  files = [
    ("main.py", "{visitor}\nimport a, b\ngetattr(a, y)"),
    ("a.py", f_and_g),
    ("b.py", f_and_g),
  ]
  expect uncertain(files) == "a.py:f a.py:g"
  expect uncertain_in("{visitor}\n{each("globals()", "locals()", "vars()")}['on_' + y]") == "on_top"
  expect uncertain_in("{f_and_g}\nf(); globals().items()") == "g"
}

test "a lookup in a standard module finds none of our methods" {
  expect uncertain_in("{visitor}\nimport logging\ngetattr(logging, y)") == ""
}

test "a variable isn't mistaken for the standard module of the same name, however it's bound" {
  code = each(
    "for cmd in x: LOOKUP",
    "with x as cmd: LOOKUP",
    "try: pass\nexcept E as cmd: LOOKUP",
    "match x:\n  case cmd: LOOKUP",
    "match x:\n  case [*cmd]: LOOKUP",
    "match x:\n  case \{**cmd}: LOOKUP",
    "[cmd := z for z in x]\nLOOKUP",
    "def h():\n  global cmd\n  class cmd(Visitor): pass\nh\nLOOKUP",
  )
  expect uncertain_in("{visitor}\n{code.replace("LOOKUP", "getattr(cmd, 'on_' + y)")}")
    == "Visitor.on_name helper"
}

test "a lookup finds a module's function however it's written" {
  code = each(
    "import a\na.__getattribute__('f' + y)",
    "import a\ngetattr(a, '__dict__')['f']",
    "def h():\n  import a\n  locals()['a'].f\nh",
  )
  expect dead([("main.py", code), ("a.py", f_and_g)]) == "a.py:g"
}

test "eval, getmembers_static and dir may find any function of a module that they're given" {
  code = each(
    "def h():\n  import a\n  eval(y)\nh",
    "import a\ninspect.getmembers_static(a)",
    "import a\ndir(a)",
  )
  expect uncertain([("main.py", code), ("a.py", f_and_g)]) == "a.py:f a.py:g"
}

test "a module may look itself up" {
  expect uncertain_in("{visitor}\ngetattr(sys.modules[__name__], 'on_' + y)") == "on_top"
  expect dead_in("{f_and_g}\nfrom sys import modules as m\nme = m[__name__]\nme.f") == "g"
}

test "what's called self may be a class or a module" {
  code = "class A:\n  @classmethod\n  def f(self): vars(self)['g']\n  def g(self): pass\nA.f"
  expect dead_in(code) == ""
  expect dead_in("{f_and_g}\nself = sys.modules[__name__]\nvars(self)['f']") == "g"
}

test "evaluated code may use anything in its file" {
  expect dead_in("{visitor}\n{each("eval", "exec", "builtins.eval")}(y)") == ""
}

test "a dead lookup, or a function that only has a lookup's name, makes nothing uncertain" {
  code = each(
    "def f(): eval(y)",
    "model.eval()",
    "(lambda eval: eval(y))",
    "class A:\n  def __init__(self): self.__dict__.update(y)\nA",
  )
  expect uncertain_in("{visitor}\n{code}") == ""
}

// ## Attributes that Python takes by itself

test "Python takes some attributes by a name that isn't written after a dot" {
  code = each(
    "object.__setattr__(x, 'on_name', 'other')",
    "super().__setattr__('on_name', 'other')",
    "x.__delattr__('on_name')",
    "'\{0[a.other].b[1].on_name}'.format(x)",
    "class A: __match_args__ = ('on_name',)\nA",
    "from dataclasses import dataclass\n@dataclass\nclass A: on_name: int\nA",
  )
  expect dead_in("{visitor}\n{code}") == "Visitor.other Unused Unused.on_name on_top"
  expect uncertain_in("{visitor}\n{code}") == ""
}

test "a computed name in __setattr__ or __match_args__ may be any method of a live class" {
  code = each("x.__setattr__(y, 'a')", "x.__setattr__('a', *y)", "class A: __match_args__ = y\nA")
  expect uncertain_in("{visitor}\n{code}") == "Visitor.on_name Visitor.other helper"
}

test "the fields of a plain class, or of a dead one, keep no methods" {
  expect dead_in("{visitor}\nclass A: other: int\nA").contains("Visitor.other")
  expect dead_in("{visitor}\nimport dataclasses\n@dataclasses.dataclass\nclass A: other: int")
    .contains("Visitor.other")
}

// ## Lookups under other names

// Each way for a file to give one of a library's functions the name `own`.
fn renaming(module: Str, function: Str) -> Text {
  line = "from {module} import {function} as own"
  other = "from other import thing as own"
  each(
    line,
    "{line}\ndef h(): {other}\nh",
    "def h(): {other}\nh\n{line}",
    "try: {line}\nexcept E: {other}",
    "try: {other}\nexcept E: {line}",
    "try: {line}\nexcept E: from operator import methodcaller as own",
  )
}

test "a lookup is known by any name that its file gives it" {
  expect dead(with_plugins("{renaming("importlib", "import_module")}\nown(y).f; y.g")) == ""
}

test "a built-in lookup is known by way of builtins, and even if a function imports a namesake" {
  code = each(
    "import builtins as b\nb.eval(y)",
    "eval(y)\ndef h(): from ast import literal_eval as eval\nh",
    "from unittest.mock import patch as p\np.object(id(sys.modules[__name__]), y)",
  )
  expect uncertain_in("{f_and_g}\n{code}") == "f g"
  expect dead_in("{f_and_g}\nfrom ast import literal_eval as eval\neval(y)") == "f g"
}

test "a lookup that another file has renamed still keeps what it may find" {
  files = [
    ("main.py", "from compat import load\nload('a').f()"),
    ("compat.py", "from importlib import import_module as load"),
    ("a.py", "def f(): pass"),
  ]
  expect dead(files) == ""
}

test "a renamed lookup keeps all that it would under its own name, however it's handed on" {
  (module, function, arguments) = each(
    ("importlib", "import_module", "y"),
    ("builtins", "getattr", "x, y"),
    ("builtins", "getattr", "a, y"),
    ("builtins", "globals", ""),
    ("operator", "attrgetter", "y"),
    ("runpy", "run_path", "y"),
    ("pydoc", "locate", "y"),
  )
  (start, name) = each(
    ("from compat import own", "own"),
    ("from compat import *", "own"),
    ("import compat", "compat.own"),
    ("from relay import other", "other"),
    ("def h():\n  global own\n  from compat import own\nh", "own"),
  )
  dead_with = ["from {module} import {function}\n{function}", name].map(callee => dead([
    ("main.py", "{visitor}\nimport a, relay\n{start}\n{callee}({arguments})"),
    ("a.py", f_and_g),
    ("b.py", ""),
    ("compat.py", "from {module} import {function} as own"),
    ("relay.py", "from compat import own as other"),
  ]))
  expect dead_with[1].words().all(label => dead_with[0].words().has(label))
}

test "a file that doesn't use another's renamed lookup raises no doubt" {
  compat = "from importlib import import_module as load\nfrom os import sep as slash\nload('os')"
  files = [("main.py", "{f_and_g}\nfrom compat import load, slash\nslash"), ("compat.py", compat)]
  expect dead(files) == "f g"
}

// ## A lookup's place

// The place and the line of each lookup, without repeats.
fn lookups_in(code: Str) -> List<Text> {
  project = project_of([("main.py", "{lookup_imports}\n{code}"), ("tool.py", renaming_tool)])
  Set.of(Web(project).lookups.map(it => "{label_of(project, it.place)} {it.line}")).keys()
}

test "a lookup's place is the innermost definition whose lines hold it" {
  (code, expected) = each(
    ("IT", "main.py 2"),
    ("try: A = IT\nfinally: pass", "main.py 2"),
    ("A = IT", "main.py:A 2"),
    ("def f():\n  def g(): IT", "main.py:f 3"),
    ("def f(a=IT): pass", "main.py:f 2"),
    ("class A(Model):\n  b = IT", "main.py:A 3"),
    ("class A:\n  class B:\n    def c(self, d=IT): pass", "main.py:A.B.c 4"),
  )
  expect lookups_in(code.replace("IT", each(every_lookup))) == [expected]
}

test "a lookup in a decorator is in what it decorates" {
  expect lookups_in("@wrap(getattr(x, y))\ndef f(): pass") == ["main.py:f 2"]

  // As in the report, what's put in an __all__ has the line of its statement.
  expect lookups_in("@wrap(__all__.extend(x))\ndef f(): pass") == ["main.py:f 3"]
}

test "written-out names, and the doubts of strings, decorators and bases, aren't lookups" {
  code = each(
    "getattr(x, 'f')",
    "import_module('tool')",
    "patch('tool.f')",
    "from tool import f as setUpModule\ndef load_tests(): pass",
    "M = 'tool'\npatch('__main__.M', M + '.f', f'\{__name__}.M', 'a = tool:f', 'ext://tool.f')",
    "@register\nclass A(Model):\n  def write(self): A.__subclasses__()",
    "import tool\n__all__ = ['f'] + tool.__all__",
  )
  expect lookups_in(code).is_empty()
}
