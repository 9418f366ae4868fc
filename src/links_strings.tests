// What links.stet makes of names in strings: dotted names, `__all__` and quoted types.
import ./helpers { dead, dead_in, f_and_g, uncertain, uncertain_in, visitor, with_plugins }

// ## Strings that name code

test "what a dotted string names is uncertain" {
  code = each("use('plugins.a.f')", "use('plugins.a:f')")
  expect uncertain(with_plugins(code)) == "plugins/a.py plugins/a.py:f"
  expect uncertain_in("{visitor}\nuse('main.Unused')")
    == "Visitor.on_name Unused Unused.on_name helper"
  expect uncertain_in("{visitor}\nprint('on_top', 'example.com')") == ""
}

test "a string that names code raises the same doubt however it's spelled or put together" {
  name = each("on_top", "Unused", "Visitor.other")
  code = each(
    "'__main__.NAME'",
    "'__main__:NAME'",
    "f'\{__name__}.NAME'",
    "__name__ + '.' + 'NAME'",
    "f'\{M}:NAME'",
    "x + [M + '.NAME']",
    "f'\{M}.NAME' + x",
    "'ext://main.NAME'",
    "'a tool = main : NAME [b, c]'",
    "'a=main.NAME'",
  )
  constant = each(
    "M = 'main'",
    "N, M = 'a', 'main'\nN",
    "if x: M = 'main'\nelse: M = 'other'",
    "try: M = x\nexcept E: M = 'main'",
  )
  start = "{visitor}\n{constant}\nM"
  spelled = "{start}\n{code.replace("NAME", name)}"
  plain = "{start}\n'main.{name}'"
  expect uncertain_in(spelled) == uncertain_in(plain) and dead_in(spelled) == dead_in(plain)
}

test "__main__ in a string is any file that has run, and __name__ only the string's own" {
  start = "import a, b\n{f_and_g}\nclass A:\n  def f(self): pass\nA"
  (code, expected) = each(("'__main__.f'", "f a.py:f c.py:g"), ("f'\{__name__}.f'", "a.py:f"))
  expect uncertain([
    ("main.py", start),
    ("a.py", "{f_and_g}\n{code}"),
    ("b.py", "from c import g as f"),
    ("c.py", "def g(): pass"),
    ("old.py", f_and_g),
  ]) == expected
}

test "a string that names nothing, or is only in dead code, raises no doubt" {
  code = each(
    "'__name__.f'",
    "'See a = main:f for more.'",
    "'Usage:\\n a = main:f'",
    "'a == main.f'",
    "M * '.f'",
    "(lambda M: M + '.f')",
    "def h(): return '__main__.f', M + '.f', __name__ + '.f'",
  )
  expect uncertain_in("{f_and_g}\nM = 'main'\n{code}") == ""
}

// ## `__all__`

// Each way to put a list of names in `__all__`.
fn exporting(list: Str) -> Text {
  statement = each(
    "__all__ = LIST",
    "__all__: list = LIST",
    "if x: y = __all__ = LIST",
    "__all__ += LIST",
    "__all__[:0] = LIST",
    "x and __all__.extend(LIST)",
    "def h():\n  global __all__\n  __all__ = LIST\nh",
  )
  "{f_and_g}\nimport os\nfrom re import __all__ as re_all\n{statement.replace("LIST", list)}"
}

test "an __all__ of written-out strings and other modules' lists keeps just what it names" {
  code = exporting(
    each(
      "['f']",
      "('f',) + ()",
      "['f'] + os.__all__ + os.path.__all__",
      "[*re_all, *['f']]",
      "__all__ + ['f']",
    )
  )
  expect dead_in(code) == "g" and uncertain_in(code) == ""
}

test "an __all__ with a computed part may name anything, and its strings are still mentions" {
  part = each("y", "y.z", "y()", "['' + 'g g'[0]]", "[f'\{y}']", "'g g'.split()", "[n for n in y]")
  code = exporting(each("['f'] + PART", "('f', *PART)").replace("PART", part))
  expect dead_in(code) == "" and uncertain_in(code) == "g"
}

test "a name that gets into __all__ by way of a constant isn't dead" {
  code = "NAMES = ['total']\n__all__ = NAMES + ['close']\ndef total(): pass\ndef close(): pass"
  files = [("main.py", "from a import *"), ("a.py", code)]
  expect dead(files) == "" and uncertain(files) == "a.py:total"
}

test "an __all__ may name anything once an unknown value is stored in it, by any means" {
  code = each(
    "__all__.append(y)",
    "__all__.insert(0, y)",
    "(lambda add: add(y))(__all__.append)",
    "__all__, x = y",
    "for __all__ in y: pass",
    "(__all__ := y)",
    "from y import names as __all__",
    "sys.modules[__name__].__all__ = y",
    "globals()['__all__'] = y",
    "setattr(sys.modules[__name__], '__all__', y)",
    "class A: __all__ = y\n__all__ = A.__all__",
    "from re import __all__ as names\nnames += y\n__all__ = names",
  )
  expect uncertain_in("{f_and_g}\n{code}") == "f g"
}

test "what adds no unknown name to the file's __all__ raises no doubt" {
  code = each(
    "__all__.insert(y, 'f')",
    "__all__.remove(y)",
    "__all__.sort(key=y)",
    "print(__all__[y])",
    "__all__: list",
    "class A: __all__ = y\nA",
    "def h(): __all__ = y\nh",
  )
  expect dead_in("{f_and_g}\n__all__ = ['f']\n{code}") == "g"
}

test "the names in another module's __all__ have to exist in the file that borrows it" {
  code = each(
    "import b\n__all__ = b.__all__",
    "from b import __all__",
    "from b import __all__ as names\n__all__ = names + []",
  )
  main = "{f_and_g}\n{code}"
  relay = ("b.py", "from a import *\nfrom a import __all__")
  written = [("main.py", main[..]), ("a.py", "{f_and_g}\n__all__ = ['f']"), relay]
  expect dead(written) == "g a.py:g" and uncertain(written) == ""
  expect uncertain([("main.py", main), ("a.py", "{f_and_g}\n__all__ = ['f', y]"), relay])
    == "g a.py:g"
}

test "one file may add to another's __all__" {
  files = [("main.py", "{f_and_g}\nimport a\na.__all__ += ['f', y]"), ("a.py", f_and_g)]
  expect dead(files) == "f g" and uncertain(files) == "a.py:g"
}

// ## Quoted types

test "a type keeps the same classes alive in quotes as it does without" {
  place = each(
    "A: TypeAlias = TYPE",
    "A: typing.TypeAlias = TYPE",
    "A: 'typing.TypeAlias' = TYPE",
    "from typing_extensions import TypeAlias as Alias\nA: Alias = TYPE",
    "try: A: TypeAlias = TYPE\nfinally: pass",
    "class A: B: TypeAlias = TYPE",
    "def A(): B: TypeAlias = TYPE",
    "A: TYPE = 'Cheque'",
    "def A(b: TYPE = 'Cheque'): pass",
    "def A() -> TYPE: return 'Cheque'",
    "A = typing.cast(TYPE, b)",
    "from typing import cast as treat\nA = treat(TYPE, b)",
    "A = typing.assert_type('Cheque', TYPE)",
    "A = typing.ForwardRef(TYPE)",
    "A = typing.NewType('Cheque', TYPE)",
    "A = typing.TypeAliasType('Cheque', value=TYPE)",
    "A = typing.TypeVar('T', bound=TYPE)",
    "A = typing.NamedTuple('Cheque', [('Cheque', TYPE)])",
    "A = typing.NamedTuple('Cheque', b=TYPE)",
    "A = typing.TypedDict('Cheque', \{'Cheque': TYPE})",
    "import dataclasses\nA = dataclasses.make_dataclass('Cheque', ['Cheque', ('b', TYPE, 'Cheque')])",
    "A = frozenset[TYPE]",
    "import collections\nA = collections.deque[TYPE]",
  )
  written = each(
    "Cash | Card",
    "'Cash | Card'",
    "'Cash | kinds.Card'",
    "'''\n  Cash\n  | Card  # The usual one.\n'''",
    "frozenset['Cash'] | deque['Card'] | Literal['Cheque']",
    "\"list['Cash'] | Card | Literal['Cheque']\"",
  )
  start = "import typing, kinds\nfrom kinds import Card, Cheque\nclass Cash: pass"
  code = "{start}\n{place.replace("TYPE", written)}\nA"
  files = [("main.py", code[..]), ("kinds.py", "class Card: pass\nclass Cheque: pass")]
  expect dead(files) == "kinds.py:Cheque" and uncertain(files) == ""
}

test "a quoted type may begin with a star" {
  expect dead_in("import typing\nTs = typing.TypeVarTuple('Ts')\ndef f(*a: '*Ts'): pass\nf") == ""
}

test "an unused type alias keeps nothing alive" {
  expect dead_in("class Cash: pass\nA: TypeAlias = 'Cash'") == "Cash A"
}
