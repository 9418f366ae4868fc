fn spans(source: [u8]) -> List<Text> {
  Python.outline(source).definitions[1..]
    .map(it => "{it.kind.word} {it.title} {it.first_line}+{it.line_count}")
}

test "finds classes, functions, methods and constants, with their decorators" {
  source = """
    LIMIT: int = 3
    @(
        cached
    )
    def load():
        def inner(): pass
    class Shop:
        size = 1
        async def close(self): pass
        class Till: pass
    if LIMIT:
        A, B = 1, 2  # a pair
    """
  expect spans(source) == [
    "constant LIMIT 1+1",
    "function load 2+5",
    "class Shop 7+4",
    "method Shop.close 9+1",
    "class Shop.Till 10+1",
    "constant A, B 12+1",
  ]
}

test "an assignment that can't be deleted by itself is top-level code" {
  source = each(
    "A = 1; B = 2",
    "if x: A = 1",
    "x(); \\\nA = 1",
    "A = shop.size = 1",
    "A = (b := 1)",
    "for x in y:\n  A = x",
    "try:\n  A = unicode\nexcept NameError: pass",
  )
  expect spans(source).is_empty()
}

test "lines are counted as Python counts them" {
  expect spans("A = 'é'\r\n\u{c}\rB = 2") == ["constant A 1+1", "constant B 3+1"]
  expect Python.outline("").definitions[0].line_count == 0
  expect Python.outline("\n\nA = 1").definitions[0].line_count == 3
}

test "a file may declare its encoding" {
  expect spans(concat(["# coding: latin-1\ncaf", [0xe9], " = 1"])) == ["constant café 2+1"]
  expect spans("\u{feff}A = 1") == ["constant A 1+1"]
}

test "what isn't Python 3 is refused" {
  expect Python.outline("\nx = = 1") fails BadSource { message: "line 2: invalid syntax" }
  expect Python.outline(each("a\u{0}", "# coding: nope", "# coding: hex")) fails BadSource { .. }
  expect Python.outline(concat(["\n\nx = '", [0xe9], "'"])) fails BadSource { .. }
  expect Python.outline("x = {"-".repeat(100_000)}1") fails BadSource { .. }
}

test "any bytes give an outline or a reason" (source: List<u8>) {
  _ = Python.outline(source) catch BadSource(_) { return }
}

fn show_import(target: Import) -> Text {
  module = ".".repeat(target.module.level) + target.module.parts.join(".")
  if target.member is some(member) { "<{module}:{member}>" } else { "<{module}>" }
}

fn show_reference(reference: Reference) -> Text {
  root: Text = match reference.root {
    :global(name) => name
    :imported(target) => show_import(target)
    :this_module => "here"
    :unknown => "?"
  }

  root + reference.attributes.map(name => ".{name}").join("")
}

// What the last definition mentions, sorted and without repeats.
fn mentions(source: Str) -> Text {
  definitions = Python.outline(source).definitions
  var shown = definitions[definitions.size - 1].mentions.map(mention => match mention.use {
    :value(reference) => show_reference(reference)
    :imported(target) => "import{show_import(target)}"
    :top_import(name) => "top{show_import(name.target())}"
    :lookup(holder, pattern) => "{show_reference(holder)}[{pattern}]"
    :computed_import(pattern) => "import[{pattern}]"
    :quoted(parts) => "'{parts.join(".")}'"
    :quoted_own(reference) => "'{show_reference(reference)}'"
    :exported(:written(name)) => name
    :exported(:all_of(holder)) => "{show_reference(holder)}[__all__]"
    :exported(:computed) => "here[*]"
    :running_module => "import[running]"
  })

  shown.sort()
  shown.dedup()
  shown.join(" ")
}

test "a local name isn't a mention" {
  expect mentions("def f(a, *b, c=d):\n  e = a + b + c\n  return e.x + g") == "?.x d g"
  expect mentions("def f(a):\n  def inner(): return a + b") == "b"
  expect mentions("def f(): return (lambda a: a + b), (lambda b: c)") == "b c"
  expect mentions("def f(): return [a for a in b if a], \{c: d for c in c}") == "b c d"
  expect mentions("def listcomp(a): return [b for b in a], b") == "b"
}

test "a name that's declared global is a mention, even if it's only assigned" {
  source = "def top(a):\n  def inner():\n    global a\n    a = 1"
  expect mentions(source) == "a"
  expect Python.outline(source).assigned == [Assigned { name: "a", bases: none }]
}

test "a method doesn't see its class's names, but the class's body does" {
  expect mentions("class A:\n  b = 1\n  def c(self): return b") == "b"
  expect mentions("class A:\n  b = b\n  c = 1") == "?.b b"
  expect mentions("class A:\n  b = 1\n  c = [b for _ in ()]") == "b"
}

test "private names are spelled as Python spells them" {
  source = "class _A:\n  def __b(self): return self.__c, __d"
  expect mentions(source) == "?._A__c _A__d"
  expect Python.outline(source).definitions[2].names == ["_A__b"]
}

test "an import at the top makes an alias, and one in a function is followed there" {
  read = Python.outline("import a.b, c.d as e\nfrom ..f import g as h\nfrom . import *")
  expect read.aliases.map(it => "{it.name}={show_import(it.target)}")
    == ["a=<a>", "e=<c.d>", "h=<..f:g>"]
  expect read.star_imports == [ModuleName { level: 1, parts: [] }]
  expect mentions("def f():\n  import a.b\n  return lambda: a.b.c") == "<a>.b.c import<a.b>"
  expect mentions("class A:\n  import b") == "<b> import<b>"
}

test "types in quotes, exports and patterns are mentions, but other strings aren't" {
  expect mentions("def f(a: 'B', c: Literal['d']) -> list['E']: return g['h'], 'i'")
    == "B E Literal g list"
  expect mentions("A = Optional['B'], cast('C', 1)") == "B C Optional cast"
  expect mentions("__all__ = ['a']") == "a"
  expect mentions("__all__ += ['a']\n__all__.append('b')") == "__all__ __all__.append a b"
  expect mentions("match a:\n  case B(c=1): pass") == "?.c B a"
}

test "a long expression doesn't run out of stack" {
  expect mentions("A = b{" + b".repeat(2000)}") == "b"
}

test "a computed name keeps what's known of it" {
  name = each("'on_' + x", "f'on_\{x}'", "'on_%s' % x", "'on_%(a)03d' % x", "'on_\{}'.format(x)")
  expect mentions("def f(x): getattr(a, {name})").ends_with("a[on_*] getattr")
}

test "nothing is known of the start of a very long sum" {
  (count, pattern) = each((20, "on_*_end"), (21, "*_end"))
  expect mentions("def f(x): getattr(a, 'on_'{" + x".repeat(count)} + '_end')")
    == "a[{pattern}] getattr"
}

test "a lookup by a literal name is an ordinary mention" {
  expect mentions("hasattr(a, 'b')") == "a.b hasattr"
  expect mentions("globals()['a']") == "globals here.a"
  expect mentions("attrgetter('a.b')") == "'a.b' ?.a ?.b attrgetter"
  expect mentions("'\{0.a.b}'") == "?.a.b"
}

test "whatever can be written as a type mentions the same names in quotes" {
  inner = each("A", "a.B", "A[B, ...]", "A[[B], None]", "A[*B]", "A | None", "A[()]", "(A)")
  written = each("TYPE", "*TYPE", "*tuple[TYPE]").replace("TYPE", inner)
  quoted = each("'TYPE'", "' TYPE '", "'''\n  TYPE  # A comment.\n'''").replace("TYPE", written)

  // Any dotted string raises a doubt as well, whether or not it's a type.
  expect mentions("def f(*a: {quoted}): pass").trim_prefix("'a.B' ")
    == mentions("def f(*a: {written}): pass")
}
