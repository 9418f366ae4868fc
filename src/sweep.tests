import glob
import graph
import ./folder
import ./helpers { label_of, project_of }

// Each batch's line count and items. Any file with the name gen.py is left.
fn ranked(files: [(Str, Str)], entry_points: [Text]) -> List<Text> {
  project = project_of(files)
  left = folder.files_matching(project, glob.parse_gitignore("gen.py"))
  sweep(project, Web(project), entry_points, left).batches.map(batch => {
    labels = batch.items.map(item => label_of(project, item)).join(" ")
    "{batch.line_count}: {labels.replace("main.py:", "")}"
  })
}

const shop = """
  def ping(): return pong()
  class Base:
      def lock(self): pass
  class Till(Base):
      def open(self): pass
      def count(self):
          return 0
  def pong(): return ping()
  A = 1
  B = 2
  """

const shapes = """
  import abc
  class Shape(abc.ABC):
      @abc.abstractmethod
      def area(self): pass
  class Square(Shape):
      def area(self): pass
  Square()
  """

// ## What goes in one batch

test "batches are ranked by their lines, and then by their order in the folder" {
  expect ranked([("main.py", shop)], ["main.py"])
    == ["6: Base Base.lock Till Till.open Till.count", "2: ping pong", "1: A", "1: B"]
}

test "a file that nothing imports goes whole, with what only it uses" {
  files = [
    ("main.py", "import a"),
    ("a.py", "def f(): pass"),
    ("old.py", "# Old\nfrom a import f\n\ndef g(): pass\n"),
  ]
  expect ranked(files, ["main.py"]) == ["5: a.py:f old.py old.py:g"]
}

test "a dead method goes with the dead code that uses its name" {
  code = "class A:\n  def b(self): pass\ndef f(x): x.b()\ndef g(x): x.c()\ndef h(x): x.c()\nA()"
  expect ranked([("main.py", code)], ["main.py"]) == ["2: A.b f", "1: g", "1: h"]
}

test "a dead file goes with the names in an __all__ that it borrows" {
  files = [
    ("main.py", "import a, b"),
    ("a.py", "def f(): pass"),
    ("b.py", "__all__ = ['f']\ndef f(): pass"),
    ("old.py", "from a import *\nimport b\n__all__ = b.__all__"),
  ]
  expect ranked(files, ["main.py"]) == ["4: a.py:f old.py old.py:__all__"]
}

test "an override can't be deleted without its abstract method" {
  renamed = "from abc import abstractmethod as must\n{shapes.replace("abc.abstractmethod", "must")}"
  code = each(shapes, renamed)
  expect ranked([("main.py", code)], ["main.py"]) == ["3: Shape.area Square.area"]
}

// ## Lookups in dead code

test "a dead lookup goes with what it aims at, but not with everything" {
  code = "def on_a(): pass\ndef f(x): globals()['on_' + x]"
  expect ranked([("main.py", code)], ["main.py"]) == ["2: on_a f"]

  blind = "class A:\n  def b(self): pass\ndef f(x): getattr(__import__(x), x)\nA()"
  expect ranked([("main.py", blind), ("a.py", "#")], ["main.py"]) == ["1: A.b", "1: f", "1: a.py"]
}

test "a dead lookup in whichever module is running goes with what it names" {
  code = "def f(): pass\ndef g(x): x.f_globals[KEY]\ndef h(x): x.f"
  expect ranked([("main.py", code.replace("KEY", "'f'"))], ["main.py"]) == ["3: f g h"]
  expect ranked([("main.py", code.replace("KEY", "x"))], ["main.py"]) == ["1: f", "1: g", "1: h"]
}

test "dead code that runs or resolves a wholly unknown name joins no batches" {
  call = each("runpy.run_module(x)", "runpy.run_path(x)", "pkgutil.resolve_name(x)")
  code = "import pkgutil, runpy\ndef f(x): return {call}"
  expect ranked([("main.py", code), ("p/__main__.py", "#")], ["main.py"])
    == ["1: f", "1: p/__main__.py"]
}

test "a dead __import__ with a fromlist joins no batches" {
  files = [("main.py", "def f(x): __import__(x, fromlist=['a'])"), ("a.py", "#"), ("b.py", "#")]
  expect ranked(files, ["main.py"]) == ["1: f", "1: a.py", "1: b.py"]
}

// Nothing is known of any name that's made of these.
table UnknownPart | code: Str {
  variable        | "x"
  call            | "x.y()"
  dotted          | "x + '.' + y"
  interpolated    | "f'\{x}.\{y}'"
  percent         | "'%s.%s' % x"
  formatted       | "'\{}.\{}'.format(*x)"
}

test "no dead lookup joins batches if nothing is known of its name" (parts: List<UnknownPart>) {
  name = (["x"[..]] + parts.map(part => part.code)).join(" + ")
  call = each(
    "import_module(NAME)",
    "import_module('.' + NAME, x)",
    "__import__(NAME)",
    "__import__(NAME, fromlist=x)",
    "sys.modules[NAME]",
    "runpy.run_module(NAME)",
    "pkgutil.resolve_name(NAME)",
    "getattr(x, NAME)",
    "attrgetter(NAME)",
  )
  main =
    "import pkgutil\ndef f(x, y): {call.replace("NAME", name)}\nclass A:\n  def b(self): pass\nA"
  files = [("main.py", main[..]), ("p/a.py", "#"), ("p/__main__.py", "#")]
  expect ranked(files, ["main.py"]) == ["1: f", "1: A.b", "1: p/a.py", "1: p/__main__.py"]
}

// ## What an entry point keeps

test "a class that's an entry point keeps all of its methods, but a method keeps only itself" {
  expect ranked([("main.py", shop)], ["main:Till", "main:ping"]) == ["1: A", "1: B"]
  expect ranked([("main.py", shop)], ["main:Till.open", "main:?"])
    == ["2: ping pong", "2: Till.count", "1: Base.lock"]
}

test "a call from outside may go to an override" {
  code = shapes.replace("@abc.abstractmethod", "")
  entry: Text = each("main:Shape", "main:Shape.area")
  expect ranked([("main.py", code)], [entry]).is_empty()
}

test "an entry point keeps a class's methods by any name of the class" {
  code = "class _Till:\n  def open(self): pass\nTill = _Till"
  expect ranked([("main.py", code)], [each("main:Till", "main:T*")]).is_empty()
}

test "an entry point may name the methods that a class inherits" {
  code = """
    class Checks:
        def test_a(self): pass
        def other(self): pass
    class TestTill(Checks):
        def test_b(self): pass
    """
  expect ranked([("main.py", code)], ["main:Test*.test_*"]) == ["1: Checks.other"]
}

test "a name that's assigned in a try keeps what it would in an if" {
  assignment = each(
    "A = lib.Till",
    "A = B = lib.Till if x else lib.Box",
    "A, B = lib.Till, 1",
    "A: type = wrap(x().Key)",
    "B = lib.Till\n  A = B",
    "A = A or lib.Till",
    "A = 1",
  )
  lib = """
    class Base:
        def lock(self): pass
    class Till(Base):
        def open(self): pass
        def shut(self): pass
    class Box:
        def fill(self): pass
        class Key:
            def turn(self): pass
    class Safe:
        def hide(self): pass
    Till, Box, Safe
    """
  entry = each("main:*", "main:A", "main:C", "main:D", "user:A", "main:[AD].*o*", "user:*.t*")
  kept = ["if x:\n  {assignment}", "try:\n  {assignment}\nfinally: pass"].map(block => {
    main = "import lib\n{block}\nC = A\nclass D(A): pass\nC, D"
    files = [("main.py", main[..]), ("lib.py", lib), ("user.py", "from main import A")]
    found = ranked(files, [entry, "user"]) catch entries.BadEntry(_) { return ["refused"] }
    found.filter(batch => batch.contains("lib.py"))
  })

  expect kept[0] == kept[1]
}

test "a module's __getattr__ hands out just the classes that it mentions, to code outside" {
  body =
    each("from lib import A", "return lib.A.make", "return load(name).A", "getattr(lib.A, 'm' + x)")
  lib = "class A:\n  def run(self): pass\nclass B:\n  def stop(self): pass\nA, B"
  main = "import lib\ndef __getattr__(name): {body}\ndef other(): return lib.B"
  files = [("main.py", main[..]), ("lib.py", lib)]
  expect ranked(files, ["main:*"]) == ["1: lib.py:B.stop"]
  expect ranked(files, ["main:other"]) == ["1: lib.py:A.run", "1: lib.py:B.stop"]
}

// ## Left files

test "a batch that only left code joins isn't split, and ties go by what's shown" {
  code = "import gen\ndef a():\n  pass\ndef b(): gen.f()\ndef c(): gen.f()"
  expect ranked([("gen.py", "def f(): pass"), ("main.py", code)], ["main.py"]) == ["2: a", "2: b c"]
}

test "if a class has to stay, its method goes with the dead code that uses its name" {
  main = ("main.py", "import gen\nclass A:\n  def b(self): pass\ndef f(x): x.b()")
  expect ranked([("gen.py", ""), main], ["main.py"]) == ["2: A A.b", "1: f"]
  expect ranked([("gen.py", "from main import A"), main], ["main.py"]) == ["2: A.b f"]
}

// ## Models

// The model's programs have functions f0 to f5, with the even ones in m0.py and the odd in m1.py.
const function_count = 6

type Function = Int where 0 <= it < function_count

type Style = plain | module | renamed

data Call { caller: Function, callee: Function, style: Style }

fn call_line(call: Call) -> Text {
  module = "m{call.callee % 2}"
  match call.style {
    :plain if call.caller % 2 == call.callee % 2 => "  f{call.callee}()\n"
    :plain | :module => "  {module}.f{call.callee}()\n"
    :renamed => "  from {module} import f{call.callee} as g; g()\n"
  }
}

fn module_code(module: Int, calls: [Call]) -> Text {
  var code = "import m0, m1\n"
  for function in module..function_count by 2 {
    code.add("def f{function}():\n  pass\n")
    for call in calls {
      if call.caller == function { code.add(call_line(call)) }
    }
  }

  code
}

fn spread(starts: [Int], edges: [(Int, Int)]) -> Set<Int> {
  var found = Set.of(starts)
  for _ in 0..function_count {
    for (from, to) in edges {
      if found.has(from) { _ = found.add(to) }
    }
  }

  found
}

test "agrees with a model of who calls whom" (calls: List<Call>, called: List<Function>) {
  edges = calls.map(call => (Int(call.caller), Int(call.callee)))
  alive = spread(called.map(function => Int(function)), edges)
  among_dead = edges.filter(((from, to)) => not alive.has(from) and not alive.has(to))
  either_way = among_dead + among_dead.map(((from, to)) => (to, from))

  var expected = Set<Text>()
  for function in 0..function_count {
    if alive.has(function) { continue }
    batch = spread([function], either_way).keys()
    lines = 2 * batch.size + calls.count(call => batch.has(call.caller))
    _ = expected.add("{lines}: {batch.map(it => "m{it % 2}.py:f{it}").sorted().join(" ")}")
  }

  even = module_code(0, calls)
  odd = module_code(1, calls)
  entry_points: List<Text> = ["m0.py"]
  named = called.map(function => "m{function % 2}:f{function}")
  found = ranked([("m0.py", even), ("m1.py", odd)], entry_points + named)
  expect found.sorted() == expected.keys().sorted()
}

// The second model's programs have functions f0 and f1, and classes C0 to C2 with methods m0 and
// m1.
type Pair = Int where 0 <= it < 2

type Class = Int where 0 <= it < 3

type Thing = function(Pair) | class(Class) | method(Class, Pair)

type Target = function(Pair) | class(Class) | attribute(Pair) | lookup(Pair) | blind_lookup

data Use { user: Thing?, target: Target }  // With no user, it's in the top-level code.

fn all_things() -> List<Thing> {
  var things: List<Thing> = [:function(0), :function(1)]
  for class in 0..3 {
    things.append([:class(class), :method(class, 0), :method(class, 1)])
  }

  things
}

fn title(thing: Thing) -> Text {
  match thing {
    :function(number) => "f{number}"
    :class(number) => "C{number}"
    :method(class, name) => "C{class}.m{name}"
  }
}

// The lambda keeps a class's body from making calls on import.
fn body_of(user: Thing?, mentions: [Use]) -> Text {
  parts = mentions.filter(it => it.user == user).map(it => match it.target {
    :function(number) => "f{number}"
    :class(number) => "C{number}"
    :attribute(name) => "x.m{name}"
    :lookup(name) => "getattr(x, 'm{name}' + y)"
    :blind_lookup => "getattr(x, y)"
  })

  "lambda: [{parts.join(", ")}]\n"
}

fn program_of(mentions: [Use]) -> Text { body_of(none, mentions) + code_of(all_things(), mentions) }

fn code_of(things: [Thing], mentions: [Use]) -> Text {
  var code = ""
  for thing in things {
    code.add(match thing {
      :function(number) => "def f{number}(): "
      :class(number) => "class C{number}:\n  "
      :method(_, name) => "  def m{name}(self): "
    })

    code.add(body_of(thing, mentions))
  }

  code
}

// Whether the target finds the thing, when `kept` has the classes that can be reached.
fn finds(target: Target, thing: Thing, kept: [Thing]) -> Bool {
  match target {
    :function(number) => thing == :function(number)
    :class(number) => thing == :class(number)
    :attribute(name) | :lookup(name) =>
      thing is :method(class, own) and own == name and kept.has(:class(class))
    :blind_lookup => thing is :method(class, _) and kept.has(:class(class))
  }
}

fn kept_by(mentions: [Use]) -> List<Thing> {
  var kept = List<Thing>()
  for _ in all_things() {
    running = mentions.filter(it => it.user is not some(user) or kept.has(user))
    kept = all_things().filter(thing => running.any(it => finds(it.target, thing, kept)))
  }

  kept
}

fn needs(user: Thing, thing: Thing, mentions: [Use], kept: [Thing]) -> Bool {
  if user is :method(class, _) and thing == :class(class) { return true }
  mentions.any(
    it => it.user == user and it.target != :blind_lookup and finds(it.target, thing, kept)
  )
}

test "agrees with a model of classes, methods and lookups" (mentions: List<Use>) {
  live = kept_by(mentions.filter(it => it.target is not :lookup(_) | :blind_lookup))
  kept = kept_by(mentions)
  dead = all_things().filter(thing => not kept.has(thing))
  expected = dead.map(start => {
    batch = graph.reachable([start], a => {
      dead.filter(b => needs(a, b, mentions, kept) or needs(b, a, mentions, kept))
    })

    dead.filter(thing => batch.has(thing)).map(title)
  })

  project = project_of([("main.py", program_of(mentions))])
  found = sweep(project, Web(project), ["main.py"])
  titles = project.items.map(item => item.definition.title)
  expect Set.of(found.batches.map(batch => batch.items.map(at => titles[at]))) == Set.of(expected)
  expect found.uncertain.map(it => titles[it.item])
    == kept.filter(thing => not live.has(thing)).map(title)
}

// The same programs, with some of their functions and classes moved to a file that's left.
fn is_moved(thing: Thing, moved: [Thing]) -> Bool {
  moved.has(if thing is :method(class, _) { :class(class) } else { thing })
}

fn staying(mentions: [Use], left: [Thing]) -> List<Thing> {
  kept = kept_by(mentions)
  var stay = kept + left
  for _ in all_things() {
    standing = mentions.filter(it => {
      it.user is not some(user) or kept.has(user) or stay.has(user) and it.target != :blind_lookup
    })

    stay = all_things().filter(thing => {
      stay.has(thing) or standing.any(it => finds(it.target, thing, stay))
    })
  }

  stay
}

test "agrees with the model of classes, methods and lookups when a file is left" (
  mentions: List<Use>,
  moved: List<Thing>,
) {
  left = all_things().filter(thing => is_moved(thing, moved))
  mine = all_things().filter(thing => not left.has(thing))
  live = kept_by(mentions.filter(it => it.target is not :lookup(_) | :blind_lookup))
  kept = kept_by(mentions)
  stay = staying(mentions, left)
  dead = all_things().filter(thing => not kept.has(thing))
  shown = dead.filter(thing => not stay.has(thing))
  expected = shown.map(start => {
    batch = graph.reachable([start], a => dead.filter(b => {
      classes = if shown.has(a) and shown.has(b) { stay } else { kept }
      needs(a, b, mentions, classes) or needs(b, a, mentions, classes)
    }))

    shown.filter(thing => batch.has(thing)).map(title)
  })

  gen = "from main import *\n{code_of(left, mentions)}"
  main = "from gen import *\n{body_of(none, mentions)}{code_of(mine, mentions)}"
  project = project_of([("gen.py", gen), ("main.py", main)])
  found = sweep(project, Web(project), ["main.py"], Set.of([0]))
  titles = project.items.map(item => item.definition.title)
  expect Set.of(found.batches.map(batch => batch.items.map(at => titles[at]))) == Set.of(expected)
  expect found.uncertain.map(it => titles[it.item]).sorted()
    == mine.filter(thing => stay.has(thing) and not live.has(thing)).map(title).sorted()
}
