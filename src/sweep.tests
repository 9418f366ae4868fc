import ./helpers { project_of }

// Each batch's line count and items.
fn ranked(files: [(Str, Str)], entry_points: [Text]) -> List<Text> {
  project = project_of(files)
  sweep(project, entry_points).batches.map(batch => {
    labels = batch.items.map(item => project.label(item)).join(" ")
    "{batch.line_count}: {labels.replace("main.py:", "")}"
  })
}

const shop = """
  def ping(): return pong()
  class Base:
      def lock(self): pass
  class Till(Base):
      def open(self): pass
      def count(self):
          return 0
  def pong(): return ping()
  A = 1
  B = 2
  """

test "batches are ranked by their lines, and then by their order in the folder" {
  expect ranked([("main.py", shop)], ["main.py"])
    == ["6: Base Base.lock Till Till.open Till.count", "2: ping pong", "1: A", "1: B"]
}

test "a class that's an entry point keeps all of its methods, but a method keeps only itself" {
  expect ranked([("main.py", shop)], ["main:Till", "main:ping"]) == ["1: A", "1: B"]
  expect ranked([("main.py", shop)], ["main:Till.open", "main:?"])
    == ["2: ping pong", "2: Till.count", "1: Base.lock"]
}

test "a file that nothing imports goes whole, with what only it uses" {
  files = [
    ("main.py", "import a"),
    ("a.py", "def f(): pass"),
    ("old.py", "# Old\nfrom a import f\n\ndef g(): pass\n"),
  ]
  expect ranked(files, ["main.py"]) == ["5: a.py:f old.py old.py:g"]
}

test "a dead method goes with the dead code that uses its name" {
  code = "class A:\n  def b(self): pass\ndef f(x): x.b()\ndef g(x): x.c()\ndef h(x): x.c()\nA()"
  expect ranked([("main.py", code)], ["main.py"]) == ["2: A.b f", "1: g", "1: h"]
}

test "a dead lookup goes with what it aims at, but not with everything" {
  code = "def on_a(): pass\ndef f(x): globals()['on_' + x]"
  expect ranked([("main.py", code)], ["main.py"]) == ["2: on_a f"]

  blind = "class A:\n  def b(self): pass\ndef f(x): getattr(__import__(x), x)\nA()"
  expect ranked([("main.py", blind), ("a.py", "#")], ["main.py"]) == ["1: A.b", "1: f", "1: a.py"]
}

test "so does a dead lookup in whichever module is running" {
  code = "def f(): pass\ndef g(x): x.f_globals[KEY]\ndef h(x): x.f"
  expect ranked([("main.py", code.replace("KEY", "'f'"))], ["main.py"]) == ["3: f g h"]
  expect ranked([("main.py", code.replace("KEY", "x"))], ["main.py"]) == ["1: f", "1: g", "1: h"]
}

test "a dead file goes with the names in an __all__ that it borrows" {
  files = [
    ("main.py", "import a, b"),
    ("a.py", "def f(): pass"),
    ("b.py", "__all__ = ['f']\ndef f(): pass"),
    ("old.py", "from a import *\nimport b\n__all__ = b.__all__"),
  ]
  expect ranked(files, ["main.py"]) == ["4: a.py:f old.py old.py:__all__"]
}

const shapes = """
  import abc
  class Shape(abc.ABC):
      @abc.abstractmethod
      def area(self): pass
  class Square(Shape):
      def area(self): pass
  Square()
  """

test "an override can't be deleted without its abstract method" {
  renamed = "from abc import abstractmethod as must\n{shapes.replace("abc.abstractmethod", "must")}"
  code = each(shapes, renamed)
  expect ranked([("main.py", code)], ["main.py"]) == ["3: Shape.area Square.area"]
}

test "a call from outside may go to an override" {
  code = shapes.replace("@abc.abstractmethod", "")
  entry: Text = each("main:Shape", "main:Shape.area")
  expect ranked([("main.py", code)], [entry]).is_empty()
}

// The model's programs have functions f0 to f5, with the even ones in m0.py and the odd in m1.py.
const function_count = 6

type Function = Int where 0 <= it < function_count
type Style = plain | module | renamed
data Call { caller: Function, callee: Function, style: Style }

fn call_line(call: Call) -> Text {
  module = "m{call.callee % 2}"
  match call.style {
    :plain if call.caller % 2 == call.callee % 2 => "  f{call.callee}()\n"
    :plain | :module => "  {module}.f{call.callee}()\n"
    :renamed => "  from {module} import f{call.callee} as g; g()\n"
  }
}

fn module_code(module: Int, calls: [Call]) -> Text {
  var code = "import m0, m1\n"
  for function in module..function_count by 2 {
    code.add("def f{function}():\n  pass\n")
    for call in calls {
      if call.caller == function { code.add(call_line(call)) }
    }
  }

  code
}

fn spread(starts: [Int], edges: [(Int, Int)]) -> Set<Int> {
  var found = Set.of(starts)
  for _ in 0..function_count {
    for (from, to) in edges {
      if found.has(from) { _ = found.add(to) }
    }
  }

  found
}

test "agrees with a model of who calls whom" (calls: List<Call>, called: List<Function>) {
  edges = calls.map(call => (Int(call.caller), Int(call.callee)))
  alive = spread(called.map(function => Int(function)), edges)
  among_dead = edges.filter(((from, to)) => not alive.has(from) and not alive.has(to))
  either_way = among_dead + among_dead.map(((from, to)) => (to, from))

  var expected = Set<Text>()
  for function in 0..function_count {
    if alive.has(function) { continue }
    batch = spread([function], either_way).keys()
    lines = 2 * batch.size + calls.count(call => batch.has(call.caller))
    _ = expected.add("{lines}: {batch.map(it => "m{it % 2}.py:f{it}").sorted().join(" ")}")
  }

  even = module_code(0, calls)
  odd = module_code(1, calls)
  entry_points: List<Text> = ["m0.py"]
  named = called.map(function => "m{function % 2}:f{function}")
  found = ranked([("m0.py", even), ("m1.py", odd)], entry_points + named)
  expect found.sorted() == expected.keys().sorted()
}
