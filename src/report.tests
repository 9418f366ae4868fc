import graph
import ./helpers { project_of }
import ./links { Web }

fn report_on(files: [(Str, Str)], entry_points: [Text], left: [Size] = []) -> Text {
  project = project_of(files)
  render(project, sweep.sweep(project, Web(project), entry_points, Set.of(left)))
}

test "rows go by file, then by line, then from left to right, and a * has none" {
  files = [
    ("a.py", "A = B = 1"),
    ("b.py", "from a import *"),
    ("c.py", "def f(): A\nfrom b import B, A; from a import A as A, \\\n  B as C\nD = C"),
  ]
  expect report_on(files, ["c.py"]) == """
    Batch 1: 3 lines
      a.py:1  constant A, B
      c.py:1  function f
      c.py:2  import B
      c.py:2  import A
      c.py:2  import A as A
      c.py:3  import B as C
      c.py:4  constant D

    3 dead in 1 batch, 3 lines to remove.

    """
}

test "a name that's bound more than once is listed with each of its dead targets" {
  files = [
    ("a.py", "if x:\n  F = 1\nelse:\n  from b import F"),
    ("b.py", "F = 2"),
    ("c.py", "from a import F"),
  ]
  first = "Batch 1: 1 line\n  a.py:2  constant F\n  c.py:1  import F\n\n"
  second = "Batch 2: 1 line\n  a.py:4  import F\n  b.py:1  constant F\n  c.py:1  import F\n\n"
  expect report_on(files, ["c"]) == "{first}{second}2 dead in 2 batches, 2 lines to remove.\n"
  expect report_on(files, ["c", "b:F"]) == "{first}1 dead in 1 batch, 1 line to remove.\n"
}

test "the doubt about __all__ is at its statement's first line" {
  statement = each("__all__ = [\n  y]", "x and (\n  __all__.append(y))")
  expect report_on([("a.py", "A = 1\n{statement}")], ["a"])
    .contains("a.py:1  constant A  computed lookup at a.py:2\n")
}

test "a computed import is still the reason, though its string names the module too" {
  files = [("p/__init__.py", "import_module(__name__ + '.a')"), ("p/a.py", "")]
  expect report_on(files, ["p"]).contains("p/a.py  whole file  computed import at p/__init__.py:1")
}

test "the doubt about a runner's function is at its first line, or where its name is imported" {
  code = "from b import (\n  f,\n  g as load_tests)\n@staticmethod\ndef setUpModule(): pass"
  report = report_on([("a.py", code), ("b.py", "def f(): pass\ndef g(): pass")], ["a"])
  expect report.contains("function setUpModule  function that libraries call at a.py:4\n")
  expect report.contains("function g            function that libraries call at a.py:3\n")
}

test "a method whose name is mentioned has the doubt of its class" {
  expect report_on([("a.py", "class A:\n  def b(self): pass\nx.b\nglobals()[y]")], ["a"])
    .contains("a.py:2    method A.b  computed lookup at a.py:4\n")
}

test "if an entry point leads to two doubts, the reason is the one that a variable leads to" {
  code = """
    from b import f
    class A:
        def run(self): globals()['X' + y]
    try: V = A
    finally: pass
    X = 1
    """
  files = [("a.py", code), ("b.py", "import a\ndef f(): getattr(a, 'X' + y)")]
  expect report_on(files, ["a:[Vf]"]).contains("constant X  computed lookup at a.py:3\n")
}

// The model's functions are shared by imports. fN is in file m(N % 3), and each file is imported.
const function_count = 6

type Function = Int where 0 <= it < function_count
type FileNumber = Int where 0 <= it < 3
type Standing = at_top | in_if | in_else | in_try
type User = nobody | function(Function) | exports | entry_point | lookup

// The import at position N binds the name gN.
data Shared {
  file: FileNumber,
  target: Function,
  is_relayed: Bool,  // It takes the function from the last import of it, if there's one.
  standing: Standing,
  user: User,
}

fn import_code(imports: [Shared], at: Size) -> Text {
  it = imports[at]
  earlier = imports[..at].find_last_where(other => other.target == it.target)
  line = if it.is_relayed and earlier is some(relay) {
    "from m{imports[relay].file} import g{relay} as g{at}"
  } else {
    "from m{it.target % 3} import f{it.target} as g{at}"
  }

  match it.standing {
    :at_top => "{line}\n"
    :in_if => "if x: {line}\n"
    :in_else => "if x: pass\nelse:\n  {line}\n"
    :in_try => "try: {line}\nexcept ImportError: pass\n"
  }
}

fn file_code(file: Int, imports: [Shared]) -> Text {
  var code = "import m0, m1, m2\n__all__ = []\n"
  for at, it in imports {
    if it.file != file { continue }
    code.add(import_code(imports, at))
    if it.user is :exports { code.add("__all__.append('g{at}')\n") }
    if it.user is :lookup { code.add("globals()[x + 'g{at}']\n") }
  }

  for function in file..function_count by 3 {
    code.add("def f{function}(): pass")
    for at, it in imports {
      if it.user != :function(function) { continue }
      code.add(if it.file == file { "; g{at}()" } else { "; m{it.file}.g{at}()" })
    }

    code.add("\n")
  }

  code
}

// Each batch's rows, without their places.
fn printed_batches(imports: [Shared], left: [FileNumber]) -> List<Text> {
  code = List.filled_by(3, file => file_code(file, imports))
  var entry_points: List<Text> = ["m0.py"]
  for at, it in imports {
    if it.user is :entry_point { entry_points.push("m{it.file}:g{at}") }
  }

  files = [("m0.py", code[0][..]), ("m1.py", code[1][..]), ("m2.py", code[2][..])]
  text = report_on(files, entry_points, left.map(file => Size(file)))
  text.split_text("\n\n").filter(part => part.starts_with("Batch")).map(part => {
    part.lines()[1..].map(line => line.words().list()[1..].join(" ")).sorted().join(", ")
  })
}

fn expected_batches(imports: [Shared], left: [FileNumber]) -> List<Text> {
  var used = List<Function>(), calls = List<(Function, Function)>()
  for it in imports {
    if it.user is :function(caller) { calls.push((caller, it.target)) }
    if it.standing == :in_try or it.user is :exports | :entry_point | :lookup {
      used.push(it.target)
    }
  }

  kept = reached(used, calls)
  in_left = List.filled_by(function_count, it => Function(it)).filter(it => left.has(it % 3))
  imported = imports.filter(it => left.has(it.file)).map(it => it.target)
  staying = reached(used + in_left + imported, calls)
  among_dead = calls.filter(((_, to)) => not kept.has(to))
  either_way = among_dead + among_dead.map(((from, to)) => (to, from))
  var expected = List<Text>()
  for function in 0..function_count {
    if staying.has(function) { continue }
    batch = reached([function], either_way).difference(staying)
    var rows = batch.keys().map(it => "function f{it}")
    for at, it in imports {
      if batch.has(it.target) {
        rows.push(import_code(imports, at).words().list().last_items(4).join(" "))
      }
    }

    expected.push_unique(rows.sorted().join(", "))
  }

  expected
}

fn reached(starts: [Function], calls: [(Function, Function)]) -> Set<Function> {
  graph.reachable(starts, from => calls.filter(call => call.0 == from).map(call => call.1))
}

test "an import keeps its target only as alive as what uses the name" (imports: List<Shared>) {
  expect printed_batches(imports, []).sorted() == expected_batches(imports, []).sorted()
}

test "an import in a left file keeps its target out of the batches" (imports: List<Shared>) {
  left: List<FileNumber> = each([0], [1, 2])
  expect printed_batches(imports, left).sorted() == expected_batches(imports, left).sorted()
}
