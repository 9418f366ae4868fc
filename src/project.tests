import ./helpers { label_of, project_of }

// What the last expression in the first file may stand for, and then its loose names.
fn meanings(files: [(Str, Str)]) -> Text {
  project = project_of(files)
  mention = project.items[0].definition.mentions.last() else panic("it mentions nothing")
  :value(reference) = mention.use else panic("it ends with an import")
  found = project.resolve(0, reference)
  shown = found.meanings.map(meaning => match meaning {
    :item(item) => label_of(project, item)
    :module(at) => project.modules[at].files.map(file => project.files[file].path).join("+")
    :outside(name) => "<{name}>"
    :variable(_) => "variable"
    :lookup(_) => "lookup"
    :unknown => "?"
  })

  (shown.sorted() + found.loose_names.map(name => ".{name}")).join(" ")
}

const f = "def f(): pass"

test "a name means its definition in the module that was imported, and in no other" {
  code = each(
    "import a\na.f",
    "import a as b\nb.f",
    "from a import f as g\ng",
    "from a import *\nf",
    "from .a import f\nf",
    "from . import a\na.f",
    "import shop.a\nshop.a.f",
  )
  expect meanings([("main.py", code), ("a.py", f), ("b.py", f)]) == "a.py:f"
}

test "imports are followed through a package, and around a cycle" {
  expect meanings([
    ("main.py", "import p\np.g"),
    ("p/__init__.py", "from .q.a import *"),
    ("p/q/a.py", "from .. import *\nfrom ..b import f as g"),
    ("p/b.py", f),
  ]) == "p/b.py:f"
}

test "every binding of a name counts" {
  code = "if x:\n  from a import f\nelse:\n  def f(): pass\nfor f in y: f"
  expect meanings([("main.py", code), ("a.py", f)]) == "? a.py:f main.py:f"
}

test "a name that top-level code sets with = is one variable, however else it's assigned" {
  expect meanings([("main.py", "try: a = 1\nfinally: a = 2\nfor a in b: a")]) == "variable"
}

test "an import may start in any folder" {
  expect meanings([("bin/main.py", "import a\na"), ("src/a/__init__.py", ""), ("bin/a.py", "")])
    == "bin/a.py src/a/__init__.py"
}

test "a module in a package doesn't hide a library of the same name" {
  expect meanings([("p/main.py", "from a import f\nf"), ("p/__init__.py", ""), ("p/a.py", f)])
    == "<a.f> p/a.py:f"
}

test "an attribute is loose unless it's found in a module" {
  expect meanings([("main.py", "import os\nos.path.join")]) == "<os.path.join> .path .join"
  expect meanings([("main.py", "import a\na.f.g"), ("a.py", f)]) == "? .g"
  expect meanings([("main.py", "import a\na.g"), ("a.py", f)]) == "? .g"
  expect meanings([("main.py", "from ...... import a\na")]) == "?"
  expect meanings([("main.py", "print")]) == "<print>"
}
