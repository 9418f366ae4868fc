import ./helpers { project_of }

fn labels(entry: Str) -> Text {
  project = project_of([
    ("main.py", "def main(): pass"),
    ("src/lib/__init__.py", "from .till import Till"),
    ("src/lib/__main__.py", ""),
    ("src/lib/till.py", "class Till:\n  def open(self): pass\n  def close(self): pass"),
    ("tests/test_a.py", "def test_one(): pass\ndef helper(): pass"),
    ("tests/test_b.py", "def test_two(): pass"),
  ])

  found = find(project, entry)
  (found.holders + found.named).map(item => project.label(item)).join(" ")
}

test "an entry point is a file or a module" {
  expect labels(each("main.py", "./main.py", "main", "shop.main")) == "main.py"
  expect labels("lib") == "src/lib/__init__.py src/lib/__main__.py"
}

test "it may name a definition, even one that's imported" {
  expect labels("main:main") == "main.py main.py:main"
  expect labels("lib:Till") == "src/lib/__init__.py src/lib/till.py:Till"
  expect labels("lib.till:Till.open") == "src/lib/till.py src/lib/till.py:Till.open"
}

test "paths and names may be patterns" {
  expect labels("tests/*:test_*")
    == "tests/test_a.py tests/test_b.py tests/test_a.py:test_one tests/test_b.py:test_two"
}

test "one that matches nothing is refused" {
  expect labels(each("mian.py", "tests", "", ":main", "lib.")) fails BadEntry.no_such_file(_)
  expect labels(each("main:mian", "main.py:", "lib:Till.x")) fails BadEntry.no_such_name(_)
  expect labels("main\\") fails BadEntry.bad_pattern(_)
}
