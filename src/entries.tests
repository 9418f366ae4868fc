import ./helpers { items_of, label_of, project_of }

fn labels(entry: Str) -> Text {
  project = project_of([
    ("main.py", "def main(): pass"),
    ("src/lib/__init__.py", "from .till import Till"),
    ("src/lib/__main__.py", ""),
    ("src/lib/till.py", "class Till:\n  def open(self): pass\n  def close(self): pass"),
    ("tests/test_a.py", "def test_one(): pass\ndef helper(): pass"),
    ("tests/test_b.py", "def test_two(): pass"),
  ])

  found = find(project, entry)
  items_of(found).map(item => label_of(project, item)).join(" ")
}

test "an entry point is a file or a module" {
  expect labels(each("main.py", "./main.py", "main", "shop.main")) == "main.py"
  expect labels("lib") == "src/lib/__init__.py src/lib/__main__.py"
}

test "an entry point may name a definition, even one that's imported" {
  expect labels("main:main") == "main.py main.py:main"
  expect labels("lib:Till") == "src/lib/__init__.py src/lib/till.py:Till"
  expect labels("lib.till:Till.open") == "src/lib/till.py src/lib/till.py:Till.open"
}

test "an entry point's path and name may be patterns" {
  expect labels("tests/*:test_*")
    == "tests/test_a.py tests/test_b.py tests/test_a.py:test_one tests/test_b.py:test_two"
}

test "an entry point that matches nothing is refused" {
  expect labels(each("mian.py", "tests", "", ":main", "lib.")) fails BadEntry.no_such_file(_)
  expect labels(each("main:mian", "main.py:", "lib:Till.x")) fails BadEntry.no_such_name(_)
  expect labels("main\\") fails BadEntry.bad_pattern(_)
}

test "a path is also read without its folder, unless it plainly makes sense with it" {
  project = project_of([
    ("a.py", "A = B = 1"),
    ("tests/u/b.py", ""),
    ("shop/a.py", "A = 1\ntry: B = 1\nfinally: pass"),
    ("shop/tests/b.py", ""),
  ])
  (entry, expected) = each(
    ("shop/a.py:*", "shop/a.py:*"),
    ("shop/**/b.py", "shop/**/b.py"),
    ("shop/tests/u/b.py", "tests/u/b.py"),
    ("shop/c.py", "c.py"),
    ("shop/a.py:B", "shop/a.py:B a.py:B"),
    ("shop/tests/**/*.py", "shop/tests/**/*.py tests/**/*.py"),
  )
  expect readings(project, entry, "shop/").join(" ") == expected
}

const till = """
  from lib import Base, pay
  A, B = 1, 2
  class Drawer:
      def lock(self): pass
  class Till(Drawer, Base):
      def __open(self): pass
      class Key:
          def turn(self): pass
  """

fn covered(place: Str) -> Text {
  project = project_of([
    ("lib/__init__.py", "def pay(): pass\nclass Base:\n  def run(self): pass"),
    ("lib/__main__.py", ""),
    ("till.py", till),
  ])

  labels = find_place(project, place).keys().sorted().map(item => label_of(project, item))
  labels.join(" ").replace("till.py:", "")
}

test "a place that's a file or a module alone covers only its top-level code" {
  expect covered(each("till.py", "./till.py", "till", "shop.till")) == "till.py"
  expect covered("lib") == "lib/__init__.py"
  expect covered("*.py") == "lib/__init__.py lib/__main__.py till.py"
}

test "a place's name covers the definitions that match, and all that's inside them" {
  expect covered("till:Till") == "Till Till.__open Till.Key Till.Key.turn"
  expect covered("till.py:*.K*") == "Till.Key Till.Key.turn"
  expect covered("*.py:*") == "{covered("lib:*")} {covered("till:*")}"
  expect covered(each("till:A", "till:B")) == "A, B"
  expect covered(each("till:Till.__open", "till:Till._Till__open")) == "Till.__open"
}

test "a place is read without its folder only if it matches nothing with it" {
  project = project_of([("a.py", ""), ("b.py", ""), ("shop/a.py", "")])
  (place, expected) =
    each(("shop/a.py", "shop/a.py"), ("shop/**/a.py", "shop/a.py"), ("shop/b.py", "b.py"))
  expect read_place(project, place, "shop/").map(item => label_of(project, item)) == [expected]
}

test "a place doesn't cover what's imported or inherited" {
  place = each("till:pay", "till:Base.run", "till:Till.run", "till:Till.lock", "till:lock", "till:")
  expect covered(place) fails BadEntry.no_such_name(_)
  expect covered("tlil.py") fails BadEntry.no_such_file(_)
  expect covered("till:\\") fails BadEntry.bad_pattern(_)
}
