import glob
import ./helpers { items_of, project_of }

fn labels(entry: Str) -> Text {
  project = project_of([
    ("main.py", "def main(): pass"),
    ("src/lib/__init__.py", "from .till import Till"),
    ("src/lib/__main__.py", ""),
    ("src/lib/till.py", "class Till:\n  def open(self): pass\n  def close(self): pass"),
    ("tests/test_a.py", "def test_one(): pass\ndef helper(): pass"),
    ("tests/test_b.py", "def test_two(): pass"),
  ])

  found = find(project, entry)
  items_of(found).map(item => project.label(item)).join(" ")
}

test "an entry point is a file or a module" {
  expect labels(each("main.py", "./main.py", "main", "shop.main")) == "main.py"
  expect labels("lib") == "src/lib/__init__.py src/lib/__main__.py"
}

test "an entry point may name a definition, even one that's imported" {
  expect labels("main:main") == "main.py main.py:main"
  expect labels("lib:Till") == "src/lib/__init__.py src/lib/till.py:Till"
  expect labels("lib.till:Till.open") == "src/lib/till.py src/lib/till.py:Till.open"
}

test "an entry point's path and name may be patterns" {
  expect labels("tests/*:test_*")
    == "tests/test_a.py tests/test_b.py tests/test_a.py:test_one tests/test_b.py:test_two"
}

test "an entry point that matches nothing is refused" {
  expect labels(each("mian.py", "tests", "", ":main", "lib.")) fails BadEntry.no_such_file(_)
  expect labels(each("main:mian", "main.py:", "lib:Till.x")) fails BadEntry.no_such_name(_)
  expect labels("main\\") fails BadEntry.bad_pattern(_)
}

test "a path is also read without its folder, unless it plainly makes sense with it" {
  project = project_of([
    ("a.py", "A = B = 1"),
    ("tests/u/b.py", ""),
    ("shop/a.py", "A = 1\ntry: B = 1\nfinally: pass"),
    ("shop/tests/b.py", ""),
  ])
  (entry, expected) = each(
    ("shop/a.py:*", "shop/a.py:*"),
    ("shop/**/b.py", "shop/**/b.py"),
    ("shop/tests/u/b.py", "tests/u/b.py"),
    ("shop/c.py", "c.py"),
    ("shop/a.py:B", "shop/a.py:B a.py:B"),
    ("shop/tests/**/*.py", "shop/tests/**/*.py tests/**/*.py"),
  )
  expect readings(project, entry, "shop/").join(" ") == expected
}

const till = """
  from lib import Base, pay
  A, B = 1, 2
  class Drawer:
      def lock(self): pass
  class Till(Drawer, Base):
      def __open(self): pass
      class Key:
          def turn(self): pass
  """

fn covered(place: Str) -> Text {
  project = project_of([
    ("lib/__init__.py", "def pay(): pass\nclass Base:\n  def run(self): pass"),
    ("lib/__main__.py", ""),
    ("till.py", till),
  ])

  labels = find_place(project, place).keys().sorted().map(item => project.label(item))
  labels.join(" ").replace("till.py:", "")
}

test "a place that's a file or a module alone covers only its top-level code" {
  expect covered(each("till.py", "./till.py", "till", "shop.till")) == "till.py"
  expect covered("lib") == "lib/__init__.py"
  expect covered("*.py") == "lib/__init__.py lib/__main__.py till.py"
}

test "a place's name covers the definitions that match, and all that's inside them" {
  expect covered("till:Till") == "Till Till.__open Till.Key Till.Key.turn"
  expect covered("till.py:*.K*") == "Till.Key Till.Key.turn"
  expect covered("*.py:*") == "{covered("lib:*")} {covered("till:*")}"
  expect covered(each("till:A", "till:B")) == "A, B"
  expect covered(each("till:Till.__open", "till:Till._Till__open")) == "Till.__open"
}

test "a place doesn't cover what's imported or inherited" {
  place = each("till:pay", "till:Base.run", "till:Till.run", "till:Till.lock", "till:lock", "till:")
  expect covered(place) fails BadEntry.no_such_name(_)
  expect covered("tlil.py") fails BadEntry.no_such_file(_)
  expect covered("till:\\") fails BadEntry.bad_pattern(_)
}

fn places_in(files: [(Str, Str)]) -> List<Text> {
  project = project_of(files)
  List.filled_by(project.items.size, item => place_of(project, item))
}

test "a place is written as one word" {
  expect places_in([("a/b.py", "A, B = C = 1, 2\nclass D:\n  def __e(self): pass")])
    == ["a/b.py", "a/b.py:A", "a/b.py:D", "a/b.py:D.__e"]
  expect places_in([("my app.py", ""), ("#a.py", ""), ("b:c.py", ""), ("[id].py", "")])
    == ["my?app.py", "./#a.py", "b?c.py", "[id].py"]
}

test "a file's place covers that file, and none whose name is like it" {
  odd = each(" ", ":", "#", "*", "?", "[_]", "[", "\\", "\t", "\n", "\u{200e}", "é ", "[[:x:]]")
  shape = each("IT.py", "aITb.py", "aIT/IT")
  paths = [shape.replace("IT", odd), shape.replace("IT", "_"), shape.replace("IT", "é_")]
  project = project_of(paths.map(path => (path[..], "def f(): pass")))
  for item in 0..project.items.size {
    place = place_of(project, item)
    expect place.words().list() == [place] and not place.starts_with("#")
    expect find_place(project, place).keys() == [item]
  }
}

table Step    | text: Str {
  a           | "a/"
  b           | "b/"
  any_letter  | "?/"
  either      | "[ab]/"
  star        | "*/"
  ends_with_a | "**a/"
  begins_a    | "a**/"
  folders     | "**/"
  three_stars | "***/"
}

type Steps = List<Step> where it.size <= 5

const tree: List<Text> = """
  x.py ax.py a/x.py a/ax.py b/x.py ab/x.py ba/x.py a/a/x.py a/b/x.py b/a/x.py a/b/a/x.py a/a/b/b/x.py
  """.words()
  .map(word => Text(word))

// The model writes out each **/, once as no folder and once as some.
fn written_out(steps: [Step], name: Str) -> List<Text> {
  first = steps.first() else return [name]
  rest = written_out(steps[1..], name)
  if first is :folders | :three_stars {
    rest + rest.map(end => "*/{end}")
  } else {
    rest.map(end => "{first.text}{end}")
  }
}

test "a path matches all that --exclude would, and no more than a * may" (steps: Steps) {
  project = project_of(tree.map(path => (path[..], "")))
  for name in ["x.py", "*x.py"] {
    pattern = steps.map(step => step.text).join("") + name
    run = find(project, pattern).holders catch BadEntry.no_such_file(_) { [] }
    places = find_place(project, pattern).keys() catch BadEntry.no_such_file(_) { [] }
    found = run.map(item => project.label(item))
    excluded = glob.parse_gitignore("/{pattern}")
    expect tree.all(path => found.has(path) or not excluded.ignores(path, false))
    expect places == run
      and found == tree.filter(path => {
        written_out(steps, name).any(plain => glob.fnmatch(plain, path, glob.Options {}))
      })
  }
}

test "a pattern may have many **/" {
  project = project_of([("{"a/".repeat(40)}x.py", "")])
  expect find(project, "{"**/a/".repeat(40)}**/x.py").holders == [0]
  expect find(project, "{"**/a/".repeat(41)}**/x.py") fails BadEntry.no_such_file(_)
}
