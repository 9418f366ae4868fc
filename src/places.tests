import ./entries { find_place }
import ./helpers { project_of }

fn places_in(files: [(Str, Str)]) -> List<Text> {
  project = project_of(files)
  List.filled_by(project.items.size, item => place_of(project, item))
}

test "a place is written as one word" {
  expect places_in([("a/b.py", "A, B = C = 1, 2\nclass D:\n  def __e(self): pass")])
    == ["a/b.py", "a/b.py:A", "a/b.py:D", "a/b.py:D.__e"]
  expect places_in([("my app.py", ""), ("#a.py", ""), ("b:c.py", ""), ("[id].py", "")])
    == ["my?app.py", "./#a.py", "b?c.py", "[id].py"]
}

test "a file's place covers that file, and none whose name is like it" {
  odd = each(" ", ":", "#", "*", "?", "[_]", "[", "\\", "\t", "\n", "\u{200e}", "é ", "[[:x:]]")
  shape = each("IT.py", "aITb.py", "aIT/IT")
  paths = [shape.replace("IT", odd), shape.replace("IT", "_"), shape.replace("IT", "é_")]
  project = project_of(paths.map(path => (path[..], "def f(): pass")))
  for item in 0..project.items.size {
    place = place_of(project, item)
    expect place.words().list() == [place] and not place.starts_with("#")
    expect find_place(project, place).keys() == [item]
  }
}
