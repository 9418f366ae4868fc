import ./entries { BadEntry, find, find_place }
import ./helpers { label_of, project_of }

table Step    | text: Str {
  a           | "a/"
  b           | "b/"
  any_letter  | "?/"
  either      | "[ab]/"
  star        | "*/"
  ends_with_a | "**a/"
  begins_a    | "a**/"
  folders     | "**/"
  three_stars | "***/"
}

type Steps = List<Step> where it.size <= 5

const tree: List<Text> = """
  x.py ax.py a/x.py a/ax.py b/x.py ab/x.py ba/x.py a/a/x.py a/b/x.py b/a/x.py a/b/a/x.py a/a/b/b/x.py
  """.words()
  .map(word => Text(word))

// The model writes out each **/, once as no folder and once as some.
fn written_out(steps: [Step], name: Str) -> List<Text> {
  first = steps.first() else return [name]
  rest = written_out(steps[1..], name)
  if first is :folders | :three_stars {
    rest + rest.map(end => "*/{end}")
  } else {
    rest.map(end => "{first.text}{end}")
  }
}

test "a path matches all that --exclude would, and no more than a * may" (steps: Steps) {
  project = project_of(tree.map(path => (path[..], "")))
  for name in ["x.py", "*x.py"] {
    pattern = steps.map(step => step.text).join("") + name
    run = find(project, pattern).holders catch BadEntry.no_such_file(_) { [] }
    places = find_place(project, pattern).keys() catch BadEntry.no_such_file(_) { [] }
    found = run.map(item => label_of(project, item))
    excluded = glob.parse_gitignore("/{pattern}")
    expect tree.all(path => found.has(path) or not excluded.ignores(path, false))
    expect places == run
      and found == tree.filter(path => {
        written_out(steps, name).any(plain => glob.fnmatch(plain, path, glob.Options {}))
      })
  }
}

test "a pattern may have many **/" {
  project = project_of([("{"a/".repeat(40)}x.py", "")])
  expect find(project, "{"**/a/".repeat(40)}**/x.py").holders == [0]
  expect find(project, "{"**/a/".repeat(41)}**/x.py") fails BadEntry.no_such_file(_)
}
