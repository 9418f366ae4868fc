import ./helpers { every_lookup, label_of, lookup_imports, project_of, renaming_tool }

// Each question's place, lines and count, when the first file is the entry point.
fn asked(files: [(Str, Str)]) -> List<Text> {
  project = project_of(files)
  list(project, Web(project), [Text(files[0].0)]).map(it => {
    "{label_of(project, it.place).trim_prefix("main.py:")} {it.lines} {it.keeps}"
  })
}

fn asked_in(code: Str) -> List<Text> { asked([("main.py", code)]) }

test "a lookup isn't listed if it's dead, or if only a lookup leads to it" {
  lookup = each(every_lookup)
  code = "{lookup_imports}\ndef f(x, y): {lookup}\ndef old(x, y): {lookup}\nglobals()['f' + y]"
  expect asked([("main.py", code), ("tool.py", renaming_tool)]) == ["main.py [4] 1"]
}

test "a lookup that's uncertain for another reason is listed, even if it keeps nothing" {
  expect asked_in("import os\n@register\ndef f(x): getattr(os, x)") == ["f [3] 0"]
}

test "what other doubts keep isn't counted" {
  expect asked_in("@register\ndef f(): g()\ndef g(): pass\ndef h(): pass\nglobals()")
    == ["main.py [5] 1"]
}

test "what two places both keep counts for each, and what takes both counts for neither" {
  code = """
    class A:
        def b(self): pass
    def f(x): globals()["A" + x]
    def g(x): globals()["A" + x]
    def h(x): getattr(x, x)
    f, g, h
    """
  expect asked_in(code) == ["f [3] 1", "g [4] 1", "h [5] 0"]
}

test "a place's lines are in order and given once, with those that run on import" {
  code = "@wrap(\n  eval(x))\ndef f(x):\n  eval(x), eval(x)\n  return (x.__dict__\n    if eval(x) else 0)"
  expect asked_in(code) == ["f [2, 4, 5, 6] 0"]
}

test "places that keep as much go in the folder's order, and then by the first lookup's line" {
  code = "import a, b\ndef f(x): x.__dict__\nf.__dict__\ndef g(x): x.__dict__\ng"
  files = [("main.py", code), ("a.py", "x.__dict__"), ("b.py", "globals()\nB = 1")]
  expect asked(files) == ["b.py [1] 1", "f [2] 0", "main.py [3] 0", "g [4] 0", "a.py [1] 0"]
}
