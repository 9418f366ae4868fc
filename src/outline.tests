fn spans(source: [u8]) -> List<Text> {
  Python.outline(source).definitions[1..]
    .map(it => "{it.kind.word} {it.title} {it.first_line}+{it.line_count}")
}

test "finds classes, functions, methods and constants, with their decorators" {
  source = """
    LIMIT: int = 3
    @(
        cached
    )
    def load():
        def inner(): pass
    class Shop:
        size = 1
        async def close(self): pass
        class Till: pass
    if LIMIT:
        A, B = 1, 2  # a pair
    """
  expect spans(source) == [
    "constant LIMIT 1+1",
    "function load 2+5",
    "class Shop 7+4",
    "method Shop.close 9+1",
    "class Shop.Till 10+1",
    "constant A, B 12+1",
  ]
}

test "an assignment that can't be deleted by itself is top-level code" {
  source = each(
    "A = 1; B = 2",
    "if x: A = 1",
    "x(); \\\nA = 1",
    "A = shop.size = 1",
    "A = (b := 1)",
    "for x in y:\n  A = x",
    "try:\n  A = unicode\nexcept NameError: pass",
  )
  expect spans(source).is_empty()
}

test "lines are counted as Python counts them" {
  expect spans("A = 'é'\r\n\u{c}\rB = 2") == ["constant A 1+1", "constant B 3+1"]
  expect Python.outline("").line_count == 0 and Python.outline("\n\nA = 1").line_count == 3
}

test "a file may declare its encoding" {
  expect spans(concat(["# coding: latin-1\ncaf", [0xe9], " = 1"])) == ["constant café 2+1"]
  expect spans("\u{feff}A = 1") == ["constant A 1+1"]
}

test "what isn't Python 3 is refused" {
  expect Python.outline("\nx = = 1") fails BadSource { message: "line 2: invalid syntax" }
  expect Python.outline(each("a\u{0}", "# coding: nope", "# coding: hex")) fails BadSource { .. }
  expect Python.outline(concat(["\n\nx = '", [0xe9], "'"])) fails BadSource { .. }
  expect Python.outline("x = {"-".repeat(100_000)}1") fails BadSource { .. }
}

test "any bytes give an outline or a reason" (source: List<u8>) {
  _ = Python.outline(source) catch BadSource(_) { return }
}
