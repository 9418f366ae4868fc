// What Python's own parser says about one file. outline.py answers the port, and never runs the
// code that it reads.

pub type LineNumber = Size where it >= 1

pub table Kind | word: Str {
  file         | "file"
  class        | "class"
  function     | "function"
  method       | "method"
  constant     | "constant"
}

// A piece of a file that could be deleted. It has its lines to itself, apart from the definitions
// inside it.
pub data Definition {
  kind: Kind,
  title: Text,        // Such as Shop.close.
  names: List<Text>,  // What it can be looked up by. `A = B = 1` has two.
  owner: Size?,       // The position of the class or the file that it's in.
  first_line: LineNumber,
  line_count: Size,
}

pub data Outline {
  line_count: Size,
  // The file itself, which stands for its top-level code, and then the rest in order.
  definitions: List<Definition>,
}

pub data BadSource { message: Text }

pub port Python {
  outline(source: [u8]) readonly -> Outline fails BadSource
}
