// What Python's own parser says about one file. outline.py answers the port, and never runs the
// code that it reads.

pub type LineNumber = Size where it >= 1

pub table Kind | word: Str {
  file         | "file"
  class        | "class"
  function     | "function"
  method       | "method"
  constant     | "constant"
}

// A module as an import names it. `..a.b` has level 2, and an absolute name has level 0.
pub data ModuleName { level: Size, parts: List<Text> }

// What an import gives a name to: a module, or one member of it.
pub data Import { module: ModuleName, member: Text? }

// One of the names in `from a import b, c as d`.
pub data ImportedName { module: ModuleName, member: Text, new_name: Text? }

pub fn ImportedName.target(self) -> Import { Import { module: @module, member: @member } }

pub type Root =
  | global(Text)      // A name that no function around it binds.
  | imported(Import)  // A name that an import inside a function binds.
  | this_module
  | unknown  // Any other value, such as a parameter or the result of a call.

// An expression such as `shop.till.open`.
pub data Reference { root: Root, attributes: List<Text> }

// What's known of a computed name. Each * stands for any text, as in visit_*.
pub type Pattern = Text

// What's put in a file's `__all__`.
pub type Export =
  | written(Text)
  | all_of(Reference)  // The names in the `__all__` of this, which is most likely a module.
  | computed

pub type Use =
  | value(Reference)  // The code may do anything with it.
  | imported(Import)  // It has to exist, but is only given a name.
  | top_import(ImportedName)  // The same, where only `if`s surround it, so it can be taken out.
  | lookup(Reference, Pattern)  // One of its attributes is looked up by a computed name.
  | computed_import(Pattern)  // It's relative to the file's folder if it begins with a dot.
  | quoted(List<Text>)  // A string such as "shop.cli:main", which may be a name for something.
  | quoted_own(Reference)  // The same, where `__name__` or `__package__` gives the module.
  | exported(Export)
  | running_module  // It gets hold of some module that has run, as `import __main__` does.

pub data Mention {
  use: Use,
  line: LineNumber,
  is_setup: Bool,  // It's evaluated on import, as a default is and a function's body isn't.
}

pub data Call { callee: Reference, line: LineNumber, is_decorator: Bool }

// A global name that an import binds.
pub data Alias {
  name: Text,
  target: Import,
  renames_lookup: Bool,  // As in `from importlib import import_module as load`.
}

// A piece of a file that could be deleted. It has its lines to itself, apart from the definitions
// inside it.
pub data Definition {
  kind: Kind,
  title: Text,        // Such as Shop.close.
  names: List<Text>,  // What it can be looked up by. `A = B = 1` has two.
  owner: Size?,       // The position of the class or the file that it's in.
  first_line: LineNumber,
  line_count: Size,
  computed_fields: List<Text>,  // What a class's body assigns, unless it's a literal.
  mentions: List<Mention>,      // Those of the definitions inside it are left out.
  setup_calls: List<Call>,      // The calls that it makes on import, with its decorators first.

  // A metaclass counts as an unknown base. A constant's are the classes that it may stand for.
  bases: List<Reference>,
}

// A global name that's assigned other than by a definition, as in a `try` or by a `for`.
pub data Assigned {
  name: Text,

  // As with a constant, the classes that it may stand for. It's none unless top-level code sets the
  // name with `=`.
  bases: List<Reference>?,
}

pub data Outline {
  // The file itself, which stands for its top-level code, and then the rest in order.
  definitions: List<Definition>,
  aliases: List<Alias>,
  star_imports: List<ModuleName>,
  assigned: List<Assigned>,
}

pub data BadSource { message: Text }

pub port Python {
  outline(source: [u8]) readonly -> Outline fails BadSource

  // The built-ins, and the modules of the standard library.
  standard_names() readonly -> List<Text>
}
