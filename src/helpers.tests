import ./outline { Python }
import ./project { Project, Source }

// Makes a project in /home/shop from paths and their code.
pub fn project_of(files: [(Str, Str)]) -> Project {
  sources = files.map(((path, code)) => Source { path, outline: Python.outline(code) })
  Project("/home/shop", "shop", sources, Python.standard_names())
}

// Each way to make a lookup, as an expression. The file has to begin with `lookup_imports`.
pub const every_lookup: List<Text> = [
  "getattr(x, y)",
  "hasattr(sys, y)",
  "globals()['f' + y]",
  "eval(y)",
  "x.__dict__",
  "x.f_globals['f']",
  "import_module(y)",
  "open('tool.py')",
  "len(sys.modules)",
  "renamed(x, y)",
  "type(y, x, x)",
  "__all__.extend(x)",
  "__all__.extend(x().__all__)",
]

pub const lookup_imports = "import sys; from tool import renamed"
pub const renaming_tool = "from builtins import getattr as renamed\ndef f(): pass"
