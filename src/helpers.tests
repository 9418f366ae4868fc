import ./entries { Entry }
import ./links { Web }
import ./outline { Python }
import ./project { Project, Source }
import ./reach { Verdict }

// Makes a project in /home/shop from paths and their code.
pub fn project_of(files: [(Str, Str)]) -> Project {
  sources = files.map(((path, code)) => Source { path, outline: Python.outline(code) })
  Project("/home/shop", "shop", sources, Python.standard_names())
}

// An item's name in a test, such as shop/till.py:Till.open, or just the path for a file.
pub fn label_of(project: Project, item: Size) -> Text {
  found = project.items[item]
  path = project.files[found.file].path
  if found.owner is none { path } else { "{path}:{found.definition.title}" }
}

// The items that an entry point or a target runs, and then those that it names.
pub fn items_of(entry: Entry) -> List<Size> {
  entry.holders + entry.named.filter_map(it => if it is :item(item) { item } else { none })
}

// The items with this verdict, when the first file is the entry point.
fn with_verdict(verdict: Verdict, files: [(Str, Str)]) -> Text {
  project = project_of(files)
  web = Web(project)
  verdicts = reach.judge(web.node_count(), web.links, [0])
  var labels = List<Text>()
  for item in 0..web.item_count {
    if verdicts[item] == verdict { labels.push(label_of(project, item).trim_prefix("main.py:")) }
  }

  labels.join(" ")
}

pub fn dead(files: [(Str, Str)]) -> Text { with_verdict(:dead, files) }

pub fn dead_in(code: Str) -> Text { dead([("main.py", code)]) }

pub fn uncertain(files: [(Str, Str)]) -> Text { with_verdict(:uncertain, files) }

pub fn uncertain_in(code: Str) -> Text { uncertain([("main.py", code)]) }

pub const f_and_g = "def f(): pass\ndef g(): pass"

pub const visitor = """
  class Visitor:
      def on_name(self): helper()
      def other(self): pass
  class Unused:
      def on_name(self): pass
  def helper(): pass
  def on_top(): pass
  Visitor()
  """

// A package that has this code, with a module inside it and another beside it.
pub fn with_plugins(code: Str) -> List<(Str, Str)> {
  [("plugins/__init__.py", code), ("plugins/a.py", f_and_g), ("other.py", "")]
}

// Each way to make a lookup, as an expression. The file has to begin with `lookup_imports`.
pub const every_lookup: List<Text> = [
  "getattr(x, y)",
  "hasattr(sys, y)",
  "globals()['f' + y]",
  "eval(y)",
  "x.__dict__",
  "x.f_globals['f']",
  "import_module(y)",
  "open('tool.py')",
  "len(sys.modules)",
  "renamed(x, y)",
  "type(y, x, x)",
  "__all__.extend(x)",
  "__all__.extend(x().__all__)",
]

pub const lookup_imports = "import sys; from tool import renamed"
pub const renaming_tool = "from builtins import getattr as renamed\ndef f(): pass"
