import ./helpers { label_of, project_of }
import ./starting

const util = """
  def tidy(): return trim()
  def trim(): pass
  class Till:
      def open(self): pass
      def lock(self): pass
  class Safe:
      def open(self): pass
      def lock(self): pass
  """

// The dead items of my own that pkg/gen.py needs, each with the line of it that's the reason.
fn needed_by(generated: Str, app: Str = "import util, pkg.gen\nutil.Till") -> List<Text> {
  project = project_of([
    ("app.py", app),
    ("old.py", "from util import trim"),
    ("pkg/__init__.py", "#"),
    ("pkg/gen.py", generated),
    ("util.py", util),
  ])

  web = Web(project)
  verdicts = reach.judge(web.node_count(), web.links, starting.starts_of(project, web, ["app.py"]))
  causes = needs(project, web, Set.of([3]), verdicts)
  mine = causes.keys().filter(node => node < web.item_count and project.items[node].file != 3)
  mine.sorted().map(item => {
    cause = causes.get(item) else panic("it's one of the keys")
    expect cause.file == 3
    "{label_of(project, item).replace("util.py:", "")} {cause.line}"
  })
}

test "a left file needs what it imports by name, and all that that mentions" {
  expect needed_by("import util\nfrom util import tidy") == ["tidy 2", "trim 2"]
  expect needed_by("from util import *").is_empty()
}

test "a left file's dead code needs what it mentions" {
  expect needed_by("import util\n\ndef spare():\n  util.trim()") == ["trim 3"]
  expect needed_by("import util\nclass Spare(util.Safe): pass") == ["Safe 2"]
}

test "what a left file's live code mentions isn't dead to begin with" {
  expect needed_by("from util import tidy\ntidy()").is_empty()
}

test "a method is needed if its name and its class both stay" {
  expect needed_by("def spare(x): x.open()") == ["Till.open 1"]
  expect needed_by("from util import Safe", "import util, pkg.gen\nx.lock()")
    == ["Safe 1", "Safe.lock 1"]
}

test "a dead lookup needs what it aims at, but not everything" {
  expect needed_by("import util\ndef spare(x): getattr(util, 'tr' + x)") == ["trim 2"]
  expect needed_by("def spare(x): getattr(__import__(x), x)").is_empty()
}

test "a left file that nothing reaches needs its package, and the files that it imports" {
  expect needed_by("import old", "import util") == ["old.py 1", "pkg/__init__.py 1"]
}
