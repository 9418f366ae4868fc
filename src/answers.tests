import ./doubts
import ./helpers { every_lookup, items_of, label_of, lookup_imports, project_of, renaming_tool }
import ./places
import ./sweep { Findings }

const app = """
  class Shell:
      def run(self, name): getattr(self, name)
      def pay(self): pass
  def load(name): import_module(name)
  globals()
  """

// Each answer as its lookups' lines, and then its targets' items.
fn parsed(text: Str) -> List<Text> {
  project = project_of([("app.py", app), ("nothing.py", "")])
  parse(project, Web(project).lookups, Sheet { path: "a.txt", text }, "shop/").map(answer => {
    lines = answer.lookups.map(lookup => "{lookup.line}")
    items = answer.targets.flat_map(items_of)
    (lines + items.map(item => label_of(project, item))).join(" ")
  })
}

fn refusal(text: Str) -> Text {
  _ = parsed(text) catch BadAnswer(e) { return "{e.line}: {e.problem.message()}" }
  "accepted"
}

test "a line has a place, and what its lookups find" {
  expect parsed("app.py finds nothing\napp:* finds app:load nothing.py")
    == ["5", "2 4 app.py app.py:load nothing.py"]
}

test "blank lines, comments and extra white space are skipped" {
  expect parsed(each("", "\n \n", "# app.py\n  #x\n")).is_empty()
  expect parsed("\u{feff}# mine\r\n\r\n  app:load \t finds  nothing \r\n") == ["4"]
}

test "the word nothing names a module if it isn't the only target" {
  expect parsed("app finds nothing app") == ["5 nothing.py app.py"]
}

test "a path may begin with the folder" {
  expect parsed("shop/app.py:load finds ./shop/app.py") == ["4 app.py"]
}

test "**/ may match no folder, in a place or in a target" {
  expect parsed("**/app.py:load finds shop/**/noth*.py") == ["4 nothing.py"]
}

test "a line that isn't PLACE finds TARGET is refused" {
  line = each("app.py", "app.py finds", "finds nothing", "app.py find app", "app app finds app")
  expect refusal(line) == "1: expected PLACE finds TARGET..., or PLACE finds nothing"
}

test "a place has to cover a lookup, and each target has to match" {
  expect refusal("ap.py finds nothing")
    == "1: the place ap.py matches no Python file or module in the folder"
  expect refusal("app:run finds nothing") == "1: the place app:run matches no definition"
  expect refusal("app:Shell.pay finds app") == "1: the place app:Shell.pay covers no lookup"
  expect refusal("app finds app:load app:pay") == "1: the target app:pay matches no definition"
  expect refusal("app finds app\\") == "1: the target app\\ isn't a valid pattern"
}

const bad_lines: List<Text> = ["app", "x finds app", "nothing finds app", "app finds x"]

test "the first bad line is the one that's named, whatever is wrong with the rest" {
  text = "# mine\n\napp finds nothing\n{each(bad_lines)}\n{each(bad_lines)}"
  expect parsed(text) fails BadAnswer { line: 4, .. }
}

// The model rewrites a program to say what its answers say, and sweeps that without any. Each spot
// is a place and a target, and has a mention that keeps what that target does. `main.A` would say
// more than `A`, since it's also matched by name once something may have replaced main.
table Spot | place: Str       | line: Int | mention: Str {
  f        | "main.py:f"      | 2         | "main, f"
  hook     | "main.py:hook"   | 4         | "main, hook"
  top      | "main.py"        | 5         | "main"
  class_a  | "main.py:A"      | 7         | "main, A, x.run, x.stop"
  a_run    | "main.py:A.run"  | 8         | "main, A, x.run"
  a_stop   | "main.py:A.stop" | 9         | "main, A, x.stop"
  b_run    | "main.py:B.run"  | 11        | "main, B, x.run"
  tool     | "tool.py"        | 1         | "import_module('tool')"
  start    | "tool.py:start"  | 2         | "import_module('tool').start"
}

const main_template = """
  import main
  def f(): [<f>]
  @register
  def hook(default=[<hook>]): pass
  [<top>]
  class A:
      lambda: [<class_a>]
      def run(self): [<a_run>]
      def stop(self): [<a_stop>]
  class B:
      def run(self): [<b_run>]
  """

const tool_template = "import main; from main import *; [<tool>]\ndef start(): [<start>]"

table Use            | code: Str              | is_lookup: Bool {
  function           | "main.f"               | false
  class              | "main.A"               | false
  other_class        | "main.B"               | false
  attribute          | "x.run"                | false
  function_attribute | "x.start"              | false
  any_attribute      | "getattr(x, y)"        | true
  some_attributes    | "getattr(x, 'st' + y)" | true
  any_global         | "globals()[y]"         | true
  any_module         | "import_module(y)"     | true
}

data Said { spot: Spot, targets: List<Spot> }
data Program { written: List<(Spot, Use)>, said: List<Said> }

fn covers(place: Spot, spot: Spot) -> Bool {
  place == spot or (place == :class_a and spot is :a_run | :a_stop)
}

fn Program.has_lookup(self, spot: Spot) -> Bool {
  @written.any(((at, use)) => at == spot and use.is_lookup)
}

// A line that covers no lookup would be refused.
fn Program.lines(self) -> List<Text> {
  @said.filter(it => Spot.all.any(spot => covers(it.spot, spot) and @has_lookup(spot))).map(it => {
    targets = it.targets.map(target => target.place).join(" ")
    "{it.spot.place} finds {if targets.is_empty() { "nothing" } else { targets[..] }}"
  })
}

fn Program.unanswered(self) -> List<Spot> {
  Spot.all.filter(spot => @has_lookup(spot) and not @said.any(it => covers(it.spot, spot)))
}

// Only the lookups at `left` stay. The others become mentions of their targets, if they have any.
fn Program.rewritten(self, left: [Spot]) -> Project {
  var main_code: Text = main_template, tool_code: Text = tool_template
  for spot in Spot.all {
    kept = @written.filter(((at, use)) => at == spot and (left.has(spot) or not use.is_lookup))
    var parts = kept.map(((_, use)) => use.code)
    for it in @said {
      if covers(it.spot, spot) and @has_lookup(spot) and not left.has(spot) {
        parts.append(it.targets.map(target => target.mention))
      }
    }

    main_code = main_code.replace("<{spot.name}>", parts.join(", "))
    tool_code = tool_code.replace("<{spot.name}>", parts.join(", "))
  }

  project_of([("main.py", main_code), ("tool.py", tool_code)])
}

fn answered(project: Project, lines: [Text]) -> Web {
  var web = Web(project)
  sheet = Sheet { path: "a.txt", text: lines.join("\n") }
  take_in(project, edit web, parse(project, web.lookups, sheet, "shop/"))
  web
}

fn swept(project: Project, lines: [Text] = []) -> Findings {
  sweep.sweep(project, answered(project, lines), ["main.py"])
}

fn dead_in(project: Project) -> List<Text> {
  swept(project).batches.flat_map(batch => batch.items.map(item => label_of(project, item)))
}

test "an answered lookup does what a mention of its targets would" (program: Program) {
  found = swept(program.rewritten(Spot.all), program.lines())
  expected = swept(program.rewritten(program.unanswered()))
  expect found.batches == expected.batches
  expect found.uncertain.map(it => it.item) == expected.uncertain.map(it => it.item)
}

test "a place keeps what its lookups alone would save from the dead list" (program: Program) {
  dead = dead_in(program.rewritten([]))
  var expected = program.unanswered().filter(spot => not dead.has(spot.place)).map(spot => {
    (spot.place, spot.line, dead.size - dead_in(program.rewritten([spot])).size)
  })

  expected.sort_by(((_, _, keeps)) => -keeps)
  project = program.rewritten(Spot.all)
  asked = doubts.list(project, answered(project, program.lines()), ["main.py"])
  expect asked.map(it => "{label_of(project, it.place)} {it.lines} {it.keeps}")
    == expected.map(((place, line, keeps)) => "{place} [{line}] {keeps}")
}

test "once each listed place finds nothing, no lookup leaves anything uncertain" (
  program: Program,
) {
  project = program.rewritten(Spot.all)
  asked = doubts.list(project, answered(project, program.lines()), ["main.py"])
  lines = program.lines() + asked.map(it => "{places.place_of(project, it.place)} finds nothing")
  expect doubts.list(project, answered(project, lines), ["main.py"]).is_empty()
  expect swept(project, lines).uncertain.all(it => it.reason == "decorator at main.py:3")
}

fn live_in(project: Project, lines: [Text]) -> List<Text> {
  found = swept(project, lines)
  others = found.batches.flat_map(batch => batch.items) + found.uncertain.map(it => it.item)
  items = List.filled_by(project.items.size, item => Size(item))
  items.filter(item => not others.has(item)).map(item => label_of(project, item))
}

test "whatever is live without answers is live with them" (program: Program) {
  project = program.rewritten(Spot.all)
  with_answers = live_in(project, program.lines())
  expect live_in(project, []).all(label => with_answers.has(label))
}

test "a target keeps a class's methods by way of a try or a __getattr__, if its lookup is alive" {
  (offer, target) = each(
    ("try: B = A\nfinally: pass", "lib:B"),
    ("try: B = A\nfinally: pass", "lib:B.run"),
    ("def __getattr__(name): return A", "lib:*_*"),
  )
  (use, expected) = each(("load", "lib.py:A.run"), ("", ""))
  project = project_of([
    ("main.py", "import lib\ndef load(name): getattr(lib, name)\n{use}"),
    ("lib.py", "class A:\n  def run(self): pass\n{offer}"),
  ])
  live = live_in(project, ["main:load finds {target}"])
  expect live.filter(label => label.ends_with("run")).join("") == expected
}

test "each kind of lookup can be answered, and the mentions beside it stay" {
  code = """
    {lookup_imports}
    def run(x, y): getattr(holder, key), {each(every_lookup)}
    def holder(): pass
    def key(): pass
    def found(): pass
    def spare(): pass
    run
    """
  project = project_of([("main.py", code), ("tool.py", renaming_tool)])
  lines: List<Text> = ["main:run finds main:found"]
  expect swept(project, lines).uncertain.is_empty()
  expect live_in(project, lines).join(" ").replace("main.py:", "")
    == "main.py run holder key found tool.py"
}
