import ./helpers { project_of }
import ./links { Web }

const app = """
  class Shell:
      def run(self, name): getattr(self, name)
      def pay(self): pass
  def load(name): import_module(name)
  globals()
  """

// Each answer as its lookups' lines, and then its targets' items.
fn parsed(text: Str) -> List<Text> {
  project = project_of([("app.py", app), ("nothing.py", "")])
  parse(project, Web(project).lookups, Sheet { path: "a.txt", text }, "shop/").map(answer => {
    lines = answer.lookups.map(lookup => "{lookup.line}")
    items = answer.targets.flat_map(target => target.holders + target.named)
    (lines + items.map(item => project.label(item))).join(" ")
  })
}

fn refusal(text: Str) -> Text {
  _ = parsed(text) catch BadAnswer(e) { return "{e.line}: {e.problem.message()}" }
  "accepted"
}

test "a line has a place, and what its lookups find" {
  expect parsed("app.py finds nothing\napp:* finds app:load nothing.py")
    == ["5", "2 4 app.py app.py:load nothing.py"]
}

test "blank lines, comments and extra white space are skipped" {
  expect parsed(each("", "\n \n", "# app.py\n  #x\n")).is_empty()
  expect parsed("\u{feff}# mine\r\n\r\n  app:load \t finds  nothing \r\n") == ["4"]
}

test "nothing is a module if it isn't the only target" {
  expect parsed("app finds nothing app") == ["5 nothing.py app.py"]
}

test "a path may begin with the folder" {
  expect parsed("shop/app.py:load finds ./shop/app.py") == ["4 app.py"]
}

test "a line of another form is refused" {
  line = each("app.py", "app.py finds", "finds nothing", "app.py find app", "app app finds app")
  expect refusal(line) == "1: expected PLACE finds TARGET..., or PLACE finds nothing"
}

test "a place has to cover a lookup, and each target has to match" {
  expect refusal("ap.py finds nothing")
    == "1: the place ap.py matches no Python file or module in the folder"
  expect refusal("app:run finds nothing") == "1: the place app:run matches no definition"
  expect refusal("app:Shell.pay finds app") == "1: the place app:Shell.pay covers no lookup"
  expect refusal("app finds app:load app:pay") == "1: the target app:pay matches no definition"
  expect refusal("app finds app\\") == "1: the target app\\ isn't a valid pattern"
}

const bad_lines: List<Text> = ["app", "x finds app", "nothing finds app", "app finds x"]

test "the first bad line is the one that's named, whatever is wrong with the rest" {
  text = "# mine\n\napp finds nothing\n{each(bad_lines)}\n{each(bad_lines)}"
  expect parsed(text) fails BadAnswer { line: 4, .. }
}
