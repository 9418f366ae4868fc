// Reads a file that says what lookups really find, in lines such as `app.py:run finds app:cmd_*`.
import io
import ./entries { Entry }
import ./links { Lookup }
import ./outline { LineNumber }
import ./project { Project }

// What one line says: each of the lookups finds all of the targets.
pub data Answer { lookups: List<Lookup>, targets: List<Entry> }

// A line that does nothing is refused, since a typing mistake would kill live code.
pub data BadAnswer { path: Text, line: LineNumber, problem: Problem }

pub type Problem =
  | bad_form
  | bad_place(entries.BadEntry)
  | no_lookup(Text)
  | bad_target(entries.BadEntry)

pub fn Problem.message(self) -> Text {
  match self {
    :bad_form => "expected PLACE finds TARGET..., or PLACE finds nothing"
    :bad_place(place) => "the place {place.message()}"
    :no_lookup(place) => "the place {place} covers no lookup"
    :bad_target(target) => "the target {target.message()}"
  }
}

pub data Sheet { path: Text, text: Text }

pub fn load(path: Path) -> Sheet { Sheet { path: path.display(), text: io.read_text(path) } }

// As in an entry point, a path in an answer may begin with `folder`.
pub fn parse(project: Project, lookups: [Lookup], sheet: Sheet, folder: Str) -> List<Answer> {
  var answers = List<Answer>()
  for at, line in sheet.text.lines() {
    if line.is_blank() or line.trim_start().starts_with("#") { continue }
    answer = parse_line(project, lookups, line, folder) catch problem {
      fail BadAnswer { path: sheet.path, line: at + 1, problem }
    }

    answers.push(answer)
  }

  answers
}

fn parse_line(project: Project, lookups: [Lookup], line: Str, folder: Str) -> Answer {
  words = line.words().list()
  [place, "finds", _, ..] = words else fail Problem.bad_form

  items = entries.find_place(project, place) catch _ {
    entries.find_place(project, entries.below(folder, place)) catch e { fail Problem.bad_place(e) }
  }

  covered = lookups.filter(lookup => items.has(lookup.place))
  if covered.is_empty() { fail Problem.no_lookup(place) }
  if words[2..] is ["nothing"] { return Answer { lookups: covered, targets: [] } }

  texts = words[2..].flat_map(target => entries.readings(project, target, folder))
  targets = texts.map(text => entries.find(project, text)) catch e { fail Problem.bad_target(e) }

  Answer { lookups: covered, targets }
}
