// Reads a file that says what lookups really find, in lines such as `app.py:run finds app:cmd_*`,
// and has the links say the same.
import io
import ./entries { Entry }
import ./links { Lookup, Web, guesses_of }
import ./outline { LineNumber }
import ./project { Project }
import ./reach { Link }
import ./rules
import ./starting

// What one line says: each of the lookups finds all of the targets.
pub data Answer { lookups: List<Lookup>, targets: List<Entry> }

// A line that does nothing is refused, since a typing mistake would kill live code.
pub data BadAnswer { path: Text, line: LineNumber, problem: Problem }

pub type Problem =
  | bad_form
  | bad_place(entries.BadEntry)
  | no_lookup(Text)
  | bad_target(entries.BadEntry)

pub fn Problem.message(self) -> Text {
  match self {
    :bad_form => "expected PLACE finds TARGET..., or PLACE finds nothing"
    :bad_place(place) => "the place {place.message()}"
    :no_lookup(place) => "the place {place} covers no lookup"
    :bad_target(target) => "the target {target.message()}"
  }
}

pub data Sheet { path: Text, text: Text }

pub fn load(path: Path) -> Sheet { Sheet { path: path.display(), text: io.read_text(path) } }

// As in an entry point, a path in an answer may begin with `folder`.
pub fn parse(project: Project, lookups: [Lookup], sheet: Sheet, folder: Str) -> List<Answer> {
  var answers = List<Answer>()
  for at, line in sheet.text.lines() {
    if line.is_blank() or line.trim_start().starts_with("#") { continue }
    answer = parse_line(project, lookups, line, folder) catch problem {
      fail BadAnswer { path: sheet.path, line: at + 1, problem }
    }

    answers.push(answer)
  }

  answers
}

fn parse_line(project: Project, lookups: [Lookup], line: Str, folder: Str) -> Answer {
  words = line.words().list()
  [place, "finds", _, ..] = words else fail Problem.bad_form

  items = entries.read_place(project, place, folder) catch e { fail Problem.bad_place(e) }
  covered = lookups.filter(lookup => items.has(lookup.place))
  if covered.is_empty() { fail Problem.no_lookup(place) }
  if words[2..] is ["nothing"] { return Answer { lookups: covered, targets: [] } }

  texts = words[2..].flat_map(target => entries.readings(project, target, folder))
  targets = texts.map(text => entries.find(project, text)) catch e { fail Problem.bad_target(e) }

  Answer { lookups: covered, targets }
}

// Has each lookup that an answer covers mention that answer's targets, in place of its doubt.
pub fn take_in(project: Project, edit web: Web, given: [Answer]) {
  claim web.item_count == old web.item_count

  // Rule 10: no sure link is lost, and no doubt but that of a lookup that's been answered.
  claim every link in old web.links {
    web.links.has(link) or not link.is_sure and rules.is_answered(given, link.to)
  }

  // The rest of rule 10: whatever surely reaches an answered lookup reaches its targets.
  claim every answer in given { rules.leads_to_targets(web.links, answer) }

  // An answered lookup raises no doubt, and isn't asked about again. The others still are.
  claim every link in web.links { link.is_sure or not rules.is_answered(given, link.to) }
  claim every lookup: Lookup {
    web.lookups.has(lookup)
      == ((old web.lookups).has(lookup) and not rules.is_answered(given, lookup.guess))
  }

  covered = guesses_of(given.flat_map(answer => answer.lookups))
  prove every node: Size { covered.has(node) == rules.is_answered(given, node) }
  web.drop_lookups(covered)
  for at, answer in given {
    invariant every earlier in given[..at] { rules.leads_to_targets(web.links, earlier) }

    answered = web.node(:answered(at))
    web.add_links(links_of(project, web, answer, answered))
  }
}

// They pass through one node, since a line with patterns may have many lookups and many targets.
fn links_of(project: Project, web: Web, answer: Answer, through: Size) -> List<Link> {
  claim rules.leads_to_targets(result, answer) and every link in result { link.is_sure }

  found = answer.targets.flat_map(target => nodes_found(project, web, target))
  inward = answer.lookups.map(it => Link.plain(it.from, through))
  outward = found.map(to => Link.plain(through, to))
  both = inward + outward

  prove every target in answer.targets {
    every to: Size {
      not rules.runs_or_names(target, to) or both.has(Link.plain(through, to))
    }
  }

  both
}

// The nodes that are reached when a lookup finds the target. Its files are used as values too.
fn nodes_found(project: Project, web: Web, target: Entry) -> List<Size> {
  claim every item: Size { not rules.runs_or_names(target, item) or result.has(item) }

  files = target.holders.filter(at => project.items[at].owner is none)
  starting.nodes_in_use(project, web, target) + files.map(at => {
    module = project.files[project.items[at].file].module
    web.facts.get(:passed_around(module)) else panic("each module has its fact")
  })
}
