// Works out which lookups are worth answering, and how much each keeps from being called dead.
import ./links { Lookup, Web }
import ./outline { LineNumber }
import ./project { Project }
import ./reach
import ./sweep

// A place with lookups that haven't been answered.
pub data Question { place: Size, lines: List<LineNumber>, keeps: Size }

// Those that keep most come first.
pub fn list(project: Project, web: Web, entry_points: [Text]) -> List<Question> {
  require web.item_count == project.items.size

  _ = sweep.sweep(project, web, entry_points)  // The list is refused if the sweep would be.
  starts = sweep.starts_of(project, web, entry_points)
  var questions = ask(web, starts)
  questions.sort_by(it => (-it.keeps, project.items[it.place].file, it.lines[0]))
  questions
}

fn ask(web: Web, starts: [Size]) -> List<Question> {
  silent = web.links_without(Set.of(web.lookups.map(lookup => lookup.guess)))
  known = reach.search(web.node_count(), silent, starts).is_reached
  running = web.lookups.filter(lookup => known[lookup.from])
  groups = running.group_by(lookup => lookup.place).values()
  guesses = groups.map(group => group.map(lookup => lookup.guess))
  keeps = reach.count_gains(web.item_count, silent, known, guesses)
  List.filled_by(groups.size, at => question(groups[at], keeps[at]))
}

fn question(lookups: [Lookup], keeps: Size) -> Question {
  lines = Set.of(lookups.map(lookup => lookup.line)).keys().sorted()
  Question { place: lookups[0].place, lines, keeps }
}
