// Works out which lookups are worth answering, and how much each keeps from being called dead.
import ./links { Lookup, Web, guesses_of }
import ./outline { LineNumber }
import ./project { Project }
import ./reach { Link }
import ./rules
import ./starting
import ./sweep

// A place with lookups that haven't been answered.
pub data Question { place: Size, lines: List<LineNumber>, keeps: Size }

// Those that keep most come first.
pub fn list(project: Project, web: Web, entry_points: [Text]) -> List<Question> {
  require web.item_count == project.items.size
  claim fails == sweep.sweep(project, web, entry_points) fails
  claim if succeeds {
    starting.starts_of(project, web, entry_points) returns starts
      and rules.asks_what_may_run(web, starts, result)
      and every it in result { it.keeps == rules.count_kept_by(it.place, web, starts) }
  }

  claim if succeeds {
    every at in 1..result.size { result[at - 1].keeps >= result[at].keeps }
  }

  _ = sweep.sweep(project, web, entry_points)  // The list is refused if the sweep would be.
  starts = starting.starts_of(project, web, entry_points)
  var questions = ask(web, starts)
  questions.sort_by(it => (-it.keeps, project.items[it.place].file, it.lines[0]))
  questions
}

fn ask(web: Web, starts: [Size]) -> List<Question> {
  claim rules.asks_what_may_run(web, starts, result)
  claim every it in result { it.keeps == rules.count_kept_by(it.place, web, starts) }

  silent = web.links_without(guesses_of(web.lookups))
  known = reach.search(web.node_count(), silent, starts).is_reached
  prove every marks: List<Bool> {
    rules.is_closed_without_lookups(marks, web, starts)
      == (reach.is_within(known, marks) and reach.is_closed(marks, silent, starts))
  }

  prove every node in 0..known.size {
    known[node] == rules.is_reached_without_lookups(web, starts, node)
  }

  places = reached_places(web.lookups, known)
  guesses = places.map(it => it.guesses)
  keeps = reach.count_gains(web.item_count, silent, known, guesses)
  prove every at, it in places { keeps[at] == rules.count_kept_by(it.item, web, starts) } by {
    count_is_kept(web, starts, silent, known, it)
  }

  List.filled_by(places.size, at => {
    Question { place: places[at].item, lines: places[at].lines, keeps: keeps[at] }
  })
}

// To go on from what's known, with a place's guesses, is to search afresh with its lookups left in.
proof fn count_is_kept(web: Web, starts: [Size], silent: [Link], known: [Bool], place: Place) {
  require web.is_sized_as(known) and reach.is_closed(known, silent, starts)
  require every marks: List<Bool> {
    rules.is_closed_without_lookups(marks, web, starts)
      == (reach.is_within(known, marks) and reach.is_closed(marks, silent, starts))
  }

  require every node in 0..known.size {
    known[node] == rules.is_reached_without_lookups(web, starts, node)
  }

  require every node: Size {
    place.guesses.has(node) == any it in web.lookups { it.place == place.item and it.guess == node }
  }

  claim reach.gain(web.item_count, silent, known, place.guesses)
    == rules.count_kept_by(place.item, web, starts)

  prove every marks: List<Bool> {
    (every node in place.guesses { reach.is_marked(marks, node) })
      == every it in web.lookups { it.place != place.item or reach.is_marked(marks, it.guess) }
  }

  prove every node in 0..web.item_count {
    reach.is_led_to(silent, known, place.guesses, node)
      == rules.is_reached_with(place.item, web, starts, node)
  }
}

data Place { item: Size, lines: List<LineNumber>, guesses: List<Size> }

// The places that have a lookup that's reached.
fn reached_places(lookups: [Lookup], is_reached: [Bool]) -> List<Place> {
  require every lookup in lookups { lookup.from < is_reached.size }
  claim every lookup in lookups {
    not is_reached[lookup.from] or any it in result { it.item == lookup.place }
  }

  claim every it in result {
    any lookup in lookups { lookup.place == it.item and is_reached[lookup.from] }
  }

  claim every it in result {
    every node: Size {
      it.guesses.has(node)
        == any lookup in lookups { lookup.place == it.item and lookup.guess == node }
    }
  }

  reached = lookups.filter(lookup => is_reached[lookup.from])
  Set.of(reached.map(lookup => lookup.place)).keys().map(item => {
    own = lookups.filter(lookup => lookup.place == item)
    lines = Set.of(own.map(lookup => lookup.line)).keys().sorted()
    Place { item, lines, guesses: own.map(lookup => lookup.guess) }
  })
}
