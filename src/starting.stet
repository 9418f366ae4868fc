// Turns entry points into the nodes that a search of the links starts from.
import ./effects
import ./entries { Entry }
import ./links { Web }
import ./project { Meaning, Project }
import ./rules

// The nodes that are in use because of the entry points.
pub fn starts_of(project: Project, web: Web, entry_points: [Text]) -> List<Size> {
  claim if succeeds {
    every text in entry_points {
      if entries.find(project, text) returns entry {
        every item: Size { not rules.runs_or_names(entry, item) or result.has(item) }
      }
    }
  }

  // Each entry point's nodes are the same whatever others are given.
  claim if succeeds {
    every text in entry_points {
      starts_of_one(project, web, text) returns own and every start in own { result.has(start) }
    }
  }

  claim if succeeds {
    every start in result {
      any text in entry_points {
        starts_of_one(project, web, text) returns own and own.has(start)
      }
    }
  }

  entry_points.flat_map(text => starts_of_one(project, web, text))
}

fn starts_of_one(project: Project, web: Web, entry_point: Str) -> List<Size> {
  claim if succeeds and entries.find(project, entry_point) returns entry {
    every item: Size { not rules.runs_or_names(entry, item) or result.has(item) }
  }

  nodes_in_use(project, web, entries.find(project, entry_point))
}

// The nodes that are in use if this is an entry point, or a target that a lookup finds.
pub fn nodes_in_use(project: Project, web: Web, entry: Entry) -> List<Size> {
  claim every item: Size { not rules.runs_or_names(entry, item) or result.has(item) }

  entry.holders + entry.named.flat_map(named => used_from_outside(project, web, named))
}

// The nodes that are reached when outside code uses a definition or a variable. For a method,
// that's its name too, since the call may go to an override.
fn used_from_outside(project: Project, web: Web, named: Meaning) -> List<Size> {
  claim if named is :item(at) { result.has(at) }

  var nodes = List<Size>()
  if web.facts.get(:exposed(named)) is some(exposed) { nodes.push(exposed) }
  :item(at) = named else return nodes

  definition = project.items[at].definition
  if definition.kind == :method and not effects.is_special(definition.names[0]) {
    nodes.push(
      web.facts.get(:attribute(definition.names[0])) else panic("each method has its fact")
    )
  }

  nodes + [at]
}
