// Puts the pieces together: from a project and its entry points to ranked batches.
import ./batches { Span }
import ./entries
import ./links { Doubt, WeakImport, Web }
import ./project { Project }
import ./reach { Verdict }

pub data Batch { items: List<Size>, line_count: Int, imports: List<WeakImport> = [] }

pub data Uncertain { item: Size, reason: Text }

pub data Findings {
  batches: List<Batch>,  // Those with the most lines come first.
  uncertain: List<Uncertain>,
}

// Code that may run couldn't be read. It might mention anything, so nothing can be called dead.
pub data Unread { path: Text, problem: Text }

pub fn sweep(project: Project, entry_points: [Text]) -> Findings {
  web = Web(project)
  starts = entry_points.flat_map(text => starts_of(project, web, entries.find(project, text)))
  var verdicts = reach.judge(web.node_count(), web.links, starts)
  var uncertain = explain(project, web.explain(starts, verdicts))
  for file in project.files {
    problem = file.problem else continue
    if verdicts[file.item] != :dead { fail Unread { path: file.path, problem } }
    verdicts[file.item] = :uncertain
    uncertain.push(Uncertain {
      item: file.item,
      reason: "not reached, but can't be read: {problem}",
    })
  }

  labels = batches.labels(web.item_count, web.joining_links(project), verdicts)
  var ranked = rank(project, gather(verdicts[..web.item_count], labels))
  imports = web.weak_imports.filter(weak => verdicts[project.files[weak.file].item] != :dead)
  importers = importers_by_item(web.item_count, imports)
  for edit batch in ranked {
    batch.imports = importers_of(batch.items, importers).map(at => imports[at])
  }

  Findings { batches: ranked, uncertain }
}

fn starts_of(project: Project, web: Web, entry: entries.Entry) -> List<Size> {
  entry.files + entry.named.flat_map(item => web.used_from_outside(project, item))
}

fn explain(project: Project, causes: Map<Size, Doubt>) -> List<Uncertain> {
  var uncertain = List<Uncertain>()
  for item in 0..project.items.size {
    doubt = causes.get(item) else continue
    place = "{project.files[doubt.file].path}:{doubt.line}"
    uncertain.push(Uncertain { item, reason: "{doubt.reason.text} at {place}" })
  }

  uncertain
}

// Lists the dead items that have each label.
fn gather(verdicts: [Verdict], labels: [u32]) -> List<List<Size>> {
  claim every group in result {
    every item in group { item < verdicts.size and verdicts[item] == :dead }
  }

  claim every item, verdict in verdicts {
    verdict != :dead or any group in result { group.has(item) }
  }

  var groups = Map<u32, List<Size>>()
  for item, verdict in verdicts {
    if verdict == :dead { groups.get_or_insert(labels[item], []).push(item) }
  }

  groups.values()
}

fn rank(project: Project, groups: [List<Size>]) -> List<Batch> {
  claim every at in 1..result.size { result[at - 1].line_count >= result[at].line_count }
  claim every batch in result { groups.has(batch.items) }
  claim every group in groups {
    any batch in result { batch.items == group }
  }

  var file_starts = List<Size>(), line_total = 0
  for file in project.files {
    file_starts.push(line_total)
    line_total += project.items[file.item].definition.line_count
  }

  var spans = List<Span>()
  for batch, group in groups {
    for at in group {
      item = project.items[at]
      start = file_starts[item.file] + item.definition.first_line - 1
      spans.push(Span { batch, start, end: start + item.definition.line_count })
    }
  }

  counts = batches.count_lines(groups.size, line_total, spans)
  var ranked =
    List.filled_by(groups.size, at => Batch { items: groups[at], line_count: counts[at] })
  ranked.sort_by(batch => -batch.line_count)
  ranked
}

// Returns, for each item, the positions of the imports that lead to it.
fn importers_by_item(item_count: Size, imports: [WeakImport]) -> List<List<Size>> {
  var importers = List.filled(item_count, List<Size>())
  for at, weak in imports {
    for item in weak.targets { importers[item].push(at) }
  }

  importers
}

// Returns the positions of the imports that lead to any of the items, in order and once each.
fn importers_of(items: [Size], importers: [List<Size>]) -> List<Size> {
  Set.of(items.flat_map(item => importers[item])).keys().sorted()
}
