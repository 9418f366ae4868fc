// Works out which dead code has to stay because some files are left. Nothing in those can be taken
// out, so neither can anything that they import or mention, whether or not they ever run.
import ./batch_links
import ./links { Doubt, Web, doubt_at }
import ./project { Project }
import ./reach { Verdict }
import ./rules

// Marks the nodes that are reached or needed.
pub spec fn staying(verdicts: [Verdict], needed: Map<Size, Doubt>) -> [Bool] {
  range_list(0, verdicts.size).map(node => verdicts[node] != :dead or needed.has(node))
}

// Returns, for each dead node that has to stay, some left code that needs it. `left` has the
// positions of the files.
pub fn needs(project: Project, web: Web, left: Set<Size>, verdicts: [Verdict]) -> Map<Size, Doubt> {
  proved require verdicts.size == web.node_count()
  proved require every link in web.links {
    link.fits(verdicts.size) and reach.holds(link, staying(verdicts, Map()))
  }

  claim every node, _ in result { verdicts.get(node) == :dead }

  // That's enough for the left files, and nothing less would do.
  claim rules.spares_left(staying(verdicts, result), project, web, left)
  claim every marks: List<Bool> {
    if reach.is_within(staying(verdicts, Map()), marks)
        and rules.spares_left(marks, project, web, left) {
      every node, _ in result { reach.is_marked(marks, node) }
    }
  }

  var causes = direct_needs(project, web, left)
  causes.retain((node, _) => verdicts[node] == :dead)
  if causes.is_empty() { return causes }

  // What's reached counts too, since left code may have a method's name and live code its class.
  nodes = List.filled_by(verdicts.size, node => Size(node))
  starts = nodes.filter(node => verdicts[node] != :dead or causes.has(node))
  aimed = batch_links.aimed_links(web)
  found = reach.search(verdicts.size, aimed, starts)
  prove every node in 0..verdicts.size {
    starts.has(node) == (verdicts[node] != :dead or causes.has(node))
  }

  spec direct = causes
  for done, at in found.followed {
    invariant every node: Size {
      causes.has(node)
        == (direct.has(node) or any earlier in found.followed[..done] { aimed[earlier].to == node })
    }

    link = aimed[at]
    cause = causes.get(link.from)
      else causes.get(link.given)
      else panic("what only reached code mentions is reached")
    causes[link.to] = cause
  }

  prove every node in 0..verdicts.size { staying(verdicts, causes)[node] == found.is_reached[node] }

  causes
}

// The left files' own items, and what they import by name.
fn direct_needs(project: Project, web: Web, left: Set<Size>) -> Map<Size, Doubt> {
  claim every node: Size {
    result.has(node)
      == (rules.is_left(project, left, node)
        or any weak in web.weak_imports { left.has(weak.file) and weak.targets.has(node) })
  }

  var causes = Map<Size, Doubt>()
  for at, item in project.items {
    invariant every node: Size {
      causes.has(node) == (node < at and rules.is_left(project, left, node))
    }

    if left.has(item.file) { causes[at] = doubt_at(project, at, :left_code) }
  }

  for done, weak in web.weak_imports {
    invariant every node: Size {
      causes.has(node)
        == (rules.is_left(project, left, node)
          or any it in web.weak_imports[..done] { left.has(it.file) and it.targets.has(node) })
    }

    if not left.has(weak.file) { continue }
    cause = Doubt { reason: :left_code, file: weak.file, line: weak.line }
    spec before = causes
    for at, target in weak.targets {
      invariant every node: Size {
        causes.has(node) == (before.has(node) or weak.targets[..at].has(node))
      }

      _ = causes.get_or_insert(target, cause)
    }
  }

  causes
}
