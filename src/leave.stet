// Works out which dead code has to stay because some files are left. Nothing in those can be taken
// out, so neither can anything that they import or mention, whether or not they ever run.
import ./links { Doubt, Web, doubt_at }
import ./project { Project }
import ./reach { Verdict }

// Returns, for each dead node that has to stay, some left code that needs it. `left` has the
// positions of the files.
pub fn needs(project: Project, web: Web, left: Set<Size>, verdicts: [Verdict]) -> Map<Size, Doubt> {
  var causes = direct_needs(project, web, left)
  causes.retain((node, _) => verdicts[node] == :dead)
  if causes.is_empty() { return causes }

  // A method may be needed because left code has its name and live code its class, or the reverse.
  reached =
    List.filled_by(verdicts.size, node => Size(node)).filter(node => verdicts[node] != :dead)
  aimed = web.aimed_links()
  for at in reach.search(verdicts.size, aimed, reached + causes.keys()).followed {
    link = aimed[at]
    cause = causes.get(link.from)
      else causes.get(link.given)
      else panic("what only reached code mentions is reached")
    causes[link.to] = cause
  }

  causes
}

// The left files' own items, and what they import by name.
fn direct_needs(project: Project, web: Web, left: Set<Size>) -> Map<Size, Doubt> {
  var causes = Map<Size, Doubt>()
  for at, item in project.items {
    if left.has(item.file) { causes[at] = doubt_at(project, at, :left_code) }
  }

  for weak in web.weak_imports {
    if not left.has(weak.file) { continue }
    for target in weak.targets {
      _ = causes.get_or_insert(target, Doubt {
        reason: :left_code,
        file: weak.file,
        line: weak.line,
      })
    }
  }

  causes
}
