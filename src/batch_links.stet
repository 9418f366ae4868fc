// Picks the links that count in dead code, for what goes in one batch and what a left file needs.
import ./links { Fact, Web }
import ./project { Project }
import ./reach { Link }

// Leaves out the lookups by a wholly unknown name. They could find any method or any module, so one
// in dead code would join all of the batches, or have them all stay.
pub fn aimed_links(web: Web) -> List<Link> {
  claim every link in web.links { web.is_blind(link.from) or result.has(link) }
  claim every link in result { web.links.has(link) and not web.is_blind(link.from) }

  blind =
    [Fact.attribute_like("*"), Fact.module_like("*.*")].filter_map(fact => web.facts.get(fact))
  web.links.filter(link => not blind.has(link.from))
}

// The links that put dead items in one batch.
pub fn joining_links(project: Project, web: Web) -> List<Link> {
  claim every link in web.links { web.is_blind(link.from) or result.has(link) }
  claim every weak in web.weak_imports {
    project.files.get(weak.file) is some(file)
      and every to in weak.targets { result.has(Link { from: file.item, given: file.item, to }) }
  }

  claim every link in result {
    web.links.has(link) or any weak in web.weak_imports {
      project.files.get(weak.file) is some(file)
        and link.from == file.item
        and link.given == file.item
        and weak.targets.has(link.to)
    }
  }

  var joining = aimed_links(web)

  // A dead file's imports aren't taken out, so it has to go with what they lead to.
  for weak in web.weak_imports {
    from = project.files[weak.file].item
    for to in weak.targets { joining.push(Link.plain(from, to)) }
  }

  joining
}
