// The terms that `sweep` states its claims in. They're written from the rules in NOTES.md, and
// share no code with it.
import ./links { Web }
import ./project { Project }
import ./reach { is_closed, is_marked }
import ./sweep { Findings }

pub spec fn is_called_dead(findings: Findings, item: Int) -> Bool {
  any batch in findings.batches {
    any listed in batch.items { listed == item }
  }
}

// Whether the node is in every set that has the starts, and that no link leads out of.
pub spec fn may_be_reached(web: Web, starts: [Size], node: Int) -> Bool {
  every marks: List<Bool> {
    if marks.size == web.node_count() and is_closed(marks, web.links, starts) {
      is_marked(marks, node)
    }
  }
}

pub spec fn is_unread(project: Project, node: Int) -> Bool {
  any file in project.files { file.item == node and file.problem is not none }
}
