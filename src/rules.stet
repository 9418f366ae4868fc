// The terms that `sweep` states its claims in. They're written from the rules in NOTES.md, and
// share no code with it.
import ./answers { Answer }
import ./batches { is_dead, parts_the_dead }
import ./doubts { Question }
import ./entries { Entry }
import ./lines
import ./links { WeakImport, Web }
import ./project { Project }
import ./reach { Link, Verdict, holds, is_closed, is_marked, is_surely_closed }
import ./sweep { Batch, Findings }

pub spec fn is_called_dead(findings: Findings, item: Int) -> Bool {
  any batch in findings.batches {
    any listed in batch.items { listed == item }
  }
}

pub spec fn is_called_uncertain(findings: Findings, item: Int) -> Bool {
  any it in findings.uncertain { it.item == item }
}

// Whether an entry point or a target runs the item, or names it.
pub spec fn runs_or_names(entry: Entry, item: Size) -> Bool {
  entry.holders.has(item) or entry.named.has(:item(item))
}

// Whether the node is in every set that has the starts, and that no link leads out of.
pub spec fn may_be_reached(web: Web, starts: [Size], node: Int) -> Bool {
  opaque
  every marks: List<Bool> {
    if marks.size == web.node_count() and is_closed(marks, web.links, starts) {
      is_marked(marks, node)
    }
  }
}

// The same, where only the sure links count.
pub spec fn is_surely_reached(web: Web, starts: [Size], node: Int) -> Bool {
  opaque
  every marks: List<Bool> {
    if marks.size == web.node_count() and is_surely_closed(marks, web.links, starts) {
      is_marked(marks, node)
    }
  }
}

pub spec fn is_unread(project: Project, node: Int) -> Bool {
  any file in project.files { file.item == node and file.problem is not none }
}

pub spec fn is_left(project: Project, left: Set<Size>, item: Int) -> Bool {
  project.items.get(item) is some(found) and left.has(found.file)
}

// Whether the marked nodes have the left files and what they import, and no link leads out of them.
// The lookups of rule 9 don't count.
pub spec fn spares_left(marks: [Bool], project: Project, web: Web, left: Set<Size>) -> Bool {
  (every at, item in project.items { not left.has(item.file) or is_marked(marks, at) })
    and (every weak in web.weak_imports {
      not left.has(weak.file) or every to in weak.targets { is_marked(marks, to) }
    })
    and every link in web.links { holds(link, marks) or web.is_blind(link.from) }
}

// Whether the node is in every set that spares the left files, and has all that may be reached.
pub spec fn must_stay(
  project: Project,
  web: Web,
  starts: [Size],
  left: Set<Size>,
  node: Int,
) -> Bool {
  opaque
  every marks: List<Bool> {
    if marks.size == web.node_count()
        and spares_left(marks, project, web, left)
        and every other in 0..marks.size {
          marks[other] or not may_be_reached(web, starts, other)
        } {
      is_marked(marks, node)
    }
  }
}

pub spec fn changes_no_left_file(project: Project, left: Set<Size>, batch: Batch) -> Bool {
  (every item in batch.items { not is_left(project, left, item) })
    and every weak in batch.imports { not left.has(weak.file) }
}

// Whether there's a set of nodes that has just the items that stay, and that no link leads out of.
// The lookups of rule 9 don't count, and nor do the links of a file that can't be read.
pub spec fn is_unmentioned(project: Project, web: Web, items: [Size]) -> Bool {
  opaque
  any needed: List<Bool> {
    (every item in 0..web.item_count { is_marked(needed, item) != items.has(item) })
      and every link in web.links {
        holds(link, needed)
          or web.is_blind(link.from)
          or is_unread(project, link.from)
          or is_unread(project, link.given)
      }
  }
}

// Whether any way to part the items would cut a link between dead nodes, or an import in a dead
// file.
pub spec fn hangs_together(project: Project, web: Web, verdicts: [Verdict], items: [Size]) -> Bool {
  opaque
  every marks: List<Bool> {
    if parts_the_dead(marks, web.links, verdicts)
        and cuts_no_import(marks, project, web, verdicts) {
      every a in items {
        every b in items { marks.get(a) == marks.get(b) }
      }
    }
  }
}

pub spec fn cuts_no_import(marks: [Bool], project: Project, web: Web, verdicts: [Verdict]) -> Bool {
  every weak in web.weak_imports {
    if project.files.get(weak.file) is some(file) and is_dead(verdicts, file.item) {
      every to in weak.targets {
        not is_dead(verdicts, to) or marks.get(to) == marks.get(file.item)
      }
    }
  }
}

pub spec fn leads_into(weak: WeakImport, items: [Size]) -> Bool {
  any item in items { weak.targets.has(item) }
}

// Whether the import stands in a file that's among the items.
pub spec fn goes_with_file(project: Project, weak: WeakImport, items: [Size]) -> Bool {
  project.files.get(weak.file) is some(file) and items.has(file.item)
}

pub spec fn leaves_no_import(project: Project, web: Web, batch: Batch) -> Bool {
  opaque
  every weak in web.weak_imports {
    if leads_into(weak, batch.items) {
      batch.imports.has(weak) or goes_with_file(project, weak, batch.items)
    }
  }
}

pub spec fn lists_no_other_import(project: Project, web: Web, batch: Batch) -> Bool {
  opaque
  every weak in batch.imports {
    web.weak_imports.has(weak)
      and leads_into(weak, batch.items)
      and not goes_with_file(project, weak, batch.items)
  }
}

// Whether no item is in two groups, or twice in one.
pub spec fn lists_once(groups: [List<Size>]) -> Bool {
  (every items in groups {
    every at in 1..items.size { items[at - 1] < items[at] }
  })
    and every a, items in groups {
      every b, others in groups { a == b or are_apart(items, others) }
    }
}

pub spec fn are_apart(items: [Size], others: [Size]) -> Bool {
  every item in items { not others.has(item) }
}

// Whether each batch's count is that of its own lines, and the total has no line twice.
pub spec fn counts_once(project: Project, ranked: [Batch]) -> Bool {
  opaque
  groups = ranked.map(batch => batch.items)
  lists_once(groups)
    and (every batch in ranked { batch.line_count == lines.removed_by(project, batch.items) })
    and ranked.sum(batch => batch.line_count) == lines.removed_by_all(project, groups)
}

pub spec fn is_ranked(ranked: [Batch]) -> Bool {
  every at in 1..ranked.size { ranked[at - 1].line_count >= ranked[at].line_count }
}

// Whether the node is the guess of a lookup that one of the answers covers.
pub spec fn is_answered(given: [Answer], node: Int) -> Bool {
  any answer in given {
    any lookup in answer.lookups { lookup.guess == node }
  }
}

// Whether sure links, which wait for nothing else, lead from each lookup to each target.
pub spec fn leads_to_targets(links: [Link], answer: Answer) -> Bool {
  any through: Size {
    (every it in answer.lookups {
      links.has(Link { from: it.from, given: it.from, to: through })
    })
      and every target in answer.targets {
        every to: Size {
          not runs_or_names(target, to) or links.has(Link { from: through, given: through, to })
        }
      }
  }
}

// Whether no link leads out of the marked nodes, supposing that the lookups found nothing.
pub spec fn is_closed_without_lookups(marks: [Bool], web: Web, starts: [Size]) -> Bool {
  web.is_sized_as(marks)
    and (every start in starts { is_marked(marks, start) })
    and every link in web.links {
      holds(link, marks)
        or not link.is_sure and any lookup in web.lookups { lookup.guess == link.to }
    }
}

pub spec fn is_reached_without_lookups(web: Web, starts: [Size], node: Int) -> Bool {
  opaque
  every marks: List<Bool> {
    if is_closed_without_lookups(marks, web, starts) { is_marked(marks, node) }
  }
}

// The same, where the lookups in one place find all that they may.
pub spec fn is_reached_with(place: Size, web: Web, starts: [Size], node: Int) -> Bool {
  opaque
  every marks: List<Bool> {
    if is_closed_without_lookups(marks, web, starts) and every lookup in web.lookups {
      lookup.place != place or is_marked(marks, lookup.guess)
    } {
      is_marked(marks, node)
    }
  }
}

// Whether the questions are about just the places that have a lookup that would still be reached.
pub spec fn asks_what_may_run(web: Web, starts: [Size], questions: [Question]) -> Bool {
  every place: Size {
    (any it in questions { it.place == place }) == any lookup in web.lookups {
      lookup.place == place and is_reached_without_lookups(web, starts, lookup.from)
    }
  }
}

pub spec fn count_kept_by(place: Size, web: Web, starts: [Size]) -> Int {
  opaque
  range_list(0, web.item_count).count(item => {
    is_reached_with(place, web, starts, item) and not is_reached_without_lookups(web, starts, item)
  })
}
