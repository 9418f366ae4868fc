// Puts the pieces together: from a project, its links and its entry points to ranked batches.
import ./batch_links
import ./batches
import ./entries
import ./leave
import ./lines
import ./links { Doubt, WeakImport, Web }
import ./project { Project }
import ./reach { Link, Verdict }
import ./reasons
import ./rules
import ./starting { starts_of }

pub data Batch { items: List<Size>, line_count: Int, imports: List<WeakImport> = [] }

pub data Uncertain { item: Size, reason: Text }

pub data Findings {
  batches: List<Batch>,  // Those with the most lines come first.
  uncertain: List<Uncertain>,
}

// Code that may run couldn't be read. It might mention anything, so nothing can be called dead.
pub data Unread { path: Text, problem: Text }

// `left` has the positions of the files that mustn't be changed.
pub fn sweep(
  project: Project,
  web: Web,
  entry_points: [Text],
  left: Set<Size> = Set(),
) -> Findings {
  require web.item_count == project.items.size

  // Rules 1 and 2, and half of rule 3: what's dead is just what the entry points can't reach, and
  // no left file needs.
  claim if succeeds { starts_of(project, web, entry_points) returns _ }
  claim if succeeds {
    starts_of(project, web, entry_points) returns starts and every item: Size {
      rules.is_called_dead(result, item)
        == (item < project.items.size
          and not rules.may_be_reached(web, starts, item)
          and not rules.must_stay(project, web, starts, left, item)
          and not rules.is_unread(project, item))
    }
  }

  // If no file is left, nothing stays but what may be reached.
  claim if succeeds and left.is_empty() {
    starts_of(project, web, entry_points) returns starts and every item in 0..project.items.size {
      rules.must_stay(project, web, starts, left, item) == rules.may_be_reached(web, starts, item)
    }
  }

  // What's uncertain is just what only a doubt leads to, what only left code needs, and the files
  // that can't be read. But a left file has no rows.
  claim if succeeds {
    starts_of(project, web, entry_points) returns starts and every item in 0..project.items.size {
      rules.is_called_uncertain(result, item)
        == (not rules.is_left(project, left, item)
          and (rules.is_unread(project, item)
            or rules.must_stay(project, web, starts, left, item)
              and not rules.is_surely_reached(web, starts, item)))
    }
  }

  // No entry point is dead, and neither is anything that's listed as uncertain.
  claim if succeeds {
    every text in entry_points {
      if entries.find(project, text) returns entry {
        every item: Size {
          not rules.runs_or_names(entry, item) or not rules.is_called_dead(result, item)
        }
      }
    }
  }

  claim if succeeds {
    every it in result.uncertain { not rules.is_called_dead(result, it.item) }
  }

  // Rule 5, and the order of the batches.
  claim if succeeds {
    rules.counts_once(project, result.batches) and rules.is_ranked(result.batches)
  }

  // Rule 6, and the rest of rule 3: what's left of the project has no use for a deleted batch.
  claim if succeeds {
    every batch in result.batches {
      rules.is_unmentioned(project, web, batch.items)
        and rules.leaves_no_import(project, web, batch)
        and rules.lists_no_other_import(project, web, batch)
    }
  }

  // Rule 12.
  claim if succeeds {
    every batch in result.batches { rules.changes_no_left_file(project, left, batch) }
  }

  // One batch of everything would keep those rules too. But only dead code joins a batch's items.
  claim if succeeds and starts_of(project, web, entry_points) returns starts {
    if reach.judge(web.node_count(), web.links, starts) returns judged {
      every batch in result.batches { rules.hangs_together(project, web, judged, batch.items) }
    }
  }

  // It's only refused for a file that can't be read if that file may run.
  claim if starts_of(project, web, entry_points) returns starts {
    fails == any file in project.files {
      file.problem is not none and rules.may_be_reached(web, starts, file.item)
    }
  }

  starts = starts_of(project, web, entry_points)
  var verdicts = reach.judge(web.node_count(), web.links, starts)

  // These two put the verdicts in the terms of the rules.
  prove every node, verdict in verdicts {
    (verdict != :dead) == rules.may_be_reached(web, starts, node)
  }

  prove every node, verdict in verdicts {
    (verdict == :live) == rules.is_surely_reached(web, starts, node)
  }

  uncertain = with_reasons(project, reasons.find_causes(web, starts, verdicts))
  prove every item in 0..project.items.size {
    (any it in uncertain { it.item == item }) == (verdicts[item] == :uncertain)
  }

  spec judged = verdicts
  var needs = leave.needs(project, web, left, verdicts)
  spec staying = leave.staying(judged, needs)
  prove every node in 0..judged.size {
    staying[node] == rules.must_stay(project, web, starts, left, node)
  }

  unread = set_aside_unread(project, edit verdicts)
  prove every items: List<Size> {
    if rules.hangs_together(project, web, verdicts, items) {
      rules.hangs_together(project, web, judged, items)
    }
  } by {
    proof fewer_dead(project, web, verdicts, judged, items)
  }

  needs.retain((node, _) => verdicts[node] == :dead)  // A file that can't be read has its own row.
  prove every node in 0..judged.size {
    leave.staying(verdicts, needs)[node] == (staying[node] or rules.is_unread(project, node))
  }

  prove every item in 0..project.items.size {
    needs.has(item)
      == (staying[item] and judged[item] == :dead and not rules.is_unread(project, item))
  }

  listed = uncertain + with_reasons(project, needs) + unread
  Findings {
    batches: batches_without(project, web, verdicts, needs),
    uncertain: listed.filter(it => not left.has(project.items[it.item].file)),
  }
}

proof fn fewer_dead(project: Project, web: Web, few: [Verdict], many: [Verdict], items: [Size]) {
  require few.size == many.size
    and every node in 0..few.size { few[node] != :dead or many[node] == :dead }
  require rules.hangs_together(project, web, few, items)
  claim rules.hangs_together(project, web, many, items)
}

// Rule 4.
pub proof fn more_entry_points_kill_nothing(
  project: Project,
  web: Web,
  few: [Text],
  many: [Text],
  left: Set<Size>,
) {
  require web.item_count == project.items.size
  require every text in few { many.has(text) }
  claim if sweep(project, web, few, left) returns before {
    if sweep(project, web, many, left) returns after {
      every item: Size {
        not rules.is_called_dead(after, item) or rules.is_called_dead(before, item)
      }
    }
  }

  if sweep(project, web, few, left) returns before
      and sweep(project, web, many, left) returns after {
    prove starts_of(project, web, few) returns _
    if starts_of(project, web, few) returns fewer and starts_of(project, web, many) returns more {
      prove every start in fewer { more.has(start) }
      prove every item: Size {
        not rules.may_be_reached(web, fewer, item) or rules.may_be_reached(web, more, item)
      }

      prove every item: Size {
        not rules.is_called_dead(after, item) or rules.is_called_dead(before, item)
      }
    }
  }
}

// Rule 13.
pub proof fn leaving_kills_nothing(
  project: Project,
  web: Web,
  entry_points: [Text],
  left: Set<Size>,
  nothing: Set<Size>,
) {
  require web.item_count == project.items.size and nothing.is_empty()
  claim if sweep(project, web, entry_points, nothing) returns before {
    if sweep(project, web, entry_points, left) returns after {
      every item: Size {
        not rules.is_called_dead(after, item) or rules.is_called_dead(before, item)
      }
    }
  }
}

// Makes each file that can't be read uncertain, and returns those. It fails if one may run.
fn set_aside_unread(project: Project, edit verdicts: List<Verdict>) -> List<Uncertain> {
  claim fails == any file in project.files {
    file.problem is not none and file.item < verdicts.size and (old verdicts)[file.item] != :dead
  }

  claim verdicts.size == (old verdicts).size
  claim if succeeds {
    every file in project.files { file.problem is none or file.item < verdicts.size }
  }

  claim if succeeds {
    every node, before in old verdicts {
      verdicts[node] == if rules.is_unread(project, node) { :uncertain } else { before }
    }
  }

  claim if succeeds {
    every it in result { rules.is_unread(project, it.item) }
  }

  claim if succeeds {
    every file in project.files {
      file.problem is none or any it in result { it.item == file.item }
    }
  }

  var unread = List<Uncertain>()
  for file in project.files {
    problem = file.problem else continue
    if verdicts[file.item] != :dead { fail Unread { path: file.path, problem } }
    unread.push(Uncertain { item: file.item, reason: "not reached, but can't be read: {problem}" })
  }

  for done, it in unread {
    invariant every node, before in old verdicts {
      verdicts[node]
        == if any earlier in unread[..done] { earlier.item == node } { :uncertain } else { before }
    }

    verdicts[it.item] = :uncertain
  }

  unread
}

// The batches that there would be, less what's `needed`.
fn batches_without(
  project: Project,
  web: Web,
  verdicts: [Verdict],
  needed: Map<Size, Doubt>,
) -> List<Batch> {
  proved require only_dead_leads_to_dead(project, web, verdicts)
  proved require every link in web.links {
    reach.holds(link, leave.staying(verdicts, needed))
      or web.is_blind(link.from)
      or rules.is_unread(project, link.from)
      or rules.is_unread(project, link.given)
  }

  proved require every link in web.links { link.fits(verdicts.size) }
  claim every batch in result {
    every item in batch.items {
      item < web.item_count and verdicts.get(item) == :dead and not needed.has(item)
    }
  }

  claim every item in 0..web.item_count {
    verdicts.get(item) != :dead or needed.has(item) or any batch in result { batch.items.has(item) }
  }

  claim rules.counts_once(project, result) and rules.is_ranked(result)
  claim every batch in result { rules.is_unmentioned(project, web, batch.items) }
  claim every batch in result { rules.hangs_together(project, web, verdicts, batch.items) }
  claim every batch in result { rules.leaves_no_import(project, web, batch) }
  claim every batch in result { rules.lists_no_other_import(project, web, batch) }

  whole = batches_of(project, web, verdicts, [])
  if needed.is_empty() { return whole }

  // They're grouped again, since a method no longer goes with its class if that has to stay.
  spared = sparing(verdicts, needed)
  ties = whole.flat_map(batch => ties_within(batch, spared))
  prove every tie in ties {
    tie.given == tie.from
      and any batch in whole { batch.items.has(tie.from) and batch.items.has(tie.to) }
  }

  prove every marks: List<Bool> {
    if batches.parts_the_dead(marks, web.links, verdicts)
        and rules.cuts_no_import(marks, project, web, verdicts) {
      batches.parts_the_dead(marks, web.links, spared)
        and batches.parts_the_dead(marks, ties, spared)
        and rules.cuts_no_import(marks, project, web, spared)
    }
  }

  batches_of(project, web, spared, ties)
}

fn sparing(verdicts: [Verdict], needed: Map<Size, Doubt>) -> List<Verdict> {
  List.filled_by(verdicts.size, node => if needed.has(node) { :uncertain } else { verdicts[node] })
}

// Links that hold together what's still dead of a batch.
fn ties_within(batch: Batch, verdicts: [Verdict]) -> List<Link> {
  claim every tie in result {
    tie.given == tie.from and batch.items.has(tie.from) and batch.items.has(tie.to)
  }

  dead = batch.items.filter(item => verdicts[item] == :dead)
  dead.map(to => Link.plain(dead[0], to))
}

// Whether only dead code links to dead code, apart from the links that rule 6 lets off.
spec fn only_dead_leads_to_dead(project: Project, web: Web, verdicts: [Verdict]) -> Bool {
  every link in web.links {
    batches.is_among_dead(link, verdicts)
      or not batches.is_dead(verdicts, link.to)
      or web.is_blind(link.from)
      or rules.is_unread(project, link.from)
      or rules.is_unread(project, link.given)
  }
}

// The same as `rules.hangs_together`, where the ties can't be cut either.
spec fn is_tied(
  project: Project,
  web: Web,
  verdicts: [Verdict],
  ties: [Link],
  items: [Size],
) -> Bool {
  opaque
  every marks: List<Bool> {
    if batches.parts_the_dead(marks, web.links, verdicts)
        and batches.parts_the_dead(marks, ties, verdicts)
        and rules.cuts_no_import(marks, project, web, verdicts) {
      every a in items {
        every b in items { marks.get(a) == marks.get(b) }
      }
    }
  }
}

// The `ties` join items as the web's own links do.
fn batches_of(project: Project, web: Web, verdicts: [Verdict], ties: [Link]) -> List<Batch> {
  proved require only_dead_leads_to_dead(project, web, verdicts)
  claim every batch in result {
    every item in batch.items { item < web.item_count and verdicts.get(item) == :dead }
  }

  claim every item in 0..web.item_count {
    verdicts.get(item) != :dead or any batch in result { batch.items.has(item) }
  }

  claim rules.counts_once(project, result) and rules.is_ranked(result)
  claim every batch in result { rules.is_unmentioned(project, web, batch.items) }
  claim every batch in result { is_tied(project, web, verdicts, ties, batch.items) }
  claim every batch in result { rules.leaves_no_import(project, web, batch) }
  claim every batch in result { rules.lists_no_other_import(project, web, batch) }

  joining = batch_links.joining_links(project, web) + ties
  labels = batches.labels(web.item_count, joining, verdicts)
  item_verdicts = verdicts[..web.item_count]
  groups = gather(item_verdicts, labels)
  ranked = rank(project, groups)
  imports = web.weak_imports.filter(weak => item_verdicts[project.files[weak.file].item] != :dead)
  prove every batch in ranked { is_whole(batch.items, item_verdicts, labels) }
  prove every items in groups { rules.is_unmentioned(project, web, items) } by {
    prove items.size > 0 and items[0] < web.item_count
    prove batches.is_cut_off(labels[..web.item_count], labels[items[0]], joining, verdicts)
    prove every needed: List<Bool> {
      if batches.is_sealed(needed, joining, verdicts) {
        every link in web.links {
          reach.holds(link, needed)
            or web.is_blind(link.from)
            or rules.is_unread(project, link.from)
            or rules.is_unread(project, link.given)
        }
      }
    }
  }

  prove every weak in web.weak_imports {
    weak.file < project.files.size and project.files[weak.file].item < web.item_count
  }

  prove every items in groups {
    every weak in web.weak_imports {
      if rules.leads_into(weak, items) {
        imports.has(weak) != rules.goes_with_file(project, weak, items)
      }
    }
  }

  prove every marks: List<Bool> {
    if batches.parts_the_dead(marks, web.links, verdicts)
        and batches.parts_the_dead(marks, ties, verdicts)
        and rules.cuts_no_import(marks, project, web, verdicts) {
      batches.parts_the_dead(marks, joining, verdicts)
    }
  }

  prove every items in groups { is_tied(project, web, verdicts, ties, items) }
  finished = with_imports(web.item_count, ranked, imports)
  prove identical(finished.map(batch => batch.items), ranked.map(batch => batch.items))
  prove finished.sum(batch => batch.line_count) == ranked.sum(batch => batch.line_count)
  finished
}

// Lists the items that have a cause, each with the reason that the report gives.
fn with_reasons(project: Project, causes: Map<Size, Doubt>) -> List<Uncertain> {
  claim every it in result { causes.has(it.item) }
  claim every item in 0..project.items.size {
    not causes.has(item) or any it in result { it.item == item }
  }

  var uncertain = List<Uncertain>()
  for item in 0..project.items.size {
    doubt = causes.get(item) else continue
    place = "{project.files[doubt.file].path}:{doubt.line}"
    uncertain.push(Uncertain { item, reason: "{doubt.reason.text} at {place}" })
  }

  uncertain
}

// Whether the items are all of the dead ones that have some label.
spec fn is_whole(items: [Size], verdicts: [Verdict], labels: [Size]) -> Bool {
  items.first() is some(first)
    and (every item in items { item < verdicts.size })
    and every item, verdict in verdicts {
      items.has(item) == (verdict == :dead and labels.get(item) == labels.get(first))
    }
}

// Lists the dead items that have each label.
fn gather(verdicts: [Verdict], labels: [Size]) -> List<List<Size>> {
  claim every group in result {
    every item in group { item < verdicts.size and verdicts[item] == :dead }
  }

  claim every item, verdict in verdicts {
    verdict != :dead or any group in result { group.has(item) }
  }

  claim every group in result { is_whole(group, verdicts, labels) }
  claim rules.lists_once(result)

  var groups = Map<Size, List<Size>>()
  for item, verdict in verdicts {
    invariant every label, group in groups {
      group.size > 0 and every member in group {
        member < item and verdicts[member] == :dead and labels.get(member) == label
      }
    }

    invariant every _, group in groups {
      every at in 1..group.size { group[at - 1] < group[at] }
    }

    if verdict == :dead { groups.get_or_insert(labels[item], []).push(item) }
  }

  groups.values()
}

fn rank(project: Project, groups: [List<Size>]) -> List<Batch> {
  proved require rules.lists_once(groups)
  claim rules.counts_once(project, result) and rules.is_ranked(result)
  claim every batch in result { groups.has(batch.items) }
  claim every group in groups {
    any batch in result { batch.items == group }
  }

  counts = lines.count(project, groups)
  var ranked =
    List.filled_by(groups.size, at => Batch { items: groups[at], line_count: counts[at] })
  spec unranked = ranked
  ranked.sort_by(batch => -batch.line_count)
  proof permutation_all_pairs(unranked, ranked, (a, b) => rules.are_apart(a.items, b.items))
  proof lines.order_is_ignored(project, groups, ranked.map(batch => batch.items))
  ranked
}

// Gives each batch the imports that lead into it.
fn with_imports(item_count: Size, plain: [Batch], imports: [WeakImport]) -> List<Batch> {
  claim result.size == plain.size
  claim every at, batch in result {
    batch.items == plain[at].items and batch.line_count == plain[at].line_count
  }

  claim every batch in result {
    every weak in imports {
      not rules.leads_into(weak, batch.items) or batch.imports.has(weak)
    }
  }

  claim every batch in result {
    every weak in batch.imports { imports.has(weak) and rules.leads_into(weak, batch.items) }
  }

  listed = imports_by_group(item_count, plain.map(it => it.items), imports)
  List.filled_by(plain.size, at => Batch {
    ..plain[at],
    imports: listed[at].map(it => imports[it]),
  })
}

// Returns, for each item, the positions of the imports that lead to it.
fn imports_by_item(item_count: Size, imports: [WeakImport]) -> List<List<Size>> {
  claim result.size == item_count
  claim every item, listed in result {
    every at in listed { at < imports.size and imports[at].targets.has(item) }
  }

  claim every at, weak in imports {
    every item in weak.targets { item < item_count and result[item].has(at) }
  }

  var by_item = List.filled(item_count, List<Size>())
  for at, weak in imports {
    for item in weak.targets { by_item[item].push(at) }
  }

  by_item
}

// The same for each group of items, in order and without repeats.
fn imports_by_group(
  item_count: Size,
  groups: [List<Size>],
  imports: [WeakImport],
) -> List<List<Size>> {
  claim result.size == groups.size

  // No import is left to name what its group has deleted.
  claim every group, items in groups {
    every at, weak in imports {
      every item in items {
        if weak.targets.has(item) { result[group].has(at) }
      }
    }
  }

  // No other import is listed.
  claim every group, items in groups {
    every at in result[group] {
      at < imports.size and any item in items { imports[at].targets.has(item) }
    }
  }

  by_item = imports_by_item(item_count, imports)
  groups.map(items => Set.of(items.flat_map(item => by_item[item])).keys().sorted())
}
