// Counts the lines that each group of items would remove.
import ./project { Project }

// Whether the item stands on that line of that file.
pub spec fn covers(project: Project, at: Int, file: Int, line: Int) -> Bool {
  project.items.get(at) is some(item)
    and item.file == file
    and item.definition.first_line <= line < item.definition.first_line + item.definition.line_count
}

pub spec fn removes(project: Project, items: [Size], file: Int, line: Int) -> Bool {
  any item in items { covers(project, item, file, line) }
}

pub spec fn line_count(project: Project, file: Int) -> Int {
  found = project.files.get(file) else return 0
  project.items.get(found.item)?.definition.line_count else 0
}

// How many of the project's lines have at least one of these items on them.
pub spec fn removed_by(project: Project, items: [Size]) -> Int {
  range_list(0, project.files.size).sum(file => {
    range_list(0, line_count(project, file)).count(at => removes(project, items, file, at + 1))
  })
}

// The same for the items of all the groups.
pub spec fn removed_by_all(project: Project, groups: [List<Size>]) -> Int {
  range_list(0, project.files.size).sum(file => removed_from(project, groups, file))
}

// Those of them that are in one file.
pub spec fn removed_from(project: Project, groups: [List<Size>], file: Int) -> Int {
  range_list(0, line_count(project, file))
    .count(at => any items in groups { removes(project, items, file, at + 1) })
}

spec fn has_shape(project: Project, found: [List<Size?>]) -> Bool {
  found.size == project.files.size
    and every file, lines in found { lines.size == line_count(project, file) }
}

// Whether the lines that have this group's number are just those of the items.
spec fn shows(project: Project, found: [List<Size?>], group: Int, items: [Size]) -> Bool {
  every file, lines in found {
    every at, remover in lines { (remover == group) == removes(project, items, file, at + 1) }
  }
}

spec fn is_below(found: [List<Size?>], limit: Int) -> Bool {
  every lines in found {
    every remover in lines { (remover else -1) < limit }
  }
}

// Returns, for each line of each file, the group that removes it.
fn removers(project: Project, groups: [List<Size>]) -> List<List<Size?>> {
  claim has_shape(project, result) and is_below(result, groups.size)
  claim every group, items in groups { shows(project, result, group, items) }

  var found = project.files.map(file => {
    List<Size?>.filled(project.items[file.item].definition.line_count, none)
  })

  for group, items in groups {
    for done, at in items {
      invariant has_shape(project, found) and is_below(found, group + 1)
      invariant shows(project, found, group, items[..done])

      // The earlier groups keep their lines, since `mark` won't take one from another group.
      invariant every earlier in 0..group { shows(project, found, earlier, groups[earlier]) }

      item = project.items[at]
      start = item.definition.first_line - 1
      mark(edit found[item.file], start, start + item.definition.line_count, group)
    }
  }

  found
}

fn mark(edit lines: List<Size?>, start: Size, end: Size, group: Size) {
  claim lines.size == (old lines).size
  claim every at, before in old lines {
    if start <= at < end {
      lines[at] == group and (before is none or before == group)
    } else {
      lines[at] == before
    }
  }

  for at in start..end {
    // To delete one of them would break the other.
    if lines[at] is some(other) and other != group { panic("no line is in two batches") }
    lines[at] = group
  }
}

// Returns how many lines each group removes. It panics if two groups have a line in common.
pub fn count(project: Project, groups: [List<Size>]) -> List<Int> {
  claim result.size == groups.size
  claim every group, items in groups { result[group] == removed_by(project, items) }

  // Each line that's removed is counted once, however many items stand on it.
  claim result.sum() == removed_by_all(project, groups)

  var counts = List.filled(groups.size, 0)
  found = removers(project, groups)
  for file, lines in found {
    invariant every group in 0..groups.size {
      counts[group] == found[..file].sum(each => each.count(it => it == group))
    }

    invariant counts.sum() == found[..file].sum(each => each.count(it => it is not none))

    for at, remover in lines {
      invariant every group in 0..groups.size {
        counts[group]
          == found[..file].sum(each => each.count(it => it == group))
            + lines[..at].count(it => it == group)
      }

      invariant counts.sum()
        == found[..file].sum(each => each.count(it => it is not none))
          + lines[..at].count(it => it is not none)

      if remover is some(group) { counts[group] += 1 }
    }
  }

  prove every file, lines in found {
    lines.count(it => it is not none) == removed_from(project, groups, file)
  } by {
    prove every at, remover in lines {
      if remover is some(group) {
        group < groups.size and removes(project, groups[group], file, at + 1)
      }
    }

    prove every at, remover in lines {
      (remover is not none) == any items in groups { removes(project, items, file, at + 1) }
    }
  }

  counts
}

pub proof fn order_is_ignored(project: Project, groups: [List<Size>], others: [List<Size>]) {
  require every items in groups { others.has(items) }
  require every items in others { groups.has(items) }
  claim removed_by_all(project, groups) == removed_by_all(project, others)

  prove every file in 0..project.files.size {
    removed_from(project, groups, file) == removed_from(project, others, file)
  }
}
