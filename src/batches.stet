// Groups dead items into batches that can be deleted by themselves.
import ./islands { Edge }
import ./reach { Link, Verdict, holds, is_marked }

pub spec fn is_dead(verdicts: [Verdict], node: Int) -> Bool { verdicts.get(node) == :dead }

// Whether the link leads from a dead node to a dead node.
pub spec fn is_among_dead(link: Link, verdicts: [Verdict]) -> Bool {
  is_dead(verdicts, link.to) and (is_dead(verdicts, link.from) or is_dead(verdicts, link.given))
}

// Whether no link has a dead node that's marked at one end, and one that isn't at the other.
pub spec fn parts_the_dead(marks: [Bool], links: [Link], verdicts: [Verdict]) -> Bool {
  marks.size == verdicts.size and every link in links {
    if is_dead(verdicts, link.to) {
      (not is_dead(verdicts, link.from) or marks.get(link.from) == marks.get(link.to))
        and (not is_dead(verdicts, link.given) or marks.get(link.given) == marks.get(link.to))
    }
  }
}

// Whether no link leads out of the marked nodes, apart from those that the verdicts ignore.
pub spec fn is_sealed(marks: [Bool], links: [Link], verdicts: [Verdict]) -> Bool {
  every link in links {
    holds(link, marks) or (is_dead(verdicts, link.to) and not is_among_dead(link, verdicts))
  }
}

// Whether there's a set of nodes that has just the items that stay, and that no link leads out of.
pub spec fn is_cut_off(
  item_labels: [Size],
  label: Int,
  links: [Link],
  verdicts: [Verdict],
) -> Bool {
  any needed: List<Bool> {
    is_sealed(needed, links, verdicts) and every item, own in item_labels {
      is_marked(needed, item) == not (is_dead(verdicts, item) and own == label)
    }
  }
}

// Labels each node, so that two dead items have the same label if either mentions the other. The
// nodes from `item_count` on are facts, through which a mention may pass.
pub fn labels(item_count: Size, links: [Link], verdicts: [Verdict]) -> List<Size> {
  require item_count <= verdicts.size
  require every link in links { link.fits(verdicts.size) }
  claim result.size == verdicts.size

  // Two dead items are together if one mentions the other.
  claim every link in links {
    if link.given == link.from and link.from < item_count and link.to < item_count {
      if is_among_dead(link, verdicts) { result[link.from] == result[link.to] }
    }
  }

  // If the dead items with one label go, no chain of links leads to them from the items that stay.
  claim every label in result { is_cut_off(result[..item_count], label, links, verdicts) }

  // Nodes are apart unless a chain of dead nodes joins them.
  claim every marks: List<Bool> {
    if parts_the_dead(marks, links, verdicts) {
      every node, label in result { marks.get(label) == marks.get(node) }
    }
  }

  items = List.filled_by(item_count, item => Size(item))
  is_mentioned = reach.search(verdicts.size, links, items).is_reached
  edges = edges_among_dead(item_count, links, verdicts, is_mentioned)

  // Two functions that both say `x.append` have nothing to do with each other, unless that leads
  // to a dead method.
  backward = edges.map(edge => Link.plain(edge.to, edge.from))
  leads_to_item = reach.search(verdicts.size, backward, items).is_reached
  found = islands.labels(verdicts.size, edges.filter(edge => leads_to_item[edge.to]))

  prove every at, edge in edges {
    if leads_to_item[edge.to] {
      holds(backward[at], leads_to_item)
        and leads_to_item[edge.from]
        and found[edge.from] == found[edge.to]
    }
  }

  prove every label in found { is_cut_off(found[..item_count], label, links, verdicts) } by {
    // What stays needs all that's mentioned, but for the dead nodes that lead to this batch.
    spec needed = range_list(0, verdicts.size).map(node => {
      is_mentioned[node]
        and not (is_dead(verdicts, node) and leads_to_item[node] and found[node] == label)
    })

    prove is_sealed(needed, links, verdicts)
  }

  found
}

// The pairs of dead nodes that have to go together.
fn edges_among_dead(
  item_count: Size,
  links: [Link],
  verdicts: [Verdict],
  is_mentioned: [Bool],
) -> List<Edge> {
  require every link in links { link.fits(verdicts.size) }
  require is_mentioned.size == verdicts.size
  claim every link in links {
    if is_among_dead(link, verdicts) and is_mentioned[link.from] and is_mentioned[link.given] {
      any edge in result { is_part_of(edge, link, verdicts) }
    }
  }

  claim every edge in result {
    any link in links { is_part_of(edge, link, verdicts) }
  }

  var edges = List<Edge>()
  for link in links {
    if verdicts[link.to] != :dead or not is_mentioned[link.from] or not is_mentioned[link.given] {
      continue
    }

    if link.given != link.from and verdicts[link.given] == :dead {
      edges.push(Edge { from: link.given, to: link.to })

      // A method of a dead class goes with its class, whoever else uses its name.
      if link.given < item_count { continue }
    }

    if verdicts[link.from] == :dead { edges.push(Edge { from: link.from, to: link.to }) }
  }

  edges
}

spec fn is_part_of(edge: Edge, link: Link, verdicts: [Verdict]) -> Bool {
  edge.to == link.to
    and (edge.from == link.from or edge.from == link.given)
    and is_dead(verdicts, edge.from)
    and is_dead(verdicts, edge.to)
}
