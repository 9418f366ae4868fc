// Splits nodes into islands: the groups that edges join, whichever way they point.

pub data Edge { from: Size, to: Size }

// Whether no edge has just one of its ends marked.
pub spec fn is_split(marks: [Bool], edges: [Edge]) -> Bool {
  every edge in edges { marks.get(edge.from) == marks.get(edge.to) }
}

// Labels each node with one of the nodes of its island.
pub fn labels(node_count: Size, edges: [Edge]) -> List<Size> {
  require every edge in edges { edge.from < node_count and edge.to < node_count }
  claim result.size == node_count
  claim every label in result { label < node_count }
  claim every edge in edges { result[edge.from] == result[edge.to] }

  // Nodes that can be parted without cutting an edge have different labels.
  claim every marks: List<Bool> {
    if marks.size == node_count and is_split(marks, edges) {
      every node, label in result { marks[label] == marks[node] }
    }
  }

  var found = List.filled_by(node_count, node => Size(node))
  var members = List.filled_by(node_count, node => List.filled(1, Size(node)))
  for done, edge in edges {
    invariant every node, label in found { label < node_count and members[label].has(node) }
    invariant every label, list in members {
      every node in list { node < node_count and found[node] == label }
    }

    invariant every earlier in edges[..done] { found[earlier.from] == found[earlier.to] }

    // Only an edge merges two islands, so a split that cuts no edge cuts no island.
    invariant every marks: List<Bool> {
      if marks.size == node_count and is_split(marks, edges) {
        every node, label in found { marks[label] == marks[node] }
      }
    }

    var kept = found[edge.from], merged = found[edge.to]
    if kept == merged { continue }

    // The smaller island is the one that's relabeled, so no node moves more than log n times.
    if members[kept].size < members[merged].size { swap(edit kept, edit merged) }
    moved = replace(edit members[merged], [])
    spec before = found
    for at, node in moved {
      invariant every other in 0..node_count {
        found[other] == if moved[..at].has(other) { kept } else { before[other] }
      }

      found[node] = kept
    }

    members[kept].extend(moved)
  }

  found
}
