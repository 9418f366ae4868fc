const node_total = 6

type Node = Int where 0 <= it < node_total

test "a cycle is dead until something leads into it" {
  links = [Link.plain(1, 2), Link.plain(2, 1)]
  expect judge(3, links, [0]) == [:live, :dead, :dead]
  expect judge(3, links, [0, 2]) == [:live, :live, :live]
}

test "a link waits for both of its nodes" {
  links = [Link { from: 0, given: 1, to: 2 }]
  expect judge(3, links, [each(0, 1)])[2] == :dead
  expect judge(3, links, [0, 1])[2] == :live
}

test "what's behind a doubtful link is uncertain" {
  links = [Link { ..Link.plain(0, 1), is_sure: false }, Link.plain(1, 2)]
  expect judge(3, links, [0]) == [:live, :uncertain, :uncertain]
}

// Goes over all of the links once for each node.
fn slowly_reached(links: [Link], starts: [Size]) -> Set<Size> {
  var reached = Set.of(starts)
  for _ in 0..node_total {
    for link in links {
      if reached.has(link.from) and reached.has(link.given) { _ = reached.add(link.to) }
    }
  }

  reached
}

test "agrees with a slow search" (drawn: List<(Node, Node, Node, Bool)>, entries: List<Node>) {
  links = drawn.map(((from, given, to, is_sure)) => Link { from, given, to, is_sure })
  starts = entries.map(entry => Size(entry))
  surely = slowly_reached(links.filter(link => link.is_sure), starts)
  possibly = slowly_reached(links, starts)
  for node, verdict in judge(node_total, links, starts) {
    expect (verdict == :live) == surely.has(node)
    expect (verdict == :dead) == not possibly.has(node)
  }
}
