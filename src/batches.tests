// Whether items 1 and 2 are in one batch. There are 4 items and 2 facts, and item 0 is the start.
fn are_together(links: [Link]) -> Bool {
  found = labels(4, links, reach.judge(6, links, [0]))
  found[1] == found[2]
}

test "dead items are together if one mentions the other, or both mention a third" {
  expect are_together([Link.plain(each(1, 2), 3), Link.plain(3, 1), Link.plain(3, 2)])
  expect are_together([Link.plain(1, 3), Link.plain(2, 3)])
  expect are_together([Link.plain(1, 4), Link.plain(4, 5), Link.plain(5, 2)])
  expect are_together([Link { ..Link.plain(1, 2), is_sure: false }])
}

test "a live item or a fact that leads nowhere doesn't join them" {
  expect not are_together([Link.plain(0, 3), Link.plain(1, 3), Link.plain(2, 3)])
  expect not are_together([Link.plain(1, 4), Link.plain(2, 4)])
  expect not are_together([Link.plain(4, 1), Link.plain(4, 2)])
}

test "a method joins those that use its name only if its class is alive" {
  expect are_together([Link.plain(1, 4), Link { from: 4, given: 0, to: 2 }])
  expect not are_together([Link.plain(1, 4), Link { from: 4, given: 3, to: 2 }, Link.plain(2, 3)])
}

type Node = Int where 0 <= it < 6

test "the items outside a batch can't reach it" (drawn: List<(Node, Node, Node)>) {
  links = drawn.map(((from, given, to)) => Link { from, given, to })
  verdicts = reach.judge(6, links, [0])
  found = labels(4, links, verdicts)
  items: List<Size> = [0, 1, 2, 3]
  for item in items {
    if verdicts[item] != :dead { continue }
    left = items.filter(other => found[other] != found[item])
    expect not reach.search(6, links, left).is_reached[item]
  }
}
