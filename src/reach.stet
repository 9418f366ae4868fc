// Works out what the entry points can reach. It knows nothing of Python: nodes are just numbers.

// Says that `to` is reached once both `from` and `given` are. A method needs two: its name has to
// be mentioned, and its class has to be alive. In a plain link, the two are the same node.
pub data Link { from: Size, given: Size, to: Size, is_sure: Bool = true }

pub fn Link.plain(from: Size, to: Size) -> Link { Link { from, given: from, to } }

// A node is live if sure links lead to it, and uncertain if it takes another kind.
pub type Verdict = live | uncertain | dead

pub data Search {
  is_reached: List<Bool>,
  // The position of the link that first led to each node that isn't a start, in the order found.
  followed: List<Size>,
}

pub fn Link.fits(self, node_count: Size) -> Bool {
  @from < node_count and @given < node_count and @to < node_count
}

pub spec fn is_marked(marks: [Bool], node: Int) -> Bool { 0 <= node < marks.size and marks[node] }

pub spec fn holds(link: Link, marks: [Bool]) -> Bool {
  not is_marked(marks, link.from) or not is_marked(marks, link.given) or is_marked(marks, link.to)
}

// Whether the marked nodes include every start, and no link leads out of them.
pub spec fn is_closed(marks: [Bool], links: [Link], starts: [Size]) -> Bool {
  (every start in starts { is_marked(marks, start) }) and every link in links { holds(link, marks) }
}

// The same, where only the sure links count.
pub spec fn is_surely_closed(marks: [Bool], links: [Link], starts: [Size]) -> Bool {
  (every start in starts { is_marked(marks, start) })
    and every link in links { not link.is_sure or holds(link, marks) }
}

pub spec fn is_within(inner: [Bool], outer: [Bool]) -> Bool {
  inner.size == outer.size and every node in 0..inner.size { not inner[node] or outer[node] }
}

// Whether the search has nothing to do for this link, or will come back to it.
spec fn holds_or_is_pending(link: Link, marks: [Bool], pending: [Size]) -> Bool {
  holds(link, marks) or pending.has(link.from) or pending.has(link.given)
}

// Returns, for each node, the positions of the links that wait for it.
fn waiting_links(node_count: Size, links: [Link]) -> List<List<Size>> {
  require every link in links { link.fits(node_count) }
  claim result.size == node_count
  claim every list in result {
    every at in list { at < links.size }
  }

  claim every at, link in links { result[link.from].has(at) and result[link.given].has(at) }

  var waiting = List.filled(node_count, List<Size>())
  for at, link in links {
    waiting[link.from].push(at)
    if link.given != link.from { waiting[link.given].push(at) }
  }

  waiting
}

// Marks the smallest set of nodes that has the starts, and that no link leads out of.
pub fn search(node_count: Size, links: [Link], starts: [Size]) -> Search {
  require every link in links { link.fits(node_count) }
  require every start in starts { start < node_count }
  claim result.is_reached.size == node_count
  claim is_closed(result.is_reached, links, starts)
  claim every other: List<Bool> {
    if other.size == node_count and is_closed(other, links, starts) {
      is_within(result.is_reached, other)
    }
  }

  claim every at in result.followed { at < links.size }
  claim every at in result.followed {
    is_marked(result.is_reached, links[at].to) and not starts.has(links[at].to)
  }

  claim every node in 0..node_count {
    if result.is_reached[node] and not starts.has(node) {
      any at in result.followed { links[at].to == node }
    }
  }

  spread(links, waiting_links(node_count, links), List.filled(node_count, false), starts)
}

// Goes on from more starts. No link may lead out of the nodes that are `known` to be reached.
fn spread(links: [Link], waiting: [List<Size>], known: [Bool], starts: [Size]) -> Search {
  proved require waiting.size == known.size and every link in links { link.fits(known.size) }
  proved require every list in waiting {
    every at in list { at < links.size }
  }

  proved require every at, link in links {
    waiting[link.from].has(at) and waiting[link.given].has(at)
  }

  proved require every link in links { holds(link, known) }
  proved require every start in starts { start < known.size }
  claim is_within(known, result.is_reached) and is_closed(result.is_reached, links, starts)
  claim every other: List<Bool> {
    if is_within(known, other) and is_closed(other, links, starts) {
      is_within(result.is_reached, other)
    }
  }

  claim every at in result.followed { at < links.size }
  claim every at in result.followed {
    is_marked(result.is_reached, links[at].to) and not starts.has(links[at].to)
  }

  claim every node in 0..known.size {
    if result.is_reached[node] and not known[node] and not starts.has(node) {
      any at in result.followed { links[at].to == node }
    }
  }

  var is_reached = copy known, followed = List<Size>()
  for start in starts { is_reached[start] = true }

  var pending = copy starts
  while pending.pop() is some(node) {
    invariant every start in starts { is_reached[start] }
    invariant every link in links { holds_or_is_pending(link, is_reached, pending) }

    for done, at in waiting[node] {
      invariant every other, link in links {
        holds_or_is_pending(link, is_reached, pending) or waiting[node][done..].has(other)
      }

      link = links[at]
      if is_reached[link.from] and is_reached[link.given] and not is_reached[link.to] {
        is_reached[link.to] = true
        pending.push(link.to)
        followed.push(at)
      }
    }
  }

  Search { is_reached, followed }
}

// Whether the node is in every set that has the known nodes and the starts, and that no link leads
// out of.
pub spec fn is_led_to(links: [Link], known: [Bool], starts: [Size], node: Int) -> Bool {
  opaque
  every marks: List<Bool> {
    if is_within(known, marks) and is_closed(marks, links, starts) { is_marked(marks, node) }
  }
}

pub spec fn gain(item_count: Size, links: [Link], known: [Bool], starts: [Size]) -> Int {
  range_list(0, item_count)
    .count(item => is_led_to(links, known, starts, item) and not is_marked(known, item))
}

// Counts, for each group of starts by itself, the items that it adds to what a search has reached.
// The items are the first nodes.
pub fn count_gains(
  item_count: Size,
  links: [Link],
  known: [Bool],
  groups: [List<Size>],
) -> List<Size> {
  proved require every link in links { link.fits(known.size) and holds(link, known) }
  require every starts in groups {
    every start in starts { start < known.size }
  }

  claim result.size == groups.size
  claim every at, starts in groups { result[at] == gain(item_count, links, known, starts) }

  // Each group may search most of the project, so the links that can add nothing are left out.
  useful = links.filter(link => not known[link.to])
  waiting = waiting_links(known.size, useful)
  var gains = List<Size>()
  for done, starts in groups {
    invariant gains.size == done
      and every at in 0..done { gains[at] == gain(item_count, links, known, groups[at]) }

    is_reached = spread(useful, waiting, known, starts).is_reached
    prove every node in 0..known.size { is_reached[node] == is_led_to(links, known, starts, node) }
    var count: Size = 0
    for item in 0..item_count {
      invariant count == gain(item, links, known, starts)

      if is_reached[item] and not known[item] { count += 1 }
    }

    gains.push(count)
  }

  gains
}

pub fn judge(node_count: Size, links: [Link], starts: [Size]) -> List<Verdict> {
  require every link in links { link.fits(node_count) }
  require every start in starts { start < node_count }
  claim result.size == node_count
  claim every start in starts { result[start] == :live }

  // What live code surely mentions is live.
  claim every link in links {
    if link.is_sure and result[link.from] == :live and result[link.given] == :live {
      result[link.to] == :live
    }
  }

  // Nothing is dead if code that may run may mention it.
  claim every link in links {
    if result[link.from] != :dead and result[link.given] != :dead { result[link.to] != :dead }
  }

  // If the starts can't get out of some set of nodes, all the others are dead, however they
  // mention each other.
  claim every kept: List<Bool> {
    if kept.size == node_count and is_closed(kept, links, starts) {
      every node in 0..node_count { kept[node] or result[node] == :dead }
    }
  }

  // Nothing is live unless sure links lead to it.
  claim every kept: List<Bool> {
    if kept.size == node_count and is_surely_closed(kept, links, starts) {
      every node in 0..node_count { kept[node] or result[node] != :live }
    }
  }

  surely = search(node_count, links.filter(link => link.is_sure), starts).is_reached
  possibly = search(node_count, links, starts).is_reached
  List.filled_by(node_count, node => {
    if not possibly[node] { Verdict.dead } else if surely[node] { :live } else { :uncertain }
  })
}
