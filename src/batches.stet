// Groups dead items into batches that can be deleted by themselves, and counts their lines.
import ./islands { Edge }
import ./reach { Link, Verdict }

// Labels each node, so that two dead items have the same label if either mentions the other. The
// nodes from `item_count` on are facts, through which a mention may pass.
pub fn labels(item_count: Size, links: [Link], verdicts: [Verdict]) -> List<Size> {
  islands.labels(verdicts.size, ties(item_count, links, verdicts))
}

// The pairs of dead nodes that have to go together.
fn ties(item_count: Size, links: [Link], verdicts: [Verdict]) -> List<Edge> {
  items = List.filled_by(item_count, item => Size(item))
  is_mentioned = reach.search(verdicts.size, links, items).is_reached

  var edges = List<Edge>()
  for link in links {
    if verdicts[link.to] != :dead or not is_mentioned[link.from] or not is_mentioned[link.given] {
      continue
    }

    if link.given != link.from and verdicts[link.given] == :dead {
      edges.push(Edge { from: link.given, to: link.to })

      // A method of a dead class goes with its class, whoever else uses its name.
      if link.given < item_count { continue }
    }

    if verdicts[link.from] == :dead { edges.push(Edge { from: link.from, to: link.to }) }
  }

  // Two functions that both say `x.append` have nothing to do with each other, unless that leads
  // to a dead method.
  backward = edges.map(edge => Link { from: edge.to, given: edge.to, to: edge.from })
  leads_to_item = reach.search(verdicts.size, backward, items).is_reached
  edges.filter(edge => leads_to_item[edge.to])
}

// The lines from `start` up to `end` that a batch would remove, numbered across all of the files.
pub data Span { batch: Size, start: Size, end: Size }

spec fn covers(span: Span, line: Int) -> Bool { span.start <= line < span.end }

// Returns, for each line, the batch that removes it.
fn removers(line_count: Size, spans: [Span]) -> List<Size?> {
  require every span in spans { span.end <= line_count }
  claim result.size == line_count
  claim every line in 0..line_count { is_remover(result[line], spans, line) }

  var found = List<Size?>.filled(line_count, none)
  for span in spans {
    for line in span.start..span.end { found[line] = span.batch }
  }

  found
}

spec fn is_remover(remover: Size?, spans: [Span], line: Int) -> Bool {
  match remover {
    some(batch) => any span in spans { span.batch == batch and covers(span, line) }
    none => every span in spans { not covers(span, line) }
  }
}

// Returns how many lines each batch removes.
pub fn count_lines(batch_count: Size, line_count: Size, spans: [Span]) -> List<Int> {
  require every span in spans { span.batch < batch_count and span.end <= line_count }
  claim result.size == batch_count

  // Each line that's removed is counted once, however many spans it's in.
  claim result.sum()
    == range_list(0, line_count).count(line => any span in spans { covers(span, line) })

  // No batch is credited with more than its own lines.
  claim every batch in 0..batch_count {
    result[batch] <= range_list(0, line_count)
      .count(line => any span in spans { span.batch == batch and covers(span, line) })
  }

  var counts = List.filled(batch_count, 0)
  for remover in removers(line_count, spans) {
    if remover is some(batch) { counts[batch] += 1 }
  }

  counts
}
