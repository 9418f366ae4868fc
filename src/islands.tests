fn labels_of(node_count: Size, pairs: [(Size, Size)]) -> List<Size> {
  labels(node_count, pairs.map(((from, to)) => Edge { from, to }))
}

test "edges join nodes whichever way they point" {
  expect labels_of(6, [(0, 1), (3, 2), (2, 1), (4, 4), (1, 0)]) == [3, 3, 3, 3, 4, 5]
  expect labels_of(0, []).is_empty()
}

test "a long chain is quick, whichever end it grows from" {
  is_reversed = each(false, true)
  size = 100_000
  pairs = List.filled_by(size - 1, at => {
    if is_reversed { (Size(at + 1), Size(at)) } else { (Size(at), Size(at + 1)) }
  })

  expect Set.of(labels_of(size, pairs)).size == 1
}
