import sim
import tasks
import ./helpers { project_of }

// The items are a.py, A, A.b, C, b.py and D.
fn sample() -> Project {
  project_of([
    ("a.py", "class A:\n  def b(self):\n    pass\n\nC = 1"),
    ("b.py", "D = 1\n# The end"),
  ])
}

fn counts_of(groups: [List<Size>]) -> List<Int> { count(sample(), groups) }

test "a class's lines aren't counted again for its methods" {
  expect counts_of([[1, 2], [3]]) == [3, 1]
  expect counts_of([[0, 1, 2, 3], []]) == [5, 0]
}

test "lines with the same number in different files are both counted" {
  expect counts_of([[1, 5]]) == [4]
  expect counts_of([[1], [4, 5]]) == [3, 2]
}

test "batches that share a line are never printed" {
  sim.allow_panics(1)
  project = sample()
  expect tasks.isolated(() => count(project, [[1], [2]])) fails tasks.StopReport { .. }
}
