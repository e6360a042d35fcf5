const two_loops: List<(Int, Int)> = [(0, 1), (1, 0), (2, 3), (3, 2)]

test "the check of the groups refuses an edge that's in no loop" {
  expect are_in_loops(two_loops, [0, 0, 3, 3])
  expect not are_in_loops(two_loops + [(1, 2)], [0, 0, 3, 3])

  root = each(0..4)
  expect not are_in_loops(two_loops + [(1, 2)], [root, root, root, root])
}
