fn estimates(jumps: [(Int, Int)], frequencies: [Int]) -> List<Int> {
  var edges = jumps.map(((from, to)) => Edge { from, to })
  estimate_frequencies(edit edges, frequencies)
  edges.map(edge => edge.frequency)
}

test "the jump past an if gets what the if leaves" {
  expect estimates([(0, 1), (0, 2), (1, 2)], [100, 90, 100]) == [90, 10, 90]
}

test "one loop leads to the next only once" {
  expect estimates([(0, 1), (1, 1), (1, 2), (2, 2), (2, 3)], [1, 10, 50, 1]) == [1, 9, 1, 49, 1]
}

test "jumps that can't be told apart get the most that they could be" {
  expect estimates([(0, 2), (0, 3), (1, 2), (1, 3)], [4, 6, 5, 5]) == [4, 4, 5, 5]
}

test "frequencies that don't add up leave every jump possible" {
  expect estimates([(0, 1), (0, 2), (1, 2)], [1, 1, 1]) == [1, 1, 1]
}
