test "groups are numbered by their lowest nodes" {
  expect find(6, [[4, 1], [], [5, 2, 0], [3, 3]]) == Groups { count: 3, of: [0, 1, 0, 2, 1, 0] }
  expect find(0, []) == Groups { count: 0, of: [] }
}

test "a later bundle merges two groups" {
  expect find(4, [[0, 1], [2, 3], [3, 1]]) == Groups { count: 1, of: [0, 0, 0, 0] }
}
