test "inputs share the symbols of a draft" {
  layout = with_gaps([[1, 2], [2, 3], []], [1, 2, 3])
  expect layout == Layout { symbols: [1, 2, 3], positions: [[0, 1], [1, 2], []] }
}

test "a draft loses the symbols that nobody waits for, and gains those that it lacks" {
  layout = with_gaps([[1, 2], [2, 3]], [9, 3, 1, 1])
  expect layout == Layout { symbols: [1, 2, 3], positions: [[0, 1], [1, 2]] }
}
