test "inputs share the symbols of a draft" {
  layout = with_gaps([[1, 2], [2, 3], []], [1, 2, 3])
  expect layout == Layout { symbols: [1, 2, 3], positions: [[0, 1], [1, 2], []] }
}

test "a draft loses the symbols that nobody waits for, and gains those that it lacks" {
  layout = with_gaps([[1, 2], [2, 3]], [9, 3, 1, 1])
  expect layout == Layout { symbols: [1, 2, 3], positions: [[0, 1], [1, 2]] }
}

test "runs go where they're suggested" {
  layout = unbroken([[2, 3, 4], [1, 2, 3], [3], []], [1, 0, 2, 0])
  expect layout == Layout { symbols: [1, 2, 3, 4], positions: [[1, 2, 3], [0, 1, 2], [2], []] }
}

test "a run moves to avoid a hole or a clash" {
  layout = unbroken([[1, 2], [2, 3], [4]], [0, 0, 50])
  expect layout == Layout { symbols: [1, 2, 3, 4], positions: [[0, 1], [1, 2], [3]] }
}
