test "symbols are numbered in the order that they first appear" {
  (problem, alphabet) = number_symbols([[70, 30, 70], [], [50, 30]], symbol => symbol / 10)
  expect alphabet == [70, 30, 50]
  expect problem == Problem { inputs: [[0, 1, 0], [], [2, 1]], costs: [7, 3, 5] }
}

expect Problem { inputs: [[0, 1, 0], [2, 1]], costs: [7, 3, 5] }.count_bound() == 7 + 7 + 3 + 5
