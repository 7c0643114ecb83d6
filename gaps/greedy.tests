test "the majority goes first" {
  expect merge(Problem { inputs: [[1, 0], [0, 1], [0, 1]], costs: [1, 1] }) == [0, 1, 0]
}

test "inputs that agree on an order of the symbols use each symbol once" {
  inputs: List<List<Symbol>> = [[2, 3], [2, 4], [2, 3, 4], [1, 2], [0, 1]]
  expect merge(Problem { inputs, costs: [1, 1, 1, 1, 1] }) == [0, 1, 2, 3, 4]
}

test "a symbol that costs nothing never waits" {
  expect merge(Problem { inputs: [[1, 0], [0, 1], [0, 1]], costs: [1, 0] }) == [1, 0, 1]
}
