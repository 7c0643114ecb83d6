import ../support/model { Price, Words, to_costs, to_inputs, least_cost }

test "a table has the least cost of what's left" (words: Words, prices: [Price; 3], cuts: [u8; 5]) {
  inputs = to_inputs(words)
  costs = to_costs(prices)
  done = List.filled_by(inputs.size, i => u32(Int(cuts[i]) % (inputs[i].size + 1)))
  rests = List.filled_by(inputs.size, i => copy inputs[i][done[i]..])
  problem = Problem { inputs, costs }
  whole = Table(problem, List.filled_by(inputs.size, i => i))
  expect whole.cost_left(proof_only(problem), done) == least_cost(rests, costs, :with_gaps)
}

fn members_within(steps: Size) -> List<List<Int>> {
  problem = Problem { inputs: List.filled(3, List.filled(9, 0)), costs: [1] }
  var budget = Budget(steps)
  build(problem, steps, edit budget).map(built => built.axes.map(axis => axis.input))
}

test "groups grow with the budget" {
  expect members_within(0) == [[0], [1], [2]]
  expect members_within(3_000) == [[0, 1], [1, 2], [2, 0]]
  expect members_within(30_000) == [[0, 1, 2]]
}
