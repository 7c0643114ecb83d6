import ../tests/model { Price, Words, least_cost }

test "inputs that others contain are set aside" {
  var budget = Budget(1_000)
  problem = Problem { inputs: [[0, 2], [], [0, 1, 2], [2, 0], [0, 1, 2]], costs: [1, 1, 1] }
  expect without_contained_inputs(problem, edit budget).inputs == [[0, 1, 2], [2, 0]]
}

// A whole table would settle problems this small, so each search is also tried with weak tables,
// starting from the inputs laid end to end.
test "a search alone finds the cheapest master" (words: Words, prices: [Price; 3]) {
  inputs = words.map(word => word.map(letter => Int(letter))) + [[]]  // Tables need an input.
  problem = Problem { inputs, costs: prices.map(price => Int(price)) }
  end_to_end = inputs.flat_map(input => input)
  var best = Best(end_to_end, problem.cost_of(end_to_end), 0), budget = Budget(1 << 40)
  space = Space(problem, tables.build(problem, each(0, 2_000), edit budget))
  best_first.search(space, edit best, edit budget)

  expect best.is_settled() and best.cost == least_cost(inputs, problem.costs, :with_gaps)
  expect best.cost == problem.cost_of(best.answer)
  expect inputs.all(input => contains(best.answer, input))
}
