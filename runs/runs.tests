import ../layout
import ../support/model { Price, Words, to_costs, to_inputs }
import ./tour

test "the layout never has to move a run" (words: Words, prices: [Price; 3], effort: u16) {
  inputs = to_inputs(words)
  problem = Problem { inputs, costs: to_costs(prices) }
  best = solve(problem, Budget(effort))
  laid = layout.unbroken(inputs, best.answer)

  expect problem.cost_of(laid.symbols) == best.cost
  for i, run in laid.positions { expect run.is_empty() or run[0] == best.answer[i] }
}

test "the fares' price covers all that's read to make them" (words: Words) {
  inputs = to_inputs(words)
  long = inputs.map(input => input.flat_map(letter => List.filled(100, letter)))
  for group in greedy_pass(Problem { inputs: long, costs: [1, 1, 1] }).groups {
    listed = group.overlaps.sum(overlap => overlap.enders.size + overlap.starters.size)
    expect tour.steps_to_make_fares(group) >= listed
  }
}

test "a round pays to look at each open group, even if it can search none" {
  inputs: List<List<Int>> = [[0, 1, 0, 1], [1, 0, 1, 0], [0, 2, 0, 2], [2, 0, 2, 0]]
  group = greedy_pass(Problem { inputs, costs: [1, 1, 1] }).groups[0]
  unsettled = Best(List.filled_by(4, piece => piece), 16, 0)
  var budget = Budget(400)
  expect tour.steps_to_make_fares(group) > budget.left

  _ = improved(List.filled(100, group), List.filled(100, unsettled), edit budget)
  expect budget.left < 100
}

// The short input starts with each ending of the long one, but lies inside it, so it's no starter.
test "the fares' price covers overlaps that join nothing" {
  inputs: List<List<Int>> = [[1] + List.filled(1_000, 0), List.filled(1_000, 0)]
  group = greedy_pass(Problem { inputs, costs: [1, 1] }).groups[0]
  expect tour.steps_to_make_fares(group) >= group.overlaps.size == 1_000
}
