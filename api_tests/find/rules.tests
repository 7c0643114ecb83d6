import supersequence { Fit, find }
import ../../support/model { Price, Words, to_costs, expect_rules, to_inputs, least_cost }

test "the rules hold wherever a search stops" (
  words: Words,
  prices: [Price; 3],
  fit: Fit,
  effort: u16,
) {
  inputs = to_inputs(words)
  costs = to_costs(prices)
  master = find(inputs, symbol => costs[symbol], fit, effort)
  expect_rules(master, inputs, costs, fit)
  expect master.lower_bound <= least_cost(inputs, costs, fit) <= master.cost
}

test "a small problem is solved exactly" (words: Words, prices: [Price; 3], fit: Fit) {
  inputs = to_inputs(words)
  costs = to_costs(prices)
  master = find(inputs, symbol => costs[symbol], fit)
  expect_rules(master, inputs, costs, fit)
  expect master.is_known_cheapest() and master.cost == least_cost(inputs, costs, fit)
}

test "the two solvers for unbroken runs agree" (words: Words, prices: [Price; 3]) {
  inputs = to_inputs(words)
  costs = to_costs(prices)
  expect model.least_unbroken_by_subsets(inputs, costs) == least_cost(inputs, costs, :unbroken)
}
