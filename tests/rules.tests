import supersequence { Fit, find }
import ./model { Price, Words, expect_rules, least_cost }

test "the rules hold, and no master beats the bound" (words: Words, prices: [Price; 3], fit: Fit) {
  inputs = words.map(word => word.map(letter => Int(letter)))
  costs = prices.map(price => Int(price))
  master = find(inputs, symbol => costs[symbol], fit)
  expect_rules(master, inputs, costs, fit)
  expect master.lower_bound <= least_cost(inputs, costs, fit) <= master.cost
}
