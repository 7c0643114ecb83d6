import ../layout
import ../tests/model { Price, Words }

test "the layout never has to move a run" (words: Words, prices: [Price; 3], effort: u16) {
  inputs = words.map(word => word.map(letter => Int(letter)))
  problem = Problem { inputs, costs: prices.map(price => Int(price)) }
  best = solve(problem, Budget(effort))
  laid = layout.unbroken(inputs, best.answer)

  expect problem.cost_of(laid.symbols) == best.cost
  for i, run in laid.positions { expect run.is_empty() or run[0] == best.answer[i] }
}
