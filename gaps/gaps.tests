import random
import ../support/model { Price, Words, to_costs, to_inputs, least_cost }
import ../support/samples { noise, unrelated }
import ./greedy

test "inputs that others contain are set aside" {
  var budget = Budget(1_000)
  problem = Problem { inputs: [[0, 2], [], [0, 1, 2], [2, 0], [0, 1, 2]], costs: [1, 1, 1] }
  expect without_contained_inputs(longest_first(problem), edit budget).inputs == [[0, 1, 2], [2, 0]]
}

test "no more inputs are compared than the budget pays for" {
  var budget = Budget(100)
  problem = Problem { inputs: List.filled(100, List.filled(10, 0)), costs: [1] }
  expect 90 <= without_contained_inputs(problem, edit budget).inputs.size < 100
}

// Any look at the inputs improves on this, if only by finding a bound.
fn knowing_nothing(problem: Problem) -> Best<List<Symbol>> {
  end_to_end = problem.inputs.flat_map(input => input)
  Best(end_to_end, problem.cost_of(end_to_end), 0)
}

test "an effort that can't pay to read the inputs starts no search over them" {
  inputs = unrelated(20_000, 100, 100)
  problem = Problem { inputs, costs: List.filled(100, 1) }
  var best = knowing_nothing(problem)
  improve(problem, edit best, Budget(1_000_000))
  expect best.cost == 2_000_000 and best.lower_bound == 0
}

test "a round that can't pay to read the inputs learns nothing from them" (
  words: Words,
  prices: [Price; 3],
) {
  inputs = to_inputs(words) + [[0]]
  problem = Problem { inputs, costs: to_costs(prices) }
  for steps in 0..inputs.size + inputs.sum(input => input.size) {
    var best = knowing_nothing(problem)
    search_round(problem, edit best, Budget(steps))
    expect best == knowing_nothing(problem)
  }
}

// A whole table would settle problems this small, so each search is also tried with weak tables,
// starting from the inputs laid end to end.
test "a search alone finds the cheapest master" (words: Words, prices: [Price; 3]) {
  inputs = to_inputs(words) + [[]]  // Tables need an input.
  problem = Problem { inputs, costs: to_costs(prices) }
  var best = knowing_nothing(problem), budget = Budget(1 << 40)
  space = Space(problem, tables.build(problem, each(0, 2_000), edit budget))
  if each(true, false) {
    best_first.search(space, edit best, edit budget)
    expect best.is_settled()
  } else {
    beam.search(space, 1 << 20, edit best, edit budget)
  }

  expect best.cost == least_cost(inputs, problem.costs, :with_gaps)
  expect best.cost == problem.cost_of(best.answer)
  expect inputs.all(input => contains(best.answer, input))
}

test "a narrow beam does better than the greedy pass" {
  var budget = Budget(1 << 40)
  inputs = unrelated(6, 40, 4)
  problem = Problem { inputs, costs: [1, 2, 4, 8] }
  draft = greedy.merge(problem)
  var best = Best(draft, problem.cost_of(draft), 0)
  space = Space(problem, tables.build(problem, 100_000, edit budget))
  beam.search(space, 10, edit best, edit budget)

  expect best.cost == problem.cost_of(best.answer) and best.cost < problem.cost_of(draft)
  expect inputs.all(input => contains(best.answer, input))
}

test "choosing the beam's width pays for each move that it makes" {
  var budget = Budget(10_000)
  problem = Problem { inputs: [[0, 1], [1, 0]], costs: [1, 1] }
  space = Space(problem, tables.build(problem, 0, edit budget))
  expect beam.width_for(space, [0, 1, 0], 5_000, edit budget) > 0
  expect budget.left == 10_000 - 3 * space.steps_per_move()
}

test "rerouting keeps every input in the master" (words: Words, prices: [Price; 3], steps: u16) {
  inputs = to_inputs(words)
  problem = Problem { inputs, costs: to_costs(prices) }
  var best = knowing_nothing(problem), budget = Budget(steps)
  reroute.search(problem, edit best, edit budget)

  expect best.cost == problem.cost_of(best.answer)
  expect inputs.all(input => contains(best.answer, input))
}

test "the search does as well as the line that the inputs were drawn from" {
  var rng = random.new(2)
  hidden = noise(edit rng, 60, 25)
  inputs = List.filled_by(40, _ => hidden.filter(_ => rng.below(10) < 3))
  best = solve(Problem { inputs, costs: List.filled(25, 1) }, Budget(30_000_000))
  expect best.cost <= hidden.size
  expect inputs.all(input => contains(best.answer, input))
}
