part of layout

// Every position serves at least one step, so the inputs pay for each position at least once.
pub proof fn costs_no_more_than_inputs<T: Exact + Equal>(
  master: [T],
  positions: [List<Int>],
  inputs: [List<T>],
  cost_of: fn(T) -> Int,
) {
  require reads_back(master, positions, inputs), uses_every_position(master.size, positions)
  require every input in inputs {
    every symbol in input { cost_of(symbol) >= 0 }
  }

  claim master.sum(cost_of) <= inputs.sum(input => input.sum(cost_of))

  costs = master.map(cost_of)
  prove every at in 0..costs.size { is_used(at, positions) and costs[at] >= 0 }
  prefix_is_paid_for(costs, positions, costs.size)

  // What an input pays at its positions is just its own cost.
  prove every i, input in inputs {
    paid(costs, positions[i], costs.size) == input.sum(cost_of)
  } by {
    sum_of_terms(positions[i], at => payment(costs, at, costs.size), input.map(cost_of))
  }

  input_costs = inputs.map(input => input.sum(cost_of))
  sum_of_terms(positions, used => paid(costs, used, costs.size), input_costs)
}

// What a step pays for its position, counting only the positions before `end`.
spec fn payment(costs: [Int], at: Int, end: Int) -> Int {
  if 0 <= at < min(end, costs.size) { costs[at] } else { 0 }
}

spec fn paid(costs: [Int], used: [Int], end: Int) -> Int { used.sum(at => payment(costs, at, end)) }

proof fn prefix_is_paid_for(costs: [Int], positions: [List<Int>], end: Int) {
  require 0 <= end <= costs.size, uses_every_position(costs.size, positions)
  require every cost in costs { cost >= 0 }
  claim costs[..end].sum() <= positions.sum(used => paid(costs, used, end))

  if end > 0 {
    prefix_is_paid_for(costs, positions, end - 1)
    some_input_pays(costs, positions, end - 1)
  }
}

proof fn some_input_pays(costs: [Int], positions: [List<Int>], at: Int) {
  require 0 <= at < costs.size, costs[at] >= 0
  claim positions.sum(used => paid(costs, used, at + 1))
      - positions.sum(used => paid(costs, used, at))
    >= if is_used(at, positions) { costs[at] } else { 0 }

  if positions.last() is some(last) {
    some_input_pays(costs, positions[..positions.size - 1], at)
    some_step_pays(costs, last, at)
  }
}

proof fn some_step_pays(costs: [Int], used: [Int], at: Int) {
  require 0 <= at < costs.size, costs[at] >= 0
  claim paid(costs, used, at + 1) - paid(costs, used, at)
    >= if used.has(at) { costs[at] } else { 0 }

  if used.size > 0 { some_step_pays(costs, used[..used.size - 1], at) }
}

proof fn sum_of_terms<T: Exact>(items: [T], term_of: fn(T) -> Int, terms: [Int]) {
  require items.size == terms.size, every i, item in items { term_of(item) == terms[i] }
  claim items.sum(term_of) == terms.sum()

  if items.size > 0 {
    sum_of_terms(items[..items.size - 1], term_of, terms[..terms.size - 1])
  }
}
