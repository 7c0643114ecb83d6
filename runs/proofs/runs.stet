// The pieces are different inputs, so their costs and sizes add up to no more than the inputs' do.

part of runs

spec fn sizes_in(problem: Problem, group: Group) -> List<Int> {
  group.pieces.map(piece => problem.input(piece.input).size)
}

spec fn size_of(problem: Problem, groups: [Group]) -> Int {
  groups.sum(group => sizes_in(problem, group).sum())
}

spec fn cost_of(groups: [Group]) -> Int {
  groups.sum(group => group.pieces.sum(piece => piece.cost))
}

spec fn picked(values: [Int], indexes: [Int]) -> Int { indexes.sum(i => values.get(i) else 0) }

proof fn some_add_up_to_less(values: [Int], indexes: [Int]) {
  require is_order(indexes, values.size), every value in values { value >= 0 }
  decreases indexes.size
  claim picked(values, indexes) <= values.sum()

  if indexes.last() is some(last) {
    (others, earlier) = (values.with_item_at(last, 0), indexes[..indexes.size - 1])
    some_add_up_to_less(others, earlier)
  }
}

spec fn inputs_of(problem: Problem, homes: [Home], groups: [Group], count: Int) -> List<Int> {
  require are_groups(problem, homes, groups),
    homes.size == problem.inputs.size,
    0 <= count <= groups.size
  claim is_order(result, homes.size)
  claim every input in result {
    any g in 0..count {
      any piece in groups[g].pieces { piece.input == input }
    }
  }

  claim cost_of(groups[..count])
    == picked(problem.inputs.map(input => price_of(problem, input)), result)
  claim size_of(problem, groups[..count]) == picked(problem.inputs.map(input => input.size), result)

  if count == 0 { return [] }
  last = groups[count - 1]
  a_group_picks_its_inputs(problem, last)
  inputs_of(problem, homes, groups, count - 1) + last.pieces.map(piece => piece.input)
}

proof fn a_group_picks_its_inputs(problem: Problem, group: Group) {
  spec inputs = group.pieces.map(piece => piece.input)
  spec costs = problem.inputs.map(input => price_of(problem, input))
  spec sizes = problem.inputs.map(input => input.size)

  require group.is_for(problem)

  claim group.pieces.sum(piece => piece.cost) == picked(costs, inputs)
  claim sizes_in(problem, group).sum() == picked(sizes, inputs)
}

proof fn groups_fit(problem: Problem, homes: [Home], groups: [Group], count: Int) {
  require are_groups(problem, homes, groups),
    homes.size == problem.inputs.size,
    0 <= count <= groups.size
  claim cost_of(groups[..count]) <= problem.total()
  claim size_of(problem, groups[..count]) <= max_size

  inputs = inputs_of(problem, homes, groups, count)
  some_add_up_to_less(problem.inputs.map(input => price_of(problem, input)), inputs)
  some_add_up_to_less(problem.inputs.map(input => input.size), inputs)
}

spec fn total_cost(orders: [Order]) -> Int { orders.sum(order => order.cost) }

spec fn total_bound(orders: [Order]) -> Int { orders.sum(order => order.lower_bound) }

spec fn are_as_good(orders: [Order], others: [Order]) -> Bool {
  orders.size == others.size and every g, order in orders { order.is_as_good_as(others[g]) }
}

proof fn totals_follow(orders: [Order], others: [Order]) {
  require are_as_good(orders, others)
  claim total_cost(orders) <= total_cost(others) and total_bound(orders) >= total_bound(others)

  last = orders.size - 1
  if last >= 0 { totals_follow(orders[..last], others[..last]) }
}
