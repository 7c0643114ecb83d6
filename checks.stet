// What both calls check before they search.

import ./problem
import ./supersequence { CostError, has_no_negative_cost, is_first_negative }

// The searches rely on this, since no cost that they add up is more than the total.
pub fn check_costs<T>(inputs: [List<T>], cost_of: pure fn(T) -> Int) fails CostError {
  claim succeeds
    == (has_no_negative_cost(inputs, cost_of)
      and inputs.sum(input => input.sum(cost_of)) <= Int.max_value())
  claim if fails :negative(i, step) { is_first_negative(i, step, inputs, cost_of) }
  claim if fails :too_large { has_no_negative_cost(inputs, cost_of) }

  for i, input in inputs {
    if input.find_where(symbol => cost_of(symbol) < 0) is some(step) { fail :negative(i, step) }
  }

  var total = 0
  for i, input in inputs {
    for step, symbol in input {
      invariant total == inputs[..i].sum(done => done.sum(cost_of)) + input[..step].sum(cost_of)

      total = total.checked_add(cost_of(symbol)) else fail :too_large
    }
  }
}

// A standing line, or the caller's own master, counts as one more input. This is inline so that a
// proof can see that its caller is within the limit.
pub inline fn check_size<T>(inputs: [List<T>], line: [T]) {
  if max(inputs.size + 1, inputs.sum(input => input.size) + line.size) > problem.max_size {
    panic("with the given line, there are too many inputs or steps")
  }
}
