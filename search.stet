// Runs the search for the caller's fit, and builds a Master from what it suggests.

import ./budget { Budget }
import ./gaps/gaps
import ./layout { Layout, Rival, has_no_gaps }
import ./problem
import ./runs/runs
import ./supersequence { Fit, Master, are_costs_valid, is_sound, no_master_is_below }

// This is the answer if no master is brought.
internal fn search<T: Key + Copy + Owned>(
  inputs: [List<T>],
  cost_of: pure fn(T) -> Int,
  fit: Fit,
  effort: Size,
) -> Master<T> {
  proved require are_costs_valid(inputs, cost_of)
  claim is_sound(result.symbols, result.positions, inputs, fit)
  claim result.cost == result.symbols.sum(cost_of) <= inputs.sum(input => input.sum(cost_of))
  claim no_master_is_below(result.lower_bound, inputs, cost_of, fit)

  (numbered, alphabet) = problem.number_symbols(inputs, cost_of)
  (laid, lower_bound) = match fit {
    :with_gaps => {
      best = gaps.solve(numbered, Budget(effort))
      (layout.with_gaps(inputs, best.answer.map(symbol => alphabet[symbol])), best.lower_bound)
    }
    :unbroken => {
      best = runs.solve(numbered, Budget(effort))
      (layout.unbroken(inputs, best.answer), best.lower_bound)
    }
  }

  prove every rival: Rival<T> {
    if rival.serves(inputs, cost_of) and (fit == :with_gaps or has_no_gaps(rival.positions)) {
      lower_bound <= rival.costs.sum()
    }
  } by {
    problem.bound_carries_over(numbered, alphabet, inputs, cost_of, lower_bound, rival)
  }

  priced(laid, lower_bound, inputs, cost_of, fit)
}

// Adds up a layout's cost. The inputs and the fit are only here for the proof.
internal fn priced<T: Key + Copy + Owned>(
  take laid: Layout<T>,
  lower_bound: Int,
  inputs: [List<T>],
  cost_of: pure fn(T) -> Int,
  fit: Fit,
) -> Master<T> {
  proved require are_costs_valid(inputs, cost_of)
    and is_sound(laid.symbols, laid.positions, inputs, fit)
  proved require lower_bound >= 0 and no_master_is_below(lower_bound, inputs, cost_of, fit)
  claim result.symbols == old laid.symbols and result.positions == old laid.positions
  claim result.cost == result.symbols.sum(cost_of) <= inputs.sum(input => input.sum(cost_of))
  claim result.lower_bound == lower_bound

  proof layout.costs_no_more_than_inputs(laid.symbols, laid.positions, inputs, cost_of)
  costs = laid.symbols.map(cost_of)
  prove every at, price in costs { layout.is_used(at, laid.positions) and price >= 0 }
  prove costs.sum() <= Int.max_value()
  cost = costs.sum()

  // This master is one of the rivals, so the bound is at most its cost.
  spec found = Rival<T> { symbols: laid.symbols, positions: laid.positions, costs }
  prove found.serves(inputs, cost_of) and lower_bound <= cost
  Master { symbols: laid.symbols, positions: laid.positions, cost, lower_bound }
}
