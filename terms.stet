// The terms that the claims of `find` and `replan` are stated in. They're part of the public
// module, so that a caller's own claims can use them.

part of supersequence

pub spec fn has_no_negative_cost<T: Exact>(inputs: [List<T>], cost_of: fn(T) -> Int) -> Bool {
  every input in inputs {
    every symbol in input { cost_of(symbol) >= 0 }
  }
}

internal spec fn are_costs_valid<T: Exact>(inputs: [List<T>], cost_of: fn(T) -> Int) -> Bool {
  has_no_negative_cost(inputs, cost_of)
    and inputs.sum(input => input.sum(cost_of)) <= Int.max_value()
}

pub spec fn is_first_negative<T: Exact>(
  i: Int,
  step: Int,
  inputs: [List<T>],
  cost_of: fn(T) -> Int,
) -> Bool {
  0 <= i < inputs.size
    and 0 <= step < inputs[i].size
    and cost_of(inputs[i][step]) < 0
    and has_no_negative_cost(inputs[..i], cost_of)
    and every symbol in inputs[i][..step] { cost_of(symbol) >= 0 }
}

internal spec fn is_sound<T: Exact + Equal>(
  symbols: [T],
  positions: [List<Int>],
  inputs: [List<T>],
  fit: Fit,
) -> Bool {
  reads_back(symbols, positions, inputs)
    and uses_every_position(symbols.size, positions)
    and (fit == :with_gaps or has_no_gaps(positions))
}

pub spec fn no_master_is_below<T: Equal + Owned>(
  bound: Int,
  inputs: [List<T>],
  cost_of: fn(T) -> Int,
  fit: Fit,
) -> Bool {
  every rival: Rival<T> {
    if rival.serves(inputs, cost_of) and (fit == :with_gaps or has_no_gaps(rival.positions)) {
      bound <= rival.costs.sum()
    }
  }
}

pub spec fn holds_all<T: Exact + Equal>(mine: [T], inputs: [List<T>], fit: Fit) -> Bool {
  every input in inputs { already_fits(mine, input, fit) }
}

// What each station of the caller's own master costs. One whose symbol no input has is taken to be
// free, since its cost can't be asked.
pub spec fn prices_of<T: Exact + Equal>(
  mine: [T],
  inputs: [List<T>],
  cost_of: fn(T) -> Int,
) -> List<Int> {
  mine.map(symbol => if any input in inputs { input.has(symbol) } { cost_of(symbol) } else { 0 })
}

// A master is no dearer than mine. At the same cost it is mine, unless mine has a free station.
pub spec fn is_no_worse<T: Exact + Equal>(
  symbols: [T],
  cost: Int,
  mine: [T],
  prices: [Int],
) -> Bool {
  cost < prices.sum() or (cost == prices.sum() and (symbols == mine or prices.has(0)))
}

pub spec fn no_plan_adds_below<T: Equal + Owned>(
  bound: Int,
  standing: [T],
  inputs: [List<T>],
  cost_of: fn(T) -> Int,
  fit: Fit,
) -> Bool {
  every rival: Rival<T> {
    every kept: List<Origin> {
      if is_plan(rival, kept, standing, inputs, cost_of, fit) {
        bound <= cost_of_new(rival.costs, kept, kept.size)
      }
    }
  }
}

// Any plan that someone could propose. It has taken out the stations that no input stops at.
spec fn is_plan<T: Equal + Owned>(
  rival: Rival<T>,
  kept: [Origin],
  standing: [T],
  inputs: [List<T>],
  cost_of: fn(T) -> Int,
  fit: Fit,
) -> Bool {
  rival.serves(inputs, cost_of)
    and (fit == :with_gaps or has_no_gaps(rival.positions))
    and uses_every_position(rival.symbols.size, rival.positions)
    and keeps_in_order(standing, rival.symbols, kept)
}
