// Dropping stations from the caller's own master never makes it dearer.

import ../../layout { is_used, reads_back, uses_every_position }
import ../../origins { Origin, are_before, keeps_in_order }
import ../../problem { spells }
import ../../supersequence {
  Fit, has_no_negative_cost, holds_all, is_no_worse, is_sound, prices_of,
}
import ../draft { Draft }
import ../shop { Shop }
import ./numbering { is_numbered }

pub proof fn a_part_is_no_worse<T: Exact + Equal>(
  shop: Shop,
  alphabet: [T],
  mine: [T],
  inputs: [List<T>],
  cost_of: fn(T) -> Int,
  draft: Draft,
  symbols: [T],
) {
  require is_numbered(shop, alphabet, mine, inputs, cost_of), has_no_negative_cost(inputs, cost_of)
  require draft.is_plan_for(shop), not draft.origins.has(:new)
  require spells(draft.symbols, alphabet, symbols)
  claim is_sound(symbols, draft.positions, inputs, shop.fit)
  claim is_no_worse(symbols, symbols.sum(cost_of), mine, prices_of(mine, inputs, cost_of))

  costs = draft.symbols.map(number => shop.problem.price(number))
  prices = prices_of(mine, inputs, cost_of)
  numbering.a_plan_carries_over(shop, alphabet, mine, inputs, cost_of, draft, symbols, costs)
  prove every at, origin in draft.origins {
    origin is :kept(station) and costs[at] == prices[station]
  } by {
    prove is_used(at, draft.positions)
    prove any input in inputs { input.has(symbols[at]) }
  }

  prove symbols.map(cost_of) == costs
  dropping_saves(mine, prices, symbols, costs, draft.origins, symbols.size, mine.size)
}

// An empty master only holds empty inputs, and those need no station.
pub proof fn nothing_is_no_worse<T: Exact + Equal>(
  mine: [T],
  inputs: [List<T>],
  cost_of: fn(T) -> Int,
  fit: Fit,
  symbols: [T],
  positions: [List<Int>],
) {
  require mine.is_empty(),
    reads_back(symbols, positions, inputs),
    uses_every_position(symbols.size, positions)
  claim if holds_all(mine, inputs, fit) {
    symbols.is_empty() and is_no_worse(symbols, 0, mine, prices_of(mine, inputs, cost_of))
  }
}

// The first `count` symbols are kept from the stations before `end`.
proof fn dropping_saves<T: Exact + Equal>(
  mine: [T],
  prices: [Int],
  symbols: [T],
  costs: [Int],
  origins: [Origin],
  count: Int,
  end: Int,
) {
  require keeps_in_order(mine, symbols, origins),
    keeps_in_order(prices, costs, origins),
    not origins.has(:new)
  require prices.size == mine.size, every price in prices { price >= 0 }
  require 0 <= count <= symbols.size, 0 <= end <= mine.size, are_before(origins, count, end)
  decreases end
  claim costs[..count].sum() <= prices[..end].sum()
  claim if costs[..count].sum() == prices[..end].sum() and not prices.has(0) {
    count == end and every at in 0..count { symbols[at] == mine[at] }
  }

  prove count == 0 or (origins[count - 1] is :kept(station) and 0 <= station < end)

  if end > 0 {
    is_kept = count > 0 and origins[count - 1] is :kept(station) and station == end - 1
    dropping_saves(mine, prices, symbols, costs, origins, count - Int(is_kept), end - 1)
  }
}
