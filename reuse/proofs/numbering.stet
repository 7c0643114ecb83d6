// What's proved of a numbered shop holds for the caller's own symbols too.

import ../../fitting { already_fits, is_route }
import ../../layout { Rival, has_no_gaps, is_used, reads_back, uses_every_position }
import ../../origins { Origin, cost_of_new, keeps_in_order, never_rebuys }
import ../../problem { Problem, is_numbered_line, is_numbering, price_of, spells }
import ../draft { Draft, is_bound, all_fit, cost_of_misfits, is_master_for, is_priced_plan }
import ../shop { Shop }
import ./costs

pub spec fn is_numbered<T: Exact + Equal>(
  shop: Shop,
  alphabet: [T],
  standing: [T],
  inputs: [List<T>],
  cost_of: fn(T) -> Int,
) -> Bool {
  is_numbering(shop.problem, alphabet, inputs, cost_of)
    and is_numbered_line(shop.line, alphabet, standing)
    and every i, input in inputs {
      input.sum(cost_of) == price_of(shop.problem, shop.problem.input(i))
    }
}

pub proof fn a_plan_carries_over<T: Exact + Equal>(
  shop: Shop,
  alphabet: [T],
  standing: [T],
  inputs: [List<T>],
  cost_of: fn(T) -> Int,
  draft: Draft,
  symbols: [T],
  prices: [Int],
) {
  require is_numbered(shop, alphabet, standing, inputs, cost_of),
    spells(draft.symbols, alphabet, symbols)
  require draft.is_plan_for(shop)
  require prices.size == symbols.size, every at, symbol in symbols { prices[at] == cost_of(symbol) }
  claim reads_back(symbols, draft.positions, inputs)
    and uses_every_position(symbols.size, draft.positions)
  claim shop.fit == :with_gaps or has_no_gaps(draft.positions)
  claim keeps_in_order(standing, symbols, draft.origins)
  claim if never_rebuys(shop.line, draft.symbols, draft.origins) {
    never_rebuys(standing, symbols, draft.origins)
  }

  claim price_of(shop.problem, draft.symbols) == prices.sum()
  claim draft.added(shop) == cost_of_new(prices, draft.origins, symbols.size)
}

proof fn a_fit_carries_over<T: Exact + Equal>(
  shop: Shop,
  alphabet: [T],
  standing: [T],
  numbered: [Int],
  input: [T],
) {
  require is_numbered_line(shop.line, alphabet, standing), spells(numbered, alphabet, input)
  claim already_fits(standing, input, shop.fit) == already_fits(shop.line, numbered, shop.fit)
}

pub proof fn misfits_carry_over<T: Exact + Equal>(
  shop: Shop,
  alphabet: [T],
  standing: [T],
  inputs: [List<T>],
  cost_of: fn(T) -> Int,
  count: Int,
) {
  require is_numbered(shop, alphabet, standing, inputs, cost_of), 0 <= count <= inputs.size
  claim every i in 0..count {
    already_fits(standing, inputs[i], shop.fit)
      == already_fits(shop.line, shop.problem.inputs[i], shop.fit)
  }

  claim cost_of_misfits(shop, count)
    == inputs[..count].sum(input => if already_fits(standing, input, shop.fit) {
      0
    } else {
      input.sum(cost_of)
    })

  if count > 0 {
    misfits_carry_over(shop, alphabet, standing, inputs, cost_of, count - 1)
    a_fit_carries_over(shop, alphabet, standing, shop.problem.inputs[count - 1], inputs[count - 1])
  }
}

// A plan for the caller's inputs can be numbered too, and then adds as much as it did.
pub proof fn a_bound_carries_over<T: Equal + Owned>(
  shop: Shop,
  alphabet: [T],
  standing: [T],
  inputs: [List<T>],
  cost_of: fn(T) -> Int,
  bound: Int,
  rival: Rival<T>,
  origins: List<Origin>,
) {
  require is_numbered(shop, alphabet, standing, inputs, cost_of), is_bound(shop, bound)
  require rival.serves(inputs, cost_of), uses_every_position(rival.symbols.size, rival.positions)
  require shop.fit == :with_gaps or has_no_gaps(rival.positions),
    keeps_in_order(standing, rival.symbols, origins)
  claim bound <= cost_of_new(rival.costs, origins, origins.size)

  symbols = problem.numbered_symbols(rival, alphabet)
  prove every at, number in symbols {
    layout.is_used(at, rival.positions)
      and alphabet.get(number) == rival.symbols[at]
      and rival.costs[at] == shop.problem.price(number)
  }

  numbered = Draft { symbols, origins, positions: rival.positions }
  prove numbered.is_plan_for(shop)
}
