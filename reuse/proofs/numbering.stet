// What's proved of a Shop holds for the caller's own symbols, and on the whole standing line.

import ../../fitting { already_fits, is_route }
import ../../layout { Rival, has_no_gaps, reads_back, uses_every_position }
import ../../origins { Origin, cost_of_new, is_out_of_reach, keeps_in_order, never_rebuys }
import ../../problem { is_numbering, price_of, spells }
import ../../proofs/lists { are_different }
import ../draft { Draft, cost_of_misfits, is_bound }
import ../retired { are_working, is_renumbered, place_of }
import ../shop { Shop }

// The shop has the caller's inputs and costs, and the working `stations` of the standing line.
pub spec fn is_numbered<T: Exact + Equal>(
  shop: Shop,
  stations: [Int],
  alphabet: [T],
  standing: [T],
  inputs: [List<T>],
  cost_of: fn(T) -> Int,
) -> Bool {
  is_numbering(shop.problem, alphabet, inputs, cost_of)
    and are_working(shop.line, stations, alphabet, standing, standing.size)
    and every i, input in inputs {
      input.sum(cost_of) == price_of(shop.problem, shop.problem.input(i))
    }
}

pub proof fn a_plan_carries_over<T: Exact + Equal>(
  shop: Shop,
  stations: [Int],
  alphabet: [T],
  standing: [T],
  inputs: [List<T>],
  cost_of: fn(T) -> Int,
  draft: Draft,
  symbols: [T],
  prices: [Int],
  origins: [Origin],
) {
  require is_numbered(shop, stations, alphabet, standing, inputs, cost_of)
  require spells(draft.symbols, alphabet, symbols), is_renumbered(draft.origins, origins, stations)
  require draft.is_plan_for(shop), never_rebuys(shop.line, draft.symbols, draft.origins)
  require prices.size == symbols.size, every at, symbol in symbols { prices[at] == cost_of(symbol) }
  claim reads_back(symbols, draft.positions, inputs)
    and uses_every_position(symbols.size, draft.positions)
  claim shop.fit == :with_gaps or has_no_gaps(draft.positions)
  claim keeps_in_order(standing, symbols, origins) and never_rebuys(standing, symbols, origins)
  claim origins.has(:new) == draft.origins.has(:new)
  claim price_of(shop.problem, draft.symbols) == prices.sum()
  claim draft.added(shop) == cost_of_new(prices, origins, symbols.size)

  origins_carry_over(shop.line, stations, alphabet, standing, draft, symbols, origins)
}

proof fn origins_carry_over<T: Exact + Equal>(
  line: [Int],
  stations: [Int],
  alphabet: [T],
  standing: [T],
  draft: Draft,
  symbols: [T],
  origins: [Origin],
) {
  require are_different(alphabet), are_working(line, stations, alphabet, standing, standing.size)
  require spells(draft.symbols, alphabet, symbols), is_renumbered(draft.origins, origins, stations)
  require keeps_in_order(line, draft.symbols, draft.origins)
  require never_rebuys(line, draft.symbols, draft.origins)
  claim keeps_in_order(standing, symbols, origins) and never_rebuys(standing, symbols, origins)

  // A standing station with a new one's symbol isn't retired, so it's on the shop's line too.
  prove every at, origin in origins {
    every station, symbol in standing {
      if origin == :new and symbols.get(at) == symbol { is_out_of_reach(origins, at, station) }
    }
  } by {
    prove line.get(place_of(stations, station)) == draft.symbols[at]
    prove is_out_of_reach(draft.origins, at, place_of(stations, station))
  }
}

proof fn a_route_carries_over<T: Exact + Equal>(
  shop: Shop,
  stations: [Int],
  alphabet: [T],
  standing: [T],
  numbered: [Int],
  input: [T],
  route: List<Int>,
) {
  require are_different(alphabet),
    are_working(shop.line, stations, alphabet, standing, standing.size)
  require spells(numbered, alphabet, input), is_route(standing, route, input, shop.fit)
  claim already_fits(shop.line, numbered, shop.fit)

  closed = route.map(station => place_of(stations, station))
  prove every step, station in route {
    alphabet.has(input[step]) and stations.get(closed[step]) == station
  }

  if shop.fit == :unbroken { a_run_stays_unbroken(stations, route, closed, route.size) }
  prove is_route(shop.line, closed, numbered, shop.fit)
}

// `closed` has the route's places among the stations.
proof fn a_run_stays_unbroken(stations: [Int], route: [Int], closed: [Int], count: Int) {
  require every at, station in stations {
    every earlier in 0..at { stations[earlier] < station }
  }

  require 0 <= count <= route.size == closed.size
  require every step, station in route {
    station == route[0] + step and stations.get(closed[step]) == station
  }

  claim every step in 0..count { closed[step] == closed[0] + step }

  if count > 1 { a_run_stays_unbroken(stations, route, closed, count - 1) }
}

// An input that fits the whole line still fits without the retired stations.
pub proof fn misfits_are_no_more<T: Exact + Equal>(
  shop: Shop,
  stations: [Int],
  alphabet: [T],
  standing: [T],
  inputs: [List<T>],
  cost_of: fn(T) -> Int,
  count: Int,
) {
  require is_numbered(shop, stations, alphabet, standing, inputs, cost_of),
    0 <= count <= inputs.size
  claim every i in 0..count {
    if already_fits(standing, inputs[i], shop.fit) {
      already_fits(shop.line, shop.problem.inputs[i], shop.fit)
    }
  }

  claim cost_of_misfits(shop, count)
    <= inputs[..count].sum(input => if already_fits(standing, input, shop.fit) {
      0
    } else {
      input.sum(cost_of)
    })

  if count > 0 {
    misfits_are_no_more(shop, stations, alphabet, standing, inputs, cost_of, count - 1)
    (numbered, input) = (shop.problem.inputs[count - 1], inputs[count - 1])
    prove every route: List<Int> {
      if is_route(standing, route, input, shop.fit) { already_fits(shop.line, numbered, shop.fit) }
    } by {
      a_route_carries_over(shop, stations, alphabet, standing, numbered, input, route)
    }
  }
}

// A plan for the caller's inputs only keeps working stations. So it can be numbered too, and then
// adds as much as it did.
pub proof fn a_bound_carries_over<T: Equal + Owned>(
  shop: Shop,
  stations: [Int],
  alphabet: [T],
  standing: [T],
  inputs: [List<T>],
  cost_of: fn(T) -> Int,
  bound: Int,
  rival: Rival<T>,
  origins: List<Origin>,
) {
  require is_numbered(shop, stations, alphabet, standing, inputs, cost_of), is_bound(shop, bound)
  require rival.serves(inputs, cost_of), uses_every_position(rival.symbols.size, rival.positions)
  require shop.fit == :with_gaps or has_no_gaps(rival.positions),
    keeps_in_order(standing, rival.symbols, origins)
  claim bound <= cost_of_new(rival.costs, origins, origins.size)

  symbols = problem.numbered_symbols(rival, alphabet)
  prove every at, number in symbols {
    layout.is_used(at, rival.positions)
      and alphabet.get(number) == rival.symbols[at]
      and rival.costs[at] == shop.problem.price(number)
  }

  closed = origins.map(origin => if origin is :kept(station) {
    Origin.kept(place_of(stations, station))
  } else {
    origin
  })

  prove is_renumbered(closed, origins, stations)
  prove keeps_in_order(shop.line, symbols, closed)
  numbered = Draft { symbols, origins: closed, positions: rival.positions }
  prove numbered.is_plan_for(shop)
}
