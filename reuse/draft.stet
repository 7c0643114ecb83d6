// A master that's built on a standing line.
//
// A search only suggests one. It's laid out and priced here, and is sound whatever was suggested.

import ../best { Best }
import ../layout { Layout }
import ../origins { Origin }
import ../problem { Symbol }
import ./shop { Shop }

pub data Draft { symbols: List<Symbol>, origins: List<Origin>, positions: List<List<Int>> }

// One position of a master that a search suggests.
pub data Slot { symbol: Symbol, origin: Origin = :new }

internal fn added_cost(shop: Shop, symbols: [Symbol], origins: [Origin]) -> Int {
  var cost = 0
  for at, origin in origins {
    if origin == :new { cost += shop.problem.costs[symbols[at]] }
  }

  cost
}

// Keeps just the stations on `routes`, and lays the inputs that have none end to end after them.
internal fn without_search(shop: Shop, routes: [List<Int>?]) -> Draft {
  is_needed = needed_stations(routes, shop.line.size)
  var draft = Draft { symbols: [], origins: [], positions: [] }, places = List<Int>()
  for station, symbol in shop.line {
    places.push(draft.symbols.size)
    if is_needed[station] {
      draft.symbols.push(symbol)
      draft.origins.push(:kept(station))
    }
  }

  for i, input in shop.problem.inputs {
    if routes[i] is some(route) {
      draft.positions.push(route.map(station => places[station]))
    } else {
      draft.positions.push(List.filled_by(input.size, step => draft.symbols.size + step))
      draft.symbols.extend(input)
      draft.origins.grow_by(input.size, :new)
    }
  }

  reuse_idle_stations(shop, draft.symbols, edit draft.origins)
  draft
}

fn needed_stations(routes: [List<Int>?], count: Size) -> List<Bool> {
  var is_needed = List.filled(count, false)
  for found in routes {
    route = found else continue
    for station in route { is_needed[station] = true }
  }

  is_needed
}

// Finds the inputs in these slots, and keeps that plan if it adds no more than the best one.
internal fn offer_slots(shop: Shop, slots: [Slot], edit best: Best<Draft>) {
  // Taking the slots for a standing line drops those that no input stops at.
  rebuilt = Shop(shop.problem, slots.map(slot => slot.symbol), shop.fit)
  Draft { symbols, origins, positions } = without_search(rebuilt, rebuilt.routes())
  suggested = origins.map(origin => if origin is :kept(at) { slots[at].origin } else { origin })
  offer(shop, Layout { symbols, positions }, suggested, edit best)
}

// The same for unbroken runs, given where each input starts and where each position comes from.
internal fn offer_unbroken(shop: Shop, starts: [Size], origins: [Origin], edit best: Best<Draft>) {
  offer(shop, layout.unbroken(shop.problem.inputs, starts), origins, edit best)
}

// A tie goes to the later plan, so that free symbols aren't left laid end to end.
internal fn offer(
  shop: Shop,
  take laid: Layout<Symbol>,
  suggested: [Origin],
  edit best: Best<Draft>,
) {
  var origins = sound_origins(shop, laid.symbols, suggested)
  reuse_idle_stations(shop, laid.symbols, edit origins)
  cost = added_cost(shop, laid.symbols, origins)
  draft = Draft { symbols: laid.symbols, origins, positions: laid.positions }
  if cost <= best.cost { best = Best(draft, cost, best.lower_bound) }
}

// A position is new unless it's suggested a station that has its symbol, and comes in order.
fn sound_origins(shop: Shop, symbols: [Symbol], suggested: [Origin]) -> List<Origin> {
  var origins = List<Origin>.filled(symbols.size, :new), from = 0
  for at, symbol in symbols {
    some(:kept(station)) = suggested.get(at) else continue
    if station >= from and shop.line.get(station) == symbol {
      origins[at] = :kept(station)
      from = station + 1
    }
  }

  origins
}

// Keeps a standing station in place of a new one, wherever there's one between the kept neighbors.
fn reuse_idle_stations(shop: Shop, symbols: [Symbol], edit origins: [Origin]) {
  limits = next_kept_stations(origins, shop.line.size)
  var from = 0
  for at, symbol in symbols {
    if origins[at] == :new and shop.next_station(symbol, from) is some(idle) and idle < limits[at] {
      origins[at] = :kept(idle)
    }

    if origins[at] is :kept(station) { from = station + 1 }
  }
}

// For each position, the first station that's kept from there on, or else `end`.
fn next_kept_stations(origins: [Origin], end: Int) -> List<Int> {
  var stations = List.filled(origins.size, end), next = end
  for at, origin in reverse origins {
    if origin is :kept(station) { next = station }
    stations[at] = next
  }

  stations
}
