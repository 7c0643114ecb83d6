// A master that's built on a standing line.
//
// A search only suggests one. It's laid out and priced here, and is sound whatever was suggested.

import ../best { Best }
import ../fitting {
  already_fits, are_routes, close_up, is_route, needed_stations, starts_with_stations,
}
import ../layout { Layout, has_no_gaps, is_used, reads_back, uses_every_position }
import ../origins { Origin, are_before, is_out_of_reach, keeps_in_order, never_rebuys }
import ../problem { Symbol, price_of }
import ./proofs/costs { added_before }
import ./shop { Shop }

part proofs/draft

pub data Draft { symbols: List<Symbol>, origins: List<Origin>, positions: List<List<Int>> }

// The master serves the shop's inputs, and has no idle position.
pub spec fn is_master_for(shop: Shop, symbols: [Int], positions: [List<Int>]) -> Bool {
  opaque

  claim if result { shop.problem.has_symbols(symbols) }

  reads_back(symbols, positions, shop.problem.inputs)
    and uses_every_position(symbols.size, positions)
    and (shop.fit == :with_gaps or has_no_gaps(positions))
}

pub spec fn Draft.is_plan_for(self, shop: Shop) -> Bool {
  is_master_for(shop, @symbols, @positions) and keeps_in_order(shop.line, @symbols, @origins)
}

pub spec fn Draft.added(self, shop: Shop) -> Int {
  added_before(shop.problem, @symbols, @origins, @origins.size)
}

pub spec fn is_priced_plan(shop: Shop, draft: Draft, cost: Int) -> Bool {
  opaque

  draft.is_plan_for(shop)
    and never_rebuys(shop.line, draft.symbols, draft.origins)
    and cost == draft.added(shop)
}

// No plan adds less than this.
pub spec fn is_bound(shop: Shop, bound: Int) -> Bool {
  opaque

  every rival: Draft {
    if rival.is_plan_for(shop) { bound <= rival.added(shop) }
  }
}

pub spec fn is_sound(shop: Shop, best: Best<Draft>) -> Bool {
  is_priced_plan(shop, best.answer, best.cost)
    and best.lower_bound >= 0
    and is_bound(shop, best.lower_bound)
}

// The best plan is no worse than it was, and is still sound. That's all that's proved of a search.
pub spec fn is_sound_update(shop: Shop, before: Best<Draft>, after: Best<Draft>) -> Bool {
  after.is_as_good_as(before) and if is_sound(shop, before) { is_sound(shop, after) }
}

// Of the first `count` inputs, those that don't already fit cost this much, laid end to end.
pub spec fn cost_of_misfits(shop: Shop, count: Int) -> Int {
  if count <= 0 { return 0 }
  input = shop.problem.input(count - 1)
  last = if already_fits(shop.line, input, shop.fit) { 0 } else { price_of(shop.problem, input) }
  cost_of_misfits(shop, count - 1) + last
}

pub spec fn all_fit(shop: Shop) -> Bool {
  every input in shop.problem.inputs { already_fits(shop.line, input, shop.fit) }
}

// One position of a master that a search suggests.
pub data Slot { symbol: Symbol, origin: Origin = :new }

internal fn added_cost(shop: Shop, symbols: [Symbol], origins: [Origin]) -> Int {
  claim result == added_before(shop.problem, symbols, origins, origins.size)

  var cost = 0
  for at, origin in origins {
    if origin == :new { cost += shop.problem.costs[symbols[at]] }
  }

  cost
}

// Keeps just the stations on `routes`, and lays the inputs that have none end to end after them.
internal fn without_search(shop: Shop, routes: [List<Int>?]) -> Draft {
  proved require are_routes(routes, shop.line, shop.problem.inputs, shop.fit)
  claim never panics
  claim result.is_plan_for(shop) and never_rebuys(shop.line, result.symbols, result.origins)
  claim result.added(shop) <= cost_of_misfits(shop, routes.size)
  claim if all_fit(shop) { not result.origins.has(:new) }

  is_needed = needed_stations(routes, shop.line.size)
  (kept, places) = close_up(is_needed)
  var symbols = kept.map(station => shop.line[station]), positions = List<List<Int>>()
  for i, input in shop.problem.inputs {
    invariant positions.size == i and starts_with_stations(symbols, shop.line, kept)
    invariant every done in 0..i {
      is_route(symbols, positions[done], shop.problem.inputs[done], shop.fit)
    }

    invariant every done in 0..i {
      if routes[done] is some(route) {
        every station in route { positions[done].has(places[station]) }
      }
    }

    invariant every at in kept.size..symbols.size { is_used(at, positions) }
    invariant price_of(shop.problem, symbols[kept.size..]) == cost_of_misfits(shop, i)
    invariant if all_fit(shop) { symbols.size == kept.size }

    if routes[i] is some(route) {
      positions.push(route.map(station => places[station]))
      proof fitting.a_route_closes_up(
        shop.line,
        shop.fit,
        route,
        input,
        is_needed,
        kept,
        places,
        symbols,
        positions[i],
      )
    } else {
      positions.push(append_run(input, edit symbols))
    }
  }

  var origins = kept.map(station => Origin.kept(station))
  origins.grow_to(symbols.size, :new)
  reuse_idle_stations(shop, symbols, edit origins)
  proof costs.only_the_end_adds(shop.problem, symbols, origins, kept.size, symbols.size)
  prove every at in 0..kept.size { is_needed[kept[at]] and is_used(at, positions) }
  Draft { symbols, origins, positions }
}

// Returns its positions.
fn append_run(input: [Symbol], edit symbols: List<Symbol>) -> List<Int> {
  claim symbols == old symbols + input and is_route(symbols, result, input, :unbroken)
  claim every at in old symbols.size..symbols.size { result.has(at) }

  start = symbols.size
  symbols.extend(input)
  positions = List.filled_by(input.size, step => start + step)
  prove every at in start..symbols.size { positions[at - start] == at }
  positions
}

// Finds the inputs in these slots, and keeps that plan if it adds no more than the best one.
internal fn offer_slots(shop: Shop, slots: [Slot], edit best: Best<Draft>) {
  claim is_sound_update(shop, old best, best)

  // Taking the slots for a standing line drops those that no input stops at.
  rebuilt = Shop(shop.problem, slots.map(slot => slot.symbol), shop.fit)
  Draft { symbols, origins, positions } = without_search(rebuilt, rebuilt.routes())
  suggested = origins.map(origin => if origin is :kept(at) { slots[at].origin } else { origin })
  offer(shop, Layout { symbols, positions }, suggested, edit best)
}

// The same for unbroken runs, given where each input starts and where each position comes from.
internal fn offer_unbroken(shop: Shop, starts: [Size], origins: [Origin], edit best: Best<Draft>) {
  claim is_sound_update(shop, old best, best)

  offer(shop, layout.unbroken(shop.problem.inputs, starts), origins, edit best)
}

// A tie goes to the later plan, so that free symbols aren't left laid end to end.
internal fn offer(
  shop: Shop,
  take laid: Layout<Symbol>,
  suggested: [Origin],
  edit best: Best<Draft>,
) {
  claim if is_master_for(shop, old laid.symbols, old laid.positions) {
    is_sound_update(shop, old best, best)
  }

  claim best.is_as_good_as(old best)

  var origins = sound_origins(shop, laid.symbols, suggested)
  reuse_idle_stations(shop, laid.symbols, edit origins)
  cost = added_cost(shop, laid.symbols, origins)
  draft = Draft { symbols: laid.symbols, origins, positions: laid.positions }
  if cost <= best.cost { best = Best(draft, cost, best.lower_bound) }
}

internal fn raise_bound(shop: ProofOnly<Shop>, bound: Int, edit best: Best<Draft>) {
  proved require is_bound(shop, bound)
  claim is_sound_update(shop, old best, best)

  best.rule_out_below(bound)
}

// A position is new unless it's suggested a station that has its symbol, and comes in order.
fn sound_origins(shop: Shop, symbols: [Symbol], suggested: [Origin]) -> List<Origin> {
  claim keeps_in_order(shop.line, symbols, result)

  var origins = List<Origin>.filled(symbols.size, :new), from = 0
  for at, symbol in symbols {
    invariant keeps_in_order(shop.line, symbols, origins) and are_before(origins, at, from)

    some(:kept(station)) = suggested.get(at) else continue
    if station >= from and shop.line.get(station) == symbol {
      origins[at] = :kept(station)
      from = station + 1
    }
  }

  origins
}

// Keeps a standing station in place of a new one, wherever there's one between the kept neighbors.
fn reuse_idle_stations(shop: Shop, symbols: [Symbol], edit origins: [Origin]) {
  proved require keeps_in_order(shop.line, symbols, origins)
  claim keeps_in_order(shop.line, symbols, origins) and never_rebuys(shop.line, symbols, origins)
  claim keeps_as_much(old origins, origins, origins.size)

  limits = next_kept_stations(origins, shop.line.size)
  var from = 0
  for at, symbol in symbols {
    invariant keeps_in_order(shop.line, symbols, origins) and are_before(origins, at, from)
    invariant from == 0
      or any earlier in 0..at { origins[earlier] is :kept(last) and last == from - 1 }

    if origins[at] == :new
        and shop.index.next_station(symbol, from) is some(idle)
        and idle < limits[at] {
      origins[at] = :kept(idle)
    }

    if origins[at] is :kept(station) { from = station + 1 }
  }
}

// For each position, the first station that's kept from there on, or else `end`.
fn next_kept_stations(origins: [Origin], end: Int) -> List<Int> {
  proved require every at, origin in origins {
    if origin is :kept(station) { are_before(origins, at, station) }
  }

  claim result.size == origins.size
    and every at, next in result { is_next_kept(origins, at, end, next) }

  var stations = List.filled(origins.size, end), next = end
  for at, origin in reverse origins {
    invariant is_next_kept(origins, at, end, next)

    if origin is :kept(station) { next = station }
    stations[at] = next
  }

  stations
}
