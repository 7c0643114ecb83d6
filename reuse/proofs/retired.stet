part of retired

// How many working stations come before this one.
pub spec fn place_of(shop: Shop, station: Int) -> Int {
  claim 0 <= result <= max(0, station)

  if station <= 0 { return 0 }
  place_of(shop, station - 1) + Int(shop.line.get(station - 1) != shop.problem.costs.size)
}

// These are just the working stations before `end`, in order.
pub spec fn are_working(shop: Shop, stations: [Int], end: Int) -> Bool {
  stations.size == place_of(shop, end)
    and (every at, station in stations {
      0 <= station < end
        and place_of(shop, station) == at
        and every earlier in 0..at { stations[earlier] < station }
    })
    and every station, symbol in shop.line {
      if station < end and symbol != shop.problem.costs.size {
        stations.get(place_of(shop, station)) == station
      }
    }
}

pub spec fn has_symbols_at(symbols: [Int], line: [Int], stations: [Int]) -> Bool {
  symbols.size == stations.size
    and every at, station in stations { line.get(station) == symbols[at] }
}

// `working` is the shop with just these stations, which are all that aren't retired.
pub spec fn is_working_part(working: Shop, shop: Shop, stations: [Int]) -> Bool {
  working.problem == shop.problem
    and working.fit == shop.fit
    and are_working(shop, stations, shop.line.size)
    and has_symbols_at(working.line, shop.line, stations)
}

pub spec fn is_renumbered(before: Draft, after: Draft, indexes: [Int]) -> Bool {
  after.symbols == before.symbols
    and after.positions == before.positions
    and after.origins.size == before.origins.size
    and every at, origin in before.origins {
      match origin {
        :kept(index) => after.origins[at] is :kept(station) and indexes.get(index) == station
        :new => after.origins[at] == :new
      }
    }
}

pub proof fn a_plan_carries_over(
  working: Shop,
  shop: Shop,
  stations: [Int],
  found: Draft,
  plan: Draft,
  cost: Int,
) {
  require is_working_part(working, shop, stations), is_renumbered(found, plan, stations)
  require is_priced_plan(working, found, cost)
  claim is_priced_plan(shop, plan, cost)
  claim plan.origins.has(:new) == found.origins.has(:new)

  prove every at, origin in plan.origins {
    every station, symbol in shop.line {
      if origin == :new and plan.symbols.get(at) == symbol {
        is_out_of_reach(plan.origins, at, station)
      }
    }
  } by {
    prove is_out_of_reach(found.origins, at, place_of(shop, station))
  }
}

// Any plan for the whole line only keeps working stations.
pub proof fn a_bound_carries_over(working: Shop, shop: Shop, stations: [Int], bound: Int) {
  require is_working_part(working, shop, stations), is_bound(working, bound)
  claim is_bound(shop, bound)

  prove every rival: Draft {
    if rival.is_plan_for(shop) { bound <= rival.added(shop) }
  } by {
    a_rival_closes_up(working, shop, stations, bound, rival)
  }
}

proof fn a_rival_closes_up(working: Shop, shop: Shop, stations: [Int], bound: Int, rival: Draft) {
  require is_working_part(working, shop, stations),
    is_bound(working, bound),
    rival.is_plan_for(shop)
  claim bound <= rival.added(shop)

  origins = rival.origins.map(origin => if origin is :kept(station) {
    Origin.kept(place_of(shop, station))
  } else {
    origin
  })

  closed = Draft { ..rival, origins }

  prove closed.is_plan_for(working)
}

proof fn a_route_closes_up(
  working: Shop,
  shop: Shop,
  stations: [Int],
  input: [Int],
  route: List<Int>,
) {
  require is_working_part(working, shop, stations), shop.problem.has_symbols(input)
  require is_route(shop.line, route, input, shop.fit)
  claim already_fits(working.line, input, shop.fit)

  closed = route.map(station => place_of(shop, station))
  prove is_route(working.line, closed, input, shop.fit)
}

// An input that fits the whole line still fits without the retired stations.
pub proof fn misfits_are_no_more(working: Shop, shop: Shop, stations: [Int], count: Int) {
  require is_working_part(working, shop, stations), 0 <= count <= shop.problem.inputs.size
  claim every input in shop.problem.inputs[..count] {
    if already_fits(shop.line, input, shop.fit) { already_fits(working.line, input, shop.fit) }
  }

  claim cost_of_misfits(working, count) <= cost_of_misfits(shop, count)

  if count > 0 {
    misfits_are_no_more(working, shop, stations, count - 1)
    input = shop.problem.inputs[count - 1]
    prove every route: List<Int> {
      if is_route(shop.line, route, input, shop.fit) { already_fits(working.line, input, shop.fit) }
    } by {
      a_route_closes_up(working, shop, stations, input, route)
    }
  }
}
