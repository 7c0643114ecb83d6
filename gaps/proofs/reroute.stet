part of reroute

// Where an id first is, or -1.
spec fn place_in(order: [Int], id: Int) -> Int {
  opaque

  claim if order.has(id) { 0 <= result < order.size and order[result] == id } else { result == -1 }
  claim every earlier in 0..result { order[earlier] != id }

  order.find_where(other => other == id) else -1
}

spec fn follows(route: [Int], order: [Int]) -> Bool {
  opaque

  claim if result {
    are_different(route) and every id in route { order.has(id) }
  }

  claim result or route.size > 0

  every step, id in route {
    place_in(order, id) >= 0
      and every earlier in 0..step { place_in(order, route[earlier]) < place_in(order, id) }
  }
}

proof fn following_goes_on(route: [Int], order: [Int], id: Int) {
  require follows(route, order), not order.has(id)
  claim follows(route, order + [id]) and follows(route + [id], order + [id])
}

// A route that keeps to some of an order's ids follows those just if it follows the whole order.
proof fn following_is_shared(route: [Int], some_ids: [Int], order: [Int]) {
  require follows(some_ids, order), every id in route { some_ids.has(id) }
  claim follows(route, some_ids) == follows(route, order)
}

spec fn is_order_of(order: [Int], stations: [Station]) -> Bool {
  are_different(order) and every id in order { 0 <= id < stations.size }
}

spec fn spells_start_of(route: [Int], stations: [Station], input: [Int]) -> Bool {
  every step, id in route {
    0 <= id < stations.size and input.get(step) == stations[id].symbol
  }
}

spec fn Line.is_route(self, route: [Int], input: [Int]) -> Bool {
  route.size == input.size and spells_start_of(route, @stations, input) and follows(route, @order)
}

spec fn Line.has_routes(self, problem: Problem) -> Bool {
  is_order_of(@order, @stations)
    and @routes.size == problem.inputs.size
    and every i, route in @routes { @is_route(route, problem.inputs[i]) }
}

spec fn users_of(routes: [List<Int>], id: Int) -> Int {
  claim 0 <= result <= routes.size

  routes.count(route => route.has(id))
}

spec fn are_counted(stations: [Station], routes: [List<Int>]) -> Bool {
  every id, station in stations { station.users == users_of(routes, id) }
}

// The line is a master for the inputs, with no idle station.
spec fn Line.serves(self, problem: Problem) -> Bool {
  @has_routes(problem)
    and are_counted(@stations, @routes)
    and every id in @order { @stations[id].users > 0 }
}

spec fn is_recounted(before: [Station], after: [Station], route: [Int], change: Int) -> Bool {
  before.size == after.size and every id, station in after {
    station.symbol == before[id].symbol
      and station.users == before[id].users + if route.has(id) { change } else { 0 }
  }
}

// The only new stations are ones that no input uses yet.
spec fn only_adds(before: [Station], after: [Station]) -> Bool {
  before.size <= after.size and every id, station in after {
    if id < before.size { station == before[id] } else { station.users == 0 }
  }
}

// The new order has the old one's first `at` stations, and the route so far.
spec fn Weaving.is_sound(self, line: Line, input: [Int], stations: [Station]) -> Bool {
  is_order_of(line.order, line.stations)
    and only_adds(line.stations, stations)
    and is_order_of(@order, stations)
    and @at <= line.order.size
    and follows(line.order[..@at], @order)
    and follows(@route, @order)
    and spells_start_of(@route, stations, input)
    and every later in @at..line.order.size { not @order.has(line.order[later]) }
}

spec fn places_of(route: [Int], order: [Int]) -> List<Int> { route.map(id => place_in(order, id)) }

proof fn a_line_is_a_layout(problem: Problem, line: Line, symbols: [Int], positions: [List<Int>]) {
  require line.serves(problem), symbols.size == line.order.size, positions.size == line.routes.size
  require every at, id in line.order { symbols[at] == line.stations[id].symbol }
  require every i, route in line.routes { positions[i] == places_of(route, line.order) }
  claim reads_back(symbols, positions, problem.inputs)
  claim uses_every_position(symbols.size, positions)

  prove every at, id in line.order { layout.is_used(at, positions) } by {
    prove place_in(line.order, id) == at and any route in line.routes { route.has(id) }
  }
}

proof fn a_line_costs_less(problem: Problem, line: Line, draft: [Int]) {
  require line.serves(problem),
    draft.size == line.order.size,
    every at, id in line.order { draft[at] == line.stations[id].symbol }
  claim price_of(problem, draft) <= problem.total() and problem.has_symbols(draft)

  positions = line.routes.map(route => places_of(route, line.order))
  a_line_is_a_layout(problem, line, draft, positions)
  layout.costs_no_more_than_inputs(
    draft,
    positions,
    problem.inputs,
    symbol => problem.price(symbol),
  )
}

// If the keys rise along a route, it follows any order that's sorted by them.
proof fn rising_keys_follow(route: [Int], order: [Int], keys: [Int], count: Int) {
  require 0 <= count <= route.size,
    every id in order { 0 <= id < keys.size },
    every id in route { order.has(id) }
  require every step in 1..route.size { keys[route[step - 1]] < keys[route[step]] }
  require every later, id in order {
    every k in 0..later { keys[order[k]] <= keys[id] }
  }

  claim every step in 0..count {
    every earlier in 0..step {
      place_in(order, route[earlier]) < place_in(order, route[step])
    }
  }

  if count > 1 { rising_keys_follow(route, order, keys, count - 1) }
}

// Each station may at least stay where it is.
spec fn have_room(order: [Int], earliest: [Int], limit: [Int]) -> Bool {
  earliest.size == limit.size and every place, id in order {
    0 <= id < limit.size and 0 <= earliest[id] <= 2 * place < limit[id]
  }
}

// None of the route's first `count` stations can pass the one before it.
spec fn are_kept_apart(route: [Int], count: Int, earliest: [Int], limit: [Int]) -> Bool {
  every step in 1..min(count, route.size) {
    (limit.get(route[step - 1]) else 0) <= (earliest.get(route[step]) else 0)
  }
}
