part of draft

spec fn is_on_a_route(station: Int, routes: [List<Int>?], count: Int) -> Bool {
  any i, found in routes { i < count and found is some(route) and route.has(station) }
}

// This is about the stations that `places` has so far.
spec fn is_closed_up(is_needed: [Bool], kept: [Int], places: [Int]) -> Bool {
  places.size <= is_needed.size
    and (every at, station in kept {
      0 <= station < places.size
        and is_needed[station]
        and places[station] == at
        and every earlier in 0..at { kept[earlier] < station }
    })
    and every station, place in places {
      if is_needed[station] {
        kept.get(place) == station
          and (station + 1 == places.size or places[station + 1] == place + 1)
      }
    }
}

spec fn starts_with_stations(symbols: [Int], line: [Int], kept: [Int]) -> Bool {
  kept.size <= symbols.size and every at, station in kept { line.get(station) == symbols[at] }
}

proof fn a_route_closes_up(
  shop: Shop,
  route: [Int],
  input: [Int],
  is_needed: [Bool],
  kept: [Int],
  places: [Int],
  symbols: [Int],
  moved: [Int],
) {
  require is_route(shop.line, route, input, shop.fit), is_closed_up(is_needed, kept, places)
  require places.size == shop.line.size, starts_with_stations(symbols, shop.line, kept)
  require moved.size == route.size,
    every step, station in route { is_needed[station] and moved[step] == places[station] }
  claim is_route(symbols, moved, input, shop.fit)
}

// The only changes are to new positions before `end`.
spec fn keeps_as_much(before: [Origin], after: [Origin], end: Int) -> Bool {
  before.size == after.size
    and every at, origin in before { after[at] == origin or (origin == :new and at < end) }
}

spec fn is_next_kept(origins: [Origin], from: Int, end: Int, next: Int) -> Bool {
  (every at, origin in origins {
    if at >= from and origin is :kept(station) { next <= station }
  })
    and (next == end
      or any at, origin in origins { at >= from and origin is :kept(station) and station == next })
}
