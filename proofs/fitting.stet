part of fitting

// Each symbol's list has just its stations before `end`, in order.
spec fn is_index(stations_with: [List<Int>], line: [Int], end: Int) -> Bool {
  (every symbol, stations in stations_with {
    every k, station in stations {
      0 <= station < end
        and line.get(station) == symbol
        and every earlier in 0..k { stations[earlier] < station }
    }
  })
    and every station, symbol in line {
      if station < end {
        0 <= symbol < stations_with.size and stations_with[symbol].has(station)
      }
    }
}

spec fn is_sighting(found: Int?, line: [Int], input: [Int]) -> Bool {
  if found is some(start) { lies_at(input, line, start) } else { not lies_in(input, line) }
}

proof fn a_route_is_a_run(line: [Int], input: [Int]) {
  claim if already_fits(line, input, :unbroken) { lies_in(input, line) }

  prove every route: List<Int> {
    if is_route(line, route, input, :unbroken) { lies_in(input, line) }
  } by {
    prove lies_at(input, line, route.first() else 0)
  }
}

pub spec fn is_on_a_route(station: Int, routes: [List<Int>?], count: Int) -> Bool {
  any i, found in routes { i < count and found is some(route) and route.has(station) }
}

// This is about the stations that `places` has so far.
pub spec fn is_closed_up(is_needed: [Bool], kept: [Int], places: [Int]) -> Bool {
  places.size <= is_needed.size
    and (every at, station in kept {
      0 <= station < places.size
        and is_needed[station]
        and places[station] == at
        and every earlier in 0..at { kept[earlier] < station }
    })
    and every station, place in places {
      if is_needed[station] {
        kept.get(place) == station
          and (station + 1 == places.size or places[station + 1] == place + 1)
      }
    }
}

pub spec fn starts_with_stations(symbols: [Int], line: [Int], kept: [Int]) -> Bool {
  kept.size <= symbols.size and every at, station in kept { line.get(station) == symbols[at] }
}

pub proof fn a_route_closes_up(
  line: [Int],
  fit: Fit,
  route: [Int],
  input: [Int],
  is_needed: [Bool],
  kept: [Int],
  places: [Int],
  symbols: [Int],
  moved: [Int],
) {
  require is_route(line, route, input, fit), is_closed_up(is_needed, kept, places)
  require places.size == line.size, starts_with_stations(symbols, line, kept)
  require moved.size == route.size,
    every step, station in route { is_needed[station] and moved[step] == places[station] }
  claim is_route(symbols, moved, input, fit)
}
