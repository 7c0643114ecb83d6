part of shop

// Each symbol's list has just its stations before `end`, in order.
spec fn is_index(stations_with: [List<Int>], line: [Int], end: Int) -> Bool {
  (every symbol, stations in stations_with {
    every k, station in stations {
      0 <= station < end
        and line.get(station) == symbol
        and every earlier in 0..k { stations[earlier] < station }
    }
  })
    and every station, symbol in line {
      if station < end {
        0 <= symbol < stations_with.size and stations_with[symbol].has(station)
      }
    }
}

spec fn is_sighting(found: Int?, line: [Int], input: [Int]) -> Bool {
  if found is some(start) { lies_at(input, line, start) } else { not lies_in(input, line) }
}

proof fn a_route_is_a_run(line: [Int], input: [Int]) {
  claim if already_fits(line, input, :unbroken) { lies_in(input, line) }

  prove every route: List<Int> {
    if is_route(line, route, input, :unbroken) { lies_in(input, line) }
  } by {
    prove lies_at(input, line, route.first() else 0)
  }
}
