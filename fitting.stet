// Finds the inputs that already fit along a line, and the stations that they stop at. The line is
// either one that stands, or the caller's own master.

import ./layout { reads_start_of }
import ./problem { Problem, Symbol }
import ./runs/overlaps
import ./runs/proofs/words { lies_at, lies_in }
import ./runs/trie { Trie }
import ./supersequence { Fit }

part proofs/fitting

// Stopping at these stations serves the whole input.
pub spec fn is_route<T: Exact + Equal>(line: [T], route: [Int], input: [T], fit: Fit) -> Bool {
  route.size == input.size
    and reads_start_of(line, route, input)
    and (fit == :with_gaps or every step, station in route { station == route[0] + step })
}

pub spec fn already_fits<T: Exact + Equal>(line: [T], input: [T], fit: Fit) -> Bool {
  opaque

  any route: List<Int> { is_route(line, route, input, fit) }
}

pub spec fn is_verdict<T: Exact + Equal>(
  found: List<Int>?,
  line: [T],
  input: [T],
  fit: Fit,
) -> Bool {
  if found is some(route) {
    is_route(line, route, input, fit)
  } else {
    not already_fits(line, input, fit)
  }
}

// Each input has a route, unless it doesn't fit.
pub spec fn are_routes<T: Exact + Equal>(
  routes: [List<Int>?],
  line: [T],
  inputs: [List<T>],
  fit: Fit,
) -> Bool {
  routes.size == inputs.size
    and every i, input in inputs { is_verdict(routes[i], line, input, fit) }
}

// The stations of a line that have each symbol, in order.
pub type Index { pub readonly line: ProofOnly<List<Symbol>>, stations_with: List<List<Int>> }
  claim is_index(@stations_with, @line, @line.size) and @line.size <= 1 << 56

// How many symbols can be looked up.
pub fn Index.kinds(self) -> Size { @stations_with.size }

pub spec fn Index.covers(self, input: [Int]) -> Bool {
  every symbol in input { 0 <= symbol < @kinds() }
}

pub fn Index.new(line: List<Symbol>, kinds: Size) -> Index {
  require line.all(symbol => 0 <= symbol < kinds)
  claim never panics
  claim result.line == line and result.kinds() == kinds

  var stations_with = List.filled(kinds, List<Int>())
  for station, symbol in line { stations_with[symbol].push(station) }

  Index { line: proof_only(line), stations_with }
}

// The first station with this symbol, starting at `from`.
pub fn Index.next_station(self, symbol: Symbol, from: Int) -> Int? {
  require 0 <= symbol < @kinds()
  claim if result is some(station) { station >= from and @line.get(station) == symbol }
  claim every station, other in @line {
    if station >= from and other == symbol { result is some(first) and first <= station }
  }

  stations = @stations_with[symbol]
  stations.get(stations.partition_point(station => station < from))
}

// The stations for as many of an input's first steps as the line can serve, with gaps.
internal fn Index.follow(self, input: [Symbol]) -> List<Int> {
  proved require @covers(input)
  claim never panics
  claim reads_start_of(@line, result, input)
  claim result.size == input.size or not already_fits(@line, input, :with_gaps)

  var route = List<Int>(), from = 0
  for step, symbol in input {
    invariant from == (route.last() else -1) + 1

    // No other route is ahead of this one.
    invariant every other: List<Int> {
      if step < input.size and is_route(@line, other, input, :with_gaps) { from <= other[step] }
    }

    station = @next_station(symbol, from) else break
    route.push(station)
    from = station + 1
  }

  route
}

// With gaps, each input stops at the first stations that serve it.
internal fn routes_with_gaps(inputs: [List<Symbol>], index: Index) -> List<List<Int>?> {
  proved require every input in inputs { index.covers(input) }
  claim are_routes(result, index.line, inputs, :with_gaps)

  inputs.map(input => index.whole_route(input))
}

fn Index.whole_route(self, input: [Symbol]) -> List<Int>? {
  proved require @covers(input)
  claim is_verdict(result, @line, input, :with_gaps)

  route = @follow(input)
  if route.size == input.size { route } else { none }
}

// The line is taken as one more input, after the rest. Between them, they have `kinds` symbols.
pub fn trie_with_line(problem: Problem, line: List<Symbol>, kinds: Size) -> Trie {
  require problem.has_room_for(line) and problem.costs.size <= kinds
  require line.all(symbol => 0 <= symbol < kinds)
  claim never panics
  claim result.problem.inputs == problem.inputs + [line]

  // The real costs don't matter here, and with the line's they might not fit in an Int.
  Trie(Problem { inputs: problem.inputs + [line], costs: List.filled(kinds, 0) })
}

internal fn unbroken_routes(
  inputs: [List<Symbol>],
  line: List<Symbol>,
  trie: Trie,
) -> List<List<Int>?> {
  proved require trie.problem.inputs == inputs + [line]
  claim are_routes(result, line, inputs, :unbroken)

  starts = overlaps.offsets_in(trie, inputs.size)
  List.filled_by(inputs.size, i => run_from(starts[i], line, inputs[i]))
}

fn run_from(start: Int?, line: [Symbol], input: [Symbol]) -> List<Int>? {
  proved require is_sighting(start, line, input)
  claim never panics
  claim is_verdict(result, line, input, :unbroken)

  proof a_route_is_a_run(line, input)
  first = try start
  List.filled_by(input.size, step => first + step)
}

// Whether some route stops at each station, of so many.
internal fn needed_stations(routes: [List<Int>?], count: Size) -> List<Bool> {
  proved require every found in routes {
    if found is some(route) {
      every station in route { 0 <= station < count }
    }
  }

  claim result.size == count
  claim every station in 0..count {
    result[station] == is_on_a_route(station, routes, routes.size)
  }

  var is_needed = List.filled(count, false)
  for i, found in routes {
    invariant every station in 0..count { is_needed[station] == is_on_a_route(station, routes, i) }

    route = found else continue
    for step, stop in route {
      invariant every station in 0..count {
        is_needed[station] == (is_on_a_route(station, routes, i) or route[..step].has(station))
      }

      is_needed[stop] = true
    }
  }

  is_needed
}

// Returns the stations that are needed, and for each station how many of them come before it.
pub fn close_up(is_needed: [Bool]) -> (List<Int>, List<Int>) {
  claim is_closed_up(is_needed, result.0, result.1) and result.1.size == is_needed.size

  var kept = List<Int>(), places = List<Int>()
  for station, is_kept in is_needed {
    invariant is_closed_up(is_needed, kept, places) and places.size == station
    invariant station == 0 or kept.size == places[station - 1] + Int(is_needed[station - 1])

    places.push(kept.size)
    if is_kept { kept.push(station) }
  }

  (kept, places)
}
