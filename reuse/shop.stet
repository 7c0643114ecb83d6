// A problem, with the line of stations that already stands.

import ../layout { reads_start_of }
import ../problem { Problem, Symbol }
import ../runs/overlaps
import ../runs/proofs/words { lies_at, lies_in }
import ../runs/trie { Trie }
import ../supersequence { Fit }

part proofs/shop

// A station is known by its index in `line`. It's retired if no input has its symbol, and then it
// has the number after the problem's last, which has no cost.
pub type Shop {
  pub readonly problem: Problem,
  pub readonly line: List<Symbol>,
  pub readonly fit: Fit,
  // The stations that have each symbol, in order.
  stations_with: List<List<Int>>,
}
  claim @stations_with.size == @problem.costs.size + 1
    and is_index(@stations_with, @line, @line.size)

// Stopping at these stations serves the whole input.
pub spec fn is_route<T: Exact + Equal>(line: [T], route: [Int], input: [T], fit: Fit) -> Bool {
  route.size == input.size
    and reads_start_of(line, route, input)
    and (fit == :with_gaps or every step, station in route { station == route[0] + step })
}

pub spec fn already_fits<T: Exact + Equal>(line: [T], input: [T], fit: Fit) -> Bool {
  opaque

  any route: List<Int> { is_route(line, route, input, fit) }
}

pub fn Shop.new(take problem: Problem, take line: List<Symbol>, fit: Fit) -> Shop {
  require line.all(symbol => 0 <= symbol <= problem.costs.size)
  claim never panics
  claim result.problem == old problem and result.line == old line and result.fit == fit

  var stations_with = List.filled(problem.costs.size + 1, List<Int>())
  for station, symbol in line { stations_with[symbol].push(station) }

  Shop { problem, line, fit, stations_with }
}

// Gives each station its symbol's index in `alphabet`, or the alphabet's size if it's retired.
pub fn number_line<T: Key + Copy + Owned>(standing: [T], alphabet: [T]) -> List<Symbol> {
  claim if are_all_different(alphabet) { is_numbered_line(result, alphabet, standing) }

  var numbers = Map<T, Symbol>()
  for number, symbol in alphabet {
    invariant every key, held in numbers { 0 <= held < number and alphabet[held] == key }
    invariant every done in 0..number { numbers.has(alphabet[done]) }

    numbers[symbol] = number
  }

  standing.map(symbol => numbers.get(symbol) else alphabet.size)
}

spec fn are_all_different<T: Exact + Equal>(symbols: [T]) -> Bool {
  every second in 0..symbols.size {
    every first in 0..second { symbols[first] != symbols[second] }
  }
}

pub spec fn is_numbered_line<T: Exact + Equal>(line: [Int], alphabet: [T], standing: [T]) -> Bool {
  line.size == standing.size and every station in 0..line.size {
    0 <= line[station] <= alphabet.size and every number, symbol in alphabet {
      (line[station] == number) == (standing[station] == symbol)
    }
  }
}

pub fn Shop.has_nothing_to_keep(self) -> Bool { @line.all(symbol => symbol == @problem.costs.size) }

// What it takes from a budget to lay out all the inputs again, beside the line.
pub fn Shop.steps_to_lay_out(self) -> Size {
  20 * (@problem.inputs.sum(input => input.size + 2) + @line.size)
}

// The same, if the inputs have to be found in a master first, or their overlaps do.
pub fn Shop.steps_to_plan(self) -> Size { @steps_to_lay_out() + steps_to_join(@problem) }

// What it takes from a budget to make a greedy pass over unbroken runs.
pub fn steps_to_join(problem: Problem) -> Size {
  300 * problem.inputs.sum(input => input.size + 2) + 10 * problem.costs.size
}

// The first station with this symbol, starting at `from`.
pub fn Shop.next_station(self, symbol: Symbol, from: Int) -> Int? {
  require 0 <= symbol <= @problem.costs.size
  claim if result is some(station) { station >= from and @line.get(station) == symbol }
  claim every station, other in @line {
    if station >= from and other == symbol { result is some(first) and first <= station }
  }

  stations = @stations_with[symbol]
  stations.get(stations.partition_point(station => station < from))
}

// For each input that already fits, the stations where it can stop.
pub fn Shop.routes(self) -> List<List<Int>?> {
  claim @are_routes(result)

  inputs = @problem.inputs
  match @fit {
    :with_gaps => inputs.map(input => @whole_route(input))
    :unbroken => {
      starts = @find_runs()
      List.filled_by(inputs.size, i => @run_from(starts[i], inputs[i]))
    }
  }
}

pub spec fn Shop.are_routes(self, routes: [List<Int>?]) -> Bool {
  routes.size == @problem.inputs.size
    and every i, input in @problem.inputs { is_verdict(routes[i], @line, input, @fit) }
}

pub spec fn is_verdict(found: List<Int>?, line: [Int], input: [Int], fit: Fit) -> Bool {
  if found is some(route) {
    is_route(line, route, input, fit)
  } else {
    not already_fits(line, input, fit)
  }
}

fn Shop.whole_route(self, input: [Symbol]) -> List<Int>? {
  proved require @problem.has_symbols(input)
  claim is_verdict(result, @line, input, :with_gaps)

  route = @follow(input)
  if route.size == input.size { route } else { none }
}

// The stations for as many of an input's first steps as the line can serve, with gaps.
internal fn Shop.follow(self, input: [Symbol]) -> List<Int> {
  proved require @problem.has_symbols(input)
  claim never panics
  claim reads_start_of(@line, result, input)
  claim result.size == input.size or not already_fits(@line, input, :with_gaps)

  var route = List<Int>(), from = 0
  for step, symbol in input {
    invariant from == (route.last() else -1) + 1

    // No other route is ahead of this one.
    invariant every other: List<Int> {
      if step < input.size and is_route(@line, other, input, :with_gaps) { from <= other[step] }
    }

    station = @next_station(symbol, from) else break
    route.push(station)
    from = station + 1
  }

  route
}

fn Shop.run_from(self, start: Int?, input: [Symbol]) -> List<Int>? {
  proved require is_sighting(start, @line, input)
  claim never panics
  claim is_verdict(result, @line, input, :unbroken)

  proof a_route_is_a_run(@line, input)
  first = try start
  List.filled_by(input.size, step => first + step)
}

// Where each input starts, if it's an unbroken run of the line.
fn Shop.find_runs(self) -> List<Int?> {
  claim result.size == @problem.inputs.size
  claim every i, input in @problem.inputs { is_sighting(result[i], @line, input) }

  overlaps.offsets_in(@trie(), @problem.inputs.size)
}

// The line is taken as one more input, after the rest.
pub fn Shop.trie(self) -> Trie {
  require @problem.has_room_for(@line)
  claim never panics
  claim result.problem.inputs == @problem.inputs + [@line]

  // The real costs don't matter here, and with the line's they might not fit in an Int.
  Trie(Problem {
    inputs: @problem.inputs + [@line],
    costs: List.filled(@problem.costs.size + 1, 0),
  })
}
