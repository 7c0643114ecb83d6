// A problem, with the line of stations that already stands.

import ../problem { Problem, Symbol }
import ../runs/overlaps
import ../runs/trie { Trie }
import ../supersequence { Fit }

// A station is known by its index in `line`. It's retired if no input has its symbol, and then it
// has the number after the problem's last, which has no cost.
pub type Shop {
  pub readonly problem: Problem,
  pub readonly line: List<Symbol>,
  pub readonly fit: Fit,
  // The stations that have each symbol, in order.
  stations_with: List<List<Int>>,
}

pub fn Shop.new(take problem: Problem, take line: List<Symbol>, fit: Fit) -> Shop {
  var stations_with = List.filled(problem.costs.size + 1, List<Int>())
  for station, symbol in line { stations_with[symbol].push(station) }

  Shop { problem, line, fit, stations_with }
}

// Gives each station its symbol's index in `alphabet`, or the alphabet's size if it's retired.
pub fn number_line<T: Key + Copy + Owned>(standing: [T], alphabet: [T]) -> List<Symbol> {
  var numbers = Map<T, Symbol>()
  for number, symbol in alphabet { numbers[symbol] = number }

  standing.map(symbol => numbers.get(symbol) else alphabet.size)
}

pub fn Shop.has_nothing_to_keep(self) -> Bool { @line.all(symbol => symbol == @problem.costs.size) }

// What it takes from a budget to lay out all the inputs again, beside the line.
pub fn Shop.steps_to_lay_out(self) -> Size {
  20 * (@problem.inputs.sum(input => input.size + 2) + @line.size)
}

// The same, if the inputs have to be found in a master first, or their overlaps do.
pub fn Shop.steps_to_plan(self) -> Size { 15 * @steps_to_lay_out() }

// The first station with this symbol, starting at `from`.
pub fn Shop.next_station(self, symbol: Symbol, from: Int) -> Int? {
  stations = @stations_with[symbol]
  stations.get(stations.partition_point(station => station < from))
}

// For each input that already fits, the stations where it can stop.
pub fn Shop.routes(self) -> List<List<Int>?> {
  inputs = @problem.inputs
  match @fit {
    :with_gaps => inputs.map(input => @whole_route(input))
    :unbroken => {
      starts = find_runs(@problem, @line)
      List.filled_by(inputs.size, i => run_from(starts[i], inputs[i].size))
    }
  }
}

fn Shop.whole_route(self, input: [Symbol]) -> List<Int>? {
  route = @follow(input)
  if route.size == input.size { route } else { none }
}

// The stations for as many of an input's first steps as the line can serve, with gaps.
pub fn Shop.follow(self, input: [Symbol]) -> List<Int> {
  var route = List<Int>(), from = 0
  for symbol in input {
    station = @next_station(symbol, from) else break
    route.push(station)
    from = station + 1
  }

  route
}

fn run_from(start: Int?, size: Size) -> List<Int>? {
  first = try start
  List.filled_by(size, step => first + step)
}

// Where each input starts, if it's an unbroken run of `line`.
fn find_runs(problem: Problem, line: [Symbol]) -> List<Int?> {
  // The real costs don't matter here, and with the line's they might not fit in an Int.
  free = Problem {
    inputs: problem.inputs + [copy line],
    costs: List.filled(problem.costs.size + 1, 0),
  }

  overlaps.offsets_in(Trie(free), problem.inputs.size)
}
