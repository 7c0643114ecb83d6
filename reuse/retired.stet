// A standing station is retired if no input has its symbol, and otherwise it's working. No plan
// keeps a retired one, so they're struck off as the line is numbered, and no search sees them.

import ../origins { Origin }
import ../problem { Symbol, spells }

part proofs/retired

// Returns the working stations' symbols, numbered by `alphabet`, and their indexes in `standing`.
pub fn strike_off<T: Key + Copy + Owned>(
  standing: [T],
  alphabet: [T],
) -> (List<Symbol>, List<Int>) {
  claim are_working(result.0, result.1, alphabet, standing, standing.size)
  claim spells(result.0, alphabet, without_retired(standing, alphabet))

  numbers = problem.numbers_in(alphabet)
  var line = List<Symbol>(), stations = List<Int>()
  for station, symbol in standing {
    invariant are_working(line, stations, alphabet, standing, station)
    invariant spells(line, alphabet, without_retired(standing[..station], alphabet))

    number = numbers.get(symbol) else continue
    line.push(number)
    stations.push(station)
  }

  (line, stations)
}

// Turns origins among the working `stations` into ones in the whole line.
pub fn in_whole_line(origins: [Origin], stations: [Int]) -> List<Origin> {
  claim is_renumbered(origins, result, stations)

  origins.map(origin => if origin is :kept(at) { Origin.kept(stations[at]) } else { origin })
}
