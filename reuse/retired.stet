// No plan keeps a retired station, so the searches only see the line without them.

import ../origins { Origin }
import ./draft { Draft }
import ./shop { Shop }

pub fn struck_off(shop: Shop) -> Shop {
  line = shop.line.filter(symbol => symbol != shop.problem.costs.size)
  Shop(shop.problem, line, shop.fit)
}

// The index in the whole line of each station that isn't struck off.
pub fn working_stations(shop: Shop) -> List<Int> {
  var stations = List<Int>()
  for station, symbol in shop.line {
    if symbol != shop.problem.costs.size { stations.push(station) }
  }

  stations
}

// Gives each kept station the index that `indexes` has for it.
pub fn renumbered(take draft: Draft, indexes: [Int]) -> Draft {
  origins =
    draft.origins.map(origin => if origin is :kept(at) { Origin.kept(indexes[at]) } else { origin })
  Draft { ..draft, origins }
}
