// No plan keeps a retired station, so the searches only see the line without them.

import ../fitting { already_fits, is_route }
import ../origins { Origin, is_out_of_reach, keeps_in_order, never_rebuys }
import ../problem { Problem, Symbol }
import ./draft { Draft, all_fit, cost_of_misfits, is_bound, is_master_for, is_priced_plan }
import ./proofs/costs { added_before }
import ./shop { Shop }

part proofs/retired

pub fn struck_off(problem: Problem, line: [Symbol]) -> List<Symbol> {
  line.filter(symbol => symbol != problem.costs.size)
}

// The index in the whole line of each station that isn't struck off.
pub fn working_stations(shop: Shop) -> List<Int> {
  claim are_working(shop, result, shop.line.size)
  claim has_symbols_at(struck_off(shop.problem, shop.line), shop.line, result)

  var stations = List<Int>()
  for station, symbol in shop.line {
    // So far, it has listed just the stations that `struck_off` keeps, in order.
    invariant are_working(shop, stations, station)
    invariant has_symbols_at(
      shop.line[..station].filter(each => each != shop.problem.costs.size),
      shop.line,
      stations,
    )

    if symbol != shop.problem.costs.size { stations.push(station) }
  }

  stations
}

// Gives each kept station the index that `indexes` has for it.
pub fn renumbered(take draft: Draft, indexes: [Int]) -> Draft {
  claim is_renumbered(old draft, result, indexes)

  origins =
    draft.origins.map(origin => if origin is :kept(at) { Origin.kept(indexes[at]) } else { origin })
  Draft { ..draft, origins }
}
