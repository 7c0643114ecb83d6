// Moves unbroken runs that could sit in several places, so that a line keeps its free stations.
//
// Idle stations are dropped, and if they're all free, that changes the line and saves nothing. This
// has to be about as quick as finding the runs was, so each one gets just one try at moving.

import ../runs/overlaps
import ./shop { Shop, trie_with_line }

// It does nothing unless all the stations that `routes` leave idle are free.
pub fn over_free_stations(shop: Shop, edit routes: [List<Int>?]) {
  var stops = List.filled(shop.line.size, 0)
  for found in routes {
    if found is some(route) { tally(route, 1, edit stops) }
  }

  var idle = List.filled_by(stops.size, station => station).filter(station => stops[station] == 0)
  are_free = idle.all(station => shop.problem.costs.get(shop.line[station]) == 0)
  if idle.is_empty() or not are_free { return }

  var has_tried = List.filled(routes.size, false)
  spans = overlaps.spans_in(trie_with_line(shop.problem, shop.line), routes.size)
  for span in spans {
    while idle.last() is some(last) and (last >= span.end or stops[last] > 0) { _ = idle.pop() }
    wanted = idle.last() else return
    if wanted < span.start or has_tried[span.input] { continue }

    has_tried[span.input] = true
    route = routes[span.input] else continue
    if route.all(station => stops[station] > 1 or span.start <= station < span.end) {
      moved = List.filled_by(route.size, step => span.start + step)
      tally(route, -1, edit stops)
      tally(moved, 1, edit stops)
      routes[span.input] = moved
    }
  }
}

// Changes how many runs stop at each of a route's stations.
fn tally(route: [Int], change: Int, edit stops: [Int]) {
  for station in route { stops[station] += change }
}
