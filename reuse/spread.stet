// Moves unbroken runs that could sit in several places, so that a line keeps its free stations.
//
// Idle stations are dropped, and if they're all free, that changes the line and saves nothing. This
// has to be about as quick as finding the runs was, so each one gets just one try at moving.

import ../fitting { are_routes, is_route }
import ../runs/overlaps
import ./shop { Shop }

// It does nothing unless all the stations that `routes` leave idle are free.
internal fn over_free_stations(shop: Shop, edit routes: [List<Int>?]) {
  proved require shop.fit == :unbroken
    and are_routes(routes, shop.line, shop.problem.inputs, shop.fit)
  proved require shop.problem.has_room_for(shop.line)
  claim never panics
  claim are_routes(routes, shop.line, shop.problem.inputs, shop.fit)

  var stops = List.filled(shop.line.size, 0)
  for i, found in routes {
    invariant stops.size == shop.line.size and every count in stops { 0 <= count <= i }

    if found is some(route) { tally(route, 1, edit stops) }
  }

  var idle = List.filled_by(stops.size, station => station).filter(station => stops[station] == 0)
  are_free = idle.all(station => shop.problem.costs.get(shop.line[station]) == 0)
  if idle.is_empty() or not are_free { return }

  var has_tried = List.filled(routes.size, false)
  trie = fitting.trie_with_line(shop.problem, shop.line, shop.index.kinds())
  spans = overlaps.spans_in(trie, routes.size)
  for turn, span in spans {
    invariant are_routes(routes, shop.line, shop.problem.inputs, shop.fit)
      and has_tried.size == routes.size
    invariant stops.size == shop.line.size
      and every count in stops { -turn <= count <= routes.size + turn }
    invariant every station in idle { 0 <= station < stops.size }

    while idle.last() is some(last) and (last >= span.end or stops[last] > 0) { _ = idle.pop() }
    wanted = idle.last() else return
    if wanted < span.start or has_tried[span.input] { continue }

    has_tried[span.input] = true
    route = routes[span.input] else continue
    if route.all(station => stops[station] > 1 or span.start <= station < span.end) {
      moved = List.filled_by(route.size, step => span.start + step)
      prove is_route(shop.line, moved, shop.problem.inputs[span.input], :unbroken)
      tally(route, -1, edit stops)
      tally(moved, 1, edit stops)
      routes[span.input] = moved
    }
  }
}

// Changes how many runs stop at each of a route's stations.
fn tally(route: [Int], change: Int, edit stops: [Int]) {
  proved require every stop in route {
    0 <= stop < stops.size and Int.min_value() <= stops[stop] + change <= Int.max_value()
  }

  proved require every step in 1..route.size { route[step - 1] < route[step] }
  claim never panics
  claim every station, count in old stops {
    stops[station] == count or stops[station] == count + change
  }

  for step, stop in route {
    invariant every station, count in old stops {
      stops[station] == count
        or (step > 0 and station <= route[step - 1] and stops[station] == count + change)
    }

    stops[stop] += change
  }
}
