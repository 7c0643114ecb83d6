// Looks over the master that the caller brings to `find` as `mine`.

import ./fitting { Index, are_routes, close_up, is_route, needed_stations }
import ./layout { Layout, is_used }
import ./problem { Problem, Symbol, is_numbering, spells }
import ./proofs/lists { are_different }
import ./runs/overlaps
import ./runs/trie { Trie }
import ./supersequence {
  Fit, are_costs_valid, has_no_negative_cost, holds_all, is_no_worse, is_sound, prices_of,
}

part proofs/mine

// Finds the inputs in `mine`, if it holds them all, and drops the stations that none stops at.
internal fn lay_out_mine<T: Key + Copy + Owned>(
  mine: [T],
  inputs: [List<T>],
  cost_of: pure fn(T) -> Int,
  fit: Fit,
) -> Layout<T>? {
  proved require are_costs_valid(inputs, cost_of)
  claim (result is not none) == holds_all(mine, inputs, fit)
  claim if result is some(laid) { is_sound(laid.symbols, laid.positions, inputs, fit) }
  claim if result is some(laid) {
    is_no_worse(laid.symbols, laid.symbols.sum(cost_of), mine, prices_of(mine, inputs, cost_of))
  }

  (numbered, alphabet) = problem.number_symbols(inputs, cost_of)
  line = number_line(mine, alphabet)
  routes = find_routes(numbered, line, fit)
  proof routes_carry_over(numbered, alphabet, line, mine, inputs, cost_of, fit, routes)
  if routes.any(route => route is none) { return none }

  (kept, laid) = without_idle_stations(numbered, line, routes, fit)
  symbols = laid.symbols.map(symbol => alphabet[symbol])
  proof a_part_is_no_worse(mine, inputs, cost_of, fit, kept, symbols, laid.positions)
  Layout { symbols, positions: laid.positions }
}

// Gives each station its symbol's index in `alphabet`. One whose symbol no input has serves no
// step, but still breaks a run, so it stays, with the next number.
fn number_line<T: Key + Copy + Owned>(mine: [T], alphabet: [T]) -> List<Symbol> {
  claim if are_different(alphabet) { is_numbered_line(result, alphabet, mine) }

  numbers = problem.numbers_in(alphabet)
  mine.map(symbol => numbers.get(symbol) else alphabet.size)
}

fn find_routes(numbered: Problem, line: List<Symbol>, fit: Fit) -> List<List<Int>?> {
  require numbered.has_room_for(line)
  proved require every symbol in line { 0 <= symbol <= numbered.costs.size }
  claim never panics
  claim are_routes(result, line, numbered.inputs, fit)

  kinds = numbered.costs.size + 1
  match fit {
    :with_gaps => fitting.routes_with_gaps(numbered.inputs, Index(line, kinds))
    :unbroken => {
      trie = fitting.trie_with_line(numbered, line, kinds)
      var routes = fitting.unbroken_routes(numbered.inputs, line, trie)
      if routes.all(route => route is not none) {
        spread_over_free_stations(numbered, line, trie, edit routes)
      }

      routes
    }
  }
}

// Moves unbroken runs that could sit in several places, so that the line keeps its free stations.
//
// Idle stations are dropped, and if they're all free, that changes the line and saves nothing. This
// has to be about as quick as finding the runs was, so each one gets just one try at moving.
fn spread_over_free_stations(
  numbered: Problem,
  line: List<Symbol>,
  trie: Trie,
  edit routes: [List<Int>?],
) {
  proved require are_routes(routes, line, numbered.inputs, :unbroken)
  proved require trie.problem.inputs == numbered.inputs + [line]
  claim never panics
  claim are_routes(routes, line, numbered.inputs, :unbroken)

  var stops = List.filled(line.size, 0)
  for i, found in routes {
    invariant stops.size == line.size and every count in stops { 0 <= count <= i }

    if found is some(route) { tally(route, 1, edit stops) }
  }

  var idle = List.filled_by(stops.size, station => station).filter(station => stops[station] == 0)
  are_free = idle.all(station => numbered.costs.get(line[station]) == 0)
  if idle.is_empty() or not are_free { return }

  var has_tried = List.filled(routes.size, false)
  spans = overlaps.spans_in(trie, routes.size)
  for turn, span in spans {
    invariant are_routes(routes, line, numbered.inputs, :unbroken) and has_tried.size == routes.size
    invariant stops.size == line.size
      and every count in stops { -turn <= count <= routes.size + turn }
    invariant every station in idle { 0 <= station < stops.size }

    while idle.last() is some(last) and (last >= span.end or stops[last] > 0) { _ = idle.pop() }
    wanted = idle.last() else return
    if wanted < span.start or has_tried[span.input] { continue }

    has_tried[span.input] = true
    route = routes[span.input] else continue
    if route.all(station => stops[station] > 1 or span.start <= station < span.end) {
      moved = List.filled_by(route.size, step => span.start + step)
      prove is_route(line, moved, numbered.inputs[span.input], :unbroken)
      tally(route, -1, edit stops)
      tally(moved, 1, edit stops)
      routes[span.input] = moved
    }
  }
}

// Changes how many runs stop at each of a route's stations.
fn tally(route: [Int], change: Int, edit stops: [Int]) {
  proved require every stop in route {
    0 <= stop < stops.size and Int.min_value() <= stops[stop] + change <= Int.max_value()
  }

  proved require every step in 1..route.size { route[step - 1] < route[step] }
  claim never panics
  claim every station, count in old stops {
    stops[station] == count or stops[station] == count + change
  }

  for step, stop in route {
    invariant every station, count in old stops {
      stops[station] == count
        or (step > 0 and station <= route[step - 1] and stops[station] == count + change)
    }

    stops[stop] += change
  }
}

// Returns the stations that are kept too. The problem and the fit are only here for the proof.
fn without_idle_stations(
  numbered: Problem,
  line: [Symbol],
  routes: [List<Int>?],
  fit: Fit,
) -> (List<Int>, Layout<Symbol>) {
  proved require are_routes(routes, line, numbered.inputs, fit)
  proved require every route in routes { route is not none }
  claim never panics
  claim are_kept(result.1.symbols, line, result.0) and numbered.has_symbols(result.1.symbols)
  claim is_sound(result.1.symbols, result.1.positions, numbered.inputs, fit)

  is_needed = needed_stations(routes, line.size)
  (kept, places) = close_up(is_needed)
  symbols = kept.map(station => line[station])
  var positions = List<List<Int>>()
  for i, found in routes {
    invariant positions.size == i
    invariant every done in 0..i {
      is_route(symbols, positions[done], numbered.inputs[done], fit)
    }

    invariant every done in 0..i {
      if routes[done] is some(route) {
        every station in route { positions[done].has(places[station]) }
      }
    }

    route = found else never
    positions.push(route.map(station => places[station]))
    proof fitting.a_route_closes_up(
      line,
      fit,
      route,
      numbered.inputs[i],
      is_needed,
      kept,
      places,
      symbols,
      positions[i],
    )
  }

  (kept, Layout { symbols, positions })
}
