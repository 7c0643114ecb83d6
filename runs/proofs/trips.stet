// Round trips through a group's pieces, as in tour.stet. The group's bounds are proved against
// these. In all of it, stop `a` is followed by `next[a]`.

import ../../problem { Problem }
import ../overlaps { Group, are_in_order }

pub spec fn is_one_to_one(next: [Int]) -> Bool {
  every b, to in next {
    0 <= to < next.size and every a in 0..b { next[a] != to }
  }
}

// The ranks rise all the way to the last stop, so there's only one cycle.
pub spec data Trip { next: List<Int>, ranks: List<Int>, top_rank: Int }

pub spec fn Trip.is_round(self, stops: Int) -> Bool {
  stops >= 2
    and @next.size == @ranks.size == stops
    and is_one_to_one(@next)
    and every from, to in @next {
      to != from
        and 0 <= @ranks[from] <= @top_rank
        and (to == stops - 1 or @ranks[from] < @ranks[to])
    }
}

// The index of the first overlap from `a` to `b`, or the number of overlaps if there's none.
pub spec fn first_link(group: Group, a: Int, b: Int) -> Int {
  opaque

  claim 0 <= result <= group.overlaps.size
  claim result == group.overlaps.size or group.overlaps[result].links(a, b)
  claim every k in 0..result { not group.overlaps[k].links(a, b) }

  group.overlaps.find_where(overlap => overlap.links(a, b)) else group.overlaps.size
}

pub spec fn overlap_cost(group: Group, k: Int) -> Int {
  if 0 <= k < group.overlaps.size { group.overlaps[k].cost } else { 0 }
}

pub spec fn saving(group: Group, a: Int, b: Int) -> Int {
  overlap_cost(group, first_link(group, a, b))
}

pub spec fn stop_cost(group: Group, stop: Int) -> Int {
  if 0 <= stop < group.pieces.size { group.pieces[stop].cost } else { 0 }
}

pub spec fn fare(group: Group, a: Int, b: Int) -> Int { stop_cost(group, b) - saving(group, a, b) }

// These two add up the legs that leave the first `count` stops.
pub spec fn paid(group: Group, next: [Int], count: Int) -> Int {
  if count <= 0 or count > next.size { return 0 }
  paid(group, next, count - 1) + fare(group, count - 1, next[count - 1])
}

pub spec fn saved(group: Group, next: [Int], count: Int) -> Int {
  if count <= 0 or count > next.size { return 0 }
  saved(group, next, count - 1) + saving(group, count - 1, next[count - 1])
}

pub spec fn no_trip_is_below(group: Group, bound: Int) -> Bool {
  every trip: Trip {
    if trip.is_round(group.pieces.size + 1) { bound <= paid(group, trip.next, trip.next.size) }
  }
}

// What the bounds need of a group that doesn't depend on its symbols.
pub spec fn is_tidy(group: Group) -> Bool {
  group.pieces.size > 0
    and group.costs_fit()
    and are_in_order(group.overlaps)
    and every overlap in group.overlaps {
      overlap.cost >= 0
        and (every a in overlap.enders { 0 <= a < group.pieces.size })
        and every b in overlap.starters { 0 <= b < group.pieces.size }
    }
}

pub proof fn a_group_is_tidy(problem: Problem, group: Group) {
  require group.is_for(problem)
  claim is_tidy(group)
}

// The total value of the stops that the first `count` legs lead to.
pub spec fn visited(next: [Int], values: [Int], count: Int) -> Int {
  if count <= 0 or count > next.size { return 0 }
  visited(next, values, count - 1) + (values.get(next[count - 1]) else 0)
}

// The values, with 0 for the stops that the first `count` legs lead to.
spec fn unvisited(next: [Int], values: [Int], count: Int) -> List<Int> {
  require is_one_to_one(next), values.size == next.size, 0 <= count <= next.size
  claim result.size == values.size and result.sum() + visited(next, values, count) == values.sum()
  claim every a, to in next {
    result[to] == if a < count { 0 } else { values[to] }
  }

  if count == 0 {
    values
  } else {
    unvisited(next, values, count - 1).with_item_at(next[count - 1], 0)
  }
}

pub proof fn every_stop_is_entered(next: [Int]) {
  require is_one_to_one(next)
  claim every stop in 0..next.size { next.has(stop) }

  pigeonhole_in_range(next, to => to, 0, next.size)
}

pub proof fn each_is_visited_once(next: [Int], values: [Int]) {
  require is_one_to_one(next), values.size == next.size
  claim visited(next, values, next.size) == values.sum()

  every_stop_is_entered(next)
  prove every stop, value in unvisited(next, values, next.size) { next.has(stop) and value == 0 }
}

proof fn fares_are_costs_less_savings(group: Group, next: [Int], costs: [Int], count: Int) {
  require is_one_to_one(next),
    costs.size == next.size,
    every stop, cost in costs { cost == stop_cost(group, stop) }
  claim paid(group, next, count) == visited(next, costs, count) - saved(group, next, count)

  if count > 0 { fares_are_costs_less_savings(group, next, costs, count - 1) }
}

pub proof fn a_trip_pays_for_each_piece(group: Group, next: [Int]) {
  require is_one_to_one(next), next.size == group.pieces.size + 1
  claim paid(group, next, next.size)
    == group.pieces.sum(piece => piece.cost) - saved(group, next, next.size)

  costs = group.pieces.map(piece => piece.cost) + [0]
  fares_are_costs_less_savings(group, next, costs, next.size)
  each_is_visited_once(next, costs)
}

// No leg leaves these stops.
pub spec fn is_closed(stops: [Int], next: [Int]) -> Bool {
  stops.size > 0 and every stop in stops { 0 <= stop < next.size and stops.has(next[stop]) }
}

proof fn a_trip_leads_to_the_end(trip: Trip, stops: [Int], stop: Int) {
  require trip.is_round(trip.next.size), is_closed(stops, trip.next), stops.has(stop)
  decreases trip.top_rank - (trip.ranks.get(stop) else 0)
  claim stops.has(trip.next.size - 1)

  if trip.next[stop] != trip.next.size - 1 { a_trip_leads_to_the_end(trip, stops, trip.next[stop]) }
}

pub proof fn a_trip_has_one_cycle(trip: Trip, stops: [Int], stop: Int) {
  require trip.is_round(trip.next.size), is_closed(stops, trip.next), 0 <= stop < trip.next.size
  decreases trip.ranks[stop]
  claim stops.has(stop)

  a_trip_leads_to_the_end(trip, stops, stops[0])
  every_stop_is_entered(trip.next)
  if stop != trip.next.size - 1 and trip.next.find_where(to => to == stop) is some(from) {
    a_trip_has_one_cycle(trip, stops, from)
  }
}

// The trip that takes the stops in order.
pub spec fn plain_trip(stops: Int) -> Trip {
  opaque

  claim if stops >= 2 { result.is_round(stops) }

  next = range_list(1, stops) + [0]
  Trip { next, ranks: next, top_rank: stops }
}

pub proof fn a_fare_fits(group: Group, a: Int, b: Int) {
  require is_tidy(group)
  claim 0 <= fare(group, a, b) <= stop_cost(group, b)
}

proof fn totals_only_grow(group: Group, next: [Int], count: Int, more: Int) {
  require is_tidy(group), 0 <= count <= more <= next.size
  claim paid(group, next, count) <= paid(group, next, more)
    and saved(group, next, count) <= saved(group, next, more)

  if count < more { totals_only_grow(group, next, count, more - 1) }
}

pub proof fn a_total_fits(group: Group, next: [Int], count: Int) {
  require is_tidy(group),
    is_one_to_one(next),
    0 <= count <= next.size,
    next.size == group.pieces.size + 1
  claim 0 <= paid(group, next, count) <= Int.max_value()

  totals_only_grow(group, next, 0, count)
  a_trip_pays_for_each_piece(group, next)
}
