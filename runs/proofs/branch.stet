// The search misses nothing: each round trip is in an open branch, or is no cheaper than the best.

part of branch

spec fn Node.is_sound(self, fares: Fares) -> Bool {
  @choice.is_cheapest(fares) and @bound == paid(fares.group, @choice.next, fares.stops)
}

spec fn is_in_order(fares: Fares, open: [Node]) -> Bool {
  is_heap(open, comes_first) and every node in open { node.is_sound(fares) }
}

spec fn is_open(open: [Node], trip: Trip) -> Bool {
  any node in open { node.choice.admits(trip.next) }
}

spec fn has_one_more(more: [Node], fewer: [Node], node: Node) -> Bool {
  more.size == fewer.size + 1 and every trip: Trip {
    is_open(more, trip) == (is_open(fewer, trip) or node.choice.admits(trip.next))
  }
}

spec fn is_covered(fares: Fares, open: [Node], best_cost: Int, trip: Trip) -> Bool {
  not trip.is_round(fares.stops)
    or best_cost <= paid(fares.group, trip.next, fares.stops)
    or is_open(open, trip)
}

// This is about the legs that leave the cycle's first `count` stops.
spec fn lacks_a_leg(trip: Trip, choice: Assignment, cycle: [Int], count: Int) -> Bool {
  any turn, stop in cycle {
    turn < count and trip.next.get(stop) != choice.next.get(stop)
  }
}

spec fn covers_more(
  fares: Fares,
  before: [Node],
  after: [Node],
  best_cost: Int,
  parent: Assignment,
  cycle: [Int],
  count: Int,
) -> Bool {
  every trip: Trip {
    if is_open(before, trip)
        or (parent.admits(trip.next) and lacks_a_leg(trip, parent, cycle, count)) {
      is_covered(fares, after, best_cost, trip)
    }
  }
}

proof fn a_choice_is_a_bound(fares: Fares, choice: Assignment) {
  require choice.is_cheapest(fares)
  claim every trip: Trip {
    if choice.admits(trip.next) {
      paid(fares.group, choice.next, fares.stops) <= paid(fares.group, trip.next, fares.stops)
    }
  } by {
    choice.beats(fares, trip.next)
  }
}

proof fn first_is_a_bound(fares: Fares, open: [Node], first: Node) {
  require first.is_sound(fares),
    every node in open { node.is_sound(fares) and first.bound <= node.bound }
  claim every trip: Trip {
    if first.choice.admits(trip.next) or is_open(open, trip) {
      first.bound <= paid(fares.group, trip.next, fares.stops)
    }
  } by {
    a_choice_is_a_bound(fares, first.choice)
  }
}

proof fn trips_break_the_cycle(fares: Fares, choice: Assignment, cycles: [List<Int>], c: Int) {
  require choice.next.size == fares.stops,
    are_cycles(cycles, choice.next),
    cycles.size > 1,
    0 <= c < cycles.size
  claim every trip: Trip {
    if trip.is_round(fares.stops) { lacks_a_leg(trip, choice, cycles[c], cycles[c].size) }
  } by {
    if not lacks_a_leg(trip, choice, cycles[c], cycles[c].size) {
      trips.a_trip_has_one_cycle(trip, cycles[c], cycles[if c == 0 { 1 } else { 0 }][0])
    }
  }
}

pub spec fn only_improves(group: Group, before: Best<List<Int>>, after: Best<List<Int>>) -> Bool {
  before.lower_bound <= after.lower_bound
    and after.cost <= before.cost
    and (after.answer == before.answer or is_order(after.answer, group.pieces.size))
}
