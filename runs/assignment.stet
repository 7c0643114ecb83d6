// The cheapest way to give each stop a different next stop. It may form several cycles, so its cost
// is a lower bound for a round trip.
//
// `graph.min_cost_assignment` always starts afresh. This one mends its answer after a leg is
// banned, with a single shortest path, and stops when its budget runs out.

import ../budget { Budget }
import ./tour { Fares }

pub type Assignment {
  pub readonly next: List<Int>,
  previous: List<Int?>,
  // The dual variables. Each stop goes where its fare less this discount is least.
  discounts: List<i128>,
  // Whether the leg into each stop has to stay.
  is_pinned: List<Bool>,
  banned: List<Leg>,
}

data Leg { from: Int, to: Int }

pub data OutOfBudget {}

pub fn Assignment.new(fares: Fares, edit budget: Budget) -> Assignment fails OutOfBudget {
  require fares.stops >= 2

  // Starting from the cheapest way into each stop keeps most of the paths short.
  var cheapest = List.filled(fares.stops, Int.max_value())
  for from in 0..fares.stops {
    for to in 0..fares.stops {
      if to != from { cheapest[to] = min(cheapest[to], fares.cost(from, to)) }
    }
  }

  var assignment = Assignment {
    next: List.filled_by(fares.stops, stop => stop),
    previous: List<Int?>.filled(fares.stops, none),
    discounts: cheapest.map(cost => i128(cost)),
    is_pinned: List.filled(fares.stops, false),
    banned: [],
  }

  for stop in 0..fares.stops {
    if not assignment.place(fares, stop, edit budget) { panic("any two stops can swap places") }
  }

  assignment
}

// Keeps the leg that leaves this stop from now on.
pub fn Assignment.pin(edit self, from: Int) { @is_pinned[@next[from]] = true }

pub fn Assignment.may_change(self, from: Int) -> Bool { not @is_pinned[@next[from]] }

// The cheapest assignment without the leg that leaves this stop, or none if it can't be avoided.
pub fn Assignment.without(self, fares: Fares, from: Int, edit budget: Budget) -> Assignment?
    fails OutOfBudget {
  var other = copy self
  other.banned.push(Leg { from, to: @next[from] })
  other.previous[@next[from]] = none
  if other.place(fares, from, edit budget) { other } else { none }
}

// Finds a next stop for `start`, which has none. That may displace another stop, and so on, until
// one goes to a stop that was free. Dijkstra's method finds the cheapest such chain, if there is
// one.
fn Assignment.place(edit self, fares: Fares, start: Int, edit budget: Budget) -> Bool
    fails OutOfBudget {
  var open = List<Reach>(), closed = List<Reach>()
  for to, is_pinned in @is_pinned {
    if not is_pinned { open.push(Reach { from: start, to, distance: unreached }) }
  }

  var from = start, base: i128 = 0
  loop {
    if not budget.spend(4 * fares.stops + @banned.size) { fail OutOfBudget {} }
    at = @relax(fares, from, base, edit open) else return false
    reach = open.swap_remove(at)
    closed.push(reach)
    from = @previous[reach.to] else break
    base = reach.distance - (i128(fares.cost(from, reach.to)) - @discounts[reach.to])
  }

  @follow(closed, start)
  true
}

// The cheapest chain so far that ends with a leg into `to`.
data Reach { from: Int, to: Int, distance: i128 }

const unreached = i128.max_value()

// Tries each leg that leaves `from`, and returns the index of the nearest stop in `open`. Ties are
// common, and a free stop wins them, since it ends the search.
fn Assignment.relax(self, fares: Fares, from: Int, base: i128, edit open: [Reach]) -> Int? {
  banned = @banned.filter(leg => leg.from == from).map(leg => leg.to)
  var nearest = 0, least = unreached
  for at, edit reach in open {
    distance = base + i128(fares.cost(from, reach.to)) - @discounts[reach.to]
    if distance < reach.distance and reach.to != from and not banned.has(reach.to) {
      reach = Reach { from, to: reach.to, distance }
    }

    if reach.distance < least or (reach.distance == least and @previous[reach.to] is none) {
      (nearest, least) = (at, reach.distance)
    }
  }

  if least == unreached { none } else { nearest }
}

// Takes the chain that leads from `start` to the last stop in `closed`.
fn Assignment.follow(edit self, closed: [Reach], start: Int) {
  end = closed[closed.size - 1]
  for reach in closed { @discounts[reach.to] -= end.distance - reach.distance }

  var vacant = end.to
  for reach in reverse closed {
    if reach.to != vacant { continue }
    @previous[reach.to] = reach.from
    vacant = replace(edit @next[reach.from], reach.to)
    if reach.from == start { break }
  }
}
