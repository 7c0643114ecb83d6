// The cheapest way to give each stop a different next stop. It may form several cycles, so its cost
// is a lower bound for a round trip.
//
// `graph.min_cost_assignment` always starts afresh. This one mends its answer after a leg is
// banned, with a single shortest path, and stops when its budget runs out.

import ../budget { Budget }
import ./proofs/trips { Trip, is_one_to_one, paid, visited }
import ./tour { Fares }

part proofs/assignment

pub type Assignment {
  pub readonly next: List<Int>,
  previous: List<Int?>,
  // The dual variables. Each stop goes where its fare less this discount is least.
  discounts: List<Distance>,
  limits: Limits,
}

// Sums and differences of fares, with room to add a few and stay below `unreached`.
type Distance = i128 where -(1 << 120) <= it <= 1 << 120

// That's 2^57 times the largest fare, but it isn't proved that no search gets there.
fn to_distance(sum: i128) -> Distance {
  Distance.of(sum) else panic("distances stay near the fares")
}

data Limits {
  // Whether the leg into each stop has to stay.
  is_pinned: List<Bool>,
  banned: List<Leg>,
}

data Leg { from: Int, to: Int }

spec fn Limits.allow(self, from: Int, to: Int) -> Bool {
  to != from and every leg in @banned { leg.from != from or leg.to != to }
}

// The other assignment has all the pinned legs, and none of the banned ones.
pub spec fn Assignment.admits(self, other: [Int]) -> Bool {
  opaque

  @has_size(other.size)
    and is_one_to_one(other)
    and (every from, to in other { @limits.allow(from, to) })
    and every to, is_pinned in @limits.is_pinned {
      not is_pinned or (@previous[to] is some(from) and other.get(from) == to)
    }
}

// The discounts show that it admits nothing cheaper, as `Assignment.beats` proves.
pub spec fn Assignment.is_cheapest(self, fares: Fares) -> Bool {
  opaque

  claim if result { @has_size(fares.stops) and is_one_to_one(@next) }

  @is_content(fares) and every from in 0..fares.stops { @has_placed(from) }
}

pub data OutOfBudget {}

pub fn Assignment.new(fares: Fares, edit budget: Budget) -> Assignment fails OutOfBudget {
  require fares.stops >= 2
  claim if succeeds { result.is_cheapest(fares) }
  claim if succeeds {
    every trip: Trip {
      if trip.is_round(fares.stops) { result.admits(trip.next) }
    }
  }

  // Starting from the cheapest way into each stop keeps most of the paths short.
  var cheapest = List.filled(fares.stops, Int.max_value())
  for from in 0..fares.stops {
    for to in 0..fares.stops {
      if to != from { cheapest[to] = min(cheapest[to], fares.cost(from, to)) }
    }
  }

  var assignment = Assignment {
    next: List.filled_by(fares.stops, stop => stop),
    previous: List<Int?>.filled(fares.stops, none),
    discounts: cheapest.map(cost => Distance(cost)),
    limits: Limits { is_pinned: List.filled(fares.stops, false), banned: [] },
  }

  spec no_limits = assignment.limits
  for stop in 0..fares.stops {
    invariant assignment.is_content(fares) and assignment.limits == no_limits
    invariant every from in 0..fares.stops { assignment.has_placed(from) == (from < stop) }

    prove assignment.admits(trips.plain_trip(fares.stops).next)
    if not assignment.place(fares, stop, edit budget) { never }
  }

  assignment
}

pub fn Assignment.ban_count(self) -> Size { @limits.banned.size }

// Keeps the leg that leaves this stop from now on.
internal fn Assignment.pin(edit self, fares: ProofOnly<Fares>, from: Int) {
  proved require @is_cheapest(fares) and 0 <= from < fares.stops
  claim @is_cheapest(fares) and @next == old @next
  claim every trip: Trip {
    if (old self).admits(trip.next) and trip.next.get(from) == @next[from] { @admits(trip.next) }
  }

  @limits.is_pinned[@next[from]] = true
}

pub spec fn Assignment.is_pinned_at(self, from: Int) -> Bool {
  @next.get(from) is some(to) and @limits.is_pinned.get(to) == true
}

internal fn Assignment.may_change(self, from: Int) -> Bool {
  proved require @next.get(from) is some(to) and 0 <= to < @limits.is_pinned.size
  claim result == not @is_pinned_at(from)

  not @limits.is_pinned[@next[from]]
}

// The cheapest assignment without the leg that leaves this stop, or none if it can't be avoided.
internal fn Assignment.without(self, fares: Fares, from: Int, edit budget: Budget) -> Assignment?
    fails OutOfBudget {
  proved require @is_cheapest(fares) and 0 <= from < fares.stops and not @is_pinned_at(from)
  claim budget.left <= old budget.left
  claim if succeeds and result is some(other) { other.is_cheapest(fares) }
  claim every trip: Trip {
    if succeeds and @admits(trip.next) and trip.next.get(from) != @next[from] {
      result is some(other) and other.admits(trip.next)
    }
  }

  var other = copy self
  other.limits.banned.push(Leg { from, to: @next[from] })
  other.previous[@next[from]] = none
  if other.place(fares, from, edit budget) { other } else { none }
}

// Finds a next stop for `start`, which has none. That may displace another stop, and so on, until
// one goes to a stop that was free. Dijkstra's method finds the cheapest such chain, if there is
// one.
fn Assignment.place(edit self, fares: Fares, start: Int, edit budget: Budget) -> Bool
    fails OutOfBudget {
  proved require @is_content(fares) and 0 <= start < fares.stops and not @has_placed(start)
  claim budget.left <= old budget.left
  claim if succeeds and result { @is_content(fares) and @has_one_more_than(old self, start) }
  claim every trip: Trip {
    if succeeds and (old self).admits(trip.next) { result and @admits(trip.next) }
  }

  var open = @limits.unpinned(start), closed = List<Reach>()
  var from = start, base: Distance = 0
  spec var sources: List<Source> = [Source { stop: start, base: 0 }]
  proof unfold @is_searching(fares, sources, 0, open, closed)
  loop {
    // Every source but the latest has been relaxed.
    invariant sources.size == closed.size + 1
      and @is_searching(fares, sources, closed.size, open, closed)
    invariant sources[0].stop == start
      and sources[closed.size] == Source { stop: from, base }
      and 0 <= from < fares.stops

    if not budget.spend(4 * fares.stops + @limits.banned.size) { fail OutOfBudget {} }
    spec before = open
    nearest = @relax(fares, from, base, edit open)
    proof @relaxing_goes_on(fares, sources, before, open, closed)
    at = nearest else {
      prove every trip: Trip { not @admits(trip.next) } by {
        @a_dead_end_is_final(fares, sources, open, closed, trip.next)
      }

      return false
    }

    proof @closing_goes_on(fares, sources, open, closed, at)
    reach = open.swap_remove(at)
    closed.push(reach)
    from = @previous[reach.to] else break
    base = to_distance(reach.distance - (i128(fares.cost(from, reach.to)) - @discounts[reach.to]))
    proof @displacing_goes_on(fares, sources, open, closed, Source { stop: from, base })
    spec sources = sources + [Source { stop: from, base }]
  }

  lower(edit @discounts, closed)
  proof {
    (old self).lowering_favors_the_chain(fares, sources, open, closed, self)
  }

  @follow(proof_only(fares), closed, start)

  true
}

// The cheapest chain so far that ends with a leg into `to`.
data Reach { from: Int, to: Int, distance: i128 }
  where distance == unreached or -(1 << 122) <= distance <= 1 << 122

const unreached = i128.max_value()

fn Limits.unpinned(self, start: Int) -> List<Reach> {
  claim share_out(@is_pinned, result, []) and every reach in result { reach.distance == unreached }

  var open = List<Reach>()
  for to, is_pinned in @is_pinned {
    if not is_pinned { open.push(Reach { from: start, to, distance: unreached }) }
  }

  open
}

// Tries each leg that leaves `from`, and returns the index of the nearest stop in `open`. Ties are
// common, and a free stop wins them, since it ends the search.
fn Assignment.relax(self, fares: Fares, from: Int, base: Distance, edit open: [Reach]) -> Int? {
  spec source = Source { stop: from, base }

  proved require @has_size(fares.stops)
  proved require 0 <= from < fares.stops and every reach in open { 0 <= reach.to < fares.stops }
  claim every at, reach in open { @is_relaxed(fares, source, (old open)[at], reach) }
  claim if result is some(at) {
    0 <= at < open.size
      and open[at].distance < unreached
      and every reach in open { open[at].distance <= reach.distance }
  } else {
    every reach in open { reach.distance == unreached }
  }

  banned = @limits.banned.filter(leg => leg.from == from).map(leg => leg.to)

  var nearest = 0, least = unreached
  for at, edit reach in open {
    invariant every done in 0..at {
      @is_relaxed(fares, source, (old open)[done], open[done]) and least <= open[done].distance
    }

    invariant least == unreached or (0 <= nearest < at and open[nearest].distance == least)

    distance = base + i128(fares.cost(from, reach.to)) - @discounts[reach.to]
    if distance < reach.distance and reach.to != from and not banned.has(reach.to) {
      reach = Reach { from, to: reach.to, distance }
    }

    if reach.distance < least or (reach.distance == least and @previous[reach.to] is none) {
      (nearest, least) = (at, reach.distance)
    }
  }

  if least == unreached { none } else { nearest }
}

// Makes each leg of the cheapest chain as cheap as any other that leaves the same stop.
fn lower(edit discounts: [Distance], closed: [Reach]) {
  proved require closed.size > 0 and every reach in closed {
    0 <= reach.to < discounts.size and reach.distance < unreached
  }

  proved require every j, reach in closed {
    every i in 0..j { closed[i].to != reach.to }
  }

  claim are_lowered(old discounts, discounts, closed, closed.size, closed[closed.size - 1].distance)

  end = closed[closed.size - 1]
  for reach in closed {
    discounts[reach.to] = to_distance(discounts[reach.to] - (end.distance - reach.distance))
  }
}

// Takes the chain that leads from `start` to the last stop in `closed`.
fn Assignment.follow(edit self, fares: ProofOnly<Fares>, closed: [Reach], start: Int) {
  proved require @can_follow(fares, closed, start) and not @has_placed(start)
  proved require closed.size > 0 and @previous[closed[closed.size - 1].to] is none
  claim @is_content(fares) and @has_one_more_than(old self, start)

  var vacant = closed[closed.size - 1].to
  for at, reach in reverse closed {
    invariant @has_size(fares.stops) and any j in 0..at { closed[j].to == vacant }
    invariant every j in 0..at { @previous[closed[j].to] == (old @previous)[closed[j].to] }
    invariant @has_moved_up_to(fares, old self, vacant)

    if reach.to != vacant { continue }
    prove reach.from == start
      or (@has_placed(reach.from) and any j in 0..at { closed[j].to == @next[reach.from] })
    @previous[reach.to] = reach.from
    vacant = replace(edit @next[reach.from], reach.to)
    if reach.from == start { return }
  }
}
