part of assignment

// A fare less its discount.
spec fn net(fares: Fares, discounts: [Distance], from: Int, to: Int) -> Int {
  fares.at(from, to) - if 0 <= to < discounts.size { discounts[to] } else { 0 }
}

spec fn is_open_to(limits: Limits, from: Int, to: Int) -> Bool {
  0 <= to < limits.is_pinned.size and not limits.is_pinned[to] and limits.allow(from, to)
}

spec fn is_favorite(
  fares: Fares,
  limits: Limits,
  discounts: [Distance],
  from: Int,
  to: Int,
) -> Bool {
  opaque

  every other in 0..fares.stops {
    if is_open_to(limits, from, other) {
      net(fares, discounts, from, to) <= net(fares, discounts, from, other)
    }
  }
}

// The leg into this stop, if there is one, is pinned or is as cheap as any that could replace it.
spec fn Assignment.is_content_at(self, fares: Fares, to: Int) -> Bool {
  require 0 <= to < @previous.size, to < @limits.is_pinned.size

  from = @previous[to] else return not @limits.is_pinned[to]
  @next.get(from) == to
    and @limits.allow(from, to)
    and (@limits.is_pinned[to] or is_favorite(fares, @limits, @discounts, from, to))
}

spec fn Assignment.has_size(self, stops: Int) -> Bool {
  @next.size == @previous.size == @discounts.size == @limits.is_pinned.size == stops
}

spec fn Assignment.is_content(self, fares: Fares) -> Bool {
  @has_size(fares.stops) and every to in 0..fares.stops { @is_content_at(fares, to) }
}

spec fn Assignment.has_placed(self, from: Int) -> Bool {
  0 <= from < @next.size and 0 <= @next[from] < @previous.size and @previous[@next[from]] == from
}

spec fn Assignment.keeps_pins_of(self, before: Assignment) -> Bool {
  @has_size(@next.size)
    and before.has_size(@next.size)
    and @limits == before.limits
    and every to, is_pinned in @limits.is_pinned {
      not is_pinned or @previous[to] == before.previous[to]
    }
}

spec fn Assignment.has_one_more_than(self, before: Assignment, start: Int) -> Bool {
  @keeps_pins_of(before) and every from in 0..@next.size {
    @has_placed(from) == (before.has_placed(from) or from == start)
  }
}

// The same stops are placed as before, and `vacant` has been left for another to take.
spec fn Assignment.has_moved_up_to(self, fares: Fares, before: Assignment, vacant: Int) -> Bool {
  @keeps_pins_of(before)
    and (every to in 0..@next.size { to == vacant or @is_content_at(fares, to) })
    and every from in 0..@next.size {
      @has_placed(from) == before.has_placed(from)
        and not (@has_placed(from) and @next[from] == vacant)
    }
}

pub proof fn Assignment.pinned_legs_stay(self, fares: Fares, other: [Int]) {
  require @is_cheapest(fares), @admits(other)
  claim every from, to in @next {
    if @is_pinned_at(from) { other.get(from) == to }
  }
}

proof fn nets_add_up(fares: Fares, next: [Int], other: [Int], discounts: [Int], count: Int) {
  require is_one_to_one(next), is_one_to_one(other), next.size == other.size == discounts.size
  require every from in 0..next.size {
    fares.at(from, next[from]) - discounts[next[from]]
      <= fares.at(from, other[from]) - discounts[other[from]]
  }

  claim paid(fares.group, next, count) - visited(next, discounts, count)
    <= paid(fares.group, other, count) - visited(other, discounts, count)

  if 0 < count <= next.size { nets_add_up(fares, next, other, discounts, count - 1) }
}

// Every assignment gets the same discounts in all, and this one has the least net fare at each
// stop.
pub proof fn Assignment.beats(self, fares: Fares, other: [Int]) {
  require @is_cheapest(fares), @admits(other)
  claim paid(fares.group, @next, fares.stops) <= paid(fares.group, other, fares.stops)

  unfold @is_cheapest(fares)
  prove every from, to in @next {
    net(fares, @discounts, from, to) <= net(fares, @discounts, from, other[from])
  }

  discounts = @discounts.map(discount => Int(discount))
  nets_add_up(fares, @next, other, discounts, fares.stops)
  trips.each_is_visited_once(@next, discounts)
  trips.each_is_visited_once(other, discounts)
}

// Dijkstra's method. Its sources are the stop to be placed, and then each one that it may displace.

spec data Source { stop: Int, base: Int }

spec fn Assignment.via(self, fares: Fares, source: Source, to: Int) -> Int {
  source.base + net(fares, @discounts, source.stop, to)
}

// No source has a shorter way to the stop, and one has this way, unless none has any.
spec fn Assignment.is_shortest(
  self,
  fares: Fares,
  sources: [Source],
  count: Int,
  reach: Reach,
) -> Bool {
  (every j, source in sources {
    if j < count and @limits.allow(source.stop, reach.to) {
      reach.distance < unreached and reach.distance <= @via(fares, source, reach.to)
    }
  })
    and (reach.distance == unreached or any j, source in sources {
      j < count
        and source.stop == reach.from
        and @limits.allow(reach.from, reach.to)
        and reach.distance == @via(fares, source, reach.to)
    })
}

spec fn Assignment.is_relaxed(
  self,
  fares: Fares,
  source: Source,
  before: Reach,
  after: Reach,
) -> Bool {
  distance = @via(fares, source, before.to)
  distance < unreached
    and if @limits.allow(source.stop, before.to) and distance < before.distance {
      after.from == source.stop and after.to == before.to and after.distance == distance
    } else {
      after == before
    }
}

// Each stop that isn't pinned is in one of the lists, once.
spec fn share_out(is_pinned: [Bool], open: [Reach], closed: [Reach]) -> Bool {
  reach_different_stops(is_pinned, open)
    and reach_different_stops(is_pinned, closed)
    and (every a in open {
      every b in closed { a.to != b.to }
    })
    and every to in 0..is_pinned.size {
      is_pinned[to] or leads_to(open, to) or leads_to(closed, to)
    }
}

spec fn leads_to(reaches: [Reach], to: Int) -> Bool {
  any reach in reaches { reach.to == to }
}

spec fn reach_different_stops(is_pinned: [Bool], reaches: [Reach]) -> Bool {
  every j, reach in reaches {
    0 <= reach.to < is_pinned.size
      and not is_pinned[reach.to]
      and every i in 0..j { reaches[i].to != reach.to }
  }
}

// The closed stops are in order of distance, and each gives the next source.
spec fn Assignment.are_closed(self, fares: Fares, sources: [Source], closed: [Reach]) -> Bool {
  closed.size <= sources.size <= closed.size + 1 and every j, reach in closed {
    reach.distance < unreached
      and @is_shortest(fares, sources, j + 1, reach)
      and (every i in 0..j { closed[i].distance <= reach.distance })
      and (j + 1 == sources.size or @is_displaced(fares, sources[j + 1], reach))
  }
}

spec fn Assignment.is_displaced(self, fares: Fares, source: Source, reach: Reach) -> Bool {
  0 <= reach.to < @previous.size
    and @previous[reach.to] == source.stop
    and @via(fares, source, reach.to) == reach.distance
}

spec fn Assignment.is_searching(
  self,
  fares: Fares,
  sources: [Source],
  count: Int,
  open: [Reach],
  closed: [Reach],
) -> Bool {
  opaque

  claim if result {
    @has_size(fares.stops)
      and reach_different_stops(@limits.is_pinned, open)
      and reach_different_stops(@limits.is_pinned, closed)
      and every reach in closed { reach.distance < unreached }
  }

  @is_content(fares)
    and share_out(@limits.is_pinned, open, closed)
    and @are_closed(fares, sources, closed)
    and every reach in open {
      @is_shortest(fares, sources, count, reach)
        and every nearer in closed { nearer.distance <= reach.distance }
    }
}

proof fn Assignment.no_way_leads_back(self, fares: Fares, source: Source, reach: Reach) {
  require @is_content(fares), @is_displaced(fares, source, reach), not @limits.is_pinned[reach.to]
  claim every to in 0..fares.stops {
    if is_open_to(@limits, source.stop, to) { reach.distance <= @via(fares, source, to) }
  }
}

proof fn Assignment.relaxing_goes_on(
  self,
  fares: Fares,
  sources: [Source],
  before: [Reach],
  open: [Reach],
  closed: [Reach],
) {
  require sources.size == closed.size + 1,
    @is_searching(fares, sources, closed.size, before, closed)
  require open.size == before.size,
    every at, reach in open { @is_relaxed(fares, sources[closed.size], before[at], reach) }
  claim @is_searching(fares, sources, sources.size, open, closed)

  if closed.last() is some(last) { @no_way_leads_back(fares, sources[closed.size], last) }
}

proof fn Assignment.closing_goes_on(
  self,
  fares: Fares,
  sources: [Source],
  open: [Reach],
  closed: [Reach],
  at: Int,
) {
  require sources.size == closed.size + 1, @is_searching(fares, sources, sources.size, open, closed)
  require 0 <= at < open.size,
    open[at].distance < unreached,
    every reach in open { open[at].distance <= reach.distance }
  claim @is_searching(fares, sources, sources.size, open.swap_removed(at), closed + [open[at]])
}

proof fn Assignment.displacing_goes_on(
  self,
  fares: Fares,
  sources: [Source],
  open: [Reach],
  closed: [Reach],
  source: Source,
) {
  require sources.size == closed.size > 0, @is_searching(fares, sources, closed.size, open, closed)
  require @is_displaced(fares, source, closed[closed.size - 1])
  claim @is_searching(fares, sources + [source], closed.size, open, closed)
}

// The sources can only go to closed stops, and there's one too few of those.
proof fn Assignment.a_dead_end_is_final(
  self,
  fares: Fares,
  sources: [Source],
  open: [Reach],
  closed: [Reach],
  other: [Int],
) {
  require sources.size == closed.size + 1, @is_searching(fares, sources, sources.size, open, closed)
  require 0 <= sources[0].stop < fares.stops,
    not @has_placed(sources[0].stop),
    every reach in open { reach.distance == unreached }
  claim not @admits(other)

  if @admits(other) {
    prove every j in 1..sources.size {
      @has_placed(sources[j].stop) and @next[sources[j].stop] == closed[j - 1].to
    }

    targets = sources.map(source => other.get(source.stop) else 0)
    stops = closed.map(reach => reach.to)

    pigeonhole(targets, to => to, stops)
  }
}

// Each leg of the chain leaves `start`, or a stop that an earlier leg displaces.
spec fn is_chain(previous: [Int?], closed: [Reach], start: Int) -> Bool {
  every j, reach in closed {
    reach.from == start or any i in 0..j {
      0 <= closed[i].to < previous.size and previous[closed[i].to] == reach.from
    }
  }
}

spec fn Assignment.can_follow(self, fares: Fares, closed: [Reach], start: Int) -> Bool {
  @is_content(fares)
    and reach_different_stops(@limits.is_pinned, closed)
    and is_chain(@previous, closed, start)
    and every reach in closed {
      @limits.allow(reach.from, reach.to)
        and is_favorite(fares, @limits, @discounts, reach.from, reach.to)
    }
}

spec fn are_lowered(
  before: [Distance],
  after: [Distance],
  closed: [Reach],
  count: Int,
  end: Int,
) -> Bool {
  before.size == after.size
    and (every j, reach in closed {
      if j < count and 0 <= reach.to < after.size {
        after[reach.to] == before[reach.to] - (end - reach.distance)
      }
    })
    and every to in 0..after.size {
      after[to] == before[to] or any j, reach in closed { j < count and reach.to == to }
    }
}

// With the new discounts, a way from a source is never shorter than the whole chain.
proof fn Assignment.no_way_is_shorter(
  self,
  fares: Fares,
  sources: [Source],
  open: [Reach],
  closed: [Reach],
  discounts: [Distance],
  j: Int,
  to: Int,
) {
  spec end = closed[closed.size - 1].distance

  require 0 <= j < sources.size,
    sources.size == closed.size,
    @is_searching(fares, sources, sources.size, open, closed)
  require are_lowered(@discounts, discounts, closed, closed.size, end),
    is_open_to(@limits, sources[j].stop, to)

  claim sources[j].base + net(fares, discounts, sources[j].stop, to) >= end

  if closed.find_where(reach => reach.to == to) is some(i) {
    if j > i { @no_way_leads_back(fares, sources[j], closed[j - 1]) }
    prove closed[i].distance <= @via(fares, sources[j], to)
  } else {
    prove leads_to(open, to) and end <= @via(fares, sources[j], to)
  }
}

proof fn Assignment.a_shortest_way_is_favored(
  self,
  fares: Fares,
  sources: [Source],
  open: [Reach],
  closed: [Reach],
  discounts: [Distance],
  j: Int,
  i: Int,
) {
  require 0 <= j < sources.size,
    0 <= i < closed.size,
    sources.size == closed.size,
    @is_searching(fares, sources, sources.size, open, closed)
  require are_lowered(@discounts, discounts, closed, closed.size, closed[closed.size - 1].distance)
  require 0 <= closed[i].to < discounts.size,
    @via(fares, sources[j], closed[i].to) == closed[i].distance
  claim is_favorite(fares, @limits, discounts, sources[j].stop, closed[i].to)

  from = sources[j].stop
  prove every to in 0..fares.stops {
    if is_open_to(@limits, from, to) {
      net(fares, discounts, from, closed[i].to) <= net(fares, discounts, from, to)
    }
  } by {
    @no_way_is_shorter(fares, sources, open, closed, discounts, j, to)
  }
}

proof fn Assignment.lowering_favors_the_chain(
  self,
  fares: Fares,
  sources: [Source],
  open: [Reach],
  closed: [Reach],
  after: Assignment,
) {
  require sources.size == closed.size > 0, @is_searching(fares, sources, sources.size, open, closed)
  require are_lowered(
    @discounts,
    after.discounts,
    closed,
    closed.size,
    closed[closed.size - 1].distance,
  )
  require after.next == @next, after.previous == @previous, after.limits == @limits
  claim after.can_follow(fares, closed, sources[0].stop)

  unfold @is_searching(fares, sources, sources.size, open, closed)
  prove every j, source in sources {
    every i, reach in closed {
      if @via(fares, source, reach.to) == reach.distance {
        is_favorite(fares, @limits, after.discounts, source.stop, reach.to)
      }
    }
  } by {
    @a_shortest_way_is_favored(fares, sources, open, closed, after.discounts, j, i)
  }

  prove every to in 0..fares.stops { after.discounts[to] <= @discounts[to] }
  prove every to in 0..fares.stops { after.is_content_at(fares, to) }
}
