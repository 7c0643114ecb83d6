// Kruskal's method: after each overlap, it has made as many joins as any trip has with the overlaps
// so far. So it saves as much as any trip does over and above the next overlap's cost.

part of greedy

spec fn is_root(trees: UnionFind, stop: Int) -> Bool { trees.smallest_in_set(stop) == stop }

spec fn has_made(trees: UnionFind, stops: Int, joins: Int) -> Bool {
  range_list(0, stops).count(stop => is_root(trees, stop)) == stops - joins
    and every stop in 0..stops {
      0 <= trees.smallest_in_set(stop) < stops and is_root(trees, trees.smallest_in_set(stop))
    }
}

spec fn are_joined(trees: UnionFind, a: Int, b: Int) -> Bool {
  trees.smallest_in_set(a) == trees.smallest_in_set(b)
}

spec fn has_joined(trees: UnionFind, group: Group, overlaps: Int) -> Bool {
  every k, overlap in group.overlaps {
    k >= overlaps or every a in overlap.enders {
      every b in overlap.starters { are_joined(trees, a, b) }
    }
  }
}

proof fn a_union_takes_a_root(
  before: UnionFind,
  after: UnionFind,
  stops: Int,
  joins: Int,
  a: Int,
  b: Int,
) {
  spec kept = min(before.smallest_in_set(a), before.smallest_in_set(b))
  spec lost = max(before.smallest_in_set(a), before.smallest_in_set(b))

  require has_made(before, stops, joins), 0 <= a < stops, 0 <= b < stops
  require every stop in 0..stops {
    after.smallest_in_set(stop)
      == if before.smallest_in_set(stop) == lost { kept } else { before.smallest_in_set(stop) }
  }

  claim has_made(after, stops, joins + Int(kept != lost))

  count_differs_at(
    range_list(0, stops),
    lost,
    stop => is_root(before, stop),
    stop => is_root(after, stop),
  )
}

// The leg from this stop uses one of the first overlaps.
spec fn is_early(group: Group, trip: Trip, overlaps: Int, stop: Int) -> Bool {
  trip.next.get(stop) is some(to)
    and first_link(group, stop, to) < min(overlaps, group.overlaps.size)
}

spec fn end_of_early_legs(
  group: Group,
  trip: Trip,
  trees: UnionFind,
  overlaps: Int,
  stop: Int,
) -> Int {
  require is_tidy(group), trip.is_round(group.pieces.size + 1), has_joined(trees, group, overlaps)
  decreases trip.top_rank - (trip.ranks.get(stop) else 0)
  claim are_joined(trees, stop, result) and not is_early(group, trip, overlaps, result)
  claim result == stop or 0 <= result < trip.next.size

  if not is_early(group, trip, overlaps, stop) { return stop }
  prove trip.next[stop] < group.pieces.size and are_joined(trees, stop, trip.next[stop])
  end_of_early_legs(group, trip, trees, overlaps, trip.next[stop])
}

// A trip has to leave each tree by a leg that isn't early.
proof fn early_legs_are_few(group: Group, trip: Trip, trees: UnionFind, overlaps: Int, joins: Int) {
  spec stops = range_list(0, trip.next.size)

  require is_tidy(group), trip.is_round(group.pieces.size + 1), has_joined(trees, group, overlaps)
  require has_made(trees, trip.next.size, joins)

  claim stops.count(stop => is_early(group, trip, overlaps, stop)) <= joins

  roots = stops.filter(stop => is_root(trees, stop))
  late = stops.filter(stop => not is_early(group, trip, overlaps, stop))
  trees_left = late.map(stop => trees.smallest_in_set(stop))
  prove every root in roots { trees_left.has(root) } by {
    end = end_of_early_legs(group, trip, trees, overlaps, root)
    prove stops[end] == end and late.has(end)
  }

  // The roots are all different, so there are at least as many late legs as trees.
  prove roots.all_distinct(root => root)
  pigeonhole(roots, root => root, trees_left)
}

// What the first `count` legs save, over and above the cost of overlap `k` each.
spec fn surplus(group: Group, trip: Trip, k: Int, count: Int) -> Int {
  if count <= 0 or count > trip.next.size { return 0 }
  extra = saving(group, count - 1, trip.next[count - 1]) - overlap_cost(group, k)
  surplus(group, trip, k, count - 1) + if is_early(group, trip, k, count - 1) { extra } else { 0 }
}

spec fn no_surplus_is_above(group: Group, k: Int, most: Int) -> Bool {
  opaque

  every trip: Trip {
    if trip.is_round(group.pieces.size + 1) { surplus(group, trip, k, trip.next.size) <= most }
  }
}

proof fn surplus_by_legs(group: Group, trip: Trip, k: Int, count: Int) {
  spec early = range_list(0, count).count(stop => is_early(group, trip, k + 1, stop))

  require 0 <= count <= trip.next.size

  claim surplus(group, trip, 0, count) == 0
  claim surplus(group, trip, group.overlaps.size, count) == saved(group, trip.next, count)
  claim surplus(group, trip, k + 1, count) - surplus(group, trip, k, count)
    == early * (overlap_cost(group, k) - overlap_cost(group, k + 1))

  if count > 0 { surplus_by_legs(group, trip, k, count - 1) }
}

proof fn trees_stay_ahead(group: Group, trees: UnionFind, k: Int, joins: Int, total_saved: Int) {
  require is_tidy(group), 0 <= k < group.overlaps.size, has_joined(trees, group, k + 1)
  require has_made(trees, group.pieces.size + 1, joins)
  require no_surplus_is_above(group, k, total_saved - joins * overlap_cost(group, k))
  claim no_surplus_is_above(group, k + 1, total_saved - joins * overlap_cost(group, k + 1))

  drop = overlap_cost(group, k) - overlap_cost(group, k + 1)
  prove every trip: Trip {
    if trip.is_round(group.pieces.size + 1) {
      surplus(group, trip, k + 1, trip.next.size) - surplus(group, trip, k, trip.next.size)
        <= joins * drop
    }
  } by {
    surplus_by_legs(group, trip, k, trip.next.size)
    early_legs_are_few(group, trip, trees, k + 1, joins)
  }
}

proof fn trees_save_the_most(group: Group, total_saved: Int) {
  require no_surplus_is_above(group, group.overlaps.size, total_saved)
  claim no_trip_is_below(group, group.pieces.sum(piece => piece.cost) - total_saved)

  prove every trip: Trip {
    if trip.is_round(group.pieces.size + 1) {
      group.pieces.sum(piece => piece.cost) - total_saved <= paid(group, trip.next, trip.next.size)
    }
  } by {
    surplus_by_legs(group, trip, 0, trip.next.size)
    trips.a_trip_pays_for_each_piece(group, trip.next)
  }
}

// The cost never goes below 0, since it still has the whole of each tree's root.

spec fn cost_of_roots(trees: UnionFind, group: Group, count: Int) -> Int {
  claim if is_tidy(group) { result >= 0 }

  if count <= 0 { return 0 }
  cost_of_roots(trees, group, count - 1)
    + if is_root(trees, count - 1) { stop_cost(group, count - 1) } else { 0 }
}

spec fn pays_for_roots(trees: UnionFind, group: Group, k: Int, cost: Int) -> Bool {
  cost_of_roots(trees, group, group.pieces.size + 1) <= cost
    and every piece in 0..group.pieces.size {
      is_root(trees, piece)
        or overlap_cost(group, k) <= stop_cost(group, trees.smallest_in_set(piece))
    }
}

proof fn all_start_as_roots(trees: UnionFind, group: Group, count: Int) {
  require 0 <= count <= group.pieces.size, every piece in 0..count { is_root(trees, piece) }
  claim cost_of_roots(trees, group, count) == group.pieces[..count].sum(piece => piece.cost)
}

proof fn one_root_is_lost(
  before: UnionFind,
  after: UnionFind,
  group: Group,
  lost: Int,
  count: Int,
) {
  require is_root(before, lost) or lost < 0,
    every stop in 0..count {
      is_root(after, stop) == (is_root(before, stop) and stop != lost)
    }

  claim cost_of_roots(before, group, count) - cost_of_roots(after, group, count)
    == if lost < count { stop_cost(group, lost) } else { 0 }

  if count > 0 { one_root_is_lost(before, after, group, lost, count - 1) }
}

proof fn a_lost_root_pays(
  before: UnionFind,
  after: UnionFind,
  group: Group,
  k: Int,
  cost: Int,
  a: Int,
  b: Int,
) {
  spec kept = min(before.smallest_in_set(a), before.smallest_in_set(b))
  spec lost = max(before.smallest_in_set(a), before.smallest_in_set(b))

  require pays_for_roots(before, group, k, cost),
    is_root(before, kept),
    is_root(before, lost),
    lost <= group.pieces.size
  require 0 <= a < group.pieces.size,
    0 <= b < group.pieces.size,
    overlap_cost(group, k) <= min(stop_cost(group, a), stop_cost(group, b))
  require every stop in 0..group.pieces.size + 1 {
    after.smallest_in_set(stop)
      == if before.smallest_in_set(stop) == lost { kept } else { before.smallest_in_set(stop) }
  }

  claim pays_for_roots(
    after,
    group,
    k,
    if kept == lost { cost } else { cost - overlap_cost(group, k) },
  )

  one_root_is_lost(
    before,
    after,
    group,
    if kept == lost { -1 } else { lost },
    group.pieces.size + 1,
  )
}
