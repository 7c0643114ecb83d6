// Joins a group's pieces by taking the best overlaps first. That gives a good order, and dropping
// either of an order's two rules gives a lower bound.

import graph { UnionFind }
import ../problem { Problem, price_of }
import ./overlaps { Group, Overlap, is_order }
import ./proofs/masters
import ./proofs/trips {
  Trip, first_link, is_tidy, no_trip_is_below, overlap_cost, paid, saved, saving, stop_cost,
}
import ./proofs/words { overlap_by }

part proofs/cycles, proofs/forks

// Returns an order of the pieces, and its cost.
internal fn order(group: Group) -> (List<Int>, Int) {
  proved require is_tidy(group)
  claim is_order(result.0, group.pieces.size) and result.1 <= group.pieces.sum(piece => piece.cost)
  claim never panics

  var joined = join(group), pieces = List<Int>()
  for first in 0..group.pieces.size {
    invariant joined.is_sound(group.pieces.size) and joined.has_passed(pieces, first)

    if joined.has_previous[first] { continue }
    var piece = first
    pieces.push(piece)
    while joined.next[piece].take() is some(later) {
      invariant joined.is_sound(group.pieces.size)
        and joined.has_passed(pieces, first + 1)
        and 0 <= piece < group.pieces.size
      decreases joined.next.count(link => link is not none)

      piece = later
      pieces.push(piece)
    }
  }

  (pieces, joined.cost)
}

internal fn lower_bound(problem: ProofOnly<Problem>, group: Group) -> Int {
  proved require group.is_for(problem)
  claim no_trip_is_below(group, result) and result >= 0
  claim never panics

  max(cost_with_cycles(problem, group), cost_with_forks(group))
}

// An order of n pieces makes at most n - 1 joins. If the joins may form cycles, then no choice of
// that many saves more than the greedy one does. That's because overlaps have the Monge property:
// if a to b is the best join left, then a to b and c to d save as much as a to d and c to b, or
// more.
fn cost_with_cycles(problem: ProofOnly<Problem>, group: Group) -> Int {
  spec total = group.pieces.sum(piece => piece.cost)

  proved require group.is_for(problem) and is_tidy(group)
  claim no_trip_is_below(group, result) and result >= 0

  count = group.pieces.size
  spec var joins: List<Join> = []
  spec var unsaved = group.pieces.map(piece => piece.cost)
  var has_next = List.filled(count, false), has_previous = List.filled(count, false)
  var cost = group.pieces.sum(piece => piece.cost), joins_left = count - 1
  for k, overlap in group.overlaps {
    invariant are_greedy(group, joins) and are_marked(joins, has_next, has_previous)
    invariant can_still_save(group, has_next, unsaved, cost)
    invariant cost == total - saved_by(group, joins) and 0 <= joins_left == count - 1 - joins.size
    invariant joins_left == 0 or has_used_up(group, joins, joins.size, k)

    var free = overlap.starters.filter(starter => not has_previous[starter])
    for turn, ender in overlap.enders {
      invariant are_greedy(group, joins) and are_marked(joins, has_next, has_previous)
      invariant can_still_save(group, has_next, unsaved, cost)
      invariant cost == total - saved_by(group, joins) and 0 <= joins_left == count - 1 - joins.size
      invariant joins_left == 0 or has_used_up(group, joins, joins.size, k)
      invariant every starter in free { overlap.starters.has(starter) }
      invariant every starter in overlap.starters {
        has_previous.get(starter) == true or free.has(starter)
      }

      invariant joins_left == 0
        or free.is_empty()
        or every done in 0..turn { has_next.get(overlap.enders[done]) == true }

      if joins_left == 0 or has_next[ender] { continue }
      starter = free.pop() else continue
      (has_next[ender], has_previous[starter]) = (true, true)
      spec unsaved = unsaved.with_item_at(ender, 0)
      cost -= overlap.cost
      joins_left -= 1
      proof one_more_is_greedy(group, joins, Join { ender, starter, overlap: k })
      spec joins = joins + [Join { ender, starter, overlap: k }]
    }
  }

  prove every trip: Trip {
    if trip.is_round(count + 1) { cost <= paid(group, trip.next, count + 1) }
  } by {
    joins_beat_a_trip(problem, group, joins, trip)
  }

  cost
}

// If there are no cycles, but a piece may be joined to any number of others, then the best joins
// are a maximum spanning tree, which is found by Kruskal's method.
fn cost_with_forks(group: Group) -> Int {
  spec stops = group.pieces.size + 1
  spec total = group.pieces.sum(piece => piece.cost)

  proved require is_tidy(group)
  claim no_trip_is_below(group, result)

  spec var joins = 0
  var trees = UnionFind(), cost = group.pieces.sum(piece => piece.cost)
  proof all_start_as_roots(trees, group, group.pieces.size)
  for k, overlap in group.overlaps {
    invariant has_made(trees, stops, joins) and has_joined(trees, group, k)
    invariant no_surplus_is_above(group, k, total - cost - joins * overlap_cost(group, k))

    spec ahead = total - cost - joins * overlap.cost
    if overlap.starters.first() is some(hub) {
      pieces = overlap.enders + overlap.starters
      for turn, piece in pieces {
        invariant has_made(trees, stops, joins) and has_joined(trees, group, k)
        invariant pays_for_roots(trees, group, k, cost)
        invariant ahead == total - cost - joins * overlap.cost
        invariant every done in 0..turn { are_joined(trees, hub, pieces[done]) }

        spec before = trees
        is_join = trees.union(hub, piece)
        proof a_lost_root_pays(before, trees, group, k, cost, hub, piece)
        if is_join { cost -= overlap.cost }
        proof a_union_takes_a_root(before, trees, stops, joins, hub, piece)
        spec joins += Int(is_join)
      }
    }

    proof trees_stay_ahead(group, trees, k, joins, total - cost)
  }

  proof trees_save_the_most(group, total - cost)
  cost
}

data Joined { next: List<Int?>, has_previous: List<Bool>, cost: Int }

// No piece follows two others.
spec fn Joined.is_sound(self, count: Int) -> Bool {
  @next.size == @has_previous.size == count and every a, link in @next {
    if link is some(b) {
      @has_previous.get(b) == true and every other in 0..count { other == a or @next[other] != b }
    }
  }
}

// These are from the chains that start before `first`, and no link that's left leads to one.
spec fn Joined.has_passed(self, pieces: [Int], first: Int) -> Bool {
  is_order(pieces, @next.size) and every piece in pieces {
    (piece < first or @has_previous.get(piece) == true) and every link in @next { link != piece }
  }
}

// Takes the best overlaps first, and makes each join that doesn't close a cycle.
fn join(group: Group) -> Joined {
  spec total = group.pieces.sum(piece => piece.cost)

  proved require is_tidy(group)
  claim result.is_sound(group.pieces.size) and result.cost <= total

  count = group.pieces.size
  var chains = UnionFind(), joins_left: Size = count - 1
  var joined = Joined {
    next: List<Int?>.filled(count, none),
    has_previous: List.filled(count, false),
    cost: group.pieces.sum(piece => piece.cost),
  }

  spec var unsaved = group.pieces.map(piece => piece.cost)
  for overlap in group.overlaps {
    invariant joined.is_sound(count)
      and joined.cost <= total
      and can_still_save(group, joined.next.map(link => link is not none), unsaved, joined.cost)

    var free = overlap.starters.filter(starter => not joined.has_previous[starter])
    for ender in overlap.enders {
      invariant joined.is_sound(count)
        and joined.cost <= total
        and can_still_save(group, joined.next.map(link => link is not none), unsaved, joined.cost)

      if joins_left == 0 or joined.next[ender] is not none { continue }
      at = link_to_first(ender, free, joined.has_previous, edit chains) else continue
      starter = free.swap_remove(at)
      spec unsaved = unsaved.with_item_at(ender, 0)
      joined.next[ender] = starter
      joined.has_previous[starter] = true
      joined.cost -= overlap.cost
      joins_left -= 1
    }
  }

  joined
}

// Finds the first starter that's free and in another chain, merges the two, and returns its index.
fn link_to_first(
  ender: Int,
  starters: [Int],
  has_previous: [Bool],
  edit chains: UnionFind,
) -> Int? {
  claim if result is some(at) {
    starters.get(at) is some(starter) and has_previous.get(starter) == false
  }

  for at, starter in starters {
    if not has_previous[starter] and chains.union(ender, starter) { return at }
  }

  none
}
