// Joins a group's pieces by taking the best overlaps first. That gives a good order, and dropping
// either of an order's two rules gives a lower bound.

import graph { UnionFind }
import ../problem { Problem, price_of }
import ./overlaps { Group, Overlap }
import ./proofs/masters
import ./proofs/trips {
  Trip, first_link, is_tidy, no_trip_is_below, overlap_cost, paid, saved, saving,
}
import ./proofs/words { ends_with, overlap_by }

part proofs/cycles, proofs/forks

// Returns an order of the pieces, and its cost.
pub fn order(group: Group) -> (List<Int>, Int) {
  var joined = join(group)
  var pieces = List<Int>()
  for first in 0..group.pieces.size {
    if joined.has_previous[first] { continue }
    var link: Int? = first
    while link is some(piece) {
      decreases joined.next.count(later => later is not none) + Int(link is not none)

      pieces.push(piece)
      link = joined.next[piece].take()
    }
  }

  (pieces, joined.cost)
}

pub fn lower_bound(problem: ProofOnly<Problem>, group: Group) -> Int {
  proved require group.is_for(problem)
  claim no_trip_is_below(group, result)

  proof trips.a_group_is_tidy(problem, group)
  max(cost_with_cycles(problem, group), cost_with_forks(group))
}

// An order of n pieces makes at most n - 1 joins. If the joins may form cycles, then no choice of
// that many saves more than the greedy one does. That's because overlaps have the Monge property:
// if a to b is the best join left, then a to b and c to d save as much as a to d and c to b, or
// more.
fn cost_with_cycles(problem: ProofOnly<Problem>, group: Group) -> Int {
  spec total = group.pieces.sum(piece => piece.cost)

  proved require group.is_for(problem) and group.pieces.size > 0
  claim no_trip_is_below(group, result)

  count = group.pieces.size
  spec var joins: List<Join> = []
  var has_next = List.filled(count, false), has_previous = List.filled(count, false)
  var cost = group.pieces.sum(piece => piece.cost), joins_left = count - 1
  for k, overlap in group.overlaps {
    invariant are_greedy(group, joins) and are_marked(joins, has_next, has_previous)
    invariant cost == total - saved_by(group, joins) and 0 <= joins_left == count - 1 - joins.size
    invariant joins_left == 0 or has_used_up(group, joins, joins.size, k)

    var free = overlap.starters.filter(starter => not has_previous[starter])
    for turn, ender in overlap.enders {
      invariant are_greedy(group, joins) and are_marked(joins, has_next, has_previous)
      invariant cost == total - saved_by(group, joins) and 0 <= joins_left == count - 1 - joins.size
      invariant joins_left == 0 or has_used_up(group, joins, joins.size, k)
      invariant every starter in free { overlap.starters.has(starter) }
      invariant every starter in overlap.starters {
        has_previous.get(starter) == true or free.has(starter)
      }

      invariant joins_left == 0
        or free.is_empty()
        or every done in 0..turn { has_next.get(overlap.enders[done]) == true }

      if joins_left == 0 or has_next[ender] { continue }
      starter = free.pop() else continue
      (has_next[ender], has_previous[starter]) = (true, true)
      cost -= overlap.cost
      joins_left -= 1
      spec joins = joins + [Join { ender, starter, overlap: k }]
    }
  }

  prove every trip: Trip {
    if trip.is_round(count + 1) { cost <= paid(group, trip.next, count + 1) }
  } by {
    joins_beat_a_trip(problem, group, joins, trip)
  }

  cost
}

// If there are no cycles, but a piece may be joined to any number of others, then the best joins
// are a maximum spanning tree, which is found by Kruskal's method.
fn cost_with_forks(group: Group) -> Int {
  spec stops = group.pieces.size + 1
  spec total = group.pieces.sum(piece => piece.cost)

  proved require is_tidy(group)
  claim no_trip_is_below(group, result)

  spec var joins = 0
  var trees = UnionFind(), cost = group.pieces.sum(piece => piece.cost)
  proof no_surplus_at_first(group)
  for k, overlap in group.overlaps {
    invariant has_made(trees, stops, joins) and has_joined(trees, group, k)
    invariant no_surplus_is_above(group, k, total - cost - joins * overlap_cost(group, k))

    spec ahead = total - cost - joins * overlap.cost
    if overlap.starters.first() is some(hub) {
      pieces = overlap.enders + overlap.starters
      for turn, piece in pieces {
        invariant has_made(trees, stops, joins) and has_joined(trees, group, k)
        invariant ahead == total - cost - joins * overlap.cost
        invariant every done in 0..turn { are_joined(trees, hub, pieces[done]) }

        spec before = trees
        if trees.union(hub, piece) { cost -= overlap.cost }
        proof a_union_takes_a_root(before, trees, stops, joins, hub, piece)
        spec joins += Int(not are_joined(before, hub, piece))
      }
    }

    proof trees_stay_ahead(group, trees, k, joins, total - cost)
  }

  proof trees_save_the_most(group, total - cost)
  cost
}

data Joined { next: List<Int?>, has_previous: List<Bool>, cost: Int }

// Makes each join that doesn't close a cycle.
fn join(group: Group) -> Joined {
  count = group.pieces.size
  var chains = UnionFind()
  var next = List<Int?>.filled(count, none), has_previous = List.filled(count, false)
  var cost = group.pieces.sum(piece => piece.cost), joins_left = count - 1
  for overlap in group.overlaps {
    var free = overlap.starters.filter(starter => not has_previous[starter])
    for ender in overlap.enders {
      if joins_left == 0 or next[ender] is not none { continue }
      at = free.find_where(starter => chains.union(ender, starter)) else continue
      starter = free.swap_remove(at)
      next[ender] = starter
      has_previous[starter] = true
      cost -= overlap.cost
      joins_left -= 1
    }
  }

  Joined { next, has_previous, cost }
}
