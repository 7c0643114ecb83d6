// Joins a group's pieces by taking the best overlaps first. That gives a good order, and dropping
// either of an order's two rules gives a lower bound.

import graph { UnionFind }
import ./overlaps { Group }
import ./proofs/trips {
  Trip, first_link, is_tidy, no_trip_is_below, overlap_cost, paid, saved, saving,
}

part proofs/forks

// Returns an order of the pieces, and its cost.
pub fn order(group: Group) -> (List<Int>, Int) {
  var chains = UnionFind()
  joined = join(group, (ender, starter) => chains.union(ender, starter))

  var pieces = List<Int>()
  for first in 0..group.pieces.size {
    if joined.has_previous[first] { continue }
    var link: Int? = first
    while link is some(piece) {
      pieces.push(piece)
      link = joined.next[piece]
    }
  }

  (pieces, joined.cost)
}

pub fn lower_bound(group: Group) -> Int {
  proved require is_tidy(group)

  max(cost_with_cycles(group), cost_with_forks(group))
}

// An order of n pieces makes at most n - 1 joins. If the joins may form cycles, then no choice of
// that many saves more than the greedy one does. That's because overlaps have the Monge property:
// if a to b is the best join left, then a to b and c to d save as much as a to d and c to b, or
// more.
fn cost_with_cycles(group: Group) -> Int { join(group, (_, _) => true).cost }

// If there are no cycles, but a piece may be joined to any number of others, then the best joins
// are a maximum spanning tree, which is found by Kruskal's method.
fn cost_with_forks(group: Group) -> Int {
  spec stops = group.pieces.size + 1
  spec total = group.pieces.sum(piece => piece.cost)

  proved require is_tidy(group)
  claim no_trip_is_below(group, result)

  spec var joins = 0
  var trees = UnionFind(), cost = group.pieces.sum(piece => piece.cost)
  proof no_surplus_at_first(group)
  for k, overlap in group.overlaps {
    invariant has_made(trees, stops, joins) and has_joined(trees, group, k)
    invariant no_surplus_is_above(group, k, total - cost - joins * overlap_cost(group, k))

    spec ahead = total - cost - joins * overlap.cost
    if overlap.starters.first() is some(hub) {
      pieces = overlap.enders + overlap.starters
      for turn, piece in pieces {
        invariant has_made(trees, stops, joins) and has_joined(trees, group, k)
        invariant ahead == total - cost - joins * overlap.cost
        invariant every done in 0..turn { are_joined(trees, hub, pieces[done]) }

        spec before = trees
        if trees.union(hub, piece) { cost -= overlap.cost }
        proof a_union_takes_a_root(before, trees, stops, joins, hub, piece)
        spec joins += Int(not are_joined(before, hub, piece))
      }
    }

    proof trees_stay_ahead(group, trees, k, joins, total - cost)
  }

  proof trees_save_the_most(group, total - cost)
  cost
}

data Joined { next: List<Int?>, has_previous: List<Bool>, cost: Int }

// A join is made whenever `accept` returns true for it.
fn join(group: Group, accept: fn(Int, Int) -> Bool) -> Joined {
  count = group.pieces.size
  var next = List<Int?>.filled(count, none), has_previous = List.filled(count, false)
  var cost = group.pieces.sum(piece => piece.cost), joins_left = count - 1
  for overlap in group.overlaps {
    var free = overlap.starters.filter(starter => not has_previous[starter])
    for ender in overlap.enders {
      if joins_left == 0 or next[ender] is not none { continue }
      at = free.find_where(starter => accept(ender, starter)) else continue
      starter = free.swap_remove(at)
      next[ender] = starter
      has_previous[starter] = true
      cost -= overlap.cost
      joins_left -= 1
    }
  }

  Joined { next, has_previous, cost }
}
