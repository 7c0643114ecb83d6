// A group as a traveling salesman's problem. Each piece is a stop, and one more stop stands for the
// two ends of the master, so that an order of the pieces is a round trip.

import ../budget { Steps, times }
import ./overlaps { Group, Overlap, is_order }
import ./proofs/trips { fare, first_link, is_closed, is_one_to_one, is_tidy, paid, stop_cost }

part proofs/tour

pub type Fares { pub readonly group: ProofOnly<Group>, pub readonly stops: Size, costs: List<Int> }
  where costs.size == stops * stops
  claim @stops == @group.pieces.size + 1 and are_fares(@group, @costs)

internal fn Fares.new(group: Group) -> Fares {
  proved require is_tidy(group)
  claim result.group == group

  stops = group.pieces.size + 1
  row = group.pieces.map(piece => piece.cost) + [0]
  var costs = List<Int>()
  for from in 0..stops {
    invariant costs.size == from * stops
    invariant every a in 0..from {
      every b in 0..stops {
        cell(stops, a, b) < costs.size and costs[cell(stops, a, b)] == row[b]
      }
    }

    costs.extend(row)
  }

  // The best overlap for a pair is written last.
  for k, overlap in reverse group.overlaps {
    invariant has_overlaps_from(group, costs, k)

    write_overlap(overlap, row, edit costs)
  }

  Fares { group: proof_only(group), stops, costs }
}

fn write_overlap(overlap: Overlap, row: [Int], edit costs: [Int]) {
  proved require costs.size == row.size * row.size
    and every from in overlap.enders { 0 <= from < row.size }
  claim is_written(overlap, row, old costs, costs, overlap.enders.size, 0)

  for e, from in overlap.enders {
    for s, to in overlap.starters {
      invariant is_written(overlap, row, old costs, costs, e, s)

      costs[from * row.size + to] = row[to] - overlap.cost
      proof cells_differ(row.size, from, to)
    }
  }
}

pub fn steps_to_make_fares(group: Group) -> Steps {
  stops = group.pieces.size + 1
  16 * times(stops, stops) + group.steps_to_pair
}

// What the piece `to` adds to a master that ends with the piece `from`.
internal fn Fares.cost(self, from: Int, to: Int) -> Int {
  proved require 0 <= from < @stops and 0 <= to < @stops
  claim never panics
  claim result == @at(from, to)

  @costs[from * @stops + to]
}

pub spec fn Fares.at(self, from: Int, to: Int) -> Int {
  opaque

  claim 0 <= result <= stop_cost(@group, to)

  trips.a_fare_fits(@group, from, to)
  fare(@group, from, to)
}

// In the rest of this file, `next` gives each stop a different stop to go to.

internal fn Fares.total(self, next: [Int]) -> Int {
  proved require next.size == @stops and is_one_to_one(next)
  claim result == paid(@group, next, @stops)

  var total = 0
  for from, to in next {
    invariant total == paid(@group, next, from)

    proof trips.a_total_fits(@group, next, from + 1)
    total += @cost(from, to)
  }

  total
}

pub spec fn are_cycles(cycles: [List<Int>], next: [Int]) -> Bool {
  every c, cycle in cycles {
    is_closed(cycle, next) and cycle.size <= next.size and every earlier in 0..c {
      every stop in cycle { not cycles[earlier].has(stop) }
    }
  }
}

internal fn cycles_of(next: [Int]) -> List<List<Int>> {
  proved require is_one_to_one(next)
  claim are_cycles(result, next)

  var cycles = List<List<Int>>(), is_seen = List.filled(next.size, false)
  for first in 0..next.size {
    invariant are_cycles(cycles, next) and are_seen(cycles, is_seen)
    invariant every from, to in next { is_seen[from] or not is_seen[to] }

    if is_seen[first] { continue }
    var cycle = List<Int>(), stop = first
    while not is_seen[stop] {
      invariant cycle.size + is_seen.count(seen => not seen) <= next.size
      decreases is_seen.count(seen => not seen)
      invariant are_seen(cycles, is_seen) and is_on_the_way(next, is_seen, cycle, first, stop)
      invariant every earlier in cycles {
        every passed in cycle { not earlier.has(passed) }
      }

      is_seen[stop] = true
      cycle.push(stop)
      stop = next[stop]
    }

    cycles.push(cycle)
  }

  cycles
}

internal fn steps_to_patch(cycles: [List<Int>], stops: Size) -> Steps {
  proved require every cycle in cycles { cycle.size <= stops }
  claim never panics

  var steps: Steps = 0
  for c, cycle in cycles {
    invariant steps <= c * budget.unaffordable

    steps += times(2 * cycle.size, stops - cycle.size)
  }

  steps
}

// Makes one round trip by Karp's patching. Each cycle is spliced into the larger ones, where
// swapping the successors of two stops costs the least.
internal fn Fares.patched(self, take next: List<Int>, cycles: [List<Int>]) -> List<Int> {
  proved require next.size == @stops and is_one_to_one(next) and are_cycles(cycles, next)
  claim result.size == @stops and is_one_to_one(result)
  claim if cycles.size <= 1 { result == next }

  if cycles.size <= 1 { return next }
  var joined = List<Int>()
  for cycle in cycles.sorted_by(cycle => -cycle.size) {
    invariant next.size == @stops
      and is_one_to_one(next)
      and every stop in joined { 0 <= stop < @stops }

    var splice: (Int, Int)? = none, least = 0
    for a in cycle {
      for b in joined {
        extra = (@cost(a, next[b]) - @cost(b, next[b])) + (@cost(b, next[a]) - @cost(a, next[a]))
        if splice is none or extra < least { (splice, least) = ((a, b), extra) }
      }
    }

    if splice is some((a, b)) { next.swap(a, b) }
    joined.extend(cycle)
  }

  next
}

// The pieces in the order that a round trip visits them.
internal fn order_of(next: [Int]) -> List<Int> {
  proved require is_one_to_one(next) and next.size > 0
  claim is_order(result, next.size - 1)

  ends = next.size - 1
  var order = List<Int>(), stop = next[ends]
  spec var is_seen = next.map(_ => false).with_item_at(ends, true)
  while stop != ends {
    invariant is_seen.size == next.size
      and 0 <= stop <= ends
      and (stop == ends or not is_seen[stop])
    invariant every from, to in next {
      is_seen[from] or to == ends or not (is_seen[to] or to == stop)
    }

    decreases is_seen.count(seen => not seen)

    spec is_seen = is_seen.with_item_at(stop, true)
    order.push(stop)
    stop = next[stop]
  }

  order
}
