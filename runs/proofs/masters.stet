// Any unbroken master gives each group a round trip, by the order in which its pieces start. The
// trip costs no more than the positions that the group covers, and no two groups share a position.

import ../../layout { has_no_gaps, reads_back }
import ../../problem { Problem, price_of }
import ../overlaps { Group, Home, are_apart, are_groups, are_homes, do_overlap, is_piece }
import ./trips { Trip, fare, is_one_to_one, no_trip_is_below, paid, saving, visited }
import ./words { ends_with, lies_in, overlap_by }

// A master, and where each input starts in it.
spec data Laid { symbols: List<Int>, starts: List<Int> }

spec fn Laid.start(self, input: Int) -> Int { @starts.get(input) else 0 }

spec fn Laid.end(self, problem: Problem, input: Int) -> Int {
  @start(input) + problem.input(input).size
}

spec fn Laid.has(self, problem: Problem, input: Int) -> Bool {
  0 <= @start(input)
    and @end(problem, input) <= @symbols.size
    and @symbols[@start(input)..@end(problem, input)] == problem.input(input)
}

spec fn Laid.has_all(self, problem: Problem) -> Bool {
  every input in 0..problem.inputs.size { @has(problem, input) }
}

spec fn covers(problem: Problem, laid: Laid, group: Group, at: Int) -> Bool {
  any piece in group.pieces {
    laid.start(piece.input) <= at < laid.end(problem, piece.input)
  }
}

// The cost of the positions before `end` that a group covers.
spec fn covered(problem: Problem, laid: Laid, group: Group, end: Int) -> Int {
  claim result >= 0

  if end <= 0 { return 0 }
  price = problem.price(laid.symbols.get(end - 1) else -1)
  covered(problem, laid, group, end - 1)
    + if covers(problem, laid, group, end - 1) { price } else { 0 }
}

proof fn cover_grows(problem: Problem, laid: Laid, group: Group, from: Int, to: Int) {
  require 0 <= from <= to <= laid.symbols.size
  claim covered(problem, laid, group, from) <= covered(problem, laid, group, to)
  claim if every at in from..to { covers(problem, laid, group, at) } {
    covered(problem, laid, group, to) - covered(problem, laid, group, from)
      == price_of(problem, laid.symbols[from..to])
  }

  if from < to { cover_grows(problem, laid, group, from, to - 1) }
}

// A piece that starts no earlier than another starts and ends later, and overlaps it if they meet.
proof fn pieces_are_staggered(problem: Problem, homes: [Home], laid: Laid, a: Int, b: Int) {
  spec shared = laid.end(problem, a) - laid.start(b)

  require are_homes(problem, homes), is_piece(homes, a), is_piece(homes, b), a != b
  require laid.has(problem, a), laid.has(problem, b), laid.start(a) <= laid.start(b)

  claim laid.start(a) < laid.start(b) and laid.end(problem, a) < laid.end(problem, b)
  claim if shared > 0 {
    overlap_by(problem.input(a), problem.input(b), shared) and do_overlap(problem, a, b)
  }

  inner_lies_in(problem, laid, a, b)
  inner_lies_in(problem, laid, b, a)
}

proof fn inner_lies_in(problem: Problem, laid: Laid, inner: Int, outer: Int) {
  require laid.has(problem, inner), laid.has(problem, outer)
  claim if laid.start(outer) <= laid.start(inner)
      and laid.end(problem, inner) <= laid.end(problem, outer) {
    lies_in(problem.input(inner), problem.input(outer))
  } by {
    unfold ends_with(
      problem.input(outer)[..laid.end(problem, inner) - laid.start(outer)],
      problem.input(inner),
    )
  }
}

pub proof fn an_overlap_is_saved(problem: Problem, group: Group, a: Int, b: Int, size: Int) {
  spec word = group.word(problem, a)

  require group.is_for(problem), size < word.size, overlap_by(word, group.word(problem, b), size)

  claim saving(group, a, b) >= price_of(problem, word[word.size - size..])

  unfold group.is_for(problem)
}

// The stop for the master's two ends comes before all the pieces.
spec fn rank(laid: Laid, group: Group, stop: Int) -> Int {
  if 0 <= stop < group.pieces.size { laid.start(group.pieces[stop].input) + 1 } else { 0 }
}

// What the group has covered by the end of a piece, or else by `end`.
spec fn covered_by(problem: Problem, laid: Laid, group: Group, stop: Int, end: Int) -> Int {
  covered(
    problem,
    laid,
    group,
    if 0 <= stop < group.pieces.size { laid.end(problem, group.pieces[stop].input) } else { end },
  )
}

proof fn a_fare_is_covered(
  problem: Problem,
  homes: [Home],
  laid: Laid,
  group: Group,
  a: Int,
  b: Int,
) {
  spec ends = group.pieces.size

  require are_homes(problem, homes),
    laid.has_all(problem),
    group.is_for(problem),
    group.has_pieces(homes)
  require 0 <= a <= ends, 0 <= b <= ends, b == ends or rank(laid, group, a) < rank(laid, group, b)

  claim fare(group, a, b)
    <= covered_by(problem, laid, group, b, laid.symbols.size)
      - covered_by(problem, laid, group, a, 0)

  reached = if a == ends { 0 } else { laid.end(problem, group.pieces[a].input) }
  if b != ends {
    input = group.pieces[b].input
    start = laid.start(input)

    cover_grows(problem, laid, group, start, laid.end(problem, input))
    if reached > start {
      cover_grows(problem, laid, group, start, reached)
      pieces_are_staggered(problem, homes, laid, group.pieces[a].input, input)
      an_overlap_is_saved(problem, group, a, b, reached - start)
    }
  }
}

// Of the first `count` stops, the one with the lowest rank above `floor`. If none is, the last
// stop.
spec fn lowest_above(ranks: [Int], floor: Int, count: Int) -> Int {
  require 0 <= count < ranks.size
  claim result == ranks.size - 1 or (0 <= result < count and ranks[result] > floor)
  claim every stop in 0..count {
    ranks[stop] <= floor or (result < count and ranks[result] <= ranks[stop])
  }

  if count == 0 { return ranks.size - 1 }
  found = lowest_above(ranks, floor, count - 1)
  is_lower =
    ranks[count - 1] > floor and (found == ranks.size - 1 or ranks[count - 1] < ranks[found])
  if is_lower { count - 1 } else { found }
}

spec fn trip_by(ranks: [Int], top_rank: Int) -> Trip {
  opaque

  require ranks.size >= 2, ranks[ranks.size - 1] == 0
  require every b in 0..ranks.size {
    0 <= ranks[b] <= top_rank and every a in 0..b { ranks[a] != ranks[b] }
  }

  claim result.is_round(ranks.size) and result.ranks == ranks

  prove ranks[0] > 0

  Trip { next: ranks.map(floor => lowest_above(ranks, floor, ranks.size - 1)), ranks, top_rank }
}

proof fn fares_telescope(group: Group, next: [Int], before: [Int], after: [Int], count: Int) {
  require is_one_to_one(next), before.size == after.size == next.size, 0 <= count <= next.size
  require every a, b in next { fare(group, a, b) <= after[b] - before[a] }
  claim paid(group, next, count) <= visited(next, after, count) - before[..count].sum()

  if count > 0 { fares_telescope(group, next, before, after, count - 1) }
}

proof fn a_bound_is_covered(problem: Problem, homes: [Home], laid: Laid, group: Group, bound: Int) {
  require are_homes(problem, homes),
    laid.has_all(problem),
    group.is_for(problem),
    group.has_pieces(homes)
  require no_trip_is_below(group, bound)
  claim bound <= covered(problem, laid, group, laid.symbols.size)

  ends = group.pieces.size
  ranks = range_list(0, ends + 1).map(stop => rank(laid, group, stop))
  prove every b in 0..ends {
    every a in 0..b { ranks[a] != ranks[b] }
  } by {
    pieces_are_staggered(problem, homes, laid, group.pieces[a].input, group.pieces[b].input)
  }

  trip = trip_by(ranks, laid.symbols.size + 1)
  before = range_list(0, ends + 1).map(stop => covered_by(problem, laid, group, stop, 0))
  after = before.with_item_at(ends, covered(problem, laid, group, laid.symbols.size))
  prove every a, b in trip.next { fare(group, a, b) <= after[b] - before[a] } by {
    a_fare_is_covered(problem, homes, laid, group, a, b)
  }

  fares_telescope(group, trip.next, before, after, ends + 1)
  trips.each_is_visited_once(trip.next, after)
}

spec fn all_covered(problem: Problem, laid: Laid, groups: [Group], count: Int, end: Int) -> Int {
  claim if end <= 0 { result == 0 }

  if count <= 0 or count > groups.size { return 0 }
  all_covered(problem, laid, groups, count - 1, end)
    + covered(problem, laid, groups[count - 1], end)
}

proof fn two_never_cover(
  problem: Problem,
  homes: [Home],
  laid: Laid,
  one: Group,
  other: Group,
  at: Int,
) {
  require are_homes(problem, homes), laid.has_all(problem), are_apart(problem, one, other)
  require one.has_pieces(homes), other.has_pieces(homes)
  claim not (covers(problem, laid, one, at) and covers(problem, laid, other, at))

  prove every a in one.pieces {
    every b in other.pieces {
      laid.end(problem, a.input) <= laid.start(b.input)
        or laid.end(problem, b.input) <= laid.start(a.input)
    }
  } by {
    if laid.start(a.input) <= laid.start(b.input) {
      pieces_are_staggered(problem, homes, laid, a.input, b.input)
    } else {
      pieces_are_staggered(problem, homes, laid, b.input, a.input)
    }
  }
}

proof fn a_position_counts_once(
  problem: Problem,
  homes: [Home],
  laid: Laid,
  groups: [Group],
  count: Int,
  at: Int,
) {
  require are_homes(problem, homes), laid.has_all(problem), are_groups(problem, homes, groups)
  require 0 <= count <= groups.size, 0 <= at < laid.symbols.size
  claim all_covered(problem, laid, groups, count, at + 1)
      - all_covered(problem, laid, groups, count, at)
    <= if any g in 0..count { covers(problem, laid, groups[g], at) } {
      problem.price(laid.symbols[at])
    } else {
      0
    }

  if count > 0 {
    a_position_counts_once(problem, homes, laid, groups, count - 1, at)
    prove every g in 0..count - 1 {
      not (covers(problem, laid, groups[g], at) and covers(problem, laid, groups[count - 1], at))
    } by {
      two_never_cover(problem, homes, laid, groups[g], groups[count - 1], at)
    }
  }
}

proof fn cover_is_paid_for(problem: Problem, homes: [Home], laid: Laid, groups: [Group], end: Int) {
  require are_homes(problem, homes), laid.has_all(problem), are_groups(problem, homes, groups)
  require 0 <= end <= laid.symbols.size
  claim all_covered(problem, laid, groups, groups.size, end)
    <= price_of(problem, laid.symbols[..end])

  if end > 0 {
    cover_is_paid_for(problem, homes, laid, groups, end - 1)
    a_position_counts_once(problem, homes, laid, groups, groups.size, end - 1)
  }
}

proof fn bounds_are_covered(
  problem: Problem,
  homes: [Home],
  laid: Laid,
  groups: [Group],
  bounds: [Int],
) {
  require are_homes(problem, homes), laid.has_all(problem), are_groups(problem, homes, groups)
  require bounds.size <= groups.size,
    every g, bound in bounds { no_trip_is_below(groups[g], bound) }
  claim bounds.sum() <= all_covered(problem, laid, groups, bounds.size, laid.symbols.size)

  last = bounds.size - 1
  if last >= 0 {
    bounds_are_covered(problem, homes, laid, groups, bounds[..last])
    a_bound_is_covered(problem, homes, laid, groups[last], bounds[last])
  }
}

spec fn laid_at(problem: Problem, master: [Int], positions: [List<Int>]) -> Laid {
  opaque

  require reads_back(master, positions, problem.inputs), has_no_gaps(positions)
  claim result.has_all(problem) and result.symbols == master

  laid = Laid { symbols: master, starts: positions.map(run => run.first() else 0) }
  prove every input, run in positions { laid.has(problem, input) } by {
    if run.size > 0 {
      prove run[run.size - 1] == run[0] + run.size - 1
      prove every step in 0..run.size {
        run[step] == run[0] + step and master[run[0] + step] == problem.inputs[input][step]
      }
    }
  }

  laid
}

pub proof fn bounds_add_up(problem: Problem, homes: [Home], groups: [Group], bounds: [Int]) {
  require are_homes(problem, homes), are_groups(problem, homes, groups)
  require bounds.size == groups.size,
    every g, bound in bounds { no_trip_is_below(groups[g], bound) }
  claim problem.is_unbroken_bound(bounds.sum())

  prove every master: layout.Layout<Int> {
    if problem.has_runs_in(master) {
      bounds.sum() <= master.symbols.sum(symbol => problem.price(symbol))
    }
  } by {
    laid = laid_at(problem, master.symbols, master.positions)
    bounds_are_covered(problem, homes, laid, groups, bounds)
    cover_is_paid_for(problem, homes, laid, groups, laid.symbols.size)
  }
}
