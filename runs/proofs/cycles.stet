// Any trip's joins can be swapped for the greedy ones, one at a time, without saving less.

part of greedy

spec data Join { ender: Int, starter: Int, overlap: Int }

// None of the first `count` joins has used this ender or this starter.
spec fn is_free(joins: [Join], count: Int, ender: Int, starter: Int) -> Bool {
  every t, made in joins {
    t >= count or (made.ender != ender and made.starter != starter)
  }
}

// After `count` joins, none of the overlaps before `k` can make another.
spec fn has_used_up(group: Group, joins: [Join], count: Int, k: Int) -> Bool {
  every a in 0..group.pieces.size {
    every b in 0..group.pieces.size {
      if is_free(joins, count, a, b) { first_link(group, a, b) >= k }
    }
  }
}

spec fn are_greedy(group: Group, joins: [Join]) -> Bool {
  every t, made in joins {
    0 <= made.overlap < group.overlaps.size
      and group.overlaps[made.overlap].links(made.ender, made.starter)
      and has_used_up(group, joins, t, made.overlap)
  }
}

proof fn one_more_is_greedy(group: Group, joins: [Join], made: Join) {
  require are_greedy(group, joins), has_used_up(group, joins, joins.size, made.overlap)
  require 0 <= made.overlap < group.overlaps.size,
    group.overlaps[made.overlap].links(made.ender, made.starter)
  claim are_greedy(group, joins + [made])
    and has_used_up(group, joins + [made], joins.size + 1, made.overlap)
}

spec fn are_marked(joins: [Join], has_next: [Bool], has_previous: [Bool]) -> Bool {
  (every a, is_used in has_next {
    is_used == any made in joins { made.ender == a }
  })
    and every b, is_used in has_previous {
      is_used == any made in joins { made.starter == b }
    }
}

spec fn saved_by(group: Group, joins: [Join]) -> Int {
  joins.sum(made => overlap_cost(group, made.overlap))
}

spec fn is_shared(problem: Problem, overlap: Overlap, first: [Int], second: [Int]) -> Bool {
  0 < overlap.size < first.size
    and overlap.size <= second.size
    and first[first.size - overlap.size..] == second[..overlap.size]
    and overlap.cost == price_of(problem, second[..overlap.size])
}

proof fn a_link_is_shared(problem: Problem, group: Group, k: Int, a: Int, b: Int) {
  require group.is_for(problem), 0 <= k < group.overlaps.size, group.overlaps[k].links(a, b)
  claim is_shared(problem, group.overlaps[k], group.word(problem, a), group.word(problem, b))

  unfold group.is_for(problem)
}

proof fn price_splits(problem: Problem, word: [Int], at: Int) {
  require 0 <= at <= word.size
  claim price_of(problem, word) == price_of(problem, word[..at]) + price_of(problem, word[at..])
}

// The overlaps from a to d and from c to b lie inside the one from a to b. Where they cross, c
// overlaps d.
proof fn overlaps_cross(
  problem: Problem,
  a: [Int],
  b: [Int],
  c: [Int],
  d: [Int],
  ab: Overlap,
  ad: Overlap,
  cb: Overlap,
) {
  spec crossing = max(0, ad.size + cb.size - ab.size)

  require is_shared(problem, ab, a, b), is_shared(problem, ad, a, d), is_shared(problem, cb, c, b)
  require (ab.cost, ab.size) >= (ad.cost, ad.size), (ab.cost, ab.size) >= (cb.cost, cb.size)

  claim crossing < c.size
    and (crossing == 0 or overlap_by(c, d, crossing))
    and ad.cost + cb.cost <= ab.cost + price_of(problem, c[c.size - crossing..])

  shared = b[..ab.size]

  // A longer overlap would cost at least as much, and so would have come first.
  prove cb.size <= ab.size
  prove ad.size <= ab.size by {
    if ad.size > ab.size { price_splits(problem, d[..ad.size], ad.size - ab.size) }
  }

  start = ab.size - ad.size
  price_splits(problem, shared, start)
}

// The Monge property.
proof fn swapping_loses_nothing(problem: Problem, group: Group, made: Join, c: Int, d: Int) {
  spec (a, b, k) = (made.ender, made.starter, made.overlap)

  require group.is_for(problem), 0 <= k < group.overlaps.size, group.overlaps[k].links(a, b)
  require first_link(group, a, d) >= k, first_link(group, c, b) >= k

  claim saving(group, a, d) + saving(group, c, b) <= overlap_cost(group, k) + saving(group, c, d)

  (i, j) = (first_link(group, a, d), first_link(group, c, b))
  if i < group.overlaps.size and j < group.overlaps.size {
    (ab, ad, cb) = (group.overlaps[k], group.overlaps[i], group.overlaps[j])
    a_link_is_shared(problem, group, k, a, b)
    overlaps_cross(
      problem,
      group.word(problem, a),
      group.word(problem, b),
      group.word(problem, c),
      group.word(problem, d),
      ab,
      ad,
      cb,
    )
    if ad.size + cb.size > ab.size {
      masters.an_overlap_is_saved(problem, group, c, d, ad.size + cb.size - ab.size)
    }
  }
}

// In the rest of this file, `next` has an item for each piece, and `next.size` stands for no join.

spec fn join_count(next: [Int], ends: Int) -> Int { next.count(to => to != ends) }

spec fn fits_after(joins: [Join], count: Int, next: [Int]) -> Bool {
  every a, b in next {
    b == next.size
      or (0 <= b < next.size
        and is_free(joins, count, a, b)
        and every c, d in next { c == a or d != b })
  }
}

proof fn one_leg_differs(group: Group, next: [Int], a: Int, b: Int, count: Int) {
  require 0 <= a < next.size, count <= next.size
  claim saved(group, next.with_item_at(a, b), count) - saved(group, next, count)
    == if a < count { saving(group, a, b) - saving(group, a, next[a]) } else { 0 }

  if count > 0 { one_leg_differs(group, next, a, b, count - 1) }
}

spec fn redirected(group: Group, next: [Int], a: Int, b: Int) -> List<Int> {
  require 0 <= a < next.size
  claim saved(group, result, next.size)
    == saved(group, next, next.size) + saving(group, a, b) - saving(group, a, next[a])
  claim join_count(result, next.size)
    == join_count(next, next.size) + Int(b != next.size) - Int(next[a] != next.size)

  one_leg_differs(group, next, a, b, next.size)
  next.with_item_at(a, b)
}

// Gives up one join to make room for greedy join `t`, which saves at least as much.
spec fn with_room(problem: Problem, group: Group, joins: [Join], t: Int, next: [Int]) -> List<Int> {
  opaque

  require group.is_for(problem), are_greedy(group, joins), 0 <= t < joins.size
  require next.size == group.pieces.size, fits_after(joins, t, next)
  claim result.size == next.size and fits_after(joins, t + 1, result)
  claim join_count(result, next.size) <= max(0, join_count(next, next.size) - 1)
  claim saved(group, next, next.size)
    <= saved(group, result, next.size) + overlap_cost(group, joins[t].overlap)

  (made, ends) = (joins[t], next.size)
  trips.a_group_is_tidy(problem, group)
  prove every a, b in next {
    saving(group, a, ends) == 0 and saving(group, a, b) <= overlap_cost(group, made.overlap)
  }

  any_ender = next.find_where(to => to != ends) else return next
  d = next[made.ender]
  c = next.find_where(to => to == made.starter)
    else return redirected(group, next, if d == ends { any_ender } else { made.ender }, ends)

  if d == ends or c == made.ender { return redirected(group, next, c, ends) }
  swapping_loses_nothing(problem, group, made, c, d)
  redirected(group, redirected(group, next, made.ender, ends), c, d)
}

proof fn later_joins_save_enough(
  problem: Problem,
  group: Group,
  joins: [Join],
  t: Int,
  next: [Int],
) {
  require group.is_for(problem), are_greedy(group, joins), 0 <= t <= joins.size < next.size
  require joins.size == next.size - 1 or has_used_up(group, joins, joins.size, group.overlaps.size)
  require next.size == group.pieces.size,
    fits_after(joins, t, next),
    join_count(next, next.size) < next.size - t
  decreases joins.size - t
  claim saved(group, next, next.size) <= saved_by(group, joins[t..])

  if t < joins.size {
    later_joins_save_enough(problem, group, joins, t + 1, with_room(problem, group, joins, t, next))
  } else {
    trips.a_group_is_tidy(problem, group)
  }
}

proof fn last_leg_is_left_out(group: Group, next: [Int], count: Int) {
  require 0 <= count < next.size
  claim saved(group, next, count) == saved(group, next[..next.size - 1], count)
}

proof fn joins_beat_a_trip(problem: Problem, group: Group, joins: [Join], trip: Trip) {
  spec ends = group.pieces.size

  require group.is_for(problem),
    are_greedy(group, joins),
    joins.size < ends,
    trip.is_round(ends + 1)
  require joins.size == ends - 1 or has_used_up(group, joins, joins.size, group.overlaps.size)

  claim group.pieces.sum(piece => piece.cost) - saved_by(group, joins)
    <= paid(group, trip.next, ends + 1)

  next = trip.next[..ends]
  prove next.has(ends) by { trips.every_stop_is_entered(trip.next) }
  later_joins_save_enough(problem, group, joins, 0, next)
  last_leg_is_left_out(group, trip.next, ends)
  trips.a_trip_pays_for_each_piece(group, trip.next)
}

// The cost never goes below 0, since it still has the whole of each piece that hasn't been joined.
spec fn can_still_save(group: Group, has_next: [Bool], unsaved: [Int], cost: Int) -> Bool {
  has_next.size == unsaved.size == group.pieces.size
    and unsaved.sum() <= cost
    and every p, left in unsaved { left >= 0 and (has_next[p] or left == group.pieces[p].cost) }
}
