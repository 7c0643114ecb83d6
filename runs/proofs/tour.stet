part of tour

spec fn cell(stops: Int, from: Int, to: Int) -> Int {
  opaque

  claim if 0 <= from < stops and 0 <= to < stops { 0 <= result < stops * stops }

  from * stops + to
}

proof fn cells_differ(stops: Int, from: Int, to: Int) {
  require 0 <= from < stops, 0 <= to < stops
  claim every a in 0..stops {
    every b in 0..stops {
      (cell(stops, a, b) == from * stops + to) == (a == from and b == to)
    }
  }
}

// The fares are right for the pairs that no overlap before `k` links.
spec fn has_overlaps_from(group: Group, costs: [Int], k: Int) -> Bool {
  stops = group.pieces.size + 1
  costs.size == stops * stops and every a in 0..stops {
    every b in 0..stops {
      first_link(group, a, b) < k or costs[cell(stops, a, b)] == fare(group, a, b)
    }
  }
}

spec fn are_fares(group: Group, costs: [Int]) -> Bool {
  opaque

  is_tidy(group) and has_overlaps_from(group, costs, 0)
}

// The overlap has been written for its first `e` enders, and for `s` starters of the next one.
spec fn is_written(
  overlap: Overlap,
  row: [Int],
  before: [Int],
  after: [Int],
  e: Int,
  s: Int,
) -> Bool {
  before.size == after.size == row.size * row.size
    and 0 <= e <= overlap.enders.size
    and 0 <= s <= overlap.starters.size
    and every a in 0..row.size {
      every b in 0..row.size {
        is_done = (overlap.enders[..e].has(a) and overlap.starters.has(b))
          or (overlap.enders.get(e) == a and overlap.starters[..s].has(b))
        after[cell(row.size, a, b)]
          == if is_done { row[b] - overlap.cost } else { before[cell(row.size, a, b)] }
      }
    }
}

spec fn are_seen(cycles: [List<Int>], is_seen: [Bool]) -> Bool {
  every cycle in cycles {
    every stop in cycle { is_seen.get(stop) == true }
  }
}

// A walk from `first` has got to `stop`. The only stop that it could come to twice is `first`.
spec fn is_on_the_way(next: [Int], is_seen: [Bool], cycle: [Int], first: Int, stop: Int) -> Bool {
  require is_one_to_one(next)

  is_seen.size == next.size
    and 0 <= stop < next.size
    and (stop == first or not is_seen[stop])
    and (every from, to in next { is_seen[from] or not is_seen[to] or to == first })
    and (every passed in cycle {
      is_seen.get(passed) == true and (next[passed] == stop or cycle.has(next[passed]))
    })
    and if cycle.last() is some(last) {
      cycle[0] == first and next[last] == stop
    } else {
      stop == first and not is_seen[stop]
    }
}
