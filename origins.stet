// Where the stations of a master come from, when it's built on a line that already stands.

// A station is either the standing one with this index, or has to be bought.
pub type Origin = kept(Int) | new

// Each station that's kept has its own symbol, and comes once, in its order.
pub spec fn keeps_in_order<T: Exact + Equal>(
  standing: [T],
  master: [T],
  origins: [Origin],
) -> Bool {
  origins.size == master.size and every at, origin in origins {
    if origin is :kept(station) {
      0 <= station < standing.size
        and standing[station] == master[at]
        and are_before(origins, at, station)
    }
  }
}

// The positions before `end` keep only stations before this one.
pub spec fn are_before(origins: [Origin], end: Int, station: Int) -> Bool {
  every at, origin in origins {
    if at < end and origin is :kept(kept) { kept < station }
  }
}

// The station is kept, or a kept one lies between it and this position.
pub spec fn is_out_of_reach(origins: [Origin], at: Int, station: Int) -> Bool {
  any other, origin in origins {
    origin is :kept(kept) and if other < at { kept >= station } else { kept <= station }
  }
}

// Nothing is bought where the same symbol is taken out.
pub spec fn never_rebuys<T: Exact + Equal>(standing: [T], master: [T], origins: [Origin]) -> Bool {
  every at, origin in origins {
    every station, symbol in standing {
      if origin == :new and master.get(at) == symbol { is_out_of_reach(origins, at, station) }
    }
  }
}

// What the new positions before `end` cost, given the cost of every position.
pub spec fn cost_of_new(costs: [Int], origins: [Origin], end: Int) -> Int {
  if end <= 0 { return 0 }
  last = if origins.get(end - 1) == :new { costs.get(end - 1) else 0 } else { 0 }
  cost_of_new(costs, origins, end - 1) + last
}

// These are the standing stations, of so many, that aren't kept. Each comes once, in its order.
pub spec fn lists_the_rest(listed: [Int], origins: [Origin], count: Int) -> Bool {
  (every station: Int {
    listed.has(station) == (0 <= station < count and not origins.has(:kept(station)))
  }) and every k in 1..listed.size { listed[k - 1] < listed[k] }
}

// The standing stations, of so many, that a master doesn't keep.
pub fn left_out(origins: [Origin], count: Size) -> List<Int> {
  claim lists_the_rest(result, origins, count)

  var is_kept = List.filled(count, false)
  for at, origin in origins {
    invariant is_kept.size == count
      and every station in 0..count { is_kept[station] == origins[..at].has(:kept(station)) }

    if origin is :kept(station) { is_kept[station] = true }
  }

  List.filled_by(count, station => station).filter(station => not is_kept[station])
}
