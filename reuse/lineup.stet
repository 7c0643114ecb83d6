// A master of unbroken runs, in the form that the search changes it in.

import ../budget { Budget }
import ../origins { Origin }
import ../problem { Symbol }
import ./draft { Draft, added_cost }
import ./matching { Stretch, match_up }
import ./shop { Shop }

// An input that fills the positions from `start` up to `end`.
pub data Run { input: Size, start: Size, end: Size }

// A run comes after those that end before it, and those that lie inside it.
pub fn Run.rank(self) -> (Int, Int) { (@end, -@start) }

// The runs are in order of rank, and fill every position. An empty input has none.
pub data Lineup { symbols: List<Symbol>, origins: List<Origin>, runs: List<Run> }

pub fn Lineup.new(take draft: Draft) -> Lineup {
  var runs = List<Run>()
  for input, positions in draft.positions {
    start = positions.first() else continue
    runs.push(Run { input, start, end: start + positions.size })
  }

  runs.sort_by(run => run.rank())
  Lineup { symbols: draft.symbols, origins: draft.origins, runs }
}

internal fn Lineup.added_cost(self, shop: Shop) -> Int { added_cost(shop, @symbols, @origins) }

// Where each of the shop's inputs starts.
pub fn Lineup.starts(self, shop: Shop) -> List<Size> {
  var starts = List<Size>.filled(shop.problem.inputs.size, 0)
  for run in @runs { starts[run.input] = run.start }
  starts
}

// Chooses again which stations to keep at the positions from `start` up to `end`.
internal fn Lineup.rematch(edit self, shop: Shop, start: Size, end: Size, edit budget: Budget) {
  claim budget.left <= old budget.left

  before = @origins[..start].last_where(origin => origin != :new)
  after = @origins[end..].first_where(origin => origin != :new)
  stretch = Stretch {
    from: if before is some(:kept(station)) { station + 1 } else { 0 },
    to: if after is some(:kept(station)) { station } else { shop.line.size },
  }

  symbols = @symbols[start..end]
  matched = match_up(shop, symbols, stretch, edit budget) else return
  if added_cost(shop, symbols, matched) < added_cost(shop, symbols, @origins[start..end]) {
    for k, origin in matched { @origins[start + k] = origin }
  }
}
