// Chooses the standing stations that save a master the most: a heaviest common subsequence.

import ../budget { Budget, times }
import ../origins { Origin }
import ../problem { Symbol }
import ./shop { Shop }

// The stations from `from` up to, but not including, `to`.
pub data Stretch { from: Size, to: Size } where from <= to

type Choice = buy | keep | take_out

const steps_per_cell = 2
const steps_per_call = 100

// Returns an origin for each symbol, or none if the budget can pay for nothing. If it can't pay to
// try every station for every symbol, it tries a band of those that are about as far along.
pub fn match_up(
  shop: Shop,
  symbols: [Symbol],
  stretch: Stretch,
  edit budget: Budget,
) -> List<Origin>? {
  claim budget.left <= old budget.left

  line = shop.line[stretch.from..stretch.to]
  if not budget.spend(steps_per_call + times(symbols.size + line.size, 4)) { return none }
  width = min(line.size, budget.left / steps_per_cell / max(1, symbols.size))
  if not budget.spend(steps_per_cell * times(width, symbols.size)) { return none }

  firsts = List.filled_by(symbols.size, at => {
    middle = Int(i128(at) * line.size / symbols.size)
    (middle - width / 2).clamp(0, line.size - width)
  })

  // `saved[n]` is the most that the symbols so far can save with the first `n` stations.
  var saved = List.filled(line.size + 1, 0), choices = List.filled(width * symbols.size, Choice.buy)
  for at, symbol in symbols {
    first = firsts[at]
    add_row(
      symbol,
      shop.problem.costs[symbol],
      line[first..first + width],
      edit saved[first..first + width + 1],
      edit choices[at * width..(at + 1) * width],
    )
  }

  var origins = List<Origin>.filled(symbols.size, :new), end = line.size
  for at, first in reverse firsts {
    row = choices[at * width..(at + 1) * width]
    end = min(end, first + width)
    while end > first and row[end - first - 1] == :take_out { end -= 1 }
    if end > first and row[end - first - 1] == :keep {
      end -= 1
      origins[at] = :kept(stretch.from + end)
    }
  }

  origins
}

// A tie goes to the earlier station, which leaves more of the line for what comes after.
fn add_row(symbol: Symbol, cost: Int, band: [Symbol], edit saved: [Int], edit choices: [Choice]) {
  var before = saved[0], most = saved[0]
  for k, standing in band {
    by_buying = saved[k + 1]
    by_keeping = if standing == symbol { before + cost } else { -1 }
    choices[k] = if most >= max(by_buying, by_keeping) {
      :take_out
    } else if by_keeping > by_buying {
      :keep
    } else {
      :buy
    }

    most = max(most, max(by_buying, by_keeping))
    saved[k + 1] = most
    before = by_buying
  }
}
