// Chooses the standing stations that save a master the most: a heaviest common subsequence.

import ../budget { Budget, times }
import ../origins { Origin }
import ../problem { Symbol }
import ./anchors { Anchor, anchor_size, find_anchors }
import ./draft { added_cost }
import ./shop { Shop }

// The stations from `from` up to, but not including, `to`.
pub data Stretch { from: Size, to: Size } where from <= to

fn Stretch.size(self) -> Size { @to - @from }

type Choice = buy | keep | take_out

const steps_per_cell = 2
const steps_per_call = 100

// Returns an origin for each symbol, or none if the budget can pay for nothing. They're the best
// if it can pay to try every station for every symbol, or if either side holds all of the other.
pub fn match_up(
  shop: Shop,
  symbols: [Symbol],
  stretch: Stretch,
  edit budget: Budget,
) -> List<Origin>? {
  claim budget.left <= old budget.left

  if not budget.spend(steps_per_call + times(symbols.size + stretch.size(), 4)) { return none }

  if match_exactly(shop, symbols, stretch, edit budget) is some(origins) { return origins }
  if match_all_of_shorter(shop, symbols, stretch) is some(origins) { return origins }

  // Anchors can mislead, as where a short stretch has moved a long way.
  anchored = match_by_anchors(shop, symbols, stretch, edit budget)
  banded = match_in_widest_band(shop, symbols, stretch, edit budget)
  if added_cost(shop, symbols, anchored) < added_cost(shop, symbols, banded) {
    anchored
  } else {
    banded
  }
}

// Tries every station for every symbol, if the budget can pay for that.
fn match_exactly(
  shop: Shop,
  symbols: [Symbol],
  stretch: Stretch,
  edit budget: Budget,
) -> List<Origin>? {
  match_in_band(shop, symbols, stretch, stretch.size(), edit budget)
}

// Keeps every station, or finds one for every symbol, if either can be done.
fn match_all_of_shorter(shop: Shop, symbols: [Symbol], stretch: Stretch) -> List<Origin>? {
  has_gained = symbols.size > stretch.size()
  var origins = List.filled(symbols.size, Origin.new), station = Int(stretch.from)
  for at, symbol in symbols {
    if not has_gained { station += try shop.line[station..stretch.to].find(symbol) }
    if station < stretch.to and shop.line[station] == symbol {
      origins[at] = :kept(station)
      station += 1
    }
  }

  if has_gained and station < stretch.to { none } else { origins }
}

// Builds on the long stretches that the two share, and keeps nothing if there are none. It leaves
// some of the budget for a match without them.
fn match_by_anchors(
  shop: Shop,
  symbols: [Symbol],
  stretch: Stretch,
  edit budget: Budget,
) -> List<Origin> {
  claim budget.left <= old budget.left

  line = shop.line[stretch.from..stretch.to]
  var found = List<Anchor>(), origins = List.filled(symbols.size, Origin.new)
  budget.lend(budget.left / 4, (edit share) => { found = find_anchors(symbols, line, edit share) })
  if not found.is_empty() {
    budget.lend(budget.left / 4 * 3, (edit share) => {
      origins = match_around(found, shop, symbols, stretch, edit share)
    })
  }

  origins
}

// Keeps the anchors' stations, and matches what's between them in the widest band that's
// affordable.
fn match_around(
  found: [Anchor],
  shop: Shop,
  symbols: [Symbol],
  stretch: Stretch,
  edit budget: Budget,
) -> List<Origin> {
  claim budget.left <= old budget.left

  widest = budget.left / steps_per_cell / max(1, symbols.size - anchor_size * found.size)
  var origins = List<Origin>(), from = stretch.from
  for k in 0..found.size + 1 {
    next = found.get(k) else Anchor { at: symbols.size, station: stretch.size() }
    (between, to) = (symbols[origins.size..next.at], stretch.from + next.station)
    width = min(to - from, widest)
    origins.append(
      match_in_band(shop, between, Stretch { from, to }, width, edit budget) else never
    )
    if k < found.size {
      from = to + anchor_size
      for station in to..from { origins.push(:kept(station)) }
    }
  }

  origins
}

// Tries as many stations for each symbol as the budget can pay for.
fn match_in_widest_band(
  shop: Shop,
  symbols: [Symbol],
  stretch: Stretch,
  edit budget: Budget,
) -> List<Origin> {
  width = min(stretch.size(), budget.left / steps_per_cell / max(1, symbols.size))
  match_in_band(shop, symbols, stretch, width, edit budget) else never
}

// For each symbol, it tries `width` of the stations that are about as far along. It's none if the
// budget can't pay for that.
fn match_in_band(
  shop: Shop,
  symbols: [Symbol],
  stretch: Stretch,
  width: Size,
  edit budget: Budget,
) -> List<Origin>? {
  claim budget.left <= old budget.left

  if not budget.spend(steps_per_cell * times(width, symbols.size)) { return none }

  line = shop.line[stretch.from..stretch.to]
  firsts = List.filled_by(symbols.size, at => {
    middle = Int(i128(at) * line.size / symbols.size)
    (middle - width / 2).clamp(0, line.size - width)
  })

  // `saved[n]` is the most that the symbols so far can save with the first `n` stations.
  var saved = List.filled(line.size + 1, 0), choices = List.filled(width * symbols.size, Choice.buy)
  for at, symbol in symbols {
    first = firsts[at]
    add_row(
      symbol,
      shop.problem.costs[symbol],
      line[first..first + width],
      edit saved[first..first + width + 1],
      edit choices[at * width..(at + 1) * width],
    )
  }

  var origins = List<Origin>.filled(symbols.size, :new), end = line.size
  for at, first in reverse firsts {
    row = choices[at * width..(at + 1) * width]
    end = min(end, first + width)
    while end > first and row[end - first - 1] == :take_out { end -= 1 }
    if end > first and row[end - first - 1] == :keep {
      end -= 1
      origins[at] = :kept(stretch.from + end)
    }
  }

  origins
}

// A tie goes to the earlier station, which leaves more of the line for what comes after.
fn add_row(symbol: Symbol, cost: Int, band: [Symbol], edit saved: [Int], edit choices: [Choice]) {
  var before = saved[0], most = saved[0]
  for k, standing in band {
    by_buying = saved[k + 1]
    by_keeping = if standing == symbol { before + cost } else { -1 }
    choices[k] = if most >= max(by_buying, by_keeping) {
      :take_out
    } else if by_keeping > by_buying {
      :keep
    } else {
      :buy
    }

    most = max(most, max(by_buying, by_keeping))
    saved[k + 1] = most
    before = by_buying
  }
}
