// Finds where one more run adds the least to a lineup.
//
// The master is cut after some run, and what crosses the cut is repeated on its right. The new run
// then overlaps both sides as far as it can. All of that comes to some symbols inserted at the cut.

import ../budget { Budget }
import ../origins { Origin }
import ../problem { Symbol }
import ./draft { added_cost }
import ./lineup { Lineup, Run }
import ./matching { Stretch, match_up }
import ./shop { Shop }

// `size` symbols go in at position `at`, and the run starts `left` symbols before them.
data Cut { at: Size, left: Size, size: Size }

// What it takes from a budget to go through a lineup once.
pub fn steps_to_scan(lineup: Lineup) -> Size {
  300 + 6 * lineup.symbols.size + 10 * lineup.runs.size
}

// If the budget can't pay to look for a place, the run goes at the end, which the caller pays for.
internal fn insert(shop: Shop, input: Size, edit lineup: Lineup, edit budget: Budget) {
  claim budget.left <= old budget.left

  word = shop.problem.inputs[input]
  if not budget.spend(steps_to_scan(lineup) + 20 * word.size) {
    left = overlaps(lineup.symbols.last_items(word.size), word).last() else never
    splice(input, word, Cut { at: lineup.symbols.size, left, size: word.size - left }, edit lineup)
    return
  }

  cut = cheapest_cut(shop, word, lineup, edit budget)
  splice(input, word, cut, edit lineup)
  if cut.size == 0 { return }

  end = min(cut.at + cut.size + word.size, lineup.symbols.size)
  budget.lend(budget.left / 8, (edit share) => {
    lineup.rematch(shop, max(0, cut.at - word.size), end, edit share)
  })
}

fn cheapest_cut(shop: Shop, word: [Symbol], lineup: Lineup, edit budget: Budget) -> Cut {
  claim budget.left <= old budget.left

  master = lineup.symbols
  lefts = overlaps(master, word)
  if lefts.find(word.size) is some(at) { return Cut { at, left: word.size, size: 0 } }

  rights = overlaps(master.reversed(), word.reversed())
  (word_costs, master_costs) = (running_costs(shop, word), running_costs(shop, master))
  var gaps = idle_gaps(lineup.origins, shop.line.size)
  var best = Cut { at: master.size, left: 0, size: word.size }, least = word_costs[word.size]
  var next_start = master.size
  for k in reverse -1..lineup.runs.size {
    run = lineup.runs.get(k) else Run { input: 0, start: 0, end: 0 }

    // A cut after a run that lies inside another would leave idle positions behind.
    if k >= 0 and run.start >= next_start { continue }

    (at, resume) = (run.end, replace(edit next_start, run.start))
    size = word.size - lefts[at] + at - resume - rights[master.size - resume]
    if size < 0 { continue }

    cut = Cut { at, left: lefts[at], size }
    own = min(size, word.size - cut.left)
    var cost = (word_costs[cut.left + own] - word_costs[cut.left])
      + (master_costs[at] - master_costs[at - (size - own)])
    while gaps.last() is some(gap) and gap.first > at { _ = gaps.pop() }
    if gaps.last() is some(gap) and at <= gap.last and budget.spend(size) {
      symbols = cut.symbols(word, master)
      budget.lend(budget.left / 8, (edit share) => {
        origins = match_up(shop, symbols, gap.idle, edit share) else return
        cost = added_cost(shop, symbols, origins)
      })
    }

    if cost < least { (best, least) = (cut, cost) }
  }

  best
}

// They're the rest of the word, and then what's repeated.
fn Cut.symbols(self, word: [Symbol], master: [Symbol]) -> List<Symbol> {
  own = word[@left..].first_items(@size)
  own + master[..@at].last_items(@size - own.size)
}

fn splice(input: Size, word: [Symbol], cut: Cut, edit lineup: Lineup) {
  inserted = cut.symbols(word, lineup.symbols)
  symbols = inserted + lineup.symbols.split_off(cut.at)
  origins = List.filled(cut.size, Origin.new) + lineup.origins.split_off(cut.at)
  lineup.symbols.append(symbols)
  lineup.origins.append(origins)
  first_moved = lineup.runs.partition_point(run => run.end <= cut.at)
  for edit run in lineup.runs[first_moved..] {
    run.start += cut.size
    run.end += cut.size
  }

  added = Run { input, start: cut.at - cut.left, end: cut.at - cut.left + word.size }
  lineup.runs.insert(lineup.runs.partition_point(run => run.rank() <= added.rank()), added)
}

// Symbols that go in at a position from `first` to `last` may use the `idle` stations.
data Gap { first: Size, last: Size, idle: Stretch }

fn idle_gaps(origins: [Origin], stations: Size) -> List<Gap> {
  var gaps = List<Gap>(), first = 0, from = 0
  for last in 0..origins.size + 1 {
    :kept(to) = (origins.get(last) else :kept(stations)) else continue
    if from < to { gaps.push(Gap { first, last, idle: Stretch { from, to } }) }
    (first, from) = (last + 1, to + 1)
  }

  gaps
}

// The cost of each number of the first symbols, from none to all.
fn running_costs(shop: Shop, symbols: [Symbol]) -> List<Int> {
  var costs = List.filled(symbols.size + 1, 0)
  for at, symbol in symbols { costs[at + 1] = costs[at] + shop.problem.costs[symbol] }
  costs
}

// For each number of the text's first symbols, how much of the start of `word` they end with.
// This is Knuth, Morris and Pratt's method.
fn overlaps(text: [Symbol], word: [Symbol]) -> List<Int> {
  var borders = List.filled(word.size + 1, 0), sizes = List.filled(text.size + 1, 0), size = 0
  for at in 1..word.size {
    borders[at + 1] = extended(word, borders, borders[at], word[at])
  }

  for at, symbol in text {
    size = extended(word, borders, size, symbol)
    sizes[at + 1] = size
  }

  sizes
}

fn extended(word: [Symbol], borders: [Int], overlap: Int, symbol: Symbol) -> Int {
  proved require are_shorter(borders)
  claim result <= overlap + 1

  var size = overlap
  while size > 0 and word.get(size) != symbol {
    decreases size

    size = borders[size]
  }

  size + Int(word.get(size) == symbol)
}

spec fn are_shorter(borders: [Int]) -> Bool {
  every size in 1..borders.size { borders[size] < size }
}
