part of mine

spec fn is_numbered_line<T: Exact + Equal>(line: [Int], alphabet: [T], mine: [T]) -> Bool {
  line.size == mine.size and every station in 0..line.size {
    0 <= line[station] <= alphabet.size and every number, symbol in alphabet {
      (line[station] == number) == (mine[station] == symbol)
    }
  }
}

// An input stops at the same stations, whether or not the symbols are numbered.
proof fn routes_carry_over<T: Exact + Equal>(
  numbered: Problem,
  alphabet: [T],
  line: [Int],
  mine: [T],
  inputs: [List<T>],
  cost_of: fn(T) -> Int,
  fit: Fit,
  routes: [List<Int>?],
) {
  require is_numbering(numbered, alphabet, inputs, cost_of), is_numbered_line(line, alphabet, mine)
  require are_routes(routes, line, numbered.inputs, fit)
  claim are_routes(routes, mine, inputs, fit)
}

// The symbols are those of the `kept` stations, in their order.
spec fn are_kept<T: Exact + Equal>(symbols: [T], line: [T], kept: [Int]) -> Bool {
  symbols.size == kept.size and every at, station in kept {
    0 <= station < line.size
      and line[station] == symbols[at]
      and every earlier in 0..at { kept[earlier] < station }
  }
}

// Dropping stations from the caller's own master never makes it dearer.
proof fn a_part_is_no_worse<T: Exact + Equal>(
  mine: [T],
  inputs: [List<T>],
  cost_of: fn(T) -> Int,
  fit: Fit,
  kept: [Int],
  symbols: [T],
  positions: [List<Int>],
) {
  require has_no_negative_cost(inputs, cost_of)
  require are_kept(symbols, mine, kept), is_sound(symbols, positions, inputs, fit)
  claim is_no_worse(symbols, symbols.sum(cost_of), mine, prices_of(mine, inputs, cost_of))

  (costs, prices) = (symbols.map(cost_of), prices_of(mine, inputs, cost_of))

  // Some input stops at each kept station, so none of them was taken to be free.
  prove every at, station in kept { costs[at] == prices[station] } by {
    prove is_used(at, positions)
    prove any input in inputs { input.has(symbols[at]) }
  }

  dropping_saves(mine, prices, symbols, costs, kept, symbols.size, mine.size)
}

// An empty master only holds empty inputs, and those need no station.
pub proof fn an_empty_master_is_no_worse<T: Exact + Equal>(
  mine: [T],
  inputs: [List<T>],
  cost_of: fn(T) -> Int,
  fit: Fit,
  symbols: [T],
  positions: [List<Int>],
) {
  require mine.is_empty(),
    layout.reads_back(symbols, positions, inputs),
    layout.uses_every_position(symbols.size, positions)
  claim if holds_all(mine, inputs, fit) {
    symbols.is_empty() and is_no_worse(symbols, 0, mine, prices_of(mine, inputs, cost_of))
  }
}

// The first `count` symbols are kept from the stations before `end`.
proof fn dropping_saves<T: Exact + Equal>(
  mine: [T],
  prices: [Int],
  symbols: [T],
  costs: [Int],
  kept: [Int],
  count: Int,
  end: Int,
) {
  require are_kept(symbols, mine, kept), are_kept(costs, prices, kept)
  require prices.size == mine.size, every price in prices { price >= 0 }
  require 0 <= count <= symbols.size, 0 <= end <= mine.size, count == 0 or kept[count - 1] < end
  decreases end
  claim costs[..count].sum() <= prices[..end].sum()
  claim if costs[..count].sum() == prices[..end].sum() and not prices.has(0) {
    count == end and every at in 0..count { symbols[at] == mine[at] }
  }

  if end > 0 {
    is_kept = count > 0 and kept[count - 1] == end - 1
    dropping_saves(mine, prices, symbols, costs, kept, count - Int(is_kept), end - 1)
  }
}
