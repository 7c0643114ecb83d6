// With gaps, an idle station is in no input's way. So the least that a plan can add is the cost of
// the cheapest master for the inputs and the line together, less the cost of the line.

import ../problem { Problem, Symbol }
import ./draft { Slot }
import ./shop { Shop }

// `problem` has some of the shop's inputs, and then `line`, which is the stations that they could
// use.
pub data Joint { problem: Problem, line: List<Symbol>, line_cost: Int }

// `chosen` has the indexes of the inputs.
pub fn Joint.new(shop: Shop, chosen: [Int]) -> Joint {
  var inputs = chosen.map(i => shop.problem.inputs[i])
  var is_wanted = List.filled(shop.problem.costs.size + 1, false)
  for input in inputs {
    for symbol in input { is_wanted[symbol] = true }
  }

  line = shop.line.filter(symbol => is_wanted[symbol])
  inputs.push(line)
  costs = costs_that_fit(inputs, shop.problem.costs)
  line_cost = line.sum(symbol => costs[symbol])
  problem = Problem { inputs, costs }
  Joint { problem, line, line_cost }
}

// With the line's, the costs may add up to more than an Int holds, and then the dearest symbols are
// marked down. A bound is still true at lower costs, and a plan is priced at the real ones.
fn costs_that_fit(inputs: [List<Symbol>], costs: [Int]) -> List<Int> {
  total = inputs.sum(input => input.sum(symbol => i128(costs[symbol])))
  if total <= Int.max_value() { return costs }

  most = Int.max_value() / inputs.sum(input => input.size)
  costs.map(cost => min(cost, most))
}

// Turns a lower bound for `problem` into one on what a plan adds, with either fit.
pub fn Joint.added_bound(self, bound: Int) -> Int { bound - @line_cost }

// Finds the standing stations in a master for `problem`, and puts back those that were left out.
pub fn Joint.slots(self, shop: Shop, master: [Symbol]) -> List<Slot> {
  var slots = List<Slot>(), at = 0, found = 0
  for station, symbol in shop.line {
    if @line.get(found) == symbol {
      passed = master[at..].find(symbol) else panic("a master has each of its inputs")
      for bought in master[at..at + passed] { slots.push(Slot { symbol: bought }) }
      at += passed + 1
      found += 1
    }

    slots.push(Slot { symbol, origin: :kept(station) })
  }

  slots + master[at..].map(symbol => Slot { symbol })
}
