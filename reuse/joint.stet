// With gaps, an idle station is in no input's way. So the least that a plan can add is the cost of
// the cheapest master for the inputs and the line together, less the cost of the line.

import ../problem { Problem, Symbol, price_of }
import ./draft { Draft, Slot, is_bound }
import ./proofs/bounds { is_no_dearer }
import ./shop { Shop }

// `problem` has some of the shop's inputs, and then `line`, which is the stations that they could
// use.
pub data Joint { problem: Problem, line: List<Symbol>, line_cost: Int }

pub spec fn Joint.gives_bounds_for(self, shop: Shop) -> Bool {
  every bound: Int {
    if @problem.is_lower_bound(bound) { is_bound(shop, bound - @line_cost) }
  }
}

// `chosen` has the indexes of the inputs.
pub fn Joint.new(shop: Shop, chosen: [Int]) -> Joint {
  claim result.gives_bounds_for(shop)

  var inputs = chosen.map(i => shop.problem.inputs[i])
  is_wanted = symbols_in(inputs, shop.problem.costs.size)
  line = shop.line.filter(symbol => is_wanted.get(symbol) == true)
  inputs.push(line)
  costs = costs_that_fit(inputs, shop.problem.costs)
  line_cost = line.sum(symbol => costs[symbol])
  problem = Problem { inputs, costs }
  prove line_cost == price_of(problem, line) and line == bounds.wanted_from(shop.line, is_wanted, 0)
  prove every bound: Int {
    every rival: Draft {
      if problem.is_lower_bound(bound) and rival.is_plan_for(shop) {
        bound - line_cost <= rival.added(shop)
      }
    }
  } by {
    bounds.a_plan_serves_the_line_too(shop, problem, is_wanted, bound, rival)
  }

  Joint { problem, line, line_cost }
}

// Whether some input has each symbol, of so many.
pub fn symbols_in(inputs: [List<Symbol>], count: Size) -> List<Bool> {
  claim every input in inputs {
    every symbol in input { result.get(symbol) == true }
  }

  var is_there = List.filled(count, false)
  for input in inputs {
    for symbol in input { is_there[symbol] = true }
  }

  is_there
}

// With the line's, the costs may add up to more than an Int holds, and then the dearest symbols are
// marked down. A bound is still true at lower costs, and a plan is priced at the real ones.
fn costs_that_fit(inputs: [List<Symbol>], costs: [Int]) -> List<Int> {
  claim is_no_dearer(result, costs)

  total = inputs.sum(input => input.sum(symbol => i128(costs[symbol])))
  if total <= Int.max_value() { return costs }

  most = Int.max_value() / inputs.sum(input => input.size)
  costs.map(cost => min(cost, most))
}

// Turns a lower bound for `problem` into one on what a plan adds, with either fit.
pub fn Joint.added_bound(self, bound: Int) -> Int { bound - @line_cost }

// Finds the standing stations in a master for `problem`, and puts back those that were left out.
pub fn Joint.slots(self, shop: Shop, master: [Symbol]) -> List<Slot> {
  var slots = List<Slot>(), at = 0, found = 0
  for station, symbol in shop.line {
    if @line.get(found) == symbol {
      passed = master[at..].find(symbol) else panic("a master has each of its inputs")
      for bought in master[at..at + passed] { slots.push(Slot { symbol: bought }) }
      at += passed + 1
      found += 1
    }

    slots.push(Slot { symbol, origin: :kept(station) })
  }

  slots + master[at..].map(symbol => Slot { symbol })
}
