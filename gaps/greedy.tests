import random
import ../support/samples { noise }

test "the majority goes first" {
  expect merge(Problem { inputs: [[1, 0], [0, 1], [0, 1]], costs: [1, 1] }) == [0, 1, 0]
}

test "inputs that agree on an order of the symbols use each symbol once" {
  inputs: List<List<Symbol>> = [[2, 3], [2, 4], [2, 3, 4], [1, 2], [0, 1]]
  expect merge(Problem { inputs, costs: [1, 1, 1, 1, 1] }) == [0, 1, 2, 3, 4]
}

test "a symbol that costs nothing never waits" {
  expect merge(Problem { inputs: [[1, 0], [0, 1], [0, 1]], costs: [1, 0] }) == [1, 0, 1]
}

// Counts every vote afresh for each symbol of the draft.
fn merge_slowly(problem: Problem) -> List<Symbol> {
  var rests = copy problem.inputs, draft = List<Symbol>()
  loop {
    awaited = rests.filter_map(rest => rest.first())
    winner = awaited.min_by(symbol => -score(symbol, rests, problem.costs)) else return draft
    draft.push(winner)
    rests = rests.map(rest => copy rest[Int(rest.first() == winner)..])
  }
}

fn score(symbol: Symbol, rests: [List<Symbol>], costs: [Int]) -> F64 {
  waiting = rests.filter(rest => rest.first() == symbol)
  users = rests.count(rest => rest.has(symbol))
  if costs[symbol] == 0 or waiting.size == users { return F64.infinity() }
  F64(waiting.sum(rest => rest.sum(step => costs[step]))) / F64(users)
}

test "the running tallies choose as a full count would" (seed: u64) {
  var rng = random.new(seed)
  costs = noise(edit rng, 1 + rng.below(12), 4)
  inputs = List.filled_by(rng.below(12), _ => noise(edit rng, rng.below(10), costs.size))
  problem = Problem { inputs, costs }
  expect merge(problem) == merge_slowly(problem)
}
