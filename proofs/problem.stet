part of problem

spec fn keys_of<T: Key + Copy + Owned>(numbers: Map<T, Symbol>) -> List<T> {
  numbers.entry_list().map(entry => entry.key)
}

spec fn counts_up<T: Key + Copy + Owned>(numbers: Map<T, Symbol>) -> Bool {
  every number, entry in numbers.entry_list() { entry.value == number }
}

// A master for the caller's inputs can be numbered too, and then costs no more than it did.
pub proof fn bound_carries_over<T: Exact + Equal>(
  problem: Problem,
  alphabet: [T],
  inputs: [List<T>],
  cost_of: fn(T) -> Int,
  bound: Int,
  master: [T],
  positions: [List<Int>],
) {
  require is_numbering(problem, alphabet, inputs, cost_of), problem.is_lower_bound(bound)
  require reads_back(master, positions, inputs), every symbol in master { cost_of(symbol) >= 0 }
  claim bound <= master.sum(cost_of)

  numbered = master.map(symbol => number_of(symbol, alphabet))
  numbering_reads_back(problem, alphabet, inputs, cost_of, master, positions)
  prove every i, input in problem.inputs { finishes(numbered, input, 0) } by {
    positions_finish(numbered, positions[i], input, 0, 0)
  }

  bound_applies(problem, bound, numbered)
  numbering_costs_no_more(problem, alphabet, cost_of, master)
}

pub proof fn bound_applies(problem: Problem, bound: Int, master: [Int]) {
  require problem.is_lower_bound(bound),
    every input in problem.inputs { finishes(master, input, 0) }
  require master.size <= 1 << 48,
    every symbol in master { Int.min_value() <= symbol <= Int.max_value() }
  claim bound <= master.sum(symbol => problem.price(symbol))
}

spec fn number_of<T: Exact + Equal>(symbol: T, alphabet: [T]) -> Int {
  claim -1 <= result < alphabet.size
  claim if result >= 0 {
    alphabet[result] == symbol
  } else {
    every other in alphabet { other != symbol }
  }

  alphabet.find_where(other => other == symbol) else -1
}

proof fn numbering_reads_back<T: Exact + Equal>(
  problem: Problem,
  alphabet: [T],
  inputs: [List<T>],
  cost_of: fn(T) -> Int,
  master: [T],
  positions: [List<Int>],
) {
  require is_numbering(problem, alphabet, inputs, cost_of), reads_back(master, positions, inputs)
  claim reads_back(master.map(symbol => number_of(symbol, alphabet)), positions, problem.inputs)
}

proof fn numbering_costs_no_more<T: Exact + Equal>(
  problem: Problem,
  alphabet: [T],
  cost_of: fn(T) -> Int,
  master: [T],
) {
  require problem.costs.size == alphabet.size, every symbol in master { cost_of(symbol) >= 0 }
  require every number, symbol in alphabet { problem.costs[number] == cost_of(symbol) }
  claim master.map(symbol => number_of(symbol, alphabet)).sum(symbol => problem.price(symbol))
    <= master.sum(cost_of)
}

// Taking each step as early as it can go never falls behind any other way to place the input.
proof fn positions_finish(master: [Int], positions: [Int], input: [Int], at: Int, done: Int) {
  require positions.size == input.size, reads_start_of(master, positions, input)
  require 0 <= at <= master.size,
    0 <= done <= input.size,
    done == input.size or at <= positions[done]
  decreases master.size - at
  claim finishes(master[at..], input, done)

  if at < master.size {
    next = if input.get(done) == master[at] { done + 1 } else { done }
    positions_finish(master, positions, input, at + 1, next)
    prove master[at..][1..] == master[at + 1..]
  }
}
