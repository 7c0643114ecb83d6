part of problem

spec fn keys_of<T: Key + Copy + Owned>(numbers: Map<T, Symbol>) -> List<T> {
  numbers.entry_list().map(entry => entry.key)
}

spec fn counts_up<T: Key + Copy + Owned>(numbers: Map<T, Symbol>) -> Bool {
  every number, entry in numbers.entry_list() { entry.value == number }
}

// A master for the caller's inputs can be numbered too, and then costs no more than it did.
pub proof fn bound_carries_over<T: Equal + Owned>(
  problem: Problem,
  alphabet: [T],
  inputs: [List<T>],
  cost_of: fn(T) -> Int,
  bound: Int,
  rival: Rival<T>,
) {
  require is_numbering(problem, alphabet, inputs, cost_of), rival.serves(inputs, cost_of)
  require problem.is_lower_bound(bound)
    or (problem.is_unbroken_bound(bound) and has_no_gaps(rival.positions))
  claim bound <= rival.costs.sum()

  symbols = numbered_symbols(rival, alphabet)

  bound_applies(problem, bound, Layout<Symbol> { symbols, positions: rival.positions })
  costs_no_more(problem, symbols, rival.costs)
}

// An idle position gets -1, which is free.
pub spec fn numbered_symbols<T: Equal + Owned>(rival: Rival<T>, alphabet: [T]) -> List<Int> {
  opaque

  claim result.size == rival.symbols.size
  claim every at, symbol in rival.symbols {
    result[at] == if is_used(at, rival.positions) { number_of(symbol, alphabet) } else { -1 }
  }

  range_list(0, rival.symbols.size).map(at => if is_used(at, rival.positions) {
    number_of(rival.symbols[at], alphabet)
  } else {
    -1
  })
}

proof fn costs_no_more(problem: Problem, numbered: [Int], costs: [Int]) {
  require numbered.size == costs.size,
    every at, cost in costs { problem.price(numbered[at]) <= cost }
  claim numbered.sum(symbol => problem.price(symbol)) <= costs.sum()

  last = costs.size - 1
  if last >= 0 { costs_no_more(problem, numbered[..last], costs[..last]) }
}

pub proof fn bound_applies(problem: Problem, bound: Int, master: Layout<Symbol>) {
  require reads_back(master.symbols, master.positions, problem.inputs)
  require problem.is_lower_bound(bound)
    or (problem.is_unbroken_bound(bound) and has_no_gaps(master.positions))
  claim bound <= master.symbols.sum(symbol => problem.price(symbol))

  prove every i, input in problem.inputs { finishes(master.symbols, input, 0) } by {
    positions_finish(master.symbols, master.positions[i], input, 0, 0)
  }
}

pub proof fn Problem.bound_holds_for_runs(self, bound: Int) {
  require @is_lower_bound(bound)
  claim @is_unbroken_bound(bound)

  prove every master: Layout<Symbol> {
    if @has_runs_in(master) { bound <= master.symbols.sum(symbol => @price(symbol)) }
  } by {
    bound_applies(self, bound, master)
  }
}

spec fn number_of<T: Exact + Equal>(symbol: T, alphabet: [T]) -> Int {
  claim -1 <= result < alphabet.size
  claim if result >= 0 {
    alphabet[result] == symbol
  } else {
    every other in alphabet { other != symbol }
  }

  alphabet.find_where(other => other == symbol) else -1
}

// Taking each step as early as it can go never falls behind any other way to place the input.
proof fn positions_finish(master: [Int], positions: [Int], input: [Int], at: Int, done: Int) {
  require positions.size == input.size, reads_start_of(master, positions, input)
  require 0 <= at <= master.size,
    0 <= done <= input.size,
    done == input.size or at <= positions[done]
  decreases master.size - at
  claim finishes(master[at..], input, done)

  if at < master.size {
    next = if input.get(done) == master[at] { done + 1 } else { done }
    positions_finish(master, positions, input, at + 1, next)
  }
}

// A master for all of the inputs is also one for some of them.
pub proof fn Problem.bound_holds_for_more(self, whole: Problem, bound: Int) {
  require @is_lower_bound(bound),
    @costs == whole.costs,
    every input in @inputs { whole.inputs.has(input) }
  claim whole.is_lower_bound(bound)
}

pub proof fn Problem.parts_cost_less(self, i: Int, at: Int) {
  spec input = @input(i)

  require 0 <= at <= input.size

  claim price_of(self, input[..at]) + price_of(self, input[at..])
    == price_of(self, input)
    <= @total()
}
