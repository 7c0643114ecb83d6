// The form that the searches work on, with numbers in place of the caller's symbols.

// Symbols are numbered from 0, in the order that they first appear.
pub type Symbol = Int

// No cost is negative, and the cost of all the inputs together fits in an Int.
pub data Problem { inputs: List<List<Symbol>>, costs: List<Int> }

// Returns the problem, and the caller's symbol for each number.
pub fn number_symbols<T: Key + Copy + Owned>(
  inputs: [List<T>],
  cost_of: pure fn(T) -> Int,
) -> (Problem, List<T>) {
  var numbers = Map<T, Symbol>()
  numbered = inputs.map(input => input.map(symbol => numbers.get_or_insert(symbol, numbers.size)))
  alphabet = numbers.keys()
  (Problem { inputs: numbered, costs: alphabet.map(cost_of) }, alphabet)
}

// A lower bound: a master has each symbol at least as many times as any one input does.
pub fn Problem.count_bound(self) -> Int {
  var most = List.filled(@costs.size, 0), counts = List.filled(@costs.size, 0), bound = 0
  for input in @inputs {
    for symbol in input {
      counts[symbol] += 1
      if counts[symbol] > most[symbol] {
        most[symbol] += 1
        bound += @costs[symbol]
      }
    }

    for symbol in input { counts[symbol] = 0 }
  }

  bound
}

pub fn Problem.cost_of(self, symbols: [Symbol]) -> Int { symbols.sum(symbol => @costs[symbol]) }
