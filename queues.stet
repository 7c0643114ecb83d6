// The inputs that wait for each symbol, so that they can be found without a look at the rest.

import ./proofs/lists { are_different }

pub type Queues<T: Key + Copy + Owned> { by_symbol: Map<T, List<Int>> }
  claim every _, queue in @by_symbol { are_different(queue) }

pub fn Queues.has(self, input: Int, symbol: T) -> Bool {
  @by_symbol.get(symbol) is some(queue) and queue.has(input)
}

pub fn Queues.new() -> Queues<T> {
  claim every i: Int {
    every symbol: T { not result.has(i, symbol) }
  }

  Queues { by_symbol: Map() }
}

internal fn Queues.join(edit self, input: Int, symbol: T) {
  proved require not @has(input, symbol)
  claim every i: Int {
    every other: T {
      @has(i, other) == ((old self).has(i, other) or (i == input and other == symbol))
    }
  }

  @by_symbol.get_or_insert(symbol, []).push(input)
}

// Empties a symbol's queue, and returns the inputs that were in it.
pub fn Queues.call(edit self, symbol: T) -> List<Int> {
  claim are_different(result) and every i: Int { result.has(i) == (old self).has(i, symbol) }
  claim every i: Int {
    every other: T {
      @has(i, other) == ((old self).has(i, other) and other != symbol)
    }
  }

  @by_symbol.swap_remove(symbol) else []
}
