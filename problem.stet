// The form that the searches work on, with numbers in place of the caller's symbols.

import ./layout { Layout, Rival, has_no_gaps, is_used, reads_back, reads_start_of }
import ./proofs/counting { most_left, priced, times_before }
import ./proofs/lists { are_different }
import ./proofs/optimum { start_of }

part proofs/problem

// Symbols are numbered from 0, in the order that they first appear.
pub type Symbol = Int

// The searches keep step numbers and input numbers in 32 bits.
pub const max_size = (1 << 32) - 1

pub data Problem { inputs: List<List<Symbol>>, costs: List<Int> }
  where costs.all(cost => cost >= 0)
    and inputs.all(input => input.all(symbol => 0 <= symbol < costs.size))
    and totals_fit(inputs, costs)

pub spec fn Problem.input(self, i: Int) -> List<Int> {
  if 0 <= i < @inputs.size { @inputs[i] } else { [] }
}

// A symbol that no input has is taken to be free.
pub spec fn Problem.price(self, symbol: Int) -> Int {
  claim result >= 0

  @costs.get(symbol) else 0
}

pub spec fn price_of(problem: Problem, word: [Int]) -> Int {
  claim result >= 0

  word.sum(symbol => problem.price(symbol))
}

// What the inputs cost, laid end to end.
pub spec fn Problem.total(self) -> Int {
  claim 0 <= result <= Int.max_value()

  @inputs.sum(input => price_of(self, input))
}

// Whether one more input would be within the limit on size.
pub fn Problem.has_room_for(self, input: [Symbol]) -> Bool {
  claim never panics

  max(@inputs.size + 1, @inputs.sum(each => each.size) + input.size) <= max_size
}

pub spec fn Problem.has_symbols(self, word: [Int]) -> Bool {
  every symbol in word { 0 <= symbol < @costs.size }
}

// The master has the input's steps in order, with or without gaps, apart from the first `done`.
pub spec fn finishes(master: [Int], input: [Int], done: Int) -> Bool {
  first = master.first() else return done >= input.size
  finishes(master[1..], input, if input.get(done) == first { done + 1 } else { done })
}

// No master that contains every input costs less than `bound`.
pub spec fn Problem.is_lower_bound(self, bound: Int) -> Bool {
  every master: List<Symbol> {
    if every input in @inputs { finishes(master, input, 0) } {
      bound <= master.sum(symbol => @price(symbol))
    }
  }
}

pub spec fn Problem.has_runs_in(self, master: Layout<Symbol>) -> Bool {
  reads_back(master.symbols, master.positions, @inputs) and has_no_gaps(master.positions)
}

// No master that has every input as an unbroken run costs less than `bound`.
pub spec fn Problem.is_unbroken_bound(self, bound: Int) -> Bool {
  every master: Layout<Symbol> {
    if @has_runs_in(master) { bound <= master.symbols.sum(symbol => @price(symbol)) }
  }
}

// The problem has the caller's inputs and costs, with each symbol's index in `alphabet` for it.
pub spec fn is_numbering<T: Exact + Equal>(
  problem: Problem,
  alphabet: [T],
  inputs: [List<T>],
  cost_of: fn(T) -> Int,
) -> Bool {
  problem.costs.size == alphabet.size
    and problem.inputs.size == inputs.size
    and (every number, symbol in alphabet { problem.costs[number] == cost_of(symbol) })
    and are_different(alphabet)
    and every i, input in inputs { spells(problem.inputs[i], alphabet, input) }
}

pub spec fn spells<T: Exact + Equal>(numbers: [Int], alphabet: [T], input: [T]) -> Bool {
  numbers.size == input.size and every step, number in numbers {
    0 <= number < alphabet.size and alphabet[number] == input[step]
  }
}

// Returns the problem, and the caller's symbol for each number.
pub fn number_symbols<T: Key + Copy + Owned>(
  inputs: [List<T>],
  cost_of: pure fn(T) -> Int,
) -> (Problem, List<T>) {
  claim is_numbering(result.0, result.1, inputs, cost_of)
  claim every i, input in inputs { input.sum(cost_of) == price_of(result.0, result.0.input(i)) }
  claim every symbol in result.1 {
    any input in inputs { input.has(symbol) }
  }

  claim result.0.inputs.sum(input => input.size) == inputs.sum(input => input.size)

  var numbers = Map<T, Symbol>(), numbered = List<List<Symbol>>()
  for i, input in inputs {
    invariant every key, _ in numbers {
      any each in inputs { each.has(key) }
    }

    invariant counts_up(numbers) and numbered.size == i
    invariant every done in 0..i { spells(numbered[done], keys_of(numbers), inputs[done]) }

    numbered.push(number_input(input, edit numbers))
  }

  alphabet = numbers.keys()
  costs = alphabet.map(cost_of)
  spec totals = numbered.map(input => input.sum(symbol => costs.get(symbol) else 0))
  prove every i, input in inputs { input.sum(cost_of) == totals[i] } by {
    prove input.map(cost_of) == numbered[i].map(symbol => costs.get(symbol) else 0)
  }

  prove inputs.map(input => input.sum(cost_of)) == totals
  prove inputs.map(input => input.size) == numbered.map(input => input.size)
  (Problem { inputs: numbered, costs }, alphabet)
}

fn number_input<T: Key + Copy + Owned>(input: [T], edit numbers: Map<T, Symbol>) -> List<Symbol> {
  proved require counts_up(numbers)
  claim counts_up(numbers) and keys_of(old numbers).is_prefix_of(keys_of(numbers))
  claim spells(result, keys_of(numbers), input)
  claim every key, _ in numbers { (old numbers).has(key) or input.has(key) }

  var numbered = List<Symbol>()
  numbered.reserve(input.size)
  for symbol in input { numbered.push(numbers.get_or_insert(symbol, numbers.size)) }

  numbered
}

// Each symbol's index in `alphabet`.
pub fn numbers_in<T: Key + Copy + Owned>(alphabet: [T]) -> Map<T, Symbol> {
  claim every symbol, number in result { alphabet.get(number) == symbol }
  claim every symbol in alphabet { result.has(symbol) }

  var numbers = Map<T, Symbol>()
  for number, symbol in alphabet { numbers[symbol] = number }

  numbers
}

// A lower bound: a master has each symbol at least as many times as any one input does.
pub fn Problem.count_bound(self) -> Int {
  claim never panics
  claim @is_lower_bound(result)
  claim result == counting.cost_left(self, start_of(self))

  spec start = start_of(self)
  var most = List.filled(@costs.size, 0), counts = List.filled(@costs.size, 0), bound = 0
  for i, input in @inputs {
    invariant 0 <= bound <= @inputs[..i].sum(done => price_of(self, done))
    invariant every s in 0..most.size { counts[s] == 0 and most[s] == most_left(self, start, s, i) }

    for step, symbol in input {
      invariant most.size == counts.size == @costs.size and bound == priced(self, most, most.size)
      invariant every s in 0..most.size {
        counts[s] == times_before(input, s, step)
          and most[s] == max(counts[s], most_left(self, start, s, i))
      }

      invariant 0
        <= bound
        <= @inputs[..i].sum(done => price_of(self, done)) + price_of(self, input[..step])

      prove bound + @price(symbol) <= @total()
      counts[symbol] += 1
      if counts[symbol] > most[symbol] {
        spec fewer = most
        most[symbol] += 1
        bound += @costs[symbol]
        proof counting.one_count_differs(self, most, fewer, symbol, most.size)
      }
    }

    for step, symbol in input {
      invariant every s in 0..counts.size {
        counts[s] == 0 or times_before(input, s, step) < times_before(input, s, input.size)
      }

      counts[symbol] = 0
    }
  }

  prove most == counting.needs(self, start)
  proof counting.is_at_most_the_least(self, start)
  proof optimum.least_is_a_bound(self, bound)
  bound
}

internal fn Problem.cost_of(self, symbols: [Symbol]) -> Int {
  proved require @has_symbols(symbols) and price_of(self, symbols) <= Int.max_value()
  claim result == price_of(self, symbols)
  claim never panics

  symbols.sum(symbol => @costs[symbol])
}

// No search adds up more than these totals, so none of its sums can overflow.
fn totals_fit(inputs: [List<Symbol>], costs: [Int]) -> Bool {
  spec total = inputs.sum(input => input.sum(symbol => costs.get(symbol) else 0))

  claim result
    == (max(inputs.size, inputs.sum(input => input.size)) <= max_size and total <= Int.max_value())
  claim never panics

  var size = 0, cost: i128 = 0
  for input in inputs {
    if size + input.size > max_size { return false }
    spec before = cost
    for step, symbol in input {
      invariant cost == before + input[..step].sum(done => costs.get(done) else 0)
      invariant -((size + step) << 63) <= cost <= (size + step) << 63

      cost += costs.get(symbol) else 0
    }

    size += input.size
  }

  inputs.size <= max_size and cost <= Int.max_value()
}
