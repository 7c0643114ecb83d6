// The rules of the spec, and slow, obvious solvers. None of this calls the package's code.
import supersequence { Fit, Master }

// Small enough that the solvers can try everything.
pub type Letter = Int where 0 <= it < 3
pub type Word = List<Letter> where it.size <= 6
pub type Words = List<Word> where it.size <= 5
pub type Price = Int where 0 <= it <= 9

pub fn to_steps(word: Word) -> List<Int> { word.map(letter => Int(letter)) }

pub fn to_inputs(words: Words) -> List<List<Int>> { words.map(to_steps) }

pub fn to_costs(prices: [Price]) -> List<Int> { prices.map(price => Int(price)) }

pub fn expect_rules(master: Master<Int>, inputs: [List<Int>], costs: [Int], fit: Fit) {
  expect master.positions.map(positions => positions.map(at => master.symbols[at])) == inputs

  var used = Set<Int>()
  for positions in master.positions {
    used.extend(positions)
    for step in 1..positions.size {
      stride = positions[step] - positions[step - 1]
      expect if fit == :unbroken { stride == 1 } else { stride >= 1 }
    }
  }

  expect used.size == master.symbols.size
  expect master.cost == total(master.symbols, costs)
  expect master.cost <= inputs.sum(input => total(input, costs))
}

pub fn total(symbols: [Int], costs: [Int]) -> Int { symbols.sum(symbol => costs[symbol]) }

pub fn least_cost(inputs: [List<Int>], costs: [Int], fit: Fit) -> Int {
  var known = Map<List<Int>, Int>()
  match fit {
    :with_gaps => least_with_gaps(inputs, costs, List.filled(inputs.size, 0), edit known)
    :unbroken => least_unbroken(inputs, costs, [])
  }
}

// Tries each symbol as the next one of the master.
fn least_with_gaps(
  inputs: [List<Int>],
  costs: [Int],
  done: List<Int>,
  edit known: Map<List<Int>, Int>,
) -> Int {
  if known.get(done) is some(least) { return least }

  var totals = List<Int>()
  for symbol, cost in costs {
    next = List.filled_by(inputs.size, i => done[i] + Int(inputs[i].get(done[i]) == symbol))
    if next != done {
      totals.push(cost + least_with_gaps(inputs, costs, next, edit known))
    }
  }

  known[done] = totals.min() else 0
  known[done]
}

// Tries each input as the next to end, with every overlap that fits.
fn least_unbroken(inputs: [List<Int>], costs: [Int], master: List<Int>) -> Int {
  var totals = List<Int>()
  for input in inputs {
    if has_run(master, input) { continue }
    for shared in 0..=min(master.size, input.size) {
      if master.last_items(shared) == input[..shared] {
        totals.push(least_unbroken(inputs, costs, master + input[shared..]))
      }
    }
  }

  totals.min() else total(master, costs)
}

pub fn has_run(master: [Int], run: [Int]) -> Bool {
  for start in 0..=master.size - run.size {
    if master[start..start + run.size] == run { return true }
  }

  false
}

// Held and Karp's method, for more inputs than `least_cost` can manage. It tries every order of the
// inputs that lie in no other.
pub fn least_unbroken_by_subsets(inputs: [List<Int>], costs: [Int]) -> Int {
  pieces =
    Set.of(inputs).filter(run => not inputs.any(other => other != run and has_run(other, run)))
  added = pieces.map(first => pieces.map(second => total(overhang(first, second), costs)))

  // The least cost of some pieces, by their set and the last of them.
  var layer = Map<(Int, Int), Int>()
  for i, piece in pieces { layer[(1 << i, i)] = total(piece, costs) }
  for _ in 1..pieces.size {
    var longer = Map<(Int, Int), Int>()
    for (used, last), cost in layer {
      for next, extra in added[last] {
        if (used & (1 << next)) != 0 { continue }
        edit least = longer.get_or_insert((used | (1 << next), next), cost + extra)
        least = min(least, cost + extra)
      }
    }

    layer = longer
  }

  layer.values().min() else 0
}

// What's left of `second` after its longest overlap with the end of `first`.
fn overhang(first: [Int], second: [Int]) -> List<Int> {
  var size = min(first.size, second.size)
  while first.last_items(size) != second[..size] { size -= 1 }
  second[size..]
}
