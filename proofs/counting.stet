// The bound that counts symbols: each is needed as often as the input that needs it most.

import ../problem { Problem }
import ./optimum {
  advanced, best_move, is_finished, is_progress, least_left, steps_left, waits_for,
}

pub spec fn times_before(input: [Int], symbol: Int, end: Int) -> Int {
  claim 0 <= result <= max(0, end)

  if end <= 0 { return 0 }
  times_before(input, symbol, end - 1) + Int(input.get(end - 1) == symbol)
}

pub spec fn times_left(problem: Problem, done: [Int], symbol: Int, i: Int) -> Int {
  input = problem.inputs.get(i) else return 0
  times_before(input, symbol, input.size) - times_before(input, symbol, done.get(i) else 0)
}

// The most times that one of the first `count` inputs still needs a symbol.
pub spec fn most_left(problem: Problem, done: [Int], symbol: Int, count: Int) -> Int {
  claim result >= 0 and every i in 0..count { times_left(problem, done, symbol, i) <= result }
  claim result == 0 or any i in 0..count { times_left(problem, done, symbol, i) == result }

  if count <= 0 { return 0 }
  max(most_left(problem, done, symbol, count - 1), times_left(problem, done, symbol, count - 1))
}

pub spec fn needs(problem: Problem, done: [Int]) -> List<Int> {
  opaque

  claim result.size == problem.costs.size
  claim every symbol in 0..result.size {
    result[symbol] == most_left(problem, done, symbol, problem.inputs.size)
  }

  range_list(0, problem.costs.size)
    .map(symbol => most_left(problem, done, symbol, problem.inputs.size))
}

// The cost of so many of each symbol before `end`.
pub spec fn priced(problem: Problem, counts: [Int], end: Int) -> Int {
  if end <= 0 { return 0 }
  priced(problem, counts, end - 1) + (counts.get(end - 1) else 0) * problem.price(end - 1)
}

pub spec fn cost_left(problem: Problem, done: [Int]) -> Int {
  priced(problem, needs(problem, done), problem.costs.size)
}

pub proof fn one_count_differs(problem: Problem, more: [Int], fewer: [Int], symbol: Int, end: Int) {
  require more.size == fewer.size, 0 <= symbol < more.size, end <= more.size
  require every other in 0..more.size { other == symbol or more[other] == fewer[other] }
  claim priced(problem, more, end) - priced(problem, fewer, end)
    == if symbol < end { (more[symbol] - fewer[symbol]) * problem.price(symbol) } else { 0 }

  if end > 0 { one_count_differs(problem, more, fewer, symbol, end - 1) }
}

pub proof fn times_after_move(problem: Problem, done: [Int], symbol: Int, other: Int, i: Int) {
  require is_progress(problem, done), 0 <= i < done.size
  claim times_left(problem, advanced(problem, done, symbol), other, i)
    == times_left(problem, done, other, i)
      - Int(other == symbol and waits_for(problem, done, i, symbol))
}

proof fn most_after_move(problem: Problem, done: [Int], symbol: Int, other: Int, count: Int) {
  require is_progress(problem, done), count <= done.size
  claim 0
    <= most_left(problem, done, other, count)
      - most_left(problem, advanced(problem, done, symbol), other, count)
    <= Int(other == symbol)

  if count > 0 {
    most_after_move(problem, done, symbol, other, count - 1)
    times_after_move(problem, done, symbol, other, count - 1)
  }
}

// A move lowers the bound by its own cost, or not at all.
pub proof fn cost_after_move(problem: Problem, done: [Int], symbol: Int) {
  spec next = advanced(problem, done, symbol)
  spec drop =
    most_left(problem, done, symbol, done.size) - most_left(problem, next, symbol, done.size)

  require is_progress(problem, done), 0 <= symbol < problem.costs.size

  claim 0 <= drop <= 1
  claim cost_left(problem, next) == cost_left(problem, done) - drop * problem.price(symbol)

  most_after_move(problem, done, symbol, symbol, done.size)

  one_count_differs(problem, needs(problem, done), needs(problem, next), symbol, problem.costs.size)
}

pub proof fn is_at_most_the_least(problem: Problem, done: [Int]) {
  require is_progress(problem, done)
  decreases steps_left(problem, done)
  claim 0 <= cost_left(problem, done) <= least_left(problem, done)

  if is_finished(problem, done) {
    optimum.finishing_is_free(problem, done)
  } else {
    symbol = best_move(problem, done)
    cost_after_move(problem, done, symbol)
    is_at_most_the_least(problem, advanced(problem, done, symbol))
  }
}
