// What it costs to finish the inputs with gaps, at best, by trying every move. The bounds of the
// searches are proved against this. In all of it, `done` is how many steps each input has taken.

import ../problem { Problem, Symbol, finishes, price_of }

// Lets a claim range over every `done`, with no limit on its numbers.
pub spec data Progress { done: List<Int> }

pub spec fn is_progress(problem: Problem, done: [Int]) -> Bool {
  done.size == problem.inputs.size
    and every i in 0..done.size { 0 <= done[i] <= problem.inputs[i].size }
}

pub spec fn is_start(problem: Problem, done: [Int]) -> Bool {
  done.size == problem.inputs.size and every i in 0..done.size { done[i] == 0 }
}

pub spec fn is_finished(problem: Problem, done: [Int]) -> Bool {
  done.size == problem.inputs.size and every i in 0..done.size { done[i] == problem.inputs[i].size }
}

pub spec fn waits_for(problem: Problem, done: [Int], i: Int, symbol: Int) -> Bool {
  0 <= i < done.size
    and i < problem.inputs.size
    and 0 <= done[i] < problem.inputs[i].size
    and problem.inputs[i][done[i]] == symbol
}

pub spec fn is_awaited(problem: Problem, done: [Int], symbol: Int) -> Bool {
  any i in 0..done.size { waits_for(problem, done, i, symbol) }
}

pub spec fn advanced(problem: Problem, done: [Int], symbol: Int) -> List<Int> {
  opaque

  claim result.size == done.size
  claim every i in 0..done.size {
    result[i] == if waits_for(problem, done, i, symbol) { done[i] + 1 } else { done[i] }
  }

  claim if is_progress(problem, done) { is_progress(problem, result) }

  range_list(0, done.size).map(i => (done.get(i) else 0) + Int(waits_for(problem, done, i, symbol)))
}

pub spec fn steps_left(problem: Problem, done: [Int]) -> Int {
  opaque

  claim result >= 0

  steps_left_among(problem, done, done.size)
}

spec fn steps_left_among(problem: Problem, done: [Int], count: Int) -> Int {
  claim result >= 0

  if count <= 0 or count > done.size or count > problem.inputs.size { return 0 }
  steps_left_among(problem, done, count - 1)
    + max(0, problem.inputs[count - 1].size - done[count - 1])
}

pub proof fn a_move_gets_nearer(problem: Problem, done: [Int], symbol: Int) {
  require is_progress(problem, done), is_awaited(problem, done, symbol)
  claim steps_left(problem, advanced(problem, done, symbol)) < steps_left(problem, done)
}

pub spec data Move { symbol: Int, cost_to_finish: Int }

// The cheapest way to finish that starts with a symbol that one of the first `count` inputs awaits.
spec fn best_among(problem: Problem, done: [Int], count: Int) -> Move? {
  opaque

  require is_progress(problem, done), 0 <= count <= done.size
  decreases (steps_left(problem, done), count)

  if count == 0 { return none }
  earlier = best_among(problem, done, count - 1)
  symbol = problem.inputs[count - 1].get(done[count - 1]) else return earlier
  prove waits_for(problem, done, count - 1, symbol)
  a_move_gets_nearer(problem, done, symbol)
  rest = best_among(problem, advanced(problem, done, symbol), done.size)
  cost_to_finish = problem.price(symbol) + (rest?.cost_to_finish else 0)
  if earlier is some(move) and move.cost_to_finish <= cost_to_finish { return earlier }
  Move { symbol, cost_to_finish }
}

pub spec fn least_left(problem: Problem, done: [Int]) -> Int {
  opaque

  if not is_progress(problem, done) { return 0 }
  best_among(problem, done, done.size)?.cost_to_finish else 0
}

// The least cost of finishing, if this symbol comes next.
pub spec fn least_by(problem: Problem, done: [Int], symbol: Int) -> Int {
  problem.price(symbol) + least_left(problem, advanced(problem, done, symbol))
}

proof fn best_is_least(problem: Problem, done: [Int], count: Int, other: Int) {
  require is_progress(problem, done), 0 <= count <= done.size
  claim if best_among(problem, done, count) is some(move) {
    is_awaited(problem, done, move.symbol)
      and move.cost_to_finish == least_by(problem, done, move.symbol)
      and every i in 0..count {
        if waits_for(problem, done, i, other) {
          move.cost_to_finish <= least_by(problem, done, other)
        }
      }
  } else {
    every i in 0..count { done[i] == problem.inputs[i].size }
  }

  if count > 0 { best_is_least(problem, done, count - 1, other) }
}

pub spec fn best_move(problem: Problem, done: [Int]) -> Int {
  opaque

  claim if is_progress(problem, done) and not is_finished(problem, done) {
    is_awaited(problem, done, result)
      and least_left(problem, done) == least_by(problem, done, result)
      and steps_left(problem, advanced(problem, done, result)) < steps_left(problem, done)
  }

  if not is_progress(problem, done) { return 0 }
  best_is_least(problem, done, done.size, 0)
  unfold least_left(problem, done)
  move = best_among(problem, done, done.size) else return 0
  a_move_gets_nearer(problem, done, move.symbol)
  move.symbol
}

pub proof fn finishing_is_free(problem: Problem, done: [Int]) {
  claim if is_finished(problem, done) { least_left(problem, done) == 0 }

  if is_finished(problem, done) { best_is_least(problem, done, done.size, 0) }
}

pub proof fn is_never_negative(problem: Problem, done: [Int]) {
  decreases steps_left(problem, done)
  claim least_left(problem, done) >= 0

  finishing_is_free(problem, done)
  if is_progress(problem, done) and not is_finished(problem, done) {
    is_never_negative(problem, advanced(problem, done, best_move(problem, done)))
  }
}

pub proof fn no_move_is_better(problem: Problem, done: [Int], symbol: Int) {
  require is_progress(problem, done)
  claim least_left(problem, done) <= least_by(problem, done, symbol)

  if is_awaited(problem, done, symbol) { best_is_least(problem, done, done.size, symbol) }
}

proof fn no_master_is_better(problem: Problem, done: [Int], master: [Int]) {
  require is_progress(problem, done),
    every i, input in problem.inputs { finishes(master, input, done[i]) }
  decreases master.size
  claim least_left(problem, done) <= master.sum(symbol => problem.price(symbol))

  finishing_is_free(problem, done)
  if master.size > 0 {
    no_move_is_better(problem, done, master[0])
    no_master_is_better(problem, advanced(problem, done, master[0]), master[1..])
  }
}

pub spec fn start_of(problem: Problem) -> List<Int> {
  opaque

  claim is_start(problem, result)

  problem.inputs.map(_ => 0)
}

pub spec fn least_total(problem: Problem) -> Int { least_left(problem, start_of(problem)) }

// This is what ties `least_total` to real masters, so nothing above has to be taken on trust.
pub proof fn least_is_a_bound(problem: Problem, bound: Int) {
  require bound <= least_total(problem)
  claim problem.is_lower_bound(bound)

  prove every master: List<Symbol> {
    if every input in problem.inputs { finishes(master, input, 0) } {
      bound <= master.sum(symbol => problem.price(symbol))
    }
  } by {
    no_master_is_better(problem, start_of(problem), master)
  }
}

proof fn further_on_is_no_dearer(problem: Problem, done: [Int], further: [Int]) {
  require is_progress(problem, done), is_progress(problem, further)
  require every i in 0..done.size { done[i] <= further[i] }
  decreases steps_left(problem, done)
  claim least_left(problem, further) <= least_left(problem, done)

  if not is_finished(problem, done) {
    symbol = best_move(problem, done)
    no_move_is_better(problem, further, symbol)
    further_on_is_no_dearer(
      problem,
      advanced(problem, done, symbol),
      advanced(problem, further, symbol),
    )
  }
}

// Every input that still needs the symbol is waiting for it.
pub spec fn is_unanimous(problem: Problem, done: [Int], symbol: Int) -> Bool {
  every i, input in problem.inputs {
    every step, needed in input {
      needed != symbol or step < (done.get(i) else 0) or waits_for(problem, done, i, symbol)
    }
  }
}

pub proof fn going_first_loses_nothing(problem: Problem, done: [Int], symbol: Int) {
  require is_progress(problem, done), is_awaited(problem, done, symbol)
  require problem.price(symbol) == 0 or is_unanimous(problem, done, symbol)
  decreases steps_left(problem, done)
  claim least_by(problem, done, symbol) <= least_left(problem, done)

  (first, best) = (advanced(problem, done, symbol), best_move(problem, done))
  if problem.price(symbol) == 0 {
    // The move costs nothing, and only brings inputs nearer their ends.
    further_on_is_no_dearer(problem, done, first)
  } else if best != symbol {
    // The symbol can still go first after the best move, and then the two can swap places.
    put_off = advanced(problem, done, best)

    going_first_loses_nothing(problem, put_off, symbol)
    further_on_is_no_dearer(
      problem,
      advanced(problem, put_off, symbol),
      advanced(problem, first, best),
    )
    no_move_is_better(problem, first, best)
  }
}

// What's left of the first `count` inputs costs this much, laid end to end.
pub spec fn end_to_end(problem: Problem, done: [Int], count: Int) -> Int {
  claim result >= 0

  if count <= 0 or count > done.size or not is_progress(problem, done) { return 0 }
  end_to_end(problem, done, count - 1)
    + price_of(problem, problem.inputs[count - 1][done[count - 1]..])
}

pub proof fn all_is_left_at_first(problem: Problem, count: Int) {
  require 0 <= count <= problem.inputs.size
  claim end_to_end(problem, start_of(problem), count)
    == problem.inputs[..count].sum(input => price_of(problem, input))

  if count > 0 { all_is_left_at_first(problem, count - 1) }
}

pub proof fn a_move_pays_its_way(problem: Problem, done: [Int], symbol: Int, count: Int) {
  require is_progress(problem, done), 0 <= count <= done.size
  claim end_to_end(problem, done, count)
      - end_to_end(problem, advanced(problem, done, symbol), count)
    >= if any i in 0..count { waits_for(problem, done, i, symbol) } {
      problem.price(symbol)
    } else {
      0
    }

  if count > 0 { a_move_pays_its_way(problem, done, symbol, count - 1) }
}

pub proof fn sharing_is_no_dearer(problem: Problem, done: [Int]) {
  require is_progress(problem, done)
  decreases steps_left(problem, done)
  claim least_left(problem, done) <= end_to_end(problem, done, done.size)

  finishing_is_free(problem, done)
  if not is_finished(problem, done) {
    a_move_pays_its_way(problem, done, best_move(problem, done), done.size)
    sharing_is_no_dearer(problem, advanced(problem, done, best_move(problem, done)))
  }
}
