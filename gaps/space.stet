// What the searches with gaps move through. A state is how far each input has advanced, and a move
// adds a symbol to the master, which advances every input that's waiting for it.

import ../problem { Problem, Symbol }
import ../proofs/counting { most_left, times_before, times_left }
import ../proofs/optimum {
  advanced, is_awaited, is_finished, is_progress, is_unanimous, least_by, least_left, start_of,
  waits_for,
}
import ./tables { Table }
import ../trail { Trail }

part proofs/space

pub data State {
  done: List<u32>,
  // The cost of the master so far.
  spent: Int,
  // `Problem.count_bound`, for what's left of the inputs.
  count_bound: Int,
  // No master that gets here for `spent` costs less than this in all.
  bound: Int,
  // Roughly in proportion to the cost of finishing. Unlike `bound`, it's moved by every table.
  outlook: F64,
}

// Its bounds are true, and what it has spent leaves room to finish.
pub spec fn State.is_sound(self, problem: Problem) -> Bool {
  is_progress(problem, @done)
    and @count_bound == counting.cost_left(problem, @done)
    and @bound <= @spent + least_left(problem, @done)
    and can_pay(problem, @done, @spent)
}

// No way to finish costs more than the inputs laid end to end, so no sum of costs overflows.
spec fn can_pay(problem: Problem, done: [Int], spent: Int) -> Bool {
  0 <= spent and spent + optimum.end_to_end(problem, done, done.size) <= problem.total()
}

pub type Space { pub readonly problem: read Problem, uses: List<List<Use>>, tables: List<Table> }
  claim are_uses_up_to(@problem, @uses, @problem.inputs.size, 0)
  claim every built in @tables { built.is_bound_for(@problem) }

// The steps, in order, at which one input has some symbol.
data Use { input: Int, steps: List<u32> }

internal fn Space.new(problem: Problem, take tables: List<Table>) -> Space {
  proved require every built in tables { built.is_bound_for(problem) }
  claim result.problem == problem
  claim never panics

  var uses = List.filled(problem.costs.size, List<Use>())
  for i, input in problem.inputs {
    invariant are_uses_up_to(problem, uses, i, 0)

    for step, symbol in input {
      invariant are_uses_up_to(problem, uses, i, step)

      spec before = uses
      note_use(edit uses[symbol], i, u32(step))
      proof one_more_use(problem, before, uses, i, step)
    }
  }

  Space { problem, uses, tables }
}

fn note_use(edit found: List<Use>, input: Int, step: u32) {
  claim is_noted(old found, found, input, step)

  if found.last()?.input != input { found.push(Use { input, steps: [] }) }
  found[found.size - 1].steps.push(step)
}

pub spec fn Space.has_symbols(self, trail: Trail<Symbol>) -> Bool {
  every symbol in trail.all_items() { 0 <= symbol < @problem.costs.size }
}

// What it takes from a budget to make a state and store it.
pub fn Space.steps_per_move(self) -> Size { 100 + 12 * @problem.inputs.size }

pub fn Space.start(self) -> State {
  claim result.is_sound(@problem) and result.done == start_of(@problem) and result.spent == 0

  @state(List.filled(@problem.inputs.size, u32(0)), 0, @problem.count_bound())
}

// The symbols that are worth trying next. There are none once every input has finished.
internal fn Space.moves(self, state: State) -> List<Symbol> {
  proved require is_progress(@problem, state.done)
  claim every symbol in result { is_awaited(@problem, state.done, symbol) }

  // One of them starts a cheapest way to finish.
  claim is_finished(@problem, state.done) or any symbol in result {
    least_by(@problem, state.done, symbol) <= least_left(@problem, state.done)
  }

  awaited = @awaited(state)
  if @first_to_go(state, awaited) is some(symbol) {
    proof optimum.going_first_loses_nothing(@problem, state.done, symbol)
    return [symbol]
  }

  prove is_finished(@problem, state.done) or awaited.has(optimum.best_move(@problem, state.done))
  awaited
}

internal fn Space.is_move(self, state: State, symbol: Symbol) -> Bool {
  proved require is_progress(@problem, state.done)
  claim result == is_awaited(@problem, state.done, symbol)

  any i, input in @problem.inputs { input.get(state.done[i]) == symbol }
}

fn Space.awaited(self, state: State) -> List<Symbol> {
  claim every symbol in result { is_awaited(@problem, state.done, symbol) }
  claim every i, input in @problem.inputs {
    if state.done.get(i) is some(done) and input.get(done) is some(symbol) { result.has(symbol) }
  }

  var awaited = List<Symbol>()
  for i, input in @problem.inputs {
    invariant every symbol in awaited { is_awaited(@problem, state.done, symbol) }

    if input.get(state.done[i]) is some(symbol) { awaited.push(symbol) }
  }

  awaited.sort_by_int(symbol => symbol)
  awaited.dedup()
  awaited
}

// If a symbol is free, or every input that still needs it is waiting for it, then any way to finish
// can be made to start with it at no extra cost. Missing one only leaves more moves to try, so this
// stops looking when it has done a move's worth of work, which may be all that a search pays for.
fn Space.first_to_go(self, state: State, awaited: [Symbol]) -> Symbol? {
  proved require is_progress(@problem, state.done) and @problem.has_symbols(awaited)
  claim if result is some(symbol) {
    awaited.has(symbol)
      and (@problem.price(symbol) == 0 or is_unanimous(@problem, state.done, symbol))
  }

  var looks = 0
  for symbol in awaited {
    if @problem.costs[symbol] == 0 { return symbol }

    proof last_uses_are_last(@problem, @uses[symbol], symbol)
    looks += @uses[symbol].find_where(use => @is_for_later(use, state, symbol)) else return symbol
    if looks > @steps_per_move() { break }
  }

  none
}

// The input still needs the symbol, but isn't waiting for it.
fn Space.is_for_later(self, use: Use, state: State, symbol: Symbol) -> Bool {
  done = state.done[use.input]
  done <= use.steps[use.steps.size - 1] and @problem.inputs[use.input][done] != symbol
}

internal fn Space.after(self, state: State, symbol: Symbol) -> State {
  proved require state.is_sound(@problem) and is_awaited(@problem, state.done, symbol)
  claim never panics
  claim result.is_sound(@problem) and result.done == advanced(@problem, state.done, symbol)
  claim result.spent == state.spent + @problem.price(symbol)

  spec next = advanced(@problem, state.done, symbol)
  spec var seen = 0
  var done = copy state.done, most_before = 0, most_after = 0
  uses = @uses[symbol]
  prove are_uses(@problem, uses, symbol, done.size, 0)
  for turn, use in uses {
    invariant seen == first_after(uses, turn)
      and done.size == state.done.size
      and 0 <= seen <= done.size
    invariant every i in 0..done.size {
      done[i] == if i < seen { next[i] } else { state.done[i] }
    }

    invariant most_before == most_left(@problem, state.done, symbol, seen)
    invariant most_after == most_left(@problem, next, symbol, seen)

    proof others_stay(@problem, uses, state.done, symbol, turn, use.input)
    passed = use.steps.partition_point(step => step < done[use.input])
    proof passed_is_counted(@problem, use, state.done, symbol, passed)
    advance = Int(use.steps.get(passed) == done[use.input])
    done[use.input] += u32(advance)
    most_before = max(most_before, use.steps.size - passed)
    most_after = max(most_after, use.steps.size - passed - advance)
    spec seen = use.input + 1
  }

  proof others_stay(@problem, uses, state.done, symbol, uses.size, done.size)
  proof counting.cost_after_move(@problem, state.done, symbol)
  proof optimum.a_move_pays_its_way(@problem, state.done, symbol, done.size)
  proof counting.is_at_most_the_least(@problem, next)
  prove done == next

  cost = @problem.costs[symbol]
  @state(done, state.spent + cost, state.count_bound - (most_before - most_after) * cost)
}

fn Space.state(self, take done: List<u32>, spent: Int, count_bound: Int) -> State {
  proved require is_progress(@problem, done) and count_bound == counting.cost_left(@problem, done)
  proved require can_pay(@problem, done, spent)
  claim result.is_sound(@problem) and result.done == done and result.spent == spent

  var hardest = count_bound, powers = 0.0
  proof counting.is_at_most_the_least(@problem, done)
  proof optimum.sharing_is_no_dearer(@problem, done)
  for group in @tables {
    proof tables.cost_is_a_bound(@problem, group, done)
    left = group.cost_left(proof_only(@problem), done)
    hardest = max(hardest, left)
    powers += F64(left).powi(4)
  }

  // The hardest groups count for most. The power and the weight were chosen with bench/.
  outlook = (powers / F64(@tables.size)).sqrt().sqrt() + F64(count_bound) / 16.0
  State { done, spent, count_bound, bound: spent + hardest, outlook }
}
