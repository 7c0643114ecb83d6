// Masters that are sparing with a machine that's far dearer than all the rest.
//
// In a plain vote, that machine is bought whenever enough inputs are waiting for it. The searches
// can't undo that, since they would have to move all of those inputs at once.

import ../best { Best }
import ../layout
import ../problem { Problem, Symbol, price_of }
import ./greedy

// How many times as much as any other a machine has to cost. A second vote takes more, since no
// effort pays for it.
pub const worth_a_search = 4
const worth_a_vote = 16

// The plain vote's master, or one that holds a dear machine back, if that's cheaper.
pub fn merge(problem: Problem) -> List<Symbol> {
  claim problem.has_symbols(result) and price_of(problem, result) <= problem.total()
  claim never panics

  voted = greedy.merge(problem)
  machine = far_dearest(problem, voted, worth_a_vote) else return voted

  // Its price would drown out the votes for the other symbols.
  held_back = without_idle_stations(problem, greedy.merge(with_free(problem, machine), machine))
  if problem.cost_of(held_back) < problem.cost_of(voted) { held_back } else { voted }
}

// The symbol of a master that costs at least `factor` times as much as each of the others. If those
// are all free, there's none, since the plain vote is then the cheapest.
internal fn far_dearest(problem: Problem, master: [Symbol], factor: Int) -> Symbol? {
  proved require problem.has_symbols(master) and factor > 0
  claim never panics

  costs = problem.costs
  dearest = try master.max_by(symbol => costs[symbol])
  next = try master.filter(symbol => symbol != dearest).max_by(symbol => costs[symbol])
  if 0 < costs[next] <= costs[dearest] / factor { dearest } else { none }
}

fn with_free(problem: Problem, machine: Symbol) -> Problem {
  claim never panics

  costs = List.filled_by(problem.costs.size, symbol => if symbol == machine {
    0
  } else {
    problem.costs[symbol]
  })

  Problem { inputs: problem.inputs, costs }
}

// The inputs without their stops at this machine.
pub fn other_steps(problem: Problem, machine: Symbol) -> Problem {
  claim never panics

  inputs = problem.inputs.map(input => input.filter(symbol => symbol != machine))
  prove inputs.sum(input => input.size) <= problem.inputs.sum(input => input.size)
  prove every i, input in inputs {
    price_of(problem, input) <= price_of(problem, problem.inputs[i])
  }

  prove inputs.sum(input => price_of(problem, input)) <= problem.total()
  prove inputs.sum(input => input.sum(symbol => problem.costs.get(symbol) else 0))
    == inputs.sum(input => price_of(problem, input))
  Problem { inputs, costs: problem.costs }
}

// The most times that any input stops at this machine.
pub fn most_stops(problem: Problem, machine: Symbol) -> Size {
  problem.inputs.map(input => input.count(symbol => symbol == machine)).max() else 0
}

// A master for the `others` serves them before, between and after the stops at the machine.
pub fn offer_repeated(
  problem: Problem,
  machine: Symbol,
  others: [Symbol],
  edit best: Best<List<Symbol>>,
) {
  claim best.is_as_good_as(old best) and best.lower_bound == old best.lower_bound
  claim best.answer == old best.answer or problem.has_symbols(best.answer)
  claim never panics except [Best.new]

  var repeated = copy others
  for _ in 0..most_stops(problem, machine) {
    repeated.push(machine)
    repeated.extend(others)
  }

  master = without_idle_stations(problem, repeated)
  best.offer(master, problem.cost_of(master))
}

fn without_idle_stations(problem: Problem, draft: [Symbol]) -> List<Symbol> {
  claim problem.has_symbols(result) and price_of(problem, result) <= problem.total()
  claim never panics

  laid = layout.with_gaps(problem.inputs, draft)
  proof layout.costs_no_more_than_inputs(
    laid.symbols,
    laid.positions,
    problem.inputs,
    symbol => problem.price(symbol),
  )

  laid.symbols
}
