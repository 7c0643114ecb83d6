// Masters that are sparing with a machine that's far dearer than all the rest.
//
// In a plain vote, that machine is bought whenever enough inputs are waiting for it. The searches
// can't undo that, since they would have to move all of those inputs at once.

import ../best { Best }
import ../budget { Budget, times }
import ../layout
import ../problem { Problem, Symbol, price_of }
import ./gaps { has_paid_to_read, steps_to_read }
import ./greedy

// A machine that costs this many times as much as any other gets `search_around`, which the effort
// pays for.
const worth_a_search = 4

// From this many times, the greedy pass takes a second vote, in `cheaper_by_holding_back`. That
// asks for a dearer machine, since it slows the pass down and no effort pays for it.
const worth_a_vote = 16

// A greedy pass and laying the inputs out take about as long as copying them this many times.
const reads_per_pass = 20

// What it takes from a budget to follow a draft past one station.
const steps_per_station = 20

// A second vote, in which a dear machine waits until every input is ready for it. It's none if
// there's no such machine, or if the `voted` master is as cheap.
internal fn cheaper_by_holding_back(problem: Problem, voted: [Symbol]) -> List<Symbol>? {
  proved require problem.has_symbols(voted) and price_of(problem, voted) <= problem.total()
  claim if result is some(master) {
    problem.has_symbols(master) and price_of(problem, master) < price_of(problem, voted)
  }

  claim never panics

  machine = try far_dearest(problem, voted, worth_a_vote)

  // Its price would drown out the votes for the other symbols.
  held_back = without_idle_stations(problem, greedy.merge(with_free(problem, machine), machine))
  if problem.cost_of(held_back) < problem.cost_of(voted) { held_back } else { none }
}

// If there's a dear machine, this spends part of the budget on sparing it.
internal fn search_if_any(whole: Problem, edit best: Best<List<Symbol>>, edit budget: Budget) {
  proved require whole.inputs.size > 0 or best.is_settled()
  proved require whole.is_lower_bound(best.lower_bound) and whole.has_symbols(best.answer)
  claim whole.is_lower_bound(best.lower_bound) and whole.has_symbols(best.answer)
  claim best.is_as_good_as(old best)
  claim if old budget.left == 0 { best == old best and budget.left == 0 }

  machine = far_dearest(whole, best.answer, worth_a_search) else return

  // An easy problem is settled first, since it may be far harder without the machine. The share is
  // small, since a hard one is searched again from the start.
  for_settling = budget.left / 16
  budget.lend(for_settling, (edit share) => gaps.search(whole, edit best, edit share))

  // The other steps get most, so that their master is nearly as good as one found by hand with all
  // the effort. A third is kept for the whole problem, where it usually gains more than it would
  // here, and can raise the bound too.
  for_other_steps = budget.left / 3 * 2
  budget.lend(for_other_steps, (edit share) => search_around(whole, machine, edit best, edit share))
}

// Searches for a master for the other steps alone, to go on each side of a dear machine.
fn search_around(
  whole: Problem,
  machine: Symbol,
  edit best: Best<List<Symbol>>,
  edit budget: Budget,
) {
  proved require whole.inputs.size > 0 or best.is_settled()
  claim best.is_as_good_as(old best) and best.lower_bound == old best.lower_bound
  claim best.answer == old best.answer or whole.has_symbols(best.answer)
  claim if old budget.left == 0 { best == old best and budget.left == 0 }
  claim before other_steps(read, _) { has_paid_to_read(read) }

  if best.is_settled() or not budget.spend(reads_per_pass * steps_to_read(whole)) { return }

  problem = gaps.longest_first(other_steps(whole, machine))
  var others = gaps.greedy_pass(problem)

  // It has to stand a chance, and a search seldom does more than halve the greedy cost.
  hoped = max(others.cost / 2, others.lower_bound)
  stops = most_stops(whole, machine)
  if i128(stops) * whole.costs[machine] + i128(stops + 1) * hoped >= best.cost { return }
  if not budget.spend(steps_per_station * times(stops + 1, others.answer.size)) { return }

  gaps.search(problem, edit others, edit budget)
  offer_repeated(whole, machine, others.answer, edit best)
}

// The symbol of a master that costs at least `factor` times as much as each of the others. If those
// are all free, there's none, since the plain vote is then the cheapest.
fn far_dearest(problem: Problem, master: [Symbol], factor: Int) -> Symbol? {
  proved require problem.has_symbols(master) and factor > 0
  claim never panics

  costs = problem.costs
  dearest = try master.max_by(symbol => costs[symbol])
  next = try master.filter(symbol => symbol != dearest).max_by(symbol => costs[symbol])
  if 0 < costs[next] <= costs[dearest] / factor { dearest } else { none }
}

fn with_free(problem: Problem, machine: Symbol) -> Problem {
  claim never panics

  costs = List.filled_by(problem.costs.size, symbol => if symbol == machine {
    0
  } else {
    problem.costs[symbol]
  })

  Problem { inputs: problem.inputs, costs }
}

// The inputs without their stops at this machine.
fn other_steps(problem: Problem, machine: Symbol) -> Problem {
  claim never panics

  inputs = problem.inputs.map(input => input.filter(symbol => symbol != machine))
  prove inputs.sum(input => input.size) <= problem.inputs.sum(input => input.size)
  prove every i, input in inputs {
    price_of(problem, input) <= price_of(problem, problem.inputs[i])
  }

  prove inputs.sum(input => price_of(problem, input)) <= problem.total()
  prove inputs.sum(input => input.sum(symbol => problem.costs.get(symbol) else 0))
    == inputs.sum(input => price_of(problem, input))
  Problem { inputs, costs: problem.costs }
}

// The most times that any input stops at this machine.
fn most_stops(problem: Problem, machine: Symbol) -> Size {
  problem.inputs.map(input => input.count(symbol => symbol == machine)).max() else 0
}

// A master for the `others` serves them before, between and after the stops at the machine.
fn offer_repeated(
  problem: Problem,
  machine: Symbol,
  others: [Symbol],
  edit best: Best<List<Symbol>>,
) {
  claim best.is_as_good_as(old best) and best.lower_bound == old best.lower_bound
  claim best.answer == old best.answer or problem.has_symbols(best.answer)
  claim never panics except [Best.new]

  var repeated = copy others
  for _ in 0..most_stops(problem, machine) {
    repeated.push(machine)
    repeated.extend(others)
  }

  master = without_idle_stations(problem, repeated)
  best.offer(master, problem.cost_of(master))
}

fn without_idle_stations(problem: Problem, draft: [Symbol]) -> List<Symbol> {
  claim problem.has_symbols(result) and price_of(problem, result) <= problem.total()
  claim never panics

  laid = layout.with_gaps(problem.inputs, draft)
  proof layout.costs_no_more_than_inputs(
    laid.symbols,
    laid.positions,
    problem.inputs,
    symbol => problem.price(symbol),
  )

  laid.symbols
}
