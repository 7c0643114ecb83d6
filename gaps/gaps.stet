// Searches for a cheap master when gaps are allowed: a shortest common supersequence, with costs.

import ../best { Best }
import ../budget { Budget }
import ../problem { Problem, Symbol, max_size, price_of }
import ../proofs/optimum { least_total }
import ./beam
import ./best_first
import ./dear
import ./greedy
import ./reroute
import ./space { Space }
import ./tables

// The search starts again in rounds that get larger, so an easy problem never pays for big tables.
const first_round_steps = 20_000
const round_growth = 8

// Indexing the inputs for a round takes about as long as copying them this many times.
const reads_per_round = 10

pub fn solve(whole: Problem, take budget: Budget) -> Best<List<Symbol>> {
  claim terminates
  claim never panics except [Best.new]
  claim whole.is_lower_bound(result.lower_bound)
  claim result.lower_bound >= 0 and whole.has_symbols(result.answer)
  claim result.is_as_good_as(greedy_pass(longest_first(whole)))
  claim if old budget.left == 0 { result == greedy_pass(longest_first(whole)) }

  problem = longest_first(whole)
  var best = greedy_pass(problem)
  improve(problem, edit best, budget)
  best
}

// Searches on from a master that the caller has, and takes the inputs in the order that's given.
pub fn solve_from(
  problem: Problem,
  take draft: List<Symbol>,
  take budget: Budget,
) -> Best<List<Symbol>> {
  require problem.inputs.size > 0 and draft.all(symbol => 0 <= symbol < problem.costs.size)
  claim problem.is_lower_bound(result.lower_bound)

  cost = draft.sum(symbol => problem.costs[symbol])
  var best = Best(draft, cost, problem.count_bound())
  improve(problem, edit best, budget)
  best
}

// The order breaks the greedy pass's ties, and puts each input after any that could contain it.
// Empty inputs are left out, or any number of them could join a table and slow down every move.
internal fn longest_first(problem: Problem) -> Problem {
  claim result.costs == problem.costs and every input in result.inputs { problem.inputs.has(input) }
  claim never panics

  var inputs = problem.inputs.filter(input => not input.is_empty())
  inputs.sort_by(input => -input.size)
  Problem { inputs, costs: problem.costs }
}

// This is the answer at an effort of 0, and the search starts from it at any other.
internal fn greedy_pass(problem: Problem) -> Best<List<Symbol>> {
  claim problem.is_lower_bound(result.lower_bound)
  claim result.lower_bound >= 0 and problem.has_symbols(result.answer)
  claim problem.inputs.size > 0 or result.is_settled()
  claim never panics except [Best.new]

  draft = greedy_master(problem)
  Best(draft, problem.cost_of(draft), problem.count_bound())
}

// The inputs vote for each symbol in turn.
pub fn greedy_master(problem: Problem) -> List<Symbol> {
  claim problem.has_symbols(result) and price_of(problem, result) <= problem.total()
  claim never panics

  voted = greedy.merge(problem)
  dear.cheaper_by_holding_back(problem, voted) else voted
}

fn improve(whole: Problem, edit best: Best<List<Symbol>>, take budget: Budget) {
  proved require whole.inputs.size > 0 or best.is_settled()
  proved require whole.is_lower_bound(best.lower_bound) and whole.has_symbols(best.answer)
  claim whole.is_lower_bound(best.lower_bound) and whole.has_symbols(best.answer)
  claim best.is_as_good_as(old best)
  claim if old budget.left == 0 { best == old best }
  claim never uses without_contained_inputs except [search]
  claim never uses Space.new except [search_round]

  dear.search_if_any(whole, edit best, edit budget)
  search(whole, edit best, edit budget)
}

internal fn search(whole: Problem, edit best: Best<List<Symbol>>, edit budget: Budget) {
  proved require whole.inputs.size > 0 or best.is_settled()
  proved require whole.is_lower_bound(best.lower_bound) and whole.has_symbols(best.answer)
  claim whole.is_lower_bound(best.lower_bound) and whole.has_symbols(best.answer)
  claim best.is_as_good_as(old best)
  claim if old budget.left == 0 { best == old best and budget.left == 0 }
  claim before without_contained_inputs(read, _) { has_paid_to_read(read) }

  if best.is_settled() or not budget.spend(steps_to_read(whole)) { return }

  problem = without_contained_inputs(whole, edit budget)

  // Even the first round has as much to spend on searching as on setting up.
  first = max(first_round_steps, 2 * reads_per_round * steps_to_read(problem))
  rounds = budget.rounds(first, round_growth)
  for done, steps in rounds {
    // The bound is the one for all of the inputs, or else it holds for those that were kept.
    invariant best.lower_bound <= max(old best.lower_bound, least_total(problem))
    invariant budget.left == rounds[done..].sum()

    if best.is_settled() { break }
    search_round(problem, edit best, budget.split_off(steps))
  }

  proof if best.lower_bound > old best.lower_bound {
    optimum.least_is_a_bound(problem, best.lower_bound)
    problem.bound_holds_for_more(whole, best.lower_bound)
  }
}

// The beam and rerouting look for a cheaper master, and then the best-first search uses its cost to
// rule states out. Each takes a part of what the ones before it have left.
fn search_round(problem: Problem, edit best: Best<List<Symbol>>, take budget: Budget) {
  proved require problem.inputs.size > 0 and problem.has_symbols(best.answer)
  claim problem.has_symbols(best.answer) and best.cost <= old best.cost
  claim old best.lower_bound <= best.lower_bound <= max(old best.lower_bound, least_total(problem))
  claim before tables.build(read, _, _) { has_paid_to_read(read) }
  claim before Space.new(read, _) { has_paid_to_read(read) }

  if not budget.spend(reads_per_round * steps_to_read(problem)) { return }

  space = Space(problem, tables.build(problem, budget.left / 4, edit budget))
  width = beam.width_for(space, best.answer, budget.left / 3, edit budget)
  budget.lend(budget.left / 2, (edit share) => beam.search(space, width, edit best, edit share))
  budget.lend(budget.left / 2, (edit share) => reroute.search(problem, edit best, edit share))
  best_first.search(space, edit best, edit budget)
}

// What it takes from a budget to go through all the inputs once, and copy them.
internal fn steps_to_read(problem: Problem) -> Size {
  4 * problem.inputs.sum(input => input.size) + 10 * (problem.inputs.size + problem.costs.size)
}

internal spec fn has_paid_to_read(problem: Problem) -> Bool {
  any Budget.spend(_, steps) returned true {
    steps >= problem.inputs.size + problem.inputs.sum(input => input.size)
  }
}

// A master that serves an input also serves those that it contains, which come after it.
// Keeping a contained input is harmless, so this stops looking when it has used half the budget.
fn without_contained_inputs(problem: Problem, edit budget: Budget) -> Problem {
  claim result.costs == problem.costs and every input in result.inputs { problem.inputs.has(input) }
  claim result.inputs.is_empty() == problem.inputs.is_empty()
  claim never panics

  reserve = budget.left / 2
  var kept = List<List<Symbol>>(), kept_size = 0
  for i, input in problem.inputs {
    invariant kept.size <= i
      and kept_size == kept.sum(each => each.size) <= problem.inputs[..i].sum(each => each.size)
    invariant kept.sum(each => price_of(problem, each))
      <= problem.inputs[..i].sum(each => price_of(problem, each))

    can_look = budget.left - kept_size >= reserve and budget.spend(kept_size)
    if can_look and kept.any(longer => contains(longer, input)) { continue }
    kept_size += input.size
    kept.push(input)
  }

  prove kept.sum(each => price_of(problem, each)) <= problem.total()
  prove kept.sum(each => each.sum(symbol => problem.costs.get(symbol) else 0))
    == kept.sum(each => price_of(problem, each))
  Problem { inputs: kept, costs: problem.costs }
}

fn contains(longer: [Symbol], input: [Symbol]) -> Bool {
  var found = 0
  for symbol in longer { found += Int(input.get(found) == symbol) }
  found == input.size
}
