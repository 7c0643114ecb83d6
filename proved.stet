// A generic function is proved for the types and closures that it's given. These calls are only
// here to have the claims of `find` and `replan` proved for every table of costs. Users can't
// import them.
import ./best { Best }
import ./budget { Budget }
import ./gaps/gaps
import ./problem { Problem }
import ./reuse/retired { strike_off, without_retired }
import ./reuse/reuse
import ./reuse/shop { Shop }
import ./runs/assignment
import ./runs/runs
import ./supersequence { Fit, Master, Plan, find, replan }

pub fn find_by_table(
  inputs: [List<Text>],
  costs: Map<Text, Int>,
  fit: Fit,
  effort: Size,
  mine: [Text],
) -> Master<Text> {
  require inputs.size + Int(not mine.is_empty()) <= problem.max_size
  require inputs.sum(input => input.size) + mine.size <= problem.max_size

  // These aren't claimed by `find`, where they would have to hold for each user's `cost_of` too.
  claim terminates
  claim never panics except [Best.new, assignment.to_distance]

  find(inputs, symbol => costs.get(symbol) else 0, fit, effort, mine)
}

// Many users' `cost_of` can panic, as this one can, and the proofs have to pass for those too.
pub fn find_by_index(
  inputs: [List<Int>],
  costs: [Int],
  fit: Fit,
  effort: Size,
  mine: [Int],
) -> Master<Int> {
  find(inputs, symbol => costs[symbol], fit, effort, mine)
}

pub fn replan_by_table(
  standing: [Text],
  inputs: [List<Text>],
  costs: Map<Text, Int>,
  fit: Fit,
  effort: Size,
) -> Plan<Text> {
  claim terminates

  replan(standing, inputs, symbol => costs.get(symbol) else 0, fit, effort)
}

pub fn replan_by_index(
  standing: [Int],
  inputs: [List<Int>],
  costs: [Int],
  fit: Fit,
  effort: Size,
) -> Plan<Int> {
  replan(standing, inputs, symbol => costs[symbol], fit, effort)
}

// For either fit, a search ends with no higher a cost, and no lower a bound, than with no effort.
pub fn effort_never_hurts_with_gaps(numbered: Problem, effort: Size) -> Bool {
  claim result

  (searched, greedy) = (gaps.solve(numbered, Budget(effort)), gaps.solve(numbered, Budget(0)))
  searched.cost <= greedy.cost and searched.lower_bound >= greedy.lower_bound
}

pub fn effort_never_hurts_unbroken(numbered: Problem, effort: Size) -> Bool {
  claim result

  (searched, greedy) = (runs.solve(numbered, Budget(effort)), runs.solve(numbered, Budget(0)))
  searched.cost <= greedy.cost and searched.lower_bound >= greedy.lower_bound
}

// Bringing a master never gives a dearer answer, or changes the bound.
pub fn bringing_never_hurts(
  inputs: [List<Text>],
  costs: Map<Text, Int>,
  fit: Fit,
  effort: Size,
  mine: [Text],
) -> Bool {
  claim if succeeds { result }

  alone = find_by_table(inputs, costs, fit, effort, [])
  brought = find_by_table(inputs, costs, fit, effort, mine)
  brought.cost <= alone.cost and brought.lower_bound == alone.lower_bound
}

// Standing stations whose symbol no input has never change what a plan adds, or its bound.
pub fn retired_stations_change_nothing(
  standing: [Text],
  inputs: [List<Text>],
  costs: Map<Text, Int>,
  fit: Fit,
  effort: Size,
) -> Bool {
  claim if succeeds { result }

  is_same_without_retired(standing, inputs, symbol => costs.get(symbol) else 0, fit, effort)
}

// All these calls have to be given one closure, for the prover to compare them.
fn is_same_without_retired(
  standing: [Text],
  inputs: [List<Text>],
  cost_of: pure fn(Text) -> Int,
  fit: Fit,
  effort: Size,
) -> Bool {
  claim if succeeds { result }

  working = standing.filter(symbol => inputs.any(input => input.has(symbol)))
  plan = replan(standing, inputs, cost_of, fit, effort)
  struck_off = replan(working, inputs, cost_of, fit, effort)

  // Both come down to this one search.
  (numbered, alphabet) = problem.number_symbols(inputs, cost_of)
  (line, same_line) = (strike_off(standing, alphabet).0, strike_off(working, alphabet).0)
  proof the_same_stations_work(inputs, alphabet, standing, working)
  prove line == same_line
  found = reuse.solve(Shop(numbered, line, fit), effort)
  plan.added_cost == struck_off.added_cost == found.cost
    and plan.added_lower_bound == struck_off.added_lower_bound == found.lower_bound
}

// Striking retired stations off twice leaves the same ones as doing it once.
proof fn the_same_stations_work(
  inputs: [List<Text>],
  alphabet: [Text],
  standing: [Text],
  working: [Text],
) {
  require every symbol in alphabet {
    any input in inputs { input.has(symbol) }
  }

  require working == standing.filter(symbol => inputs.any(input => input.has(symbol)))
  decreases standing.size
  claim without_retired(standing, alphabet) == without_retired(working, alphabet)

  if standing.last() is some(last) {
    (end, kept) = (standing.size - 1, working.size - Int(inputs.any(input => input.has(last))))
    the_same_stations_work(inputs, alphabet, standing[..end], working[..kept])
  }
}
