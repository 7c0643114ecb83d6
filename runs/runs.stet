// Searches for a cheap master when runs are unbroken: a shortest common superstring, with costs.

import ../best { Best }
import ../budget { Budget }
import ../problem { Problem, max_size, price_of }
import ./assignment
import ./branch
import ./greedy
import ./overlaps { Group, Home, are_groups, find_groups, find_homes, is_order }
import ./proofs/masters
import ./proofs/trips { no_trip_is_below }
import ./trie { Trie }

part proofs/runs

// The answer is where each input starts in the master.
pub fn solve(problem: Problem, take budget: Budget) -> Best<List<Size>> {
  claim terminates
  claim never panics except [Best.new, assignment.to_distance]
  claim problem.is_unbroken_bound(result.lower_bound)
  claim result.lower_bound >= 0 and result.answer.size == problem.inputs.size

  prefixes = Trie(problem)
  homes = find_homes(prefixes)

  // Small groups go first, and leave what they don't spend to the large ones.
  groups = find_groups(prefixes, homes)

  var starts = List.filled(problem.inputs.size, 0), at = 0, cost = 0, lower_bound = 0
  spec var bounds: List<Int> = []
  for done, group in groups {
    invariant 0 <= lower_bound <= cost <= cost_of(groups[..done])
    invariant 0 <= at <= size_of(problem, groups[..done])
    invariant every start in starts { 0 <= start <= max_size }
    invariant bounds.size == done and lower_bound == bounds.sum()

    proof groups_fit(problem, homes, groups, done + 1)
    best = put_in_order(proof_only(problem), group, budget.left / (groups.size - done), edit budget)
    cost += best.cost
    lower_bound += best.lower_bound
    spec bounds = bounds + [best.lower_bound]
    at = place(problem, group, best.answer, at, edit starts)
  }

  answer = homes.map(home => Size(starts[home.host] + home.offset))
  count_bound = problem.count_bound()
  proof masters.bounds_add_up(problem, homes, groups, bounds)
  proof problem.bound_holds_for_runs(count_bound)
  Best(answer, cost, max(lower_bound, count_bound))
}

fn put_in_order(
  problem: ProofOnly<Problem>,
  group: Group,
  steps: Size,
  edit budget: Budget,
) -> Best<List<Int>> {
  proved require group.is_for(problem)
  proved require steps <= budget.left
  claim no_trip_is_below(group, result.lower_bound) and is_order(result.answer, group.pieces.size)
  claim result.lower_bound >= 0 and result.cost <= group.pieces.sum(piece => piece.cost)

  (order, greedy_cost) = greedy.order(group)
  var best = Best(order, greedy_cost, greedy.lower_bound(problem, group))
  budget.lend(steps, (edit share) => branch.search(group, edit best, edit share))
  best
}

// Starts each piece where it overlaps the one before, and returns where the last one ends.
fn place(problem: Problem, group: Group, order: [Int], first: Int, edit starts: [Int]) -> Int {
  spec sizes = sizes_in(problem, group)

  proved require group.is_for(problem) and is_order(order, group.pieces.size)
  proved require starts.size == problem.inputs.size
    and every piece in group.pieces { 0 <= piece.input < starts.size }
  proved require 0 <= first
    and first + sizes.sum() <= max_size
    and every start in starts { 0 <= start <= max_size }
  claim first <= result <= first + sizes.sum() and every start in starts { 0 <= start <= max_size }
  claim never panics

  shared_sizes = group.shared_sizes(order)
  var at = first
  for turn, piece in order {
    invariant first <= at <= first + picked(sizes, order[..turn]) <= first + sizes.sum()

    proof some_add_up_to_less(sizes, order[..turn + 1])
    input = group.pieces[piece].input
    starts[input] = at
    at += problem.inputs[input].size - shared_sizes[piece]
  }

  at
}
