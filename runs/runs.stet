// Searches for a cheap master when runs are unbroken: a shortest common superstring, with costs.

import ../best { Best }
import ../budget { Budget }
import ../problem { Problem }
import ./branch
import ./greedy
import ./overlaps { Group, find_groups, find_homes }
import ./proofs/masters
import ./proofs/trips { no_trip_is_below }
import ./trie { Trie }

// The answer is where each input starts in the master.
pub fn solve(problem: Problem, take budget: Budget) -> Best<List<Size>> {
  claim terminates
  claim problem.is_unbroken_bound(result.lower_bound)

  prefixes = Trie(problem)
  homes = find_homes(prefixes)

  // Small groups go first, and leave what they don't spend to the large ones.
  groups = find_groups(prefixes, homes)

  var starts = List.filled(problem.inputs.size, 0), at = 0, cost = 0, lower_bound = 0
  spec var bounds: List<Int> = []
  for done, group in groups {
    invariant bounds.size == done and lower_bound == bounds.sum()
    invariant every g, bound in bounds { no_trip_is_below(groups[g], bound) }

    best = put_in_order(proof_only(problem), group, budget.left / (groups.size - done), edit budget)
    cost += best.cost
    lower_bound += best.lower_bound
    spec bounds = bounds + [best.lower_bound]

    shared_sizes = group.shared_sizes(best.answer)
    for piece in best.answer {
      input = group.pieces[piece].input
      starts[input] = at
      at += problem.inputs[input].size - shared_sizes[piece]
    }
  }

  answer = homes.map(home => Size(starts[home.host] + home.offset))
  count_bound = problem.count_bound()
  proof masters.bounds_add_up(problem, homes, groups, bounds)
  proof problem.bound_holds_for_runs(count_bound)
  Best(answer, cost, max(lower_bound, count_bound))
}

fn put_in_order(
  problem: ProofOnly<Problem>,
  group: Group,
  steps: Size,
  edit budget: Budget,
) -> Best<List<Int>> {
  proved require group.is_for(problem)
  claim no_trip_is_below(group, result.lower_bound)

  (order, greedy_cost) = greedy.order(group)
  var best = Best(order, greedy_cost, greedy.lower_bound(problem, group))
  proof trips.a_group_is_tidy(problem, group)
  budget.lend(steps, (edit share) => branch.search(group, edit best, edit share))
  best
}
