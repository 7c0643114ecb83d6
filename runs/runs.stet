// Searches for a cheap master when runs are unbroken: a shortest common superstring, with costs.

import ../best { Best }
import ../budget { Budget }
import ../problem { Problem }
import ./branch
import ./greedy
import ./overlaps { find_groups, find_homes }
import ./proofs/trips
import ./trie { Trie }

// The answer is where each input starts in the master.
pub fn solve(problem: Problem, take budget: Budget) -> Best<List<Size>> {
  prefixes = Trie(problem)
  homes = find_homes(prefixes)

  // Small groups go first, and leave what they don't spend to the large ones.
  groups = find_groups(prefixes, homes)

  var starts = List.filled(problem.inputs.size, 0), at = 0, cost = 0, lower_bound = 0
  for done, group in groups {
    (order, greedy_cost) = greedy.order(group)
    var best = Best(order, greedy_cost, greedy.lower_bound(proof_only(problem), group))
    steps = budget.left / (groups.size - done)
    proof trips.a_group_is_tidy(problem, group)
    budget.lend(steps, (edit share) => branch.search(group, edit best, edit share))
    cost += best.cost
    lower_bound += best.lower_bound

    shared_sizes = group.shared_sizes(best.answer)
    for piece in best.answer {
      input = group.pieces[piece].input
      starts[input] = at
      at += problem.inputs[input].size - shared_sizes[piece]
    }
  }

  answer = homes.map(home => Size(starts[home.host] + home.offset))
  Best(answer, cost, max(lower_bound, problem.count_bound()))
}
