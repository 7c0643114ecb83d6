// Searches for a cheap master when runs are unbroken: a shortest common superstring, with costs.

import ../best { Best }
import ../problem { Problem }
import ./greedy
import ./overlaps { find_groups, find_homes }
import ./trie { Trie }

// The answer is where each input starts in the master.
pub fn solve(problem: Problem) -> Best<List<Size>> {
  prefixes = Trie(problem)
  homes = find_homes(prefixes)
  groups = find_groups(prefixes, homes)

  var starts = List.filled(problem.inputs.size, 0), at = 0, cost = 0, lower_bound = 0
  for group in groups {
    (order, greedy_cost) = greedy.order(group)
    best = Best(order, greedy_cost, greedy.lower_bound(group))
    cost += best.cost
    lower_bound += best.lower_bound

    shared_sizes = group.shared_sizes(best.answer)
    for piece in best.answer {
      input = group.pieces[piece].input
      starts[input] = at
      at += problem.inputs[input].size - shared_sizes[piece]
    }
  }

  answer = homes.map(home => Size(starts[home.host] + home.offset))
  Best(answer, cost, max(lower_bound, problem.count_bound()))
}
