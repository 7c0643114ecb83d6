import ./overlaps { find_groups, find_homes }
import ./trie { Trie }

fn group_of(inputs: [List<Int>]) -> (ProofOnly<Problem>, Group) {
  prefixes = Trie(Problem { inputs, costs: [1, 1, 1, 1] })
  (prefixes.problem, find_groups(prefixes, find_homes(prefixes))[0])
}

test "the tree is the better bound when pieces overlap themselves" {
  (problem, group) = group_of([[0, 0, 0, 0], [0, 1]])
  expect cost_with_cycles(problem, group) == 3 and cost_with_forks(group) == 5
  expect order(group).1 == 5 and lower_bound(problem, group) == 5
}

test "cycles are the better bound when pieces compete for an overlap" {
  (problem, group) = group_of([[0, 1], [1, 2], [1, 3]])
  expect cost_with_cycles(problem, group) == 5 and cost_with_forks(group) == 4
  expect order(group).1 == 5 and lower_bound(problem, group) == 5
}
