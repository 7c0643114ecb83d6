import ../problem { Problem }
import ./overlaps { find_groups, find_homes }
import ./trie { Trie }

// Two pairs of runs, which each overlap best in a cycle, so that the cycles have to be patched.
fn two_cycles() -> Group {
  inputs: List<List<Int>> = [[0, 1, 0, 1], [1, 0, 1, 0], [0, 2, 0, 2], [2, 0, 2, 0]]
  prefixes = Trie(Problem { inputs, costs: [1, 1, 1] })
  find_groups(prefixes, find_homes(prefixes))[0]
}

// The lower bound and the cost, starting from no bound and the cost of the runs laid end to end.
fn known_within(steps: Size) -> (Int, Int) {
  var best = Best(List.filled_by(4, piece => piece), 16, 0), budget = Budget(steps)
  search(two_cycles(), edit best, edit budget)
  (best.lower_bound, best.cost)
}

test "the fares, the assignment and the patching each have to be paid for" {
  var budget = Budget(1_000_000)
  fares = Fares(two_cycles())
  _ = Assignment(fares, edit budget)
  for_fares = Int(tour.steps_to_make_fares(two_cycles()))
  for_assignment = 1_000_000 - budget.left
  expect min(for_fares, for_assignment) >= fares.stops * fares.stops

  expect known_within(for_fares + for_assignment - 1) == (0, 16)
  expect known_within(for_fares + for_assignment) == (7, 16)
  expect known_within(1_000_000) == (9, 9)
}
