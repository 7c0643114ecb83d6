// No effort gives a dearer master, or a lower bound that's lower, than an effort of 0 does.
import random
import supersequence { Fit, find }
import ../../support/letters { every_effort, master_for }
import ../../support/samples { noise }

test "a repeated input doesn't make a short search dearer than none" {
  for effort in every_effort() {
    master = master_for(["ba", "ab", "ab"], :with_gaps, [('a', 2), ('b', 10)], effort)
    expect master.symbols == "aba".char_list()
    expect master.cost == 14 and master.lower_bound >= 12
  }
}

test "a contained input doesn't make a short search dearer than none" {
  for effort in every_effort() {
    master = master_for(["bba", "abb", "b"], :with_gaps, [('b', 5)], effort)
    expect master.cost == 12 and master.lower_bound >= 11
  }
}

test "what the greedy pass settles stays settled, with gaps" {
  for effort in every_effort() {
    master = master_for(["cbaa", "bcaa", "cc", "cba"], :with_gaps, [('b', 10)], effort)
    expect master.cost == 14 and master.is_known_cheapest()
  }
}

test "what the greedy pass settles stays settled, unbroken" {
  for effort in every_effort() {
    master = master_for(["cde", "abc", "bc"], :unbroken, [], effort)
    expect master.symbols == "abcde".char_list()
    expect master.cost == 5 and master.is_known_cheapest()
  }
}

test "effort still improves on the greedy pass" {
  masters = every_effort().map(effort => master_for(["abc", "cb"], :with_gaps, [('b', 10)], effort))
  (greedy, searched) = (masters[0], masters[masters.size - 1])
  expect greedy.symbols == "abcb".char_list() and greedy.cost == 22
  expect searched.symbols == "acbc".char_list() or searched.symbols == "cabc".char_list()
  expect searched.cost == 13 and searched.is_known_cheapest()
}

// Inputs of very different sizes often repeat or contain each other. The efforts grow by about half
// each time, so that the search is cut short in each of its stages.
test "no effort does worse than none" (seed: u64, fit: Fit) {
  var rng = random.new(seed)
  costs = noise(edit rng, 2 + rng.below(5), 12)
  inputs = List.filled_by(rng.below(20), _ => noise(edit rng, rng.below(9), costs.size))
  greedy = find(inputs, symbol => costs[symbol], fit, effort: 0)
  var effort = 1
  while effort < 500_000 {
    master = find(inputs, symbol => costs[symbol], fit, effort)
    expect master.cost <= greedy.cost and master.lower_bound >= greedy.lower_bound
    effort += 1 + rng.below(effort)
  }
}
