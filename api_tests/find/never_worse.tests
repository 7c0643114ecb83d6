// No effort gives a dearer master, or a lower bound that's lower, than an effort of 0 does.
import random
import supersequence { Fit, Master, default_effort, find }
import ../../support/samples { noise }

// What each effort from 0 to 2,000 gives, and then the default. Unlisted letters cost 1.
fn at_every_effort(words: [Str], prices: [(Char, Int)], fit: Fit) -> List<Master<Char>> {
  (inputs, costs) = (words.map(word => word.char_list()), Map.of_pairs(copy prices))
  efforts = List.filled_by(2_001, effort => effort) + [default_effort]
  efforts.map(effort => find(inputs, letter => costs.get(letter) else 1, fit, effort))
}

test "a repeated input doesn't make a short search dearer than none" {
  for master in at_every_effort(["ba", "ab", "ab"], [('a', 2), ('b', 10)], :with_gaps) {
    expect master.symbols == "aba".char_list()
    expect master.cost == 14 and master.lower_bound >= 12
  }
}

test "a contained input doesn't make a short search dearer than none" {
  for master in at_every_effort(["bba", "abb", "b"], [('b', 5)], :with_gaps) {
    expect master.cost == 12 and master.lower_bound >= 11
  }
}

test "what the greedy pass settles stays settled, with gaps" {
  for master in at_every_effort(["cbaa", "bcaa", "cc", "cba"], [('b', 10)], :with_gaps) {
    expect master.cost == 14 and master.is_known_cheapest()
  }
}

test "what the greedy pass settles stays settled, unbroken" {
  for master in at_every_effort(["cde", "abc", "bc"], [], :unbroken) {
    expect master.symbols == "abcde".char_list()
    expect master.cost == 5 and master.is_known_cheapest()
  }
}

test "effort still improves on the greedy pass" {
  masters = at_every_effort(["abc", "cb"], [('b', 10)], :with_gaps)
  (greedy, searched) = (masters[0], masters[masters.size - 1])
  expect greedy.symbols == "abcb".char_list() and greedy.cost == 22
  expect searched.symbols == "acbc".char_list() or searched.symbols == "cabc".char_list()
  expect searched.cost == 13 and searched.is_known_cheapest()
}

// Inputs of very different sizes often repeat or contain each other. The efforts grow by about half
// each time, so that the search is cut short in each of its stages.
test "no effort does worse than none" (seed: u64, fit: Fit) {
  var rng = random.new(seed)
  costs = noise(edit rng, 2 + rng.below(5), 12)
  inputs = List.filled_by(rng.below(20), _ => noise(edit rng, rng.below(9), costs.size))
  greedy = find(inputs, symbol => costs[symbol], fit, effort: 0)
  var effort = 1
  while effort < 500_000 {
    master = find(inputs, symbol => costs[symbol], fit, effort)
    expect master.cost <= greedy.cost and master.lower_bound >= greedy.lower_bound
    effort += 1 + rng.below(effort)
  }
}
