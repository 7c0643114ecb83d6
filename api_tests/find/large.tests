// Problems too large for an exact solver. The master that they were made from limits the bound.
import random
import supersequence { Fit, find }
import ../../support/model { expect_rules, total }
import ../../support/samples { noise, unrelated }

test "thousands of runs are put back together" {
  var rng = random.new(1)
  costs = [1, 2, 3, 4]
  hidden = noise(edit rng, 10_000, 4)
  inputs = List.filled_by(3_000, _ => copy hidden[rng.below(hidden.size - 50)..][..50])
  master = find(inputs, symbol => costs[symbol], :unbroken, effort: 1_000_000)
  expect_rules(master, inputs, costs, :unbroken)
  expect master.cost <= total(hidden, costs)
  expect master.lower_bound * 100 >= master.cost * 99
}

test "long inputs with a few steps missing are merged" {
  var rng = random.new(2)
  costs = [1, 2, 3, 4]
  hidden = noise(edit rng, 200, 4)
  inputs = List.filled_by(8, _ => hidden.filter(_ => rng.below(10) > 0))
  master = find(inputs, symbol => costs[symbol], :with_gaps, effort: 20_000_000)
  expect_rules(master, inputs, costs, :with_gaps)
  expect master.cost <= total(hidden, costs)
  expect master.lower_bound * 100 >= master.cost * 95
}

test "products that agree on an order of the stations need no search" {
  var rng = random.new(3), stations = List.filled_by(1_000, station => station)
  rng.shuffle(edit stations)
  costs = stations.map(station => 1 + station % 10)
  inputs = List.filled_by(300, _ => stations.filter(_ => rng.below(20) == 0))
  master = find(inputs, symbol => costs[symbol], :with_gaps, effort: 0)
  expect_rules(master, inputs, costs, :with_gaps)
  expect master.is_known_cheapest()
}

test "the largest effort ends as soon as the answer is settled" {
  inputs: List<List<Int>> = [[2, 0, 1, 0, 1], [1, 0, 1, 0], [0, 1, 0, 1, 3]]
  expect find(inputs, _ => 1, each(Fit.all), effort: 1 << 56).is_known_cheapest()
}

test "an effort that can't pay to read the inputs gives what none does" {
  set_time_limit(120s)
  inputs = unrelated(20_000, 100, 100, seed: 4)
  master = find(inputs, _ => 1, :with_gaps, effort: 1_000_000)
  greedy = find(inputs, _ => 1, :with_gaps, effort: 0)
  expect master.cost == greedy.cost and master.lower_bound == greedy.lower_bound
}
