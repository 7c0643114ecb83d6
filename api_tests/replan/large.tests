// Shops that are too large for the exact solver.
import random { Rng }
import supersequence { Fit, find }
import ../../support/cases { checked_plan }
import ../../support/plan_model { Case, added_by }
import ../../support/samples { drawn_products, noise, positive_costs }

// The line was planned for `count` products, and the first `swapped` of them are then replaced.
fn shop_that_swaps(edit rng: Rng, swapped: Size, count: Size, letters: Size, fit: Fit) -> Case {
  costs = positive_costs(edit rng, letters, 20)
  products = List.filled_by(count + swapped, _ => noise(edit rng, 8 + rng.below(5), letters))
  line = find(products[..count], symbol => costs[symbol], fit, 2_000_000).symbols
  Case { line, inputs: products[swapped..], costs, fit }
}

test "with gaps, a shop that swaps 5 of its 25 products gets the plan that adds the least" {
  set_time_limit(120s)
  var rng = random.new(1)
  for _ in 0..10 {
    case = shop_that_swaps(edit rng, 5, 25, 7, :with_gaps)
    expect 30 <= case.line.size <= 50 and checked_plan(case).is_known_to_add_least()
  }
}

test "a plan adds no more than planning afresh and keeping what matches" {
  set_time_limit(120s)
  var rng = random.new(2)
  case = shop_that_swaps(edit rng, each(10, 40, 60), 60, each(4, 20), each(Fit.all))
  fresh = find(case.inputs, symbol => case.costs[symbol], case.fit, 10_000_000)
  expect checked_plan(case, 10_000_000).added_cost <= added_by(fresh.symbols, case)
}

test "a tiny effort gives the greedy plan, more gives a better one, and each repeats" {
  var rng = random.new(3)
  case = shop_that_swaps(edit rng, 20, 20, 8, each(Fit.all))
  (greedy, searched) = (checked_plan(case, 0), checked_plan(case, 2_000_000))
  expect checked_plan(case, 1_000) == greedy
  expect searched.added_cost < greedy.added_cost
  expect searched.added_lower_bound > greedy.added_lower_bound
  expect checked_plan(case, 2_000_000) == searched and not searched.is_known_to_add_least()
}

test "on a short line, the bound is near the one for planning afresh" {
  var rng = random.new(4)
  inputs = List.filled_by(100, _ => noise(edit rng, 10, 4))
  case = Case { line: [0, 1, 2], inputs, costs: [1, 1, 1, 1], fit: :unbroken }
  fresh = find(inputs, _ => 1, :unbroken, 0)
  expect checked_plan(case, 5_000_000).added_lower_bound >= fresh.lower_bound - 3
}

test "a run that differs in one step goes where the one that it replaces stood" {
  var rng = random.new(5)
  var case = shop_that_swaps(edit rng, 0, 60, 20, :unbroken)
  for i in 0..10 { case.inputs[i][4] = i }
  expect checked_plan(case, 5_000_000).added_cost <= case.costs[..10].sum()
}

test "one very long input keeps all that it can of a very long line" {
  var rng = random.new(6)
  (line, input) = (noise(edit rng, 2_000, 4), noise(edit rng, 2_000, 4))
  case = Case { line, inputs: [input], costs: [1, 2, 3, 4], fit: each(Fit.all) }
  expect checked_plan(case, 10_000_000).added_cost == added_by(input, case)
}

// test/speed.stet times this.
test "a line of 50,000 different stations takes 100 more products for little" {
  set_time_limit(120s)
  line = List.filled_by(50_000, station => station)
  inputs = line.chunks(5).map(run => copy run) + drawn_products(100, 3, 12)
  case = Case { line, inputs, costs: List.filled(line.size, 1), fit: :with_gaps }
  expect checked_plan(case).added_cost <= 18
}
