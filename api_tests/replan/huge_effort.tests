// Allowing more effort doesn't hold up a shop that the default settles. If it did, these tests
// would run out of time.
import random
import supersequence { Fit, default_effort, find }
import ../../support/cases { checked_plan }
import ../../support/plan_model { Case }
import ../../support/samples { drawn_products, noise, positive_costs }

test "one station breaks down, and the plan buys one at any large effort" {
  inputs = drawn_products(100, 10, 12)
  var line = find(inputs, _ => 1, :unbroken).symbols
  _ = line.remove(100)
  case = Case { line, inputs, costs: List.filled(12, 1), fit: :unbroken }
  plan = checked_plan(case, each(default_effort, 100 * default_effort, 1 << 56))
  expect plan.added_cost == 1 and plan.is_known_to_add_least()
}

// Returns whether the default settles it.
fn expect_no_more_searching(case: Case) -> Bool {
  plan = checked_plan(case)
  if not plan.is_known_to_add_least() { return false }

  for effort in [100 * default_effort, 1 << 56] { expect checked_plan(case, effort) == plan }

  true
}

test "a huge effort gives the very plan that the default settles on" {
  set_time_limit(120s)
  var rng = random.new(1), settled = 0
  fit = each(Fit.all)
  for _ in 0..10 {
    costs = positive_costs(edit rng, 4 + rng.below(12), 5)
    var inputs = List.filled_by(5 + rng.below(60), _ => noise(edit rng, 10, costs.size))
    var line = find(inputs, symbol => costs[symbol], fit, 2_000_000).symbols
    for _ in 0..1 + rng.below(3) {
      match rng.below(2) {
        0 => _ = line.remove(rng.below(line.size))
        else => inputs[rng.below(inputs.size)].insert(5, rng.below(costs.size))
      }
    }

    settled += Int(expect_no_more_searching(Case { line, inputs, costs, fit }))
  }

  expect settled >= 5
}

test "a huge effort doesn't put off matching a long input to the line" {
  set_time_limit(120s)
  var rng = random.new(2)
  (start, end) = (noise(edit rng, 50_000, 4), noise(edit rng, 50_000, 4))
  (gained, lost) = (noise(edit rng, 1_000, 2), noise(edit rng, 1_000, 2).map(step => 2 + step))
  (line, input) = (start + lost + end, gained + start + end)
  case = Case { line, inputs: [input], costs: [1, 1, 1, 1], fit: each(Fit.all) }
  expect expect_no_more_searching(case)
}
