// An input changes, and is too long for each of its steps to be tried at each station.
import random { Rng }
import supersequence { Fit }
import ../../support/cases { checked_plan }
import ../../support/model { total }
import ../../support/plan_model { Case }
import ../../support/samples { drawn_products, noise, positive_costs }

test "a long input that gains 1,000 steps adds just those, wherever they are" {
  set_time_limit(120s)
  size = each(50_000, 100_000)
  product = drawn_products(1, size, 26)[0]
  lines: List<List<Int>> = [
    product[1_000..],
    product[500..size - 500],
    product[..size / 2] + product[size / 2 + 1_000..],
  ]

  line = lines[each(0..3)]
  plan = checked_plan(Case { line, inputs: [product], costs: List.filled(26, 1), fit: :unbroken })
  expect plan.added_cost == 1_000 and plan.is_known_to_add_least() and plan.taken_out.is_empty()
}

// These tests' lines have about 3,000 stations, so this pays to try some 200 for each step.
const effort = 8_000_000

// Puts a few long or short stretches of new steps anywhere, even at an end, and returns them.
fn gain_steps(edit rng: Rng, edit steps: List<Int>, kinds: Size) -> List<Int> {
  var gained = List<Int>()
  for _ in 0..1 + rng.below(3) {
    at = (rng.below(2 * steps.size) - steps.size / 2).clamp(0, steps.size)
    stretch = noise(edit rng, 1 + rng.below(300), kinds)
    rest = steps.split_off(at)
    steps += stretch + rest
    gained += stretch
  }

  gained
}

test "an input that only gains steps adds just those, and one that only loses some adds none" (
  seed: u64,
  fit: Fit,
) {
  set_time_limit(120s)
  var rng = random.new(seed)
  costs = positive_costs(edit rng, 2 + rng.below(30), 10)
  pattern = noise(edit rng, 1 << rng.below(14), costs.size)
  shorter = List.filled_by(3_000, at => pattern[at % pattern.size])
  var longer = copy shorter
  gained = gain_steps(edit rng, edit longer, costs.size)

  plan = checked_plan(Case { line: shorter, inputs: [longer], costs, fit }, effort)
  expect plan.added_cost == total(gained, costs) and plan.taken_out.is_empty()
  expect checked_plan(Case { line: longer, inputs: [shorter], costs, fit }, effort).added_cost == 0
}

test "an input that both gains and loses steps adds no more than it gained" (seed: u64, fit: Fit) {
  set_time_limit(120s)
  var rng = random.new(seed)
  costs = positive_costs(edit rng, 2 + rng.below(30), 10)
  var line = noise(edit rng, 3_000, costs.size), input = copy line
  gained = gain_steps(edit rng, edit input, costs.size)
  _ = gain_steps(edit rng, edit line, costs.size)

  plan = checked_plan(Case { line, inputs: [input], costs, fit }, effort)
  expect plan.added_cost <= total(gained, costs)
}
