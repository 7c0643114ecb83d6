// The greedy pass settles most generated problems. These seeded ones make the searches work.
import random { Rng }
import supersequence { Fit, find }
import ../../support/model { expect_rules, least_cost, least_unbroken_by_subsets, total }
import ../../support/samples { noise }

// Some problems have equal costs, some have free symbols, and some nearly overflow an Int.
fn draw_costs(edit rng: Rng, inputs: [List<Int>], letters: Size) -> List<Int> {
  costs = noise(edit rng, letters, 10)
  scale = Int.max_value() / max(10, inputs.sum(input => total(input, costs)))
  match rng.below(3) {
    0 => List.filled(letters, 1)
    1 => costs
    else => costs.map(cost => cost * scale)
  }
}

// Returns whether the search had to improve on the greedy pass.
fn expect_solved(inputs: [List<Int>], costs: [Int], fit: Fit, least: Int) -> Bool {
  for effort in [0, 2_000, 6_000, 20_000, 200_000, supersequence.default_effort] {
    master = find(inputs, symbol => costs[symbol], fit, effort)
    expect_rules(master, inputs, costs, fit)
    expect master.lower_bound <= least <= master.cost
    expect master.cost == least or not master.is_known_cheapest()
    expect effort < supersequence.default_effort or master.is_known_cheapest()
  }

  find(inputs, symbol => costs[symbol], fit, effort: 0).cost > least
}

test "with gaps, five inputs of up to eight steps are solved exactly" {
  var rng = random.new(1), improved = 0
  for _ in 0..100 {
    letters = 2 + rng.below(6)
    inputs = List.filled_by(5, _ => noise(edit rng, 3 + rng.below(6), letters))
    costs = draw_costs(edit rng, inputs, letters)
    improved += Int(expect_solved(inputs, costs, :with_gaps, least_cost(inputs, costs, :with_gaps)))
  }

  expect improved >= 30
}

test "a dozen runs that overlap in cycles are solved exactly" {
  var rng = random.new(2), improved = 0
  for _ in 0..300 {
    letters = 2 + rng.below(2)
    inputs = List.filled_by(12, _ => {
      pattern = noise(edit rng, 3 + rng.below(4), letters)
      List.filled_by(6 + rng.below(8), at => pattern[at % pattern.size])
    })

    costs = draw_costs(edit rng, inputs, letters)
    least = least_unbroken_by_subsets(inputs, costs)
    improved += Int(expect_solved(inputs, costs, :unbroken, least))
  }

  expect improved >= 30
}
