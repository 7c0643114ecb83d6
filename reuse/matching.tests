import random
import ../problem { Problem }
import ../support/plan_model { Case, added_by }
import ../support/samples { noise }
import ./draft { added_cost }

// What the case's one input adds, once it's matched.
fn added_within(case: Case, steps: Size) -> Int {
  shop = Shop(Problem { inputs: case.inputs, costs: case.costs }, case.line, case.fit)
  var budget = Budget(steps), from = 0
  symbols = case.inputs[0]
  origins = match_up(shop, symbols, Stretch { from: 0, to: case.line.size }, edit budget) else never
  for at, origin in origins {
    :kept(station) = origin else continue
    expect station >= from and case.line[station] == symbols[at]
    from = station + 1
  }

  added_cost(shop, symbols, origins)
}

test "a match is sound in any band, and the best if the budget allows" (seed: u64) {
  var rng = random.new(seed)
  (line, master) = (noise(edit rng, rng.below(40), 5), noise(edit rng, rng.below(40), 4))
  case = Case { line, inputs: [master], costs: noise(edit rng, 5, 10), fit: :unbroken }
  expect added_within(case, 500 + rng.below(2_000)) >= added_by(master, case)
  expect added_within(case, 10_000) == added_by(master, case)
}

test "a narrow band follows a line that has hardly changed" {
  var rng = random.new(1)
  line = noise(edit rng, 5_000, 4)
  master = line.filter(_ => rng.below(100) > 0)
  case = Case { line, inputs: [master], costs: [1, 2, 3, 4], fit: :unbroken }
  expect added_within(case, 500_000) == 0
}
