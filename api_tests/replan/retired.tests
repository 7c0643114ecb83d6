// A standing station is retired if no input has its symbol.
import random
import supersequence { Fit, default_effort, find }
import ../../support/cases { checked_plan, draw_case }
import ../../support/plan_model { Case }
import ../../support/samples { drawn_products }

test "when every product drops a step, its stations go and nothing is bought for that" {
  set_time_limit(120s)
  effort = each(0, default_effort)
  before = drawn_products(1_001, 10, 12)
  line = find(before[..1_000], _ => 1, :unbroken).symbols
  after = before.map(product => product.filter(step => step != 0))
  case = Case { line, inputs: after[..1_000], costs: List.filled(12, 1), fit: :unbroken }

  plan = checked_plan(case, effort)
  expect plan.added_cost == 0 and plan.added_lower_bound == 0
  expect plan.taken_out.count(station => line[station] == 0) == line.count(symbol => symbol == 0)
  expect checked_plan(Case { ..case, inputs: after }, effort).added_cost <= 10
}

test "retired stations never change what a plan adds, or its bound" (seed: u64, fit: Fit) {
  var rng = random.new(seed)
  var case = draw_case(edit rng, fit, rng.below(12), 6, 30)
  for _ in 0..rng.below(20) {
    case.line.insert(rng.below(case.line.size + 1), -1 - rng.below(3))
  }

  working = case.line.filter(symbol => case.inputs.any(input => input.has(symbol)))
  for effort in [0, rng.below(20_000), rng.below(500_000)] {
    plan = checked_plan(case, effort)
    struck_off = checked_plan(Case { ..case, line: working }, effort)
    expect plan.added_cost == struck_off.added_cost
    expect plan.added_lower_bound == struck_off.added_lower_bound
    expect plan.symbols == struck_off.symbols
  }
}
