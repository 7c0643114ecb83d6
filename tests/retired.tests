// A standing station is retired if no input has its symbol.
import supersequence { default_effort, find }
import ./plan_model { Case }
import ./plan_rules { checked_plan, drawn_products }

test "when every product drops a step, its stations go and nothing is bought for that" {
  set_time_limit(120s)
  effort = each(0, default_effort)
  before = drawn_products(1_001, 10, 12)
  line = find(before[..1_000], _ => 1, :unbroken).symbols
  after = before.map(product => product.filter(step => step != 0))
  case = Case { line, inputs: after[..1_000], costs: List.filled(12, 1), fit: :unbroken }

  plan = checked_plan(case, effort)
  expect plan.added_cost == 0 and plan.added_lower_bound == 0
  expect plan.taken_out.count(station => line[station] == 0) == line.count(symbol => symbol == 0)
  expect checked_plan(Case { ..case, inputs: after }, effort).added_cost <= 10
}
