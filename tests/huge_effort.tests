// Allowing more effort doesn't hold up a shop that the default settles. If it did, these tests
// would run out of time.
import supersequence { default_effort, find }
import ./plan_model { Case }
import ./plan_rules { checked_plan, drawn_products }

test "one station breaks down, and the plan buys one at any large effort" {
  inputs = drawn_products(100, 10, 12)
  var line = find(inputs, _ => 1, :unbroken).symbols
  _ = line.remove(100)
  case = Case { line, inputs, costs: List.filled(12, 1), fit: :unbroken }
  plan = checked_plan(case, each(default_effort, 100 * default_effort, 1 << 56))
  expect plan.added_cost == 1 and plan.is_known_to_add_least()
}
