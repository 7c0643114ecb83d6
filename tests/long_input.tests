// An input changes, and is too long for each of its steps to be tried at each station.
import ./plan_model { Case }
import ./plan_rules { checked_plan, drawn_products }

test "a long input that gains 1,000 steps adds just those, wherever they are" {
  set_time_limit(120s)
  size = each(50_000, 100_000)
  product = drawn_products(1, size, 26)[0]
  lines: List<List<Int>> = [
    product[1_000..],
    product[500..size - 500],
    product[..size / 2] + product[size / 2 + 1_000..],
  ]

  line = lines[each(0..3)]
  plan = checked_plan(Case { line, inputs: [product], costs: List.filled(26, 1), fit: :unbroken })
  expect plan.added_cost == 1_000 and plan.is_known_to_add_least() and plan.taken_out.is_empty()
}
