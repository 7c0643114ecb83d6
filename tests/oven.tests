// With gaps, one machine is far dearer than all the rest.
import supersequence { find }
import ./model { expect_rules }
import ./plan_model { Case }
import ./plan_rules { checked_plan, drawn_products }

const oven = 20

expect drawn_products(1, 10, 20) == [[11, 14, 6, 17, 1, 3, 1, 5, 11, 11]]

fn baked_products() -> List<List<Int>> {
  var products = drawn_products(1_000, 10, 20)
  for i, edit product in products { product.insert(i % 11, oven) }
  products
}

test "a thousand products share one oven for each bake" {
  set_time_limit(120s)
  (price, bakes, by_hand) = each((1_000, 1, 1_296), (200, 1, 496), (1_000, 2, 2_296))
  inputs = baked_products().map(product => product + List.filled(bakes - 1, oven))
  costs = List.filled(oven, 1) + [price]
  master = find(inputs, step => costs[step], :with_gaps)
  expect_rules(master, inputs, costs, :with_gaps)
  expect master.symbols.count(step => step == oven) == bakes and master.cost <= by_hand
}

test "a thousand products share the oven that stands" {
  set_time_limit(120s)
  costs = List.filled(oven, 1) + [1_000]
  plan = checked_plan(Case { line: [oven], inputs: baked_products(), costs, fit: :with_gaps })
  expect plan.symbols.count(step => step == oven) == 1 and plan.taken_out.is_empty()
  expect plan.added_cost <= 296
}
