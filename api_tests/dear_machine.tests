// With gaps, one machine is far dearer than all the rest.
import random { Rng }
import supersequence { find }
import ../support/cases { checked_plan }
import ../support/letters { master_for }
import ../support/model { expect_rules }
import ../support/plan_model { Case }
import ../support/samples { drawn_products, noise }

test "the greedy pass holds a machine back once it costs 16 times as much as any other" {
  below = master_for(["abc", "cb"], :with_gaps, [('b', 15)], effort: 0)
  expect below.symbols == "abcb".char_list() and below.cost == 32

  held = master_for(["abc", "cb"], :with_gaps, [('b', 16)], effort: 0)
  expect held.symbols.count(letter => letter == 'b') == 1 and held.cost == 19
}

test "two dear machines of the same price are left to the search" {
  (words, prices) = (["abc", "cb", "z"], [('b', 16), ('z', 16)])
  expect master_for(words, :with_gaps, prices, effort: 0).cost == 50

  searched = master_for(words, :with_gaps, prices)
  expect searched.cost == 35 and searched.is_known_cheapest()
}

const oven = 20

expect drawn_products(1, 10, 20) == [[11, 14, 6, 17, 1, 3, 1, 5, 11, 11]]

fn baked_products() -> List<List<Int>> {
  var products = drawn_products(1_000, 10, 20)
  for i, edit product in products { product.insert(i % 11, oven) }
  products
}

test "a thousand products share one oven for each bake" {
  set_time_limit(120s)
  (price, bakes, by_hand) = each((1_000, 1, 1_296), (200, 1, 496), (1_000, 2, 2_296))
  inputs = baked_products().map(product => product + List.filled(bakes - 1, oven))
  costs = List.filled(oven, 1) + [price]
  master = find(inputs, step => costs[step], :with_gaps)
  expect_rules(master, inputs, costs, :with_gaps)
  expect master.symbols.count(step => step == oven) == bakes and master.cost <= by_hand
}

test "a thousand products share the oven that stands" {
  set_time_limit(120s)
  costs = List.filled(oven, 1) + [1_000]
  plan = checked_plan(Case { line: [oven], inputs: baked_products(), costs, fit: :with_gaps })
  expect plan.symbols.count(step => step == oven) == 1 and plan.taken_out.is_empty()
  expect plan.added_cost <= 296
}

test "the cheap steps' master is searched for, where the greedy one is poor" {
  set_time_limit(120s)
  var rng = random.new(1)
  hidden = noise(edit rng, 48, 15)
  cheap = List.filled_by(900, _ => hidden.filter(_ => rng.below(3) == 0))
  var inputs = copy cheap
  for i, edit input in inputs { input.insert(i % (input.size + 1), oven) }

  master = find(inputs, step => if step == oven { 1_000 } else { 1 }, :with_gaps)
  expect master.cost <= 2 * find(cheap, _ => 1, :with_gaps).cost + 1_000
}

// The products are `cheap` without their bakes, and the line is one oven.
data Bakery { case: Case, cheap: List<List<Int>>, bakes: Int }

fn draw_bakery(edit rng: Rng, price: Int) -> Bakery {
  (kinds, bakes) = (2 + rng.below(10), 1 + rng.below(3))
  cheap = List.filled_by(1 + rng.below(60), _ => noise(edit rng, rng.below(10), kinds))
  var inputs = copy cheap
  for edit input in inputs {
    for _ in 0..bakes { input.insert(rng.below(input.size + 1), oven) }
  }

  costs = noise(edit rng, oven, 4) + [price]
  Bakery { case: Case { line: [oven], inputs, costs, fit: :with_gaps }, cheap, bakes }
}

test "neither call does worse than repeating the cheap steps' master around each bake" (seed: u64) {
  var rng = random.new(seed)
  Bakery { case, cheap, bakes } = draw_bakery(edit rng, 12 << rng.below(8))
  price = case.costs[oven]
  by_hand = (bakes + 1) * find(cheap, step => case.costs[step], :with_gaps, 0).cost + bakes * price
  master = find(case.inputs, step => case.costs[step], :with_gaps, 500_000)
  expect_rules(master, case.inputs, case.costs, :with_gaps)
  expect master.cost <= by_hand
  expect checked_plan(case, 500_000).added_cost <= by_hand - price
}

test "no spare oven is bought if it costs more than all else, at any effort" (seed: u64) {
  var rng = random.new(seed)
  Bakery { case, bakes, .. } = draw_bakery(edit rng, 2_000 << rng.below(45))
  for effort in [0, rng.below(500_000)] {
    master = find(case.inputs, step => case.costs[step], :with_gaps, effort)
    expect master.symbols.count(step => step == oven) == bakes
    expect checked_plan(case, effort).added_cost / case.costs[oven] == bakes - 1
  }
}
