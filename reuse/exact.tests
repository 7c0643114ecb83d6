import ../problem { Problem }

expect advance([0, 0, 1], 2, 0, :unbroken) == 2
expect advance([0, 1, 2], 2, 1, :unbroken) == 0
expect advance([0, 1, 2], 2, 1, :with_gaps) == 2

test "the search stops with a true bound when its budget runs out" {
  shop = Shop(Problem { inputs: [[0, 1, 0, 1, 0]], costs: [1, 1] }, [1, 1], each(Fit.all))
  var short = Budget(5 * Int(steps_per_node(1))), enough = Budget(100_000)
  expect cheapest(shop, shop.problem.inputs, 5, edit short) is (0..=2, none)
  expect cheapest(shop, shop.problem.inputs, 5, edit enough) is (3, some(_))
}
