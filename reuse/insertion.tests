import random
import ../problem { Problem }
import ../support/samples { noise }
import ./reinsert

expect overlaps([0, 1, 0, 1, 0, 0, 1], [0, 1, 0]) == [0, 1, 2, 3, 2, 3, 1, 2]

fn expect_sound(lineup: Lineup, shop: Shop, count: Size) {
  expect lineup.runs.map(run => Int(run.input)).sorted() == List.filled_by(count, i => i)
  expect lineup.runs.map(run => run.rank()).is_sorted()
  for run in lineup.runs {
    expect lineup.symbols[run.start..run.end] == shop.problem.inputs[run.input]
  }

  var from = 0
  for at, symbol in lineup.symbols {
    expect lineup.runs.any(run => run.start <= at < run.end)
    :kept(station) = lineup.origins[at] else continue
    expect station >= from and shop.line[station] == symbol
    from = station + 1
  }
}

// The layout would hide a fault here, and the plan would only be dearer.
test "a lineup stays sound as runs go in and out, however little the budget pays for" (seed: u64) {
  var rng = random.new(seed)
  inputs = List.filled_by(8, _ => noise(edit rng, 1 + rng.below(9), 2 + rng.below(2)))
  shop = Shop(Problem { inputs, costs: noise(edit rng, 4, 4) }, noise(edit rng, 20, 4), :unbroken)
  var lineup = Lineup { symbols: [], origins: [], runs: [] }
  for input in 0..inputs.size {
    var budget = Budget(rng.below(10_000))
    insert(shop, input, edit lineup, edit budget)
    expect_sound(lineup, shop, input + 1)
  }

  before = lineup.added_cost(shop)
  var budget = Budget(rng.below(200_000))
  reinsert.search(shop, 0, edit lineup, edit budget)
  expect_sound(lineup, shop, inputs.size)
  expect lineup.added_cost(shop) <= before
}
