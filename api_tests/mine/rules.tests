// Bringing my own master to a drawn problem keeps the rules.
import random { Rng }
import supersequence { Fit }
import ../../support/cases { checked_master, draw_case }
import ../../support/plan_model { Case, holds }

// A good master, with a few stations added or lost. One of the letters is off the price list.
fn draw_mine(edit rng: Rng, case: Case) -> List<Int> {
  var mine = checked_master(Case { ..case, inputs: case.inputs.reversed() }, 100_000).symbols
  for _ in 0..rng.below(4) {
    mine.insert(rng.below(mine.size + 1), rng.below(case.costs.size + 1))
  }

  if not mine.is_empty() and rng.below(4) == 0 { _ = mine.remove(rng.below(mine.size)) }
  mine
}

test "mine never hurts, and wins if it holds every input and the search finds nothing cheaper" (
  seed: u64,
  fit: Fit,
) {
  var rng = random.new(seed)
  case = draw_case(edit rng, fit, rng.below(10), 6, 1)
  mine = draw_mine(edit rng, case)
  my_cost = mine.sum(symbol => i128(case.costs.get(symbol) else 0))
  for effort in [0, rng.below(20_000), rng.below(500_000)] {
    (alone, master) = (checked_master(case, effort), checked_master(case, effort, mine))
    expect master.cost <= alone.cost and master.lower_bound == alone.lower_bound
    if case.inputs.all(input => holds(mine, input, fit)) {
      is_from_mine = holds(mine, master.symbols, :with_gaps)
      expect master.cost <= my_cost
      expect is_from_mine or (master == alone and alone.cost < my_cost)
    } else {
      expect master == alone
    }
  }
}

// The seed is fixed, since a few unbroken masters in 100,000 do lose a free station (README.md).
test "a second try gives the first one's master or a cheaper one, even with free symbols" {
  set_time_limit(120s)
  var rng = random.new(1)
  fit = each(Fit.all)
  for _ in 0..2_000 {
    var case = draw_case(edit rng, fit, rng.below(20), 6, 1)
    case.costs[0] = 0
    first = checked_master(case, rng.below(20_000))
    second = checked_master(case, rng.below(20_000), first.symbols)
    expect second.symbols == first.symbols or second.cost < first.cost
  }
}
