// Local search for unbroken runs. It lifts a few runs out of the master, and puts each back where
// it adds the least.

import random
import ../budget { Budget }
import ./insertion { insert, steps_to_scan }
import ./lineup { Lineup, Run }
import ./shop { Shop }

// It stops early if the lineup comes to add no more than `goal`.
internal fn search(shop: Shop, goal: Int, edit lineup: Lineup, edit budget: Budget) {
  var rng = random.new(1)
  while budget.spend(2 * steps_to_scan(lineup)) and lineup.added_cost(shop) > goal {
    decreases budget.left

    bought = List.filled_by(lineup.origins.size, at => at).filter(at => lineup.origins[at] == :new)
    reach = 2 * lineup.symbols.size / lineup.runs.size + 1

    // One place is where something is bought, and the others make room for it.
    places = List.filled_by(1 + rng.below(3), k => {
      at = if k == 0 { bought[rng.below(bought.size)] } else { rng.below(lineup.symbols.size) }
      (at - rng.below(reach) / 2, at + rng.below(reach) / 2)
    })

    var chosen = lineup.runs.filter(
      run => places.any(((first, last)) => run.start <= last and first < run.end)
    )
    rng.shuffle(edit chosen)
    try_again(shop, chosen.map(run => Int(run.input)), edit lineup, edit budget)
  }
}

// Lifts these inputs and puts them back in this order, unless that adds more.
internal fn try_again(shop: Shop, inputs: [Int], edit lineup: Lineup, edit budget: Budget) {
  claim budget.left <= old budget.left

  steps = inputs.sum(i => 150 + 10 * shop.problem.inputs[i].size)
  if not budget.spend(2 * steps_to_scan(lineup) + steps) { return }

  lifted = Set.of(inputs)
  var trial = with_only(lineup.runs.filter(run => not lifted.has(run.input)), lineup)
  for input in inputs { insert(shop, input, edit trial, edit budget) }

  if trial.added_cost(shop) <= lineup.added_cost(shop) { lineup = trial }
}

// Leaves out the positions that none of these runs fills.
fn with_only(take runs: List<Run>, lineup: Lineup) -> Lineup {
  var ends = List.filled(lineup.symbols.size, 0)
  for run in runs { ends[run.start] = run.end }

  var fewer = Lineup { symbols: [], origins: [], runs }, places = List<Size>(), end = 0
  for at, symbol in lineup.symbols {
    places.push(fewer.symbols.size)
    end = max(end, ends[at])
    if at < end {
      fewer.symbols.push(symbol)
      fewer.origins.push(lineup.origins[at])
    }
  }

  for edit run in fewer.runs {
    (run.start, run.end) = (places[run.start], places[run.end - 1] + 1)
  }

  fewer
}
