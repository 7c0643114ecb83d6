// Finds a short master sequence that contains each of several sequences in order, either with gaps
// allowed or as unbroken overlapping runs.

pub module

import ./budget { Budget }
import ./checks { check_costs, check_size }
import ./fitting { already_fits }
import ./layout { Rival, has_no_gaps, reads_back, uses_every_position }
import ./mine { an_empty_master_is_no_worse, lay_out_mine }
import ./origins { cost_of_new, keeps_in_order, left_out, lists_the_rest, never_rebuys }
import ./problem
import ./reuse/proofs/numbering
import ./reuse/retired
import ./reuse/reuse
import ./reuse/shop { Shop }
import ./search { priced, search }

part terms

// Whether other symbols of the master may come between the steps of an input.
pub type Fit = with_gaps | unbroken

pub data Master<T: Owned> {
  symbols: List<T>,
  // Step `s` of input `i` is at `symbols[positions[i][s]]`.
  positions: List<List<Int>>,
  // The sum of the symbols' costs.
  cost: Int,
  // No master for the same inputs, costs and fit is cheaper than this.
  lower_bound: Int,
} where 0 <= lower_bound <= cost

// Whether the search showed that no master is cheaper. If it didn't, there still may be none.
pub fn Master.is_known_cheapest(self) -> Bool {
  // It's true just when the bound leaves no room for a cheaper master.
  claim result == (@cost <= @lower_bound)

  @cost == @lower_bound
}

pub type Origin = origins.Origin

// A master that builds on a standing line.
pub data Plan<T: Owned> {
  symbols: List<T>,
  // Step `s` of input `i` is at `symbols[positions[i][s]]`.
  positions: List<List<Int>>,
  // The sum of the symbols' costs, whether they're kept or new.
  cost: Int,
  // For each of the symbols, which standing station it is, or that it's new.
  origins: List<Origin>,
  // The standing stations to take out, in order.
  taken_out: List<Int>,
  // The sum of the new stations' costs.
  added_cost: Int,
  // No plan for the same line, inputs, costs and fit adds less than this.
  added_lower_bound: Int,
} where 0 <= added_lower_bound <= added_cost

// Whether the search showed that no plan adds less. If it didn't, there still may be none.
pub fn Plan.is_known_to_add_least(self) -> Bool {
  // It's true just when the bound leaves no room for a plan that adds less.
  claim result == (@added_cost <= @added_lower_bound)

  @added_cost == @added_lower_bound
}

pub type CostError =
  // The symbol at `inputs[input][step]` costs less than nothing.
  | negative(input: Int, step: Int)
  // The cost of the inputs laid end to end doesn't fit in an Int.
  | too_large

pub CostError is Shown {
  fn text(self) -> LogLine {
    match self {
      :negative(input, step) => "the symbol at inputs[{input}][{step}] has a negative cost"
      :too_large => "the costs of all the inputs add up to more than an Int can hold"
    }
  }
}

// About a second of searching, if the problem is too hard to settle sooner.
pub const default_effort = 500_000_000

// Finds a cheap master that contains every input. The search stops once it has shown that its
// master is the cheapest, or can't go on within `effort` steps of work. With an effort of 0, it
// makes one greedy pass, and no effort gives a dearer master or a lower bound that's lower. It uses
// no clock or other port, so the same call always gives the same answer.
//
// `mine` is a master that the caller already has. If it holds every input, and the search finds
// none that's cheaper, it's the answer, less any stations that no input stops at.
pub fn find<T: Key + Copy + Owned>(
  inputs: [List<T>],
  cost_of: pure fn(T) -> Int,
  fit: Fit,
  effort: Size = default_effort,
  mine: [T] = [],
) -> Master<T> fails CostError uses nothing {
  spec end_to_end = inputs.sum(input => input.sum(cost_of))

  claim succeeds == (has_no_negative_cost(inputs, cost_of) and end_to_end <= Int.max_value())
  claim if succeeds { reads_back(result.symbols, result.positions, inputs) }
  claim if succeeds and fit == :unbroken { has_no_gaps(result.positions) }
  claim if succeeds { uses_every_position(result.symbols.size, result.positions) }
  claim if succeeds {
    result.cost == result.symbols.sum(cost_of) and result.cost <= end_to_end
  }

  // An error never blames the wrong thing.
  claim if fails :negative(i, step) { is_first_negative(i, step, inputs, cost_of) }
  claim if fails :too_large { has_no_negative_cost(inputs, cost_of) }

  // Nobody can find a master that costs less than the lower bound.
  claim if succeeds { no_master_is_below(result.lower_bound, inputs, cost_of, fit) }

  // If mine holds every input, the answer is no dearer, and isn't different for nothing.
  claim if succeeds and holds_all(mine, inputs, fit) {
    is_no_worse(result.symbols, result.cost, mine, prices_of(mine, inputs, cost_of))
  }

  // Mine never makes the search's answer worse, and is ignored unless it holds every input.
  claim if succeeds {
    alone = search(inputs, cost_of, fit, effort)
    result.cost <= alone.cost
      and result.lower_bound == alone.lower_bound
      and if mine.is_empty() or not holds_all(mine, inputs, fit) { result == alone }
  }

  // All the searches draw on one budget, of just the effort that was asked for.
  claim before Budget.new(steps) { steps == effort }
  claim Budget.new.calls.size <= 1

  check_costs(inputs, cost_of)
  if not mine.is_empty() { check_size(inputs, mine) }

  searched = search(inputs, cost_of, fit, effort)
  if mine.is_empty() {
    proof an_empty_master_is_no_worse(
      mine, inputs, cost_of, fit, searched.symbols, searched.positions,
    )
    return searched
  }

  laid = lay_out_mine(mine, inputs, cost_of, fit) else return searched
  brought = priced(laid, searched.lower_bound, inputs, cost_of, fit)
  if searched.cost < brought.cost { searched } else { brought }
}

// Finds a master that contains every input, and adds little to the line that's `standing`. Its
// stations are paid for, and may be kept in their order or taken out for nothing. The other
// arguments and the errors are those of `find`. It only asks the cost of the inputs' symbols.
pub fn replan<T: Key + Copy + Owned>(
  standing: [T],
  inputs: [List<T>],
  cost_of: pure fn(T) -> Int,
  fit: Fit,
  effort: Size = default_effort,
) -> Plan<T> fails CostError uses nothing {
  spec end_to_end = inputs.sum(input => input.sum(cost_of))

  // The master and the errors are as for `find`, whatever the line.
  claim succeeds == (has_no_negative_cost(inputs, cost_of) and end_to_end <= Int.max_value())
  claim if fails :negative(i, step) { is_first_negative(i, step, inputs, cost_of) }
  claim if fails :too_large { has_no_negative_cost(inputs, cost_of) }
  claim if succeeds { reads_back(result.symbols, result.positions, inputs) }
  claim if succeeds and fit == :unbroken { has_no_gaps(result.positions) }
  claim if succeeds { uses_every_position(result.symbols.size, result.positions) }
  claim if succeeds {
    result.cost == result.symbols.sum(cost_of) and result.cost <= end_to_end
  }

  // Each standing station is either kept, once, with its symbol and in its order, or taken out.
  claim if succeeds { keeps_in_order(standing, result.symbols, result.origins) }
  claim if succeeds {
    lists_the_rest(result.taken_out, result.origins, standing.size)
  }

  claim if succeeds {
    result.added_cost
      == cost_of_new(result.symbols.map(cost_of), result.origins, result.symbols.size)
  }

  claim if succeeds {
    result.added_cost <= inputs.sum(input => if already_fits(standing, input, fit) {
      0
    } else {
      input.sum(cost_of)
    })
  }

  // Nobody can find a plan that adds less than the lower bound.
  claim if succeeds {
    no_plan_adds_below(result.added_lower_bound, standing, inputs, cost_of, fit)
  }

  // Nobody is told to buy what they already have in that place, or to add to a line that serves.
  claim if succeeds { never_rebuys(standing, result.symbols, result.origins) }
  claim if succeeds and every input in inputs { already_fits(standing, input, fit) } {
    not result.origins.has(:new)
  }

  // What's added, and its bound, are those of the line without its retired stations.
  claim if succeeds {
    (numbered, alphabet) = problem.number_symbols(inputs, cost_of)
    working = retired.strike_off(standing, alphabet).0
    alone = reuse.solve(Shop(numbered, working, fit), effort)
    result.added_cost == alone.cost and result.added_lower_bound == alone.lower_bound
  }

  claim before Budget.new(steps) { steps == effort }
  claim Budget.new.calls.size <= 1

  check_costs(inputs, cost_of)
  check_size(inputs, standing)

  (numbered, alphabet) = problem.number_symbols(inputs, cost_of)
  (working, stations) = retired.strike_off(standing, alphabet)
  shop = Shop(numbered, working, fit)
  best = reuse.solve(shop, effort)
  draft = best.answer
  prove draft.is_plan_for(shop)
    and best.cost == draft.added(shop)
    and never_rebuys(shop.line, draft.symbols, draft.origins)
  symbols = draft.symbols.map(symbol => alphabet[symbol])
  costs = symbols.map(cost_of)
  origins = retired.in_whole_line(draft.origins, stations)
  proof numbering.a_plan_carries_over(
    shop, stations, alphabet, standing, inputs, cost_of, draft, symbols, costs, origins,
  )
  proof numbering.misfits_are_no_more(
    shop, stations, alphabet, standing, inputs, cost_of, inputs.size,
  )
  proof layout.costs_no_more_than_inputs(symbols, draft.positions, inputs, cost_of)
  prove every rival: Rival<T> {
    every kept: List<Origin> {
      if is_plan(rival, kept, standing, inputs, cost_of, fit) {
        best.lower_bound <= cost_of_new(rival.costs, kept, kept.size)
      }
    }
  } by {
    numbering.a_bound_carries_over(
      shop, stations, alphabet, standing, inputs, cost_of, best.lower_bound, rival, kept,
    )
  }

  Plan {
    symbols,
    positions: draft.positions,
    cost: costs.sum(),
    origins,
    taken_out: left_out(origins, standing.size),
    added_cost: best.cost,
    added_lower_bound: best.lower_bound,
  }
}
