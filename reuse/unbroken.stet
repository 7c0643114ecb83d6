// Builds on a standing line when runs are unbroken. It tries both keeping the runs that fit where
// they are, and planning afresh.

import ../best { Best }
import ../budget { Budget }
import ../layout
import ../origins { Origin }
import ../problem { Problem, price_of }
import ../runs/runs
import ./draft { Draft, is_bound, is_progress, offer_unbroken, raise_bound }
import ./exact
import ./joint { Joint }
import ./lineup { Lineup }
import ./proofs/bounds
import ./reinsert
import ./shop { Shop }

// `best` has to start with the misfits laid end to end.
internal fn search(shop: Shop, misfits: [Int], edit best: Best<Draft>, take budget: Budget) {
  proved require shop.fit == :unbroken
  claim is_progress(shop, old best, best)

  overlap_misfits(shop, misfits, edit best, budget.split_off(0))
  joint = Joint(shop, misfits)
  raise_bound(proof_only(shop), joint.added_bound(joint.problem.count_bound()), edit best)
  if best.is_settled() or not budget.spend(2 * shop.steps_to_lay_out()) { return }

  quarter = budget.left / 4
  var allowed = budget.split_off(worth_spending(shop, misfits.size, budget.left))
  var lineup = Lineup(best.answer)
  in_order = misfits.sorted_by(i => best.answer.positions[i][0])
  allowed.lend(min(quarter, allowed.left), (edit share) => {
    reinsert.try_again(shop, in_order, edit lineup, edit share)
  })

  offer_unbroken(shop, lineup.starts(shop), lineup.origins, edit best)
  rearrange(shop, misfits, edit best, allowed)
}

// The bound seldom ends a search on a large shop. So if few of its inputs are misfits, it only gets
// a part of the effort, or a small change would take far longer than planning afresh.
fn worth_spending(shop: Shop, misfits: Size, steps: Size) -> Size {
  (share, whole) = (50 + 2 * misfits, shop.problem.inputs.size)
  if share >= whole { steps } else { min(steps, steps / whole * share + shop.steps_to_plan() / 8) }
}

// Each search takes a part of what the ones before it have left.
fn rearrange(shop: Shop, misfits: [Int], edit best: Best<Draft>, take budget: Budget) {
  proved require shop.fit == :unbroken
  claim is_progress(shop, old best, best)

  if best.is_settled() or not budget.spend(2 * shop.steps_to_lay_out()) { return }

  budget.lend(budget.left / 4, (edit share) => exact.search(shop, misfits, edit best, edit share))
  if best.is_settled() { return }

  var lineup = matched(shop, Lineup(best.answer), budget.left / 4, edit budget)
  if budget.spend(shop.steps_to_plan()) {
    found = runs.solve(shop.problem, budget.split_off(budget.left / 4))
    raise_bound(proof_only(shop), less_the_line(shop, found.lower_bound), edit best)
    fresh = matched(shop, all_new(shop, found.answer), budget.left / 2, edit budget)
    if fresh.added_cost(shop) < lineup.added_cost(shop) { lineup = fresh }
  }

  reinsert.search(shop, best.lower_bound, edit lineup, edit budget)
  offer_unbroken(shop, lineup.starts(shop), lineup.origins, edit best)
}

// The greedy pass leaves the runs that fit as they are, and joins up the others after them.
fn overlap_misfits(shop: Shop, misfits: [Int], edit best: Best<Draft>, take budget: Budget) {
  claim is_progress(shop, old best, best)

  var starts = best.answer.positions.map(positions => Size(positions.first() else 0))
  kept = misfits.map(i => starts[i]).min() else return
  apart = Problem { inputs: misfits.map(i => shop.problem.inputs[i]), costs: shop.problem.costs }
  for k, start in runs.solve(apart, budget).answer { starts[misfits[k]] = kept + start }

  offer_unbroken(shop, starts, copy best.answer.origins[..kept], edit best)
}

fn all_new(shop: Shop, starts: [Size]) -> Lineup {
  laid = layout.unbroken(shop.problem.inputs, starts)
  origins = List.filled(laid.symbols.size, Origin.new)
  Lineup(Draft { symbols: laid.symbols, origins, positions: laid.positions })
}

fn matched(shop: Shop, take lineup: Lineup, steps: Size, edit budget: Budget) -> Lineup {
  end = lineup.symbols.size
  budget.lend(steps, (edit share) => lineup.rematch(shop, 0, end, edit share))
  lineup
}

// What's left of a cost if the whole line is set against it.
fn less_the_line(shop: Shop, cost: Int) -> Int {
  claim if shop.fit == :unbroken and shop.problem.is_unbroken_bound(cost) { is_bound(shop, result) }

  var left = cost
  for station, symbol in shop.line {
    invariant left <= max(0, cost - price_of(shop.problem, shop.line[..station]))

    if shop.problem.costs.get(symbol) is some(paid) { left = max(0, left - paid) }
  }

  proof if shop.fit == :unbroken and shop.problem.is_unbroken_bound(cost) {
    bounds.the_line_saves_no_more(shop, cost, left)
  }

  left
}
