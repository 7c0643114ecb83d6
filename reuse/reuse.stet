// Searches for the master that adds the least to a standing line.

import ../best { Best }
import ../budget { Budget }
import ../gaps/gaps
import ../runs/runs
import ./draft {
  Draft, Slot, all_fit, cost_of_misfits, is_sound_update, is_sound, offer_slots, offer_unbroken,
  raise_bound,
}
import ./proofs/bounds
import ./shop { Shop }
import ./unbroken
import ./with_gaps

// The cost and the bound are of what's added.
pub fn solve(shop: Shop, effort: Size) -> Best<Draft> {
  claim is_sound(shop, result) and result.cost <= cost_of_misfits(shop, shop.problem.inputs.size)
  claim if all_fit(shop) { not result.answer.origins.has(:new) }

  routes = shop.routes()
  first = draft.without_search(shop, routes)
  cost = draft.added_cost(shop, first.symbols, first.origins)
  var best = Best(first, cost, 0)
  var misfits = List.filled_by(routes.size, i => i).filter(i => routes[i] is none)
  misfits.sort_by(i => -shop.problem.inputs[i].size)
  if misfits.is_empty() { return best }

  budget = Budget(effort)
  if shop.line.is_empty() {
    plan_afresh(shop, edit best, budget)
  } else if shop.fit == :with_gaps {
    with_gaps.search(shop, misfits, edit best, budget)
  } else {
    unbroken.search(shop, misfits, edit best, budget)
  }

  best
}

// This gives just what `find` does.
fn plan_afresh(shop: Shop, edit best: Best<Draft>, take budget: Budget) {
  proved require shop.line.is_empty()
  claim is_sound_update(shop, old best, best)

  match shop.fit {
    :with_gaps => {
      fresh = gaps.solve(shop.problem, budget)
      offer_slots(shop, fresh.answer.map(symbol => Slot { symbol }), edit best)
      proof bounds.the_line_saves_no_more(shop, shop.problem, fresh.lower_bound, fresh.lower_bound)
      raise_bound(proof_only(shop), fresh.lower_bound, edit best)
    }
    :unbroken => {
      fresh = runs.solve(shop.problem, budget)
      offer_unbroken(shop, fresh.answer, [], edit best)
      raise_bound(proof_only(shop), fresh.lower_bound, edit best)
    }
  }
}
