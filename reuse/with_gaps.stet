// Builds on a standing line when gaps are allowed. An input that fits still does whatever is added,
// so only the others are searched for.

import ../best { Best }
import ../budget { Budget, times }
import ../gaps/gaps
import ../layout { Layout }
import ../problem { Problem, Symbol }
import ./draft { Draft, is_sound_update, offer, offer_slots, raise_bound }
import ./exact
import ./joint { Joint }
import ./matching { Stretch, match_up }
import ./rounds { in_rounds }
import ./shop { Shop }

// Returns the master for `joint` that the search starts from. A long line gets little say in a
// vote, so it's often better to take each input as far as the line goes, and merge the rest.
fn first_master(shop: Shop, misfits: [Int], joint: Joint) -> List<Symbol> {
  costs = joint.problem.costs
  tails = misfits.map(i => {
    input = shop.problem.inputs[i]
    copy input[shop.index.follow(input).size..]
  })

  masters = [
    joint.line + gaps.greedy_master(Problem { inputs: tails, costs }),
    gaps.greedy_master(joint.problem),
  ]
  masters.min_by(master => master.sum(symbol => costs[symbol])) else never
}

// `misfits` has the indexes of the inputs that don't already fit, from the longest down.
internal fn search(shop: Shop, misfits: [Int], edit best: Best<Draft>, take budget: Budget) {
  claim is_sound_update(shop, old best, best)

  joint = Joint(shop, misfits)
  var master = first_master(shop, misfits, joint)
  offer_slots(shop, joint.slots(shop, master), edit best)
  raise_bound(proof_only(shop), joint.added_bound(joint.problem.count_bound()), edit best)

  in_rounds(
    budget,
    (take round) => search_round(shop, misfits, joint, edit master, edit best, round),
  )
}

// `master` is the cheapest so far for `joint`.
fn search_round(
  shop: Shop,
  misfits: [Int],
  joint: Joint,
  edit master: List<Symbol>,
  edit best: Best<Draft>,
  take budget: Budget,
) {
  proved require joint.gives_bounds_for(shop)
  claim is_sound_update(shop, old best, best)

  // The joint problem can't settle a shop whose costs it has marked down, so then the exact search
  // may take half.
  if joint.problem.costs != shop.problem.costs {
    budget.lend(budget.left / 2, (edit share) => exact.search(shop, misfits, edit best, edit share))
  }

  if best.is_settled() or not budget.spend(shop.steps_to_lay_out()) { return }

  // Rematching gets up to a quarter, but no more than comparing the longest input with every
  // station takes a few times over. The joint search gets all the rest.
  longest = shop.problem.inputs[misfits[0]].size
  for_matching = budget.split_off(Int(min(budget.left / 4, 8 * times(longest, shop.line.size))))
  found = gaps.solve_from(joint.problem, master, budget)
  master = found.answer
  offer_slots(shop, joint.slots(shop, master), edit best)
  raise_bound(proof_only(shop), joint.added_bound(found.lower_bound), edit best)
  rematch(shop, edit best, for_matching)
}

// The joint search can't afford to compare very long inputs with the line, but a band will do.
fn rematch(shop: Shop, edit best: Best<Draft>, take budget: Budget) {
  claim is_sound_update(shop, old best, best)

  if best.is_settled() or not budget.spend(shop.steps_to_lay_out()) { return }

  laid = Layout { symbols: best.answer.symbols, positions: best.answer.positions }
  whole = Stretch { from: 0, to: shop.line.size }
  origins = match_up(shop, laid.symbols, whole, edit budget) else return
  offer(shop, laid, origins, edit best)
}
