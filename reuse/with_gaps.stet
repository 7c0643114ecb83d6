// Builds on a standing line when gaps are allowed. An input that fits still does whatever is added,
// so only the others are searched for.

import ../best { Best }
import ../budget { Budget }
import ../gaps/gaps
import ../gaps/greedy
import ../problem { Problem, Symbol }
import ./draft { Draft, offer_slots }
import ./exact
import ./joint { Joint }
import ./shop { Shop }

// Returns the master for `joint` that the search starts from. A long line gets little say in a
// vote, so it's often better to take each input as far as the line goes, and merge only what's
// left.
fn greedy_master(shop: Shop, misfits: [Int], joint: Joint) -> List<Symbol> {
  costs = joint.problem.costs
  tails = misfits.map(i => {
    input = shop.problem.inputs[i]
    copy input[shop.follow(input).size..]
  })

  masters = [
    joint.line + greedy.merge(Problem { inputs: tails, costs }),
    greedy.merge(joint.problem),
  ]
  masters.min_by(master => master.sum(symbol => costs[symbol])) else never
}

internal fn search(shop: Shop, misfits: [Int], edit best: Best<Draft>, take budget: Budget) {
  joint = Joint(shop, misfits)
  first = greedy_master(shop, misfits, joint)
  offer_slots(shop, joint.slots(shop, first), edit best)
  best.rule_out_below(joint.added_bound(joint.problem.count_bound()))

  // The joint problem can't settle a shop whose costs it has marked down.
  if joint.problem.costs != shop.problem.costs {
    budget.lend(budget.left / 2, (edit share) => exact.search(shop, misfits, edit best, edit share))
  }

  if best.is_settled() or not budget.spend(shop.steps_to_lay_out()) { return }

  found = gaps.solve_from(joint.problem, first, budget)
  offer_slots(shop, joint.slots(shop, found.answer), edit best)
  best.rule_out_below(joint.added_bound(found.lower_bound))
}
