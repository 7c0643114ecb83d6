// Builds on a standing line when runs are unbroken.

import ../best { Best }
import ../budget { Budget }
import ./draft { Draft }
import ./exact
import ./joint { Joint }
import ./shop { Shop }

internal fn search(shop: Shop, misfits: [Int], edit best: Best<Draft>, take budget: Budget) {
  joint = Joint(shop, misfits)
  best.rule_out_below(joint.added_bound(joint.problem.count_bound()))
  exact.search(shop, misfits_first(misfits, shop.problem.inputs.size), edit best, edit budget)
}

// They're the likeliest to raise the bound.
fn misfits_first(misfits: [Int], count: Size) -> List<Int> {
  first = Set.of(misfits)
  misfits + List.filled_by(count, i => i).filter(i => not first.has(i))
}
