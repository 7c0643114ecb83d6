// Searches for the master that adds the least to a standing line.

import ../best { Best }
import ../budget { Budget }
import ./draft { Draft }
import ./shop { Shop }

// The cost and the bound are of what's added.
pub fn solve(shop: Shop, take _budget: Budget) -> Best<Draft> {
  first = draft.without_search(shop, shop.routes())
  cost = first.added_cost(shop)
  Best(first, cost, 0)
}
