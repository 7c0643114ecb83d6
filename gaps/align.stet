// Finds the heaviest common subsequence of an input and a master whose positions have weights.

import ../budget { Budget }
import ../problem { Symbol }
import ./trail { Mark, Trail }

// A position of the master, and what it's worth to share it.
pub data Offer { symbol: Symbol, worth: F64 }

// A step of the input that uses position `at` of the master.
pub data Match { step: Int, at: Int }

// Some matches that are in order, and their total worth.
data Chain { worth: F64 = 0.0, mark: Mark = none }

const steps_per_match = 12

// Returns the matches in order, or none if the budget can't pay to look at every possible match.
pub fn align(
  input: [Symbol],
  offers: [Offer],
  symbol_count: Size,
  edit budget: Budget,
) -> List<Match>? {
  var steps_with = List.filled(symbol_count, List<Int>())
  for step, symbol in input { steps_with[symbol].push(step) }
  possible = offers.sum(offer => i128(steps_with[offer.symbol].size))
  if not budget.spend(steps_per_match * (i128(offers.size + input.size) + possible)) { return none }

  var chains = Chains { tree: List.filled(input.size + 1, Chain {}) }, trail = Trail<Match>()
  for at, offer in offers {
    // Later steps go first, so that no chain uses a position twice.
    for step in reverse steps_with[offer.symbol] {
      before = chains.best_within(step)
      worth = before.worth + offer.worth
      if worth > chains.tree[step + 1].worth {
        chains.add(step + 1, Chain { worth, mark: trail.extend(before.mark, Match { step, at }) })
      }
    }
  }

  trail.items(chains.best_within(input.size).mark)
}

// The best chain within each number of the input's first steps, as a Fenwick tree.
type Chains { tree: List<Chain> }

fn Chains.best_within(self, steps: Int) -> Chain {
  var best = Chain {}, node = steps
  while node > 0 {
    decreases node

    if @tree[node].worth > best.worth { best = @tree[node] }
    node -= node & -node
  }

  best
}

fn Chains.add(edit self, steps: Int, chain: Chain) {
  require steps > 0

  var node = steps
  while node < @tree.size and chain.worth > @tree[node].worth {
    invariant node > 0
    decreases @tree.size - node

    @tree[node] = chain
    node += node & -node
  }
}
