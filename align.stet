// Finds the heaviest common subsequence of an input and a master whose positions have weights.

import ./budget { Budget }
import ./problem { Symbol }
import ./trail { Mark, Trail }

part proofs/align

// A position of the master, and what it's worth to share it.
pub data Offer { symbol: Symbol, worth: F64 }

// A step of the input that uses position `at` of the master.
pub data Match { step: Int, at: Int }

// Some matches that are in order, and their total worth.
data Chain { worth: F64 = 0.0, mark: Mark = none }

const steps_per_match = 12

pub spec fn are_matches(matches: [Match], input: [Symbol], offers: [Offer]) -> Bool {
  every m, found in matches {
    0 <= found.at < offers.size
      and input.get(found.step) == offers[found.at].symbol
      and every earlier in 0..m {
        matches[earlier].step < found.step and matches[earlier].at < found.at
      }
  }
}

// Returns the matches in order, or none if the budget can't pay to look at every possible match.
internal fn align(
  input: [Symbol],
  offers: [Offer],
  symbol_count: Size,
  edit budget: Budget,
) -> List<Match>? {
  proved require every symbol in input { 0 <= symbol < symbol_count }
  proved require every offer in offers { 0 <= offer.symbol < symbol_count }
  claim if result is some(matches) { are_matches(matches, input, offers) }
  claim budget.left <= old budget.left
  claim never panics

  steps_with = steps_by_symbol(input, symbol_count)
  possible = offers.sum(offer => i128(steps_with[offer.symbol].size))
  if not budget.spend(steps_per_match * (i128(offers.size + input.size) + possible)) { return none }

  var chains = Chains { tree: List.filled(input.size + 1, Chain {}) }, trail = Trail<Match>()
  for at, offer in offers {
    invariant are_chains(chains, trail, input, offers, Match { step: input.size, at })

    // Later steps go first, so that no chain uses a position twice.
    steps = steps_with[offer.symbol]
    for k, step in reverse steps {
      invariant are_chains(chains, trail, input, offers, Match {
        step: steps.get(k) else input.size,
        at,
      })

      before = chains.best_within(step)
      worth = before.worth + offer.worth
      if worth > chains.tree[step + 1].worth {
        found = Match { step, at }
        prove are_matches(trail.list(before.mark) + [found], input, offers)
        longer = Chain { worth, mark: trail.extend(before.mark, found) }
        prove are_chains(chains, trail, input, offers, found)
          and is_chain(longer, trail, input, offers, step + 1, found)
        chains.add(step + 1, longer)
      }
    }
  }

  trail.items(chains.best_within(input.size).mark)
}

fn steps_by_symbol(input: [Symbol], symbol_count: Size) -> List<List<Int>> {
  proved require every symbol in input { 0 <= symbol < symbol_count }
  claim result.size == symbol_count and are_steps_before(result, input, input.size)

  var steps_with = List.filled(symbol_count, List<Int>())
  for step, symbol in input { steps_with[symbol].push(step) }

  steps_with
}

// The best chain within each number of the input's first steps, as a Fenwick tree.
type Chains { tree: List<Chain> }

fn Chains.best_within(self, steps: Int) -> Chain {
  proved require steps < @tree.size
  claim result.mark is none or any node in 0..=steps { @tree[node].mark == result.mark }

  var best = Chain {}, node = steps
  while node > 0 {
    decreases node

    if @tree[node].worth > best.worth { best = @tree[node] }
    node -= node & -node
  }

  best
}

fn Chains.add(edit self, steps: Int, chain: Chain) {
  require steps > 0
  claim @tree.size == old @tree.size
  claim every node, held in @tree {
    held.mark == (old @tree)[node].mark or (node >= steps and held.mark == chain.mark)
  }

  var node = steps
  while node < @tree.size and chain.worth > @tree[node].worth {
    invariant node >= steps
    decreases @tree.size - node

    @tree[node] = chain
    node += node & -node
  }
}
