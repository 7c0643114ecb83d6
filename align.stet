// Finds the heaviest common subsequence of an input and a master whose positions have weights.

import ./budget { Budget }
import ./problem { Symbol }
import ./trail { Mark, Trail }

part proofs/align

// A position of the master, and what it's worth to share it.
pub data Offer { symbol: Symbol, worth: F64 }

// A step of the input that uses position `at` of the master.
pub data Match { step: Int, at: Int }

// Some matches that are in order, and their total worth.
data Chain { worth: F64 = 0.0, mark: Mark = none }

const steps_per_match = 12

pub spec fn are_matches(matches: [Match], input: [Symbol], offers: [Offer]) -> Bool {
  every m, found in matches {
    0 <= found.at < offers.size
      and input.get(found.step) == offers[found.at].symbol
      and every earlier in 0..m {
        matches[earlier].step < found.step and matches[earlier].at < found.at
      }
  }
}

// Room for the steps at which an input has each symbol. It's kept from one alignment to the next,
// since an alignment doesn't pay for the symbols that it doesn't meet.
pub type Aligner { steps_with: List<List<Int>> }
  claim every steps in @steps_with { steps.is_empty() }

pub fn Aligner.new(symbol_count: Size) -> Aligner {
  claim result.symbol_count() == symbol_count

  Aligner { steps_with: List.filled(symbol_count, List<Int>()) }
}

pub spec fn Aligner.symbol_count(self) -> Int { @steps_with.size }

// Returns the matches in order, or none if the budget can't pay to look at every possible match.
internal fn Aligner.align(
  edit self,
  input: [Symbol],
  offers: [Offer],
  edit budget: Budget,
) -> List<Match>? {
  proved require every symbol in input { 0 <= symbol < @symbol_count() }
  proved require every offer in offers { 0 <= offer.symbol < @symbol_count() }
  claim if result is some(matches) { are_matches(matches, input, offers) }
  claim budget.left <= old budget.left and @symbol_count() == (old self).symbol_count()
  claim never panics

  for step, symbol in input {
    invariant are_steps_before(@steps_with, input, step)

    @steps_with[symbol].push(step)
  }

  matches = heaviest_chain(input, offers, @steps_with, edit budget)
  for step, symbol in input {
    invariant every other, steps in @steps_with {
      if steps.first() is some(first) { first >= step and input.get(first) == other }
    }

    @steps_with[symbol].clear()
  }

  matches
}

fn heaviest_chain(
  input: [Symbol],
  offers: [Offer],
  steps_with: [List<Int>],
  edit budget: Budget,
) -> List<Match>? {
  proved require are_steps_before(steps_with, input, input.size)
  proved require every offer in offers { 0 <= offer.symbol < steps_with.size }
  claim if result is some(matches) { are_matches(matches, input, offers) }
  claim budget.left <= old budget.left
  claim never panics

  possible = offers.sum(offer => i128(steps_with[offer.symbol].size))
  if not budget.spend(steps_per_match * (i128(offers.size + input.size) + possible)) { return none }

  var chains = Chains { tree: List.filled(input.size + 1, Chain {}) }, trail = Trail<Match>()
  for at, offer in offers {
    invariant are_chains(chains, trail, input, offers, Match { step: input.size, at })

    // Later steps go first, so that no chain uses a position twice.
    steps = steps_with[offer.symbol]
    for k, step in reverse steps {
      invariant are_chains(chains, trail, input, offers, Match {
        step: steps.get(k) else input.size,
        at,
      })

      before = chains.best_within(step)
      worth = before.worth + offer.worth
      if worth > chains.tree[step + 1].worth {
        found = Match { step, at }
        prove are_matches(trail.list(before.mark) + [found], input, offers)
        longer = Chain { worth, mark: trail.extend(before.mark, found) }
        prove are_chains(chains, trail, input, offers, found)
          and is_chain(longer, trail, input, offers, step + 1, found)
        chains.add(step + 1, longer)
      }
    }
  }

  trail.items(chains.best_within(input.size).mark)
}

// The best chain within each number of the input's first steps, as a Fenwick tree.
type Chains { tree: List<Chain> }

fn Chains.best_within(self, steps: Int) -> Chain {
  proved require steps < @tree.size
  claim result.mark is none or any node in 0..=steps { @tree[node].mark == result.mark }

  var best = Chain {}, node = steps
  while node > 0 {
    decreases node

    if @tree[node].worth > best.worth { best = @tree[node] }
    node -= node & -node
  }

  best
}

fn Chains.add(edit self, steps: Int, chain: Chain) {
  require steps > 0
  claim @tree.size == old @tree.size
  claim every node, held in @tree {
    held.mark == (old @tree)[node].mark or (node >= steps and held.mark == chain.mark)
  }

  var node = steps
  while node < @tree.size and chain.worth > @tree[node].worth {
    invariant node >= steps
    decreases @tree.size - node

    @tree[node] = chain
    node += node & -node
  }
}
