part of align

spec fn are_steps_before(steps_with: [List<Int>], input: [Symbol], end: Int) -> Bool {
  every symbol, steps in steps_with {
    every k, step in steps {
      step < end and input.get(step) == symbol and every earlier in 0..k { steps[earlier] < step }
    }
  }
}

// It lies within the input's first `steps`, and has no match that's tried after `latest`.
spec fn is_chain(
  chain: Chain,
  trail: Trail<Match>,
  input: [Symbol],
  offers: [Offer],
  steps: Int,
  latest: Match,
) -> Bool {
  trail.has(chain.mark)
    and are_matches(trail.list(chain.mark), input, offers)
    and every found in trail.list(chain.mark) {
      found.step < steps
        and (found.at < latest.at or (found.at == latest.at and found.step >= latest.step))
    }
}

spec fn are_chains(
  chains: Chains,
  trail: Trail<Match>,
  input: [Symbol],
  offers: [Offer],
  latest: Match,
) -> Bool {
  chains.tree.size == input.size + 1
    and every steps, chain in chains.tree { is_chain(chain, trail, input, offers, steps, latest) }
}
