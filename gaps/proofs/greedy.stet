part of greedy

spec fn Voter.is_sound(self, problem: Problem) -> Bool {
  @cost_left == @steps.sum(step => problem.price(step.symbol))
    and @cost_left >= 0
    and every step in @steps { 0 <= step.symbol < problem.costs.size }
}

spec fn are_sound(problem: Problem, voters: [Voter]) -> Bool {
  every voter in voters { voter.is_sound(problem) }
}

spec fn steps_left(voters: [Voter]) -> Int { voters.sum(voter => voter.steps.size) }

spec fn cost_left(voters: [Voter]) -> Int { voters.sum(voter => voter.cost_left) }

spec fn all_await(problem: Problem, voters: [Voter], symbol: Symbol) -> Bool {
  every voter in voters {
    voter.is_sound(problem) and voter.steps.last()?.symbol == symbol
  }
}

spec fn are_tallies(problem: Problem, tallies: [Tally]) -> Bool {
  tallies.size == problem.costs.size and every symbol, tally in tallies {
    all_await(problem, tally.voters, symbol) and tally.weight == cost_left(tally.voters) >= 0
  }
}

spec fn steps_in(tallies: [Tally]) -> Int {
  claim result >= 0

  tallies.sum(tally => steps_left(tally.voters))
}

spec fn cost_in(tallies: [Tally]) -> Int { tallies.sum(tally => tally.weight) }

spec fn has_gained(before: [Tally], after: [Tally], voters: [Voter]) -> Bool {
  steps_in(after) == steps_in(before) + steps_left(voters)
    and cost_in(after) == cost_in(before) + cost_left(voters)
}

spec fn has_symbols(ranking: Heap<Standing>, count: Int) -> Bool {
  every ranked in ranking.items() { 0 <= ranked.symbol < count }
}

// The counts of users only steer the vote, so all that's said of them is that they can't overflow.
spec fn can_count_down(problem: Problem, users: [Int], steps: Int) -> Bool {
  users.size == problem.costs.size
    and steps <= max_size
    and every count in users { count >= steps - max_size }
}

spec fn has_moved(
  problem: Problem,
  before: [Voter],
  after: [Voter],
  symbol: Symbol,
  was_awaited: Bool,
) -> Bool {
  steps_left(before) - steps_left(after) >= Int(was_awaited)
    and cost_left(before) - cost_left(after) >= if was_awaited { problem.price(symbol) } else { 0 }
}
