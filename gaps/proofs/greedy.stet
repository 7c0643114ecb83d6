part of greedy

spec fn Voter.is_sound(self, problem: Problem) -> Bool {
  @cost_left == @steps.sum(step => problem.price(step.symbol))
    and @cost_left >= 0
    and every step in @steps { 0 <= step.symbol < problem.costs.size }
}

spec fn are_sound(problem: Problem, voters: [Voter]) -> Bool {
  every voter in voters { voter.is_sound(problem) }
}

spec fn steps_left(voters: [Voter]) -> Int { voters.sum(voter => voter.steps.size) }

spec fn cost_left(voters: [Voter]) -> Int { voters.sum(voter => voter.cost_left) }

spec fn is_awaited(symbol: Symbol, voters: [Voter]) -> Bool {
  any voter in voters { voter.steps.last()?.symbol == symbol }
}

// The counts of users only steer the vote, so all that's said of them is that they can't overflow.
spec fn is_under_way(problem: Problem, voters: [Voter], users: [Int]) -> Bool {
  are_sound(problem, voters)
    and users.size == problem.costs.size
    and every count in users { count >= steps_left(voters) - max_size }
}

spec fn has_moved(
  problem: Problem,
  before: [Voter],
  after: [Voter],
  symbol: Symbol,
  was_awaited: Bool,
) -> Bool {
  steps_left(before) - steps_left(after) >= Int(was_awaited)
    and cost_left(before) - cost_left(after) >= if was_awaited { problem.price(symbol) } else { 0 }
}
