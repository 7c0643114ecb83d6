// A quick first draft, by majority merge: the inputs vote for the next symbol.

import ../problem { Problem, Symbol }

// Takes time in proportion to the number of inputs times the size of the draft.
pub fn merge(problem: Problem) -> List<Symbol> {
  var users = List.filled(problem.costs.size, 0)  // How many inputs still need each symbol.
  var voters = problem.inputs.map(input => Voter(problem, input))
  for voter in voters {
    for step in voter.steps { users[step.symbol] += Int(step.is_last_use) }
  }

  var draft = List<Symbol>()
  while elect(voters, users, problem.costs) is some(symbol) {
    decreases voters.sum(voter => voter.steps.size)

    draft.push(symbol)
    advance(problem, symbol, edit voters, edit users)
  }

  draft
}

spec fn is_awaited(symbol: Symbol, voters: [Voter]) -> Bool {
  any voter in voters { voter.steps.last()?.symbol == symbol }
}

fn advance(problem: Problem, symbol: Symbol, edit voters: [Voter], edit users: [Int]) {
  claim voters.sum(voter => voter.steps.size) + Int(is_awaited(symbol, old voters))
    <= (old voters).sum(voter => voter.steps.size)

  for i, edit voter in voters {
    invariant every later in i..voters.size { voters[later] == (old voters)[later] }
    invariant voters.sum(each => each.steps.size) + Int(is_awaited(symbol, (old voters)[..i]))
      <= (old voters).sum(each => each.steps.size)

    if voter.steps.last() is some(step) and step.symbol == symbol {
      users[symbol] -= Int(step.is_last_use)
      voter.cost_left -= problem.costs[symbol]
      _ = voter.steps.pop()
    }
  }
}

data Step { symbol: Symbol, is_last_use: Bool }

// What's left of an input, with its next step last.
data Voter { steps: List<Step>, cost_left: Int }

fn Voter.new(problem: Problem, input: [Symbol]) -> Voter {
  var steps = List<Step>(), seen = Set<Symbol>()
  for symbol in reverse input {
    steps.push(Step { symbol, is_last_use: not seen.has(symbol) })
    seen.add(symbol)
  }

  Voter { steps, cost_left: problem.cost_of(input) }
}

data Tally { voters: Int = 0, weight: Int = 0 }

// An input with more left to do has more say. The votes for a symbol are set against the number of
// inputs that need it at all, so that a common symbol waits until many of them can share it.
fn elect(voters: [Voter], users: [Int], costs: [Int]) -> Symbol? {
  claim if result is some(symbol) { is_awaited(symbol, voters) }

  var tallies = Map<Symbol, Tally>()
  for voter in voters {
    step = voter.steps.last() else continue
    edit tally = tallies.get_or_insert(step.symbol, Tally {})
    tally.voters += 1
    tally.weight += voter.cost_left
  }

  var winner: Symbol? = none, best_score = -1.0
  for symbol, tally in tallies {
    // Nothing can be gained by putting such a symbol off.
    if costs[symbol] == 0 or tally.voters == users[symbol] { return symbol }

    score = F64(tally.weight) / F64(users[symbol])
    if score > best_score { (winner, best_score) = (symbol, score) }
  }

  winner
}
