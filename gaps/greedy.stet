// A quick first draft, by majority merge: the inputs vote for the next symbol.

import ../problem { Problem, Symbol, max_size, price_of }

part proofs/greedy

// Takes time in proportion to the number of inputs times the size of the draft.
pub fn merge(problem: Problem) -> List<Symbol> {
  claim problem.has_symbols(result) and price_of(problem, result) <= problem.total()
  claim never panics

  var users = List.filled(problem.costs.size, 0)  // How many inputs still need each symbol.
  var voters = List<Voter>()
  for i, input in problem.inputs {
    invariant are_sound(problem, voters)
      and steps_left(voters) == problem.inputs[..i].sum(done => done.size)
    invariant cost_left(voters) == problem.inputs[..i].sum(done => price_of(problem, done))
    invariant every count in users { 0 <= count <= steps_left(voters) }

    prove steps_left(voters) + input.size <= max_size
    voter = Voter(problem, i)
    for counted, step in voter.steps {
      invariant every count in users { 0 <= count <= steps_left(voters) + counted }

      users[step.symbol] += Int(step.is_last_use)
    }

    voters.push(voter)
  }

  var draft = List<Symbol>()
  while elect(problem, voters, users) is some(symbol) {
    decreases steps_left(voters)
    invariant is_under_way(problem, voters, users) and problem.has_symbols(draft)
    invariant price_of(problem, draft) + cost_left(voters) <= problem.total()

    draft.push(symbol)
    advance(problem, symbol, edit voters, edit users)
  }

  draft
}

fn advance(problem: Problem, symbol: Symbol, edit voters: [Voter], edit users: [Int]) {
  proved require is_under_way(problem, voters, users) and is_awaited(symbol, voters)
  claim is_under_way(problem, voters, users)
    and has_moved(problem, old voters, voters, symbol, true)

  for i, edit voter in voters {
    invariant is_under_way(problem, voters, users)
      and every later in i..voters.size { voters[later] == (old voters)[later] }
    invariant has_moved(problem, old voters, voters, symbol, is_awaited(symbol, (old voters)[..i]))

    if voter.steps.last() is some(step) and step.symbol == symbol {
      users[symbol] -= Int(step.is_last_use)
      voter.cost_left -= problem.costs[symbol]
      _ = voter.steps.pop()
    }
  }
}

data Step { symbol: Symbol, is_last_use: Bool }

// What's left of an input, with its next step last.
data Voter { steps: List<Step>, cost_left: Int }

fn Voter.new(problem: Problem, i: Size) -> Voter {
  proved require i < problem.inputs.size
  claim result.is_sound(problem) and result.steps.size == problem.inputs[i].size
  claim result.cost_left == price_of(problem, problem.inputs[i])

  input = problem.inputs[i]
  var steps = List<Step>(), seen = Set<Symbol>()
  for at, symbol in reverse input {
    invariant steps.size == input.size - at
      and steps.sum(step => problem.price(step.symbol)) == price_of(problem, input[at..])

    steps.push(Step { symbol, is_last_use: not seen.has(symbol) })
    seen.add(symbol)
  }

  Voter { steps, cost_left: problem.cost_of(input) }
}

data Tally { voters: Int = 0, weight: Int = 0 }

// An input with more left to do has more say. The votes for a symbol are set against the number of
// inputs that need it at all, so that a common symbol waits until many of them can share it.
fn elect(problem: Problem, voters: [Voter], users: [Int]) -> Symbol? {
  proved require is_under_way(problem, voters, users) and cost_left(voters) <= Int.max_value()
  claim never panics
  claim if result is some(symbol) { is_awaited(symbol, voters) }

  var tallies = Map<Symbol, Tally>()
  for i, voter in voters {
    invariant every symbol, tally in tallies {
      is_awaited(symbol, voters)
        and 0 <= tally.voters <= i
        and 0 <= tally.weight <= cost_left(voters[..i])
    }

    step = voter.steps.last() else continue
    edit tally = tallies.get_or_insert(step.symbol, Tally {})
    tally.voters += 1
    tally.weight += voter.cost_left
  }

  var winner: Symbol? = none, best_score = -1.0
  for symbol, tally in tallies {
    // Nothing can be gained by putting such a symbol off.
    if problem.costs[symbol] == 0 or tally.voters == users[symbol] { return symbol }

    score = F64(tally.weight) / F64(users[symbol])
    if score > best_score { (winner, best_score) = (symbol, score) }
  }

  winner
}
