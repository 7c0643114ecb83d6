// A quick first draft, by majority merge: the inputs vote for the next symbol.

import ../problem { Problem, Symbol, max_size, price_of }

part proofs/greedy

// An input only votes again when it has moved, so the time grows with the number of steps.
// The `held` symbol only comes when every input that still needs it is waiting for it.
pub fn merge(problem: Problem, held: Symbol? = none) -> List<Symbol> {
  claim problem.has_symbols(result) and price_of(problem, result) <= problem.total()
  claim never panics

  var users = List.filled(problem.costs.size, 0)  // How many inputs still need each symbol.
  var voters = List<Voter>()
  for i, input in problem.inputs {
    invariant are_sound(problem, voters)
      and steps_left(voters) == problem.inputs[..i].sum(done => done.size)
    invariant cost_left(voters) == problem.inputs[..i].sum(done => price_of(problem, done))
    invariant every count in users { 0 <= count <= steps_left(voters) }

    prove steps_left(voters) + input.size <= max_size
    voter = Voter(problem, i)
    for counted, step in voter.steps {
      invariant every count in users { 0 <= count <= steps_left(voters) + counted }

      users[step.symbol] += Int(step.is_last_use)
    }

    voters.push(voter)
  }

  var tallies = List.filled(problem.costs.size, Tally {}), ranking = Heap<Standing>()
  var draft = List<Symbol>()
  loop {
    decreases steps_left(voters) + steps_in(tallies)
    invariant are_sound(problem, voters)
      and are_tallies(problem, tallies)
      and problem.has_symbols(draft)
    invariant can_count_down(problem, users, steps_left(voters) + steps_in(tallies))
    invariant price_of(problem, draft) + cost_left(voters) + cost_in(tallies) <= problem.total()
    invariant has_symbols(ranking, tallies.size)

    for symbol in vote(proof_only(problem), voters, edit tallies) {
      invariant has_symbols(ranking, tallies.size)

      ranking.push(standing(problem, symbol, tallies, users, held), comes_first)
    }

    symbol = elect(problem, tallies, users, held, edit ranking) else return draft
    draft.push(symbol)
    voters = replace(edit tallies[symbol], Tally {}).voters
    advance(problem, symbol, proof_only(steps_in(tallies)), edit voters, edit users)
  }
}

fn advance(
  problem: Problem,
  symbol: Symbol,
  others: ProofOnly<Int>,
  edit voters: [Voter],
  edit users: [Int],
) {
  proved require 0 <= symbol < problem.costs.size and all_await(problem, voters, symbol)
  proved require others >= 0 and can_count_down(problem, users, steps_left(voters) + others)
  claim are_sound(problem, voters) and can_count_down(problem, users, steps_left(voters) + others)
  claim has_moved(problem, old voters, voters, symbol, voters.size > 0)
  claim never panics

  for edit voter in voters {
    step = voter.steps.pop() else never
    users[symbol] -= Int(step.is_last_use)
    voter.cost_left -= problem.costs[symbol]
  }
}

data Step { symbol: Symbol, is_last_use: Bool }

// What's left of an input, with its next step last.
data Voter { input: Int, steps: List<Step>, cost_left: Int }

fn Voter.new(problem: Problem, i: Size) -> Voter {
  proved require i < problem.inputs.size
  claim result.is_sound(problem) and result.steps.size == problem.inputs[i].size
  claim result.cost_left == price_of(problem, problem.inputs[i])

  input = problem.inputs[i]
  var steps = List<Step>(), seen = Set<Symbol>()
  for at, symbol in reverse input {
    invariant steps.size == input.size - at
      and steps.sum(step => problem.price(step.symbol)) == price_of(problem, input[at..])

    steps.push(Step { symbol, is_last_use: not seen.has(symbol) })
    seen.add(symbol)
  }

  Voter { input: i, steps, cost_left: problem.cost_of(input) }
}

// The inputs that are waiting for one symbol. An input with more left to do has more say.
data Tally { voters: List<Voter> = [], weight: Int = 0, first_input: Int = Int.max_value() }

// Adds each voter that hasn't finished to the tally for its next step, and returns those symbols.
fn vote(
  problem: ProofOnly<Problem>,
  take voters: List<Voter>,
  edit tallies: [Tally],
) -> Set<Symbol> {
  proved require are_sound(problem, voters) and are_tallies(problem, tallies)
  proved require cost_left(voters) + cost_in(tallies) <= Int.max_value()
  claim are_tallies(problem, tallies) and has_gained(old tallies, tallies, old voters)
  claim every symbol in result { 0 <= symbol < tallies.size }
  claim never panics

  var symbols = Set<Symbol>()
  for i, voter in take voters {
    invariant are_tallies(problem, tallies) and has_gained(old tallies, tallies, (old voters)[..i])
    invariant every symbol in symbols { 0 <= symbol < tallies.size }

    symbol = voter.steps.last()?.symbol else continue
    symbols.add(symbol)
    edit tally = tallies[symbol]
    tally.weight += voter.cost_left
    tally.first_input = min(tally.first_input, voter.input)
    tally.voters.push(voter)
  }

  symbols
}

data Standing { symbol: Symbol, score: F64, first_input: Int }

// A tie goes to the symbol that the earlier input is waiting for.
fn comes_first(a: Standing, b: Standing) -> Bool {
  (a.score, b.first_input) > (b.score, a.first_input)
}

// The votes for a symbol are set against the number of inputs that need it at all, so that a common
// symbol waits until many of them can share it.
fn standing(
  problem: Problem,
  symbol: Symbol,
  tallies: [Tally],
  users: [Int],
  held: Symbol?,
) -> Standing {
  tally = tallies[symbol]
  is_unanimous = tally.voters.size == users[symbol]
  score = if symbol == held and not is_unanimous {
    -F64.infinity()
  } else if problem.costs[symbol] == 0 or is_unanimous {
    F64.infinity()  // Nothing can be gained by putting such a symbol off.
  } else {
    F64(tally.weight) / F64(users[symbol])
  }

  Standing { symbol, score, first_input: tally.first_input }
}

// A symbol is ranked again whenever it gains votes, so its earlier standings are passed over.
fn elect(
  problem: Problem,
  tallies: [Tally],
  users: [Int],
  held: Symbol?,
  edit ranking: Heap<Standing>,
) -> Symbol? {
  proved require tallies.size == users.size == problem.costs.size
    and has_symbols(ranking, tallies.size)
  claim has_symbols(ranking, tallies.size)
  claim if result is some(symbol) {
    0 <= symbol < tallies.size and tallies[symbol].voters.size > 0
  }

  claim never panics

  while ranking.pop(comes_first) is some(first) {
    invariant has_symbols(ranking, tallies.size)
    decreases ranking.size

    if tallies[first.symbol].voters.is_empty() { continue }
    if first == standing(problem, first.symbol, tallies, users, held) { return first.symbol }
  }

  none
}
