// Beam search. It grows many masters side by side, a symbol at a time, and keeps only the most
// promising. That finds good masters for problems that are far too large to settle.

import ../best { Best }
import ../budget { Budget, times }
import ../problem { Symbol }
import ./space { Space, State }
import ../trail { Mark, Trail }

// How wide a beam `steps` pays for, if it meets as many choices as there are along `draft`.
// Following the draft to count them is paid for from the budget.
pub fn width_for(space: Space, draft: [Symbol], steps: Size, edit budget: Budget) -> Size {
  claim never panics

  var state = space.start(), choices = 1
  for symbol in draft {
    choices += space.moves(state).size
    if choices > steps / space.steps_per_move() { break }
    if not budget.spend(space.steps_per_move()) { return 0 }
    if space.is_move(state, symbol) { state = space.after(state, symbol) }
  }

  steps / space.steps_per_move() / choices
}

data Candidate { state: State, previous: Mark, symbol: Symbol }

spec fn are_sound(candidates: [Candidate], space: Space, trail: Trail<Symbol>) -> Bool {
  every candidate in candidates {
    candidate.state.is_sound(space.problem)
      and trail.has(candidate.previous)
      and 0 <= candidate.symbol < space.problem.costs.size
  }
}

pub fn search(space: Space, width: Size, edit best: Best<List<Symbol>>, edit budget: Budget) {
  claim best.lower_bound == old best.lower_bound and budget.left <= old budget.left
  claim best.cost <= old best.cost
  claim best.answer == old best.answer or space.problem.has_symbols(best.answer)
  claim never panics except [Best.new]

  if width == 0 or best.is_settled() { return }

  start = space.start()

  // The best master so far says what a unit of outlook really costs.
  scale = F64(best.cost) / start.outlook
  var beam: List<(State, Mark)> = [(start, none)], trail = Trail<Symbol>()
  while not beam.is_empty() {
    invariant space.has_symbols(trail)
    decreases (budget.left, beam.size)
    invariant every entry in beam { entry.0.is_sound(space.problem) and trail.has(entry.1) }

    var candidates = List<Candidate>()
    for (state, mark) in beam {
      invariant are_sound(candidates, space, trail)

      moves = space.moves(state)
      if moves.is_empty() { best.offer(trail.items(mark), state.spent) }
      if not budget.spend(times(moves.size, space.steps_per_move())) { return }
      for symbol in moves {
        next = space.after(state, symbol)
        if next.bound < best.cost {
          candidates.push(Candidate { state: next, previous: mark, symbol })
        }
      }
    }

    // Of two ways to the same place, the cheaper sorts first.
    candidates.sort_by(candidate => F64(candidate.state.spent) + scale * candidate.state.outlook)
    var seen = Set<List<u32>>()
    beam.clear()
    for candidate in take candidates {
      if beam.size == width { break }
      if seen.has(candidate.state.done) { continue }
      seen.add(candidate.state.done)
      mark = trail.extend(candidate.previous, candidate.symbol)
      beam.push((candidate.state, mark))
    }
  }
}
