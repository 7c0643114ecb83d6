// A* search. It always goes on from the state with the lowest bound, so the first master that it
// finishes is the cheapest, and if it has to stop early it has still raised the lower bound.

import ../best { Best }
import ../budget { Budget, times }
import ../problem { Problem, Symbol }
import ../proofs/optimum { least_by, least_left, least_total, start_of, steps_left }
import ./space { Space, State }
import ../trail { Mark, Trail }

part proofs/best_first

data Node { state: State, mark: Mark }

// Among equal bounds, the state that has spent more is nearer the end.
fn comes_first(a: Node, b: Node) -> Bool {
  (a.state.bound, b.state.spent) < (b.state.bound, a.state.spent)
}

pub fn search(space: Space, edit best: Best<List<Symbol>>, edit budget: Budget) {
  spec problem = space.problem

  // It never raises the bound past the cheapest master, wherever it stops.
  claim old best.lower_bound <= best.lower_bound <= max(old best.lower_bound, least_total(problem))
  claim best.cost <= old best.cost
  claim best.answer == old best.answer or problem.has_symbols(best.answer)
  claim never panics except [Best.new]

  var open = Heap<Node>(), least_spent = Map<List<u32>, Int>(), trail = Trail<Symbol>()
  add(proof_only(problem), edit open, Node { state: space.start(), mark: none })
  while take_first(proof_only(problem), edit open) is some(Node { state, mark }) {
    decreases budget.left + open.size
    invariant space.has_symbols(trail) and has_marks(trail, open.items())
    invariant is_in_order(problem, open.items())
      and best.lower_bound <= max(old best.lower_bound, least_total(problem))
    invariant misses_nothing(problem, open.items(), none, least_spent, best.cost)

    spec current = prospect(problem, state.done, state.spent)
    if least_spent.get(state.done) is some(least) and least < state.spent {
      prove is_kept(problem, open.items(), current, best.cost, prospect(problem, state.done, least))
      proof current_can_go(problem, open.items(), current, least_spent, best.cost)
      continue
    }

    prove min(state.bound, best.cost) <= least_total(problem)
    best.rule_out_below(state.bound)

    moves = space.moves(state)
    proof optimum.finishing_is_free(problem, state.done)
    if moves.is_empty() { best.offer(trail.items(mark), state.spent) }
    if best.is_settled() or not budget.spend(times(moves.size, space.steps_per_move())) { return }

    spec were_open = open.size
    for tried, symbol in moves {
      invariant space.has_symbols(trail)
      invariant has_marks(trail, open.items()) and trail.has(mark)
      invariant open.size <= were_open + tried
      invariant misses_nothing(problem, open.items(), current, least_spent, best.cost)
      invariant is_covered(problem, open.items(), best.cost, current) or every m in 0..tried {
        least_by(problem, state.done, moves[m]) > least_left(problem, state.done)
      }

      next = space.after(state, symbol)
      proof optimum.a_move_gets_nearer(problem, state.done, symbol)
      if next.bound >= best.cost { continue }

      spec (was_open, had_spent, reached) = (open.items(), least_spent, next)
      is_new = lower(edit least_spent, next, best.cost)
      if is_new {
        add(proof_only(problem), edit open, Node { state: next, mark: trail.extend(mark, symbol) })
      }

      proof a_move_is_covered(
        problem,
        was_open,
        open.items(),
        had_spent,
        least_spent,
        current,
        best.cost,
        reached,
        is_new,
      )
    }

    proof current_can_go(problem, open.items(), current, least_spent, best.cost)
  }

  best.settle()
}

// Notes what a state has spent, and returns true, if that's less than `limit` and than before.
fn lower(edit least_spent: Map<List<u32>, Int>, state: State, limit: Int) -> Bool {
  claim is_lowered(old least_spent, least_spent, state, limit, result)

  edit least = least_spent.get_or_insert(state.done, limit)
  if state.spent >= least { return false }
  least = state.spent
  true
}

fn add(problem: ProofOnly<Problem>, edit open: Heap<Node>, take node: Node) {
  proved require is_in_order(problem, open.items()) and node.state.is_sound(problem)
  claim is_in_order(problem, open.items())
  claim has_one_more(problem, open.items(), (old open).items(), node)

  open.push(node, comes_first)
}

fn take_first(problem: ProofOnly<Problem>, edit open: Heap<Node>) -> Node? {
  proved require is_in_order(problem, open.items())
  claim is_in_order(problem, open.items())
  claim if result is some(first) {
    first.state.is_sound(problem)
      and has_one_more(problem, (old open).items(), open.items(), first)
      and every node in open.items() { first.state.bound <= node.state.bound }
  } else {
    (old open).size == 0
  }

  open.pop(comes_first)
}
