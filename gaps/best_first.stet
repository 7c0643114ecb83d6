// A* search. It always goes on from the state with the lowest bound, so the first master that it
// finishes is the cheapest, and if it has to stop early it has still raised the lower bound.

import ../best { Best }
import ../budget { Budget }
import ../problem { Symbol }
import ./space { Space, State }
import ./trail { Mark, Trail }

data Node { state: State, mark: Mark }

// Among equal bounds, the state that has spent more is nearer the end.
fn comes_first(a: Node, b: Node) -> Bool {
  (a.state.bound, b.state.spent) < (b.state.bound, a.state.spent)
}

pub fn search(space: Space, edit best: Best<List<Symbol>>, edit budget: Budget) {
  var open = Heap<Node>(), least_spent = Map<List<u32>, Int>(), trail = Trail<Symbol>()
  open.push(Node { state: space.start(), mark: none }, comes_first)
  while open.pop(comes_first) is some(Node { state, mark }) {
    invariant every node in open.items() { node.state.is_sound(space.problem) }

    if least_spent.get(state.done) is some(least) and least < state.spent { continue }
    best.rule_out_below(state.bound)

    moves = space.moves(state)
    if moves.is_empty() { best.offer(trail.items(mark), state.spent) }
    if best.is_settled() or not budget.spend(moves.size * space.steps_per_move()) { return }

    for symbol in moves {
      invariant every node in open.items() { node.state.is_sound(space.problem) }

      next = space.after(state, symbol)
      if next.bound >= best.cost { continue }
      edit least = least_spent.get_or_insert(next.done, best.cost)
      if next.spent >= least { continue }
      least = next.spent
      open.push(Node { state: next, mark: trail.extend(mark, symbol) }, comes_first)
    }
  }

  best.settle()
}
