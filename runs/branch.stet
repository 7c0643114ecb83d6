// Branch and bound over which overlaps to use, after Carpaneto and Toth. It starts from the
// cheapest assignment, and while that has several cycles, tries each way to break one of them.

import ../best { Best }
import ../budget { Budget }
import ./assignment { Assignment, OutOfBudget }
import ./overlaps { Group }
import ./proofs/trips { is_tidy }
import ./tour { Fares, cycles_of, order_of }

// Improves an order of the group's pieces, and its lower bound.
pub fn search(group: Group, edit best: Best<List<Int>>, edit budget: Budget) {
  proved require is_tidy(group)

  if best.is_settled() or not budget.spend(tour.steps_to_make_fares(group)) { return }

  // What it has learned by the time that the budget runs out is already in `best`.
  explore(Fares(group), edit best, edit budget) catch OutOfBudget(_) {}
}

data Node { bound: Int, depth: Int, choice: Assignment }

fn comes_first(a: Node, b: Node) -> Bool { (a.bound, b.depth) < (b.bound, a.depth) }

// What it costs to copy and store a node, for each of its stops.
const steps_per_stop = 100

fn explore(fares: Fares, edit best: Best<List<Int>>, edit budget: Budget) fails OutOfBudget {
  cheapest = Assignment(fares, edit budget)
  var open = Heap<Node>()
  open.push(Node { bound: fares.total(cheapest.next), depth: 0, choice: cheapest }, comes_first)
  while open.pop(comes_first) is some(node) {
    invariant every waiting in open.items() { waiting.choice.is_cheapest(fares) }

    best.rule_out_below(node.bound)
    cycles = cycles_of(node.choice.next)
    steps_to_patch = cycles.sum(cycle => 2 * cycle.size * (fares.stops - cycle.size))
    if not budget.spend(steps_to_patch) { fail OutOfBudget {} }
    trip = fares.patched(node.choice.next)
    best.offer(order_of(trip), fares.total(trip))
    if best.is_settled() { return }

    // A round trip lacks some leg of each cycle. There's a branch for which leg is the first that
    // it lacks, so no round trip is in two branches.
    var choice = node.choice
    for stop in easiest_to_break(cycles, choice) {
      invariant choice.is_cheapest(fares)
      invariant every waiting in open.items() { waiting.choice.is_cheapest(fares) }

      if not choice.may_change(stop) { continue }
      if not budget.spend(steps_per_stop * fares.stops) { fail OutOfBudget {} }
      if choice.without(fares, stop, edit budget) is some(other) {
        bound = fares.total(other.next)
        if bound < best.cost {
          open.push(Node { bound, depth: node.depth + 1, choice: other }, comes_first)
        }
      }

      choice.pin(proof_only(fares), stop)
    }
  }

  best.settle()
}

// The cycle with the fewest legs that may change.
fn easiest_to_break(cycles: [List<Int>], choice: Assignment) -> List<Int> {
  changeable = cycles.map(cycle => cycle.count(stop => choice.may_change(stop)))
  cycles[changeable.find_min_by(count => count) else panic("an assignment has a cycle")]
}
