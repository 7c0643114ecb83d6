// Branch and bound over which overlaps to use, after Carpaneto and Toth. It starts from the
// cheapest assignment, and while that has several cycles, tries each way to break one of them.

import ../best { Best }
import ../budget { Budget }
import ./assignment { Assignment, OutOfBudget }
import ./overlaps { Group, is_order }
import ./proofs/trips { Trip, is_one_to_one, is_tidy, no_trip_is_below, paid }
import ./tour { Fares, are_cycles, cycles_of, order_of }

part proofs/branch

// Improves an order of the group's pieces, and its lower bound.
internal fn search(group: Group, edit best: Best<List<Int>>, edit budget: Budget) {
  proved require is_tidy(group) and no_trip_is_below(group, best.lower_bound)
  claim no_trip_is_below(group, best.lower_bound) and only_improves(group, old best, best)
  claim budget.left <= old budget.left
  claim never panics except [Best.new, assignment.to_distance]

  if best.is_settled() or not budget.spend(tour.steps_to_make_fares(group)) { return }

  // What it has learned by the time that the budget runs out is already in `best`.
  explore(Fares(group), edit best, edit budget) catch OutOfBudget(_) {}
}

data Node { bound: Int, choice: Assignment }

// Among equal bounds, the deeper branch is nearer to a round trip.
fn comes_first(a: Node, b: Node) -> Bool {
  (a.bound, b.choice.ban_count()) < (b.bound, a.choice.ban_count())
}

// What it costs to copy and store a node, for each of its stops.
const steps_per_stop = 100

fn explore(fares: Fares, edit best: Best<List<Int>>, edit budget: Budget) fails OutOfBudget {
  proved require no_trip_is_below(fares.group, best.lower_bound)
  claim no_trip_is_below(fares.group, best.lower_bound)
    and only_improves(fares.group, old best, best)
  claim budget.left <= old budget.left

  cheapest = Assignment(fares, edit budget)
  var open = Heap<Node>()
  add(proof_only(fares), edit open, Node { bound: fares.total(cheapest.next), choice: cheapest })

  while take_first(proof_only(fares), edit open) is some(node) {
    decreases budget.left + open.size
    invariant only_improves(fares.group, old best, best) and budget.left <= old budget.left
    invariant is_in_order(fares, open.items()) and no_trip_is_below(fares.group, best.lower_bound)
    invariant every trip: Trip { is_covered(fares, open.items(), best.cost, trip) }

    proof first_is_a_bound(fares, open.items(), node)

    // Each trip is in this branch or a dearer one, or is no cheaper than the best so far.
    prove no_trip_is_below(fares.group, min(node.bound, best.cost))
    best.rule_out_below(node.bound)
    cycles = cycles_of(node.choice.next)
    if not budget.spend(tour.steps_to_patch(cycles, fares.stops)) { fail OutOfBudget {} }
    offer_patched(fares, node.choice.next, cycles, edit best)
    if best.is_settled() { return }

    easiest = easiest_to_break(proof_only(fares), cycles, node.choice)
    proof trips_break_the_cycle(fares, node.choice, cycles, easiest)
    branch(fares, node, cycles[easiest], best.cost, edit open, edit budget)
  }

  best.settle()
}

fn offer_patched(fares: Fares, next: [Int], cycles: [List<Int>], edit best: Best<List<Int>>) {
  proved require next.size == fares.stops and is_one_to_one(next) and are_cycles(cycles, next)
  claim only_improves(fares.group, old best, best) and best.lower_bound == old best.lower_bound
  claim cycles.size > 1 or best.cost <= paid(fares.group, next, fares.stops)

  patched = fares.patched(next, cycles)
  best.offer(order_of(patched), fares.total(patched))
}

// The index of the cycle with the fewest legs that may change.
fn easiest_to_break(fares: ProofOnly<Fares>, cycles: [List<Int>], choice: Assignment) -> Int {
  proved require choice.is_cheapest(fares) and are_cycles(cycles, choice.next) and cycles.size > 0
  claim 0 <= result < cycles.size

  may_change = List.filled_by(choice.next.size, stop => choice.may_change(stop))
  changeable = cycles.map(cycle => cycle.count(stop => may_change[stop]))
  changeable.find_min_by(count => count) else never
}

// A round trip lacks some leg of each cycle. There's a branch for which leg is the first that it
// lacks, so no round trip is in two branches.
fn branch(
  fares: Fares,
  node: Node,
  cycle: [Int],
  best_cost: Int,
  edit open: Heap<Node>,
  edit budget: Budget,
) fails OutOfBudget {
  spec parent = node.choice

  proved require is_in_order(fares, open.items()) and parent.is_cheapest(fares)
  proved require every stop in cycle { 0 <= stop < fares.stops }
  claim if succeeds { is_in_order(fares, open.items()) }
  claim if succeeds { budget.left + open.size <= old budget.left + old open.size }
  claim if succeeds {
    covers_more(fares, (old open).items(), open.items(), best_cost, parent, cycle, cycle.size)
  }

  var choice = copy node.choice
  for turn, stop in cycle {
    invariant budget.left + open.size <= old budget.left + old open.size
    invariant is_in_order(fares, open.items())
      and choice.is_cheapest(fares)
      and choice.next == parent.next
    invariant covers_more(fares, (old open).items(), open.items(), best_cost, parent, cycle, turn)
    invariant every trip: Trip {
      if parent.admits(trip.next) and not lacks_a_leg(trip, parent, cycle, turn) {
        choice.admits(trip.next)
      }
    }

    prove every trip: Trip {
      if choice.admits(trip.next) and choice.is_pinned_at(stop) {
        trip.next.get(stop) == choice.next.get(stop)
      }
    } by {
      choice.pinned_legs_stay(fares, trip.next)
    }

    if not choice.may_change(stop) { continue }
    if not budget.spend(steps_per_stop * fares.stops) { fail OutOfBudget {} }
    if choice.without(fares, stop, edit budget) is some(other) {
      bound = fares.total(other.next)
      proof a_choice_is_a_bound(fares, other)
      if bound < best_cost {
        add(proof_only(fares), edit open, Node { bound, choice: other })
      }
    }

    choice.pin(proof_only(fares), stop)
  }
}

fn add(fares: ProofOnly<Fares>, edit open: Heap<Node>, take node: Node) {
  proved require is_in_order(fares, open.items()) and node.is_sound(fares)
  claim is_in_order(fares, open.items()) and has_one_more(open.items(), (old open).items(), node)

  open.push(node, comes_first)
}

fn take_first(fares: ProofOnly<Fares>, edit open: Heap<Node>) -> Node? {
  proved require is_in_order(fares, open.items())
  claim is_in_order(fares, open.items())
  claim if result is some(first) {
    first.is_sound(fares)
      and has_one_more((old open).items(), open.items(), first)
      and every node in open.items() { first.bound <= node.bound }
  } else {
    (old open).size == 0
  }

  open.pop(comes_first)
}
