// Searches for a cheap master when runs are unbroken: a shortest common superstring, with costs.

import ../best { Best }
import ../budget { Budget }
import ../problem { Problem, max_size, price_of }
import ./assignment
import ./branch
import ./greedy
import ./overlaps { Group, Home, are_groups, are_homes, find_groups, find_homes, is_order }
import ./proofs/masters
import ./proofs/trips { is_tidy, no_trip_is_below }
import ./trie { Trie }

part proofs/runs

// The answer is where each input starts in the master.
pub fn solve(problem: Problem, take budget: Budget) -> Best<List<Size>> {
  spec first_orders = greedy_pass(problem).orders
  spec first_bound = max(total_bound(first_orders), problem.count_bound())

  claim terminates
  claim never panics except [Best.new, assignment.to_distance]
  claim problem.is_unbroken_bound(result.lower_bound)
  claim result.lower_bound >= 0 and result.answer.size == problem.inputs.size
  claim result.cost <= total_cost(first_orders) and result.lower_bound >= first_bound
  claim if old budget.left == 0 {
    result.cost == total_cost(first_orders) and result.lower_bound == first_bound
  }

  GreedyPass { homes, groups, orders: drafts } = greedy_pass(problem)
  orders = improved(groups, drafts, edit budget)
  proof totals_follow(orders, first_orders)

  var starts = List.filled(problem.inputs.size, 0), at = 0, cost = 0, lower_bound = 0
  spec var bounds: List<Int> = []
  for done, group in groups {
    invariant 0 <= lower_bound <= cost <= cost_of(groups[..done])
    invariant 0 <= at <= size_of(problem, groups[..done])
    invariant every start in starts { 0 <= start <= max_size }
    invariant bounds.size == done and lower_bound == bounds.sum()
    invariant cost == total_cost(orders[..done]) and lower_bound == total_bound(orders[..done])

    proof groups_fit(problem, homes, groups, done + 1)
    best = orders[done]
    cost += best.cost
    lower_bound += best.lower_bound
    spec bounds = bounds + [best.lower_bound]
    at = place(problem, group, best.answer, at, edit starts)
  }

  answer = homes.map(home => Size(starts[home.host] + home.offset))
  count_bound = problem.count_bound()
  proof masters.bounds_add_up(problem, homes, groups, bounds)
  proof problem.bound_holds_for_runs(count_bound)
  Best(answer, cost, max(lower_bound, count_bound))
}

// The best order so far of one group's pieces.
type Order = Best<List<Int>>

spec fn are_orders_for(groups: [Group], orders: [Order]) -> Bool {
  orders.size == groups.size and every g, group in groups {
    is_tidy(group)
      and is_order(orders[g].answer, group.pieces.size)
      and no_trip_is_below(group, orders[g].lower_bound)
      and orders[g].lower_bound >= 0
      and orders[g].cost <= group.pieces.sum(piece => piece.cost)
  }
}

data GreedyPass { homes: List<Home>, groups: List<Group>, orders: List<Order> }

// These orders are the answer at an effort of 0, and the search starts from them at any other.
fn greedy_pass(problem: Problem) -> GreedyPass {
  claim result.homes.size == problem.inputs.size
  claim are_homes(problem, result.homes)
  claim every home in result.homes { 0 <= home.host < result.homes.size }
  claim are_groups(problem, result.homes, result.groups)
  claim are_orders_for(result.groups, result.orders)

  prefixes = Trie(problem)
  homes = find_homes(prefixes)
  groups = find_groups(prefixes, homes)
  var orders = List<Order>()
  for done, group in groups {
    invariant are_orders_for(groups[..done], orders)

    (order, cost) = greedy.order(group)
    orders.push(Best(order, cost, greedy.lower_bound(proof_only(problem), group)))
  }

  GreedyPass { homes, groups, orders }
}

// What a round takes from a budget to offer a group its share.
const steps_per_open_group = 4

fn improved(groups: [Group], take orders: List<Order>, edit budget: Budget) -> List<Order> {
  proved require are_orders_for(groups, orders)
  claim are_orders_for(groups, result) and are_as_good(result, old orders)
  claim if old budget.left == 0 { result == old orders }

  // There's no telling which groups are hard, so each round shares out what the easy ones have
  // left. The shares get fewer, since a large group can do nothing with a small one.
  var open = List.filled_by(groups.size, g => g).filter(g => not orders[g].is_settled())
  var shares = open.size
  while shares > 0 and budget.spend(steps_per_open_group * open.size) {
    decreases shares
    invariant are_orders_for(groups, orders) and every g in open { 0 <= g < groups.size }

    search_round(groups, open, shares, edit orders, edit budget)
    open.retain(g => not orders[g].is_settled())
    shares = min(shares / 2, open.size)
  }

  orders
}

// Searches each of the `open` groups, with at least one of so many shares of what's left. Small
// groups go first, and leave what they don't spend to the large ones.
fn search_round(
  groups: [Group],
  open: [Int],
  shares: Size,
  edit orders: [Order],
  edit budget: Budget,
) {
  proved require shares > 0 and are_orders_for(groups, orders)
  proved require every g in open { 0 <= g < groups.size }
  claim are_orders_for(groups, orders) and are_as_good(orders, old orders)

  for done, g in open {
    invariant are_orders_for(groups, orders) and are_as_good(orders, old orders)

    steps = budget.left / min(shares, open.size - done)
    budget.lend(steps, (edit share) => branch.search(groups[g], edit orders[g], edit share))
  }
}

// Starts each piece where it overlaps the one before, and returns where the last one ends.
fn place(problem: Problem, group: Group, order: [Int], first: Int, edit starts: [Int]) -> Int {
  spec sizes = sizes_in(problem, group)

  proved require group.is_for(problem) and is_order(order, group.pieces.size)
  proved require starts.size == problem.inputs.size
    and every piece in group.pieces { 0 <= piece.input < starts.size }
  proved require 0 <= first
    and first + sizes.sum() <= max_size
    and every start in starts { 0 <= start <= max_size }
  claim first <= result <= first + sizes.sum() and every start in starts { 0 <= start <= max_size }
  claim never panics

  shared_sizes = group.shared_sizes(order)
  var at = first
  for turn, piece in order {
    invariant first <= at <= first + picked(sizes, order[..turn]) <= first + sizes.sum()

    proof some_add_up_to_less(sizes, order[..turn + 1])
    input = group.pieces[piece].input
    starts[input] = at
    at += problem.inputs[input].size - shared_sizes[piece]
  }

  at
}
