// Dijkstra's search, for either fit, over how far each input and the line have advanced. It settles
// small shops, and for the rest it raises the lower bound.

import ../best { Best }
import ../budget { Budget, times }
import ../fitting { is_route }
import ../problem { Symbol }
import ../supersequence { Fit }
import ../trail { Mark, Trail }
import ./draft { Draft, is_bound, is_sound_update, Slot, offer_slots, raise_bound }
import ./proofs/costs { added_before }
import ./shop { Shop }

part proofs/exact

// A plan for all of the inputs also serves some of them, so this takes in one more at a time.
internal fn search(shop: Shop, misfits: [Int], edit best: Best<Draft>, edit budget: Budget) {
  claim is_sound_update(shop, old best, best)

  count = shop.problem.inputs.size
  if not budget.spend(times(count, 20)) { return }

  var inputs = List<List<Symbol>>()
  for i in misfits_first(misfits, count) {
    input = shop.problem.inputs[i]
    if best.is_settled() or not budget.spend(input.size + steps_per_node(inputs.size)) { return }

    inputs.push(input)
    (bound, found) = cheapest(shop, inputs, best.cost, edit budget)
    raise_bound(proof_only(shop), bound, edit best)
    slots = found else return
    if inputs.size == count and budget.spend(shop.steps_to_plan()) {
      offer_slots(shop, slots, edit best)
    }
  }
}

// They're the likeliest to raise the bound.
fn misfits_first(misfits: [Int], count: Size) -> List<Int> {
  first = Set.of(misfits)
  misfits + List.filled_by(count, i => i).filter(i => not first.has(i))
}

// Each input has `done` so many steps, and the stations before `from` are kept or taken out.
data Node { done: List<Int>, from: Int, spent: Int, mark: Mark }

fn comes_first(a: Node, b: Node) -> Bool { (a.spent, a.from) < (b.spent, b.from) }

// What it takes from a budget to make a node, store it and take it out again.
fn steps_per_node(inputs: Size) -> i128 { 200 + times(inputs, 16) }

// Returns a lower bound on what these inputs add, and a master that adds just that. It has none if
// the budget runs out, or if none adds less than `limit`.
fn cheapest(
  shop: Shop,
  inputs: [List<Symbol>],
  limit: Int,
  edit budget: Budget,
) -> (Int, List<Slot>?) {
  proved require every input in inputs { shop.problem.inputs.has(input) }
  claim is_bound(shop, result.0)

  var open = Heap<Node>(), trail = Trail<Slot>(), earliest = Map<List<Int>, Int>()
  add(edit open, Node { done: List.filled(inputs.size, 0), from: 0, spent: 0, mark: none })
  proof the_start_misses_nothing(shop, inputs, open.items(), earliest, limit, open.items()[0])
  loop {
    decreases budget.left + open.size

    // The cheapest open node comes first, and no plan below the limit has been lost.
    invariant is_heap(open.items(), comes_first)
      and misses_nothing(shop, inputs, open.items(), earliest, limit)
      and every held in open.items() { trail.has(held.mark) }

    spec (was_open, had_noted, fuel) = (open.items(), earliest, budget.left + open.size)
    first = take_first(edit open)
    bound = min(first?.spent else limit, limit)
    proof the_cheapest_node_is_a_bound(shop, inputs, was_open, earliest, limit, bound)
    node = first else return (bound, none)
    if is_passed(earliest, node.done, node.from) {
      proof a_passed_node_can_go(shop, inputs, node, was_open, open.items(), earliest, limit)
      continue
    }

    if is_finished(inputs, node.done) { return (bound, trail.items(node.mark)) }

    moves = moves_from(shop, inputs, node, edit budget) else return (bound, none)
    for tried, move in moves {
      invariant budget.left + open.size < fuel and trail.has(node.mark)
      invariant is_heap(open.items(), comes_first)
        and every held in open.items() { trail.has(held.mark) }
      invariant every m in 0..tried { is_tried(moves[m], node, open.items(), earliest, limit) }

      if move.cost >= limit - node.spent or is_passed(earliest, move.done, move.from) { continue }
      if not budget.spend(steps_per_node(inputs.size)) { return (bound, none) }
      (spent, mark) = (node.spent + move.cost, trail.extend(node.mark, move.slot))
      add(edit open, Node { done: move.done, from: move.from, spent, mark })
    }

    earliest[node.done] = node.from
    proof expanding_misses_nothing(
      shop,
      inputs,
      node,
      moves,
      was_open,
      open.items(),
      had_noted,
      earliest,
      limit,
    )
  }
}

fn add(edit open: Heap<Node>, take node: Node) {
  proved require is_heap(open.items(), comes_first)
  claim is_heap(open.items(), comes_first)
    and has_one_more(open.items(), (old open).items(), old node)

  open.push(node, comes_first)
}

fn take_first(edit open: Heap<Node>) -> Node? {
  proved require is_heap(open.items(), comes_first)
  claim is_heap(open.items(), comes_first)
  claim if result is some(first) {
    has_one_more((old open).items(), open.items(), first)
      and every node in (old open).items() { first.spent <= node.spent }
  } else {
    (old open).size == 0
  }

  open.pop(comes_first)
}

// An earlier node, which has spent no more, got as far with no more of the line.
fn is_passed(earliest: Map<List<Int>, Int>, done: List<Int>, from: Int) -> Bool {
  earliest.get(done) is some(before) and before <= from
}

fn is_finished(inputs: [List<Symbol>], done: [Int]) -> Bool {
  claim result or any i, input in inputs { done.get(i) != input.size }

  every i, input in inputs { done[i] == input.size }
}

data Move { slot: Slot, cost: Int, done: List<Int>, from: Int }

// Each symbol may be bought, or taken from the next station that has it.
fn moves_from(shop: Shop, inputs: [List<Symbol>], node: Node, edit budget: Budget) -> List<Move>? {
  claim budget.left <= old budget.left
  claim if result is some(found) {
    every symbol in 0..shop.problem.costs.size { has_moves_for(shop, inputs, node, found, symbol) }
  }

  prices = shop.problem.costs
  steps = node.done.sum(done => times(done + 10, done + prices.size)) + times(prices.size, 80)
  if not budget.spend(steps) { return none }

  var moves = List<Move>()
  for symbol, cost in prices {
    invariant every earlier in 0..symbol { has_moves_for(shop, inputs, node, moves, earlier) }

    done = List.filled_by(inputs.size, i => advance(inputs[i], node.done[i], symbol, shop.fit))
    if done == node.done { continue }
    if shop.index.next_station(symbol, node.from) is some(station) {
      slot = Slot { symbol, origin: :kept(station) }
      moves.push(Move { slot, cost: 0, done, from: station + 1 })
    }

    moves.push(Move { slot: Slot { symbol }, cost, done, from: node.from })
  }

  moves
}

// How many steps an input has done after one more symbol. A run that's broken falls back to the
// most of its first steps that the master now ends with.
fn advance(input: [Symbol], done: Int, symbol: Symbol, fit: Fit) -> Int {
  claim result == advanced(input, done, symbol, fit)

  if done == input.size { return done }
  if fit == :with_gaps { return done + Int(input[done] == symbol) }

  for kept in reverse 0..done + 1 {
    if input[kept] == symbol and input[..kept] == input[done - kept..done] { return kept + 1 }
  }

  0
}
