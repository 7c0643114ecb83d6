// The search misses nothing: any plan that adds less than the limit can be followed to its end from
// some open node, which has spent no more than the plan has by then.

part of exact

spec fn advanced(input: [Int], done: Int, symbol: Int, fit: Fit) -> Int {
  if done == input.size { return done }
  if fit == :with_gaps {
    done + Int(input.get(done) == symbol)
  } else {
    fallback(input, done, symbol, done)
  }
}

// The last `kept` of the steps that are done are also the first.
spec fn is_border(input: [Int], done: Int, kept: Int) -> Bool {
  0 <= kept <= done <= input.size and input[..kept] == input[done - kept..done]
}

spec fn fallback(input: [Int], done: Int, symbol: Int, kept: Int) -> Int {
  decreases kept + 1
  claim result == 0 or (is_border(input, done, result - 1) and input.get(result - 1) == symbol)
  claim every other in 0..=kept {
    if is_border(input, done, other) and input.get(other) == symbol { other < result }
  }

  if kept < 0 { return 0 }
  if input.get(kept) == symbol and is_border(input, done, kept) { return kept + 1 }
  fallback(input, done, symbol, kept - 1)
}

spec fn all_advanced(inputs: [List<Int>], done: [Int], symbol: Int, fit: Fit) -> List<Int> {
  opaque

  claim result.size == inputs.size
  claim every i, input in inputs {
    result[i] == advanced(input, done.get(i) else 0, symbol, fit)
  }

  range_list(0, inputs.size).map(i => advanced(inputs[i], done.get(i) else 0, symbol, fit))
}

// The master, from position `at` on, takes the input to its end.
spec fn completes(master: [Int], at: Int, input: [Int], done: Int, fit: Fit) -> Bool {
  decreases master.size - at

  symbol = master.get(at) else return done == input.size
  completes(master, at + 1, input, advanced(input, done, symbol, fit), fit)
}

// An input is never behind a route that has `passed` so many of its stops.
proof fn a_route_completes(
  master: [Int],
  at: Int,
  input: [Int],
  done: Int,
  fit: Fit,
  route: [Int],
  passed: Int,
) {
  require is_route(master, route, input, fit),
    0 <= at <= master.size,
    0 <= passed <= done <= input.size
  require done == input.size or at <= route[passed]
  require done == input.size
    or fit == :with_gaps
    or passed == 0
    or (is_border(input, done, passed) and route[passed] == at)
  decreases master.size - at
  claim completes(master, at, input, done, fit)

  if at < master.size {
    next = advanced(input, done, master[at], fit)
    if done < input.size and route[passed] == at {
      a_route_completes(master, at + 1, input, next, fit, route, passed + 1)
    } else {
      a_route_completes(master, at + 1, input, next, fit, route, passed)
    }
  }
}

// The rest of the plan, from position `at` on, is a way to finish.
spec fn can_follow(
  shop: Shop,
  inputs: [List<Int>],
  rival: Draft,
  at: Int,
  done: [Int],
  from: Int,
) -> Bool {
  opaque

  done.size == inputs.size
    and 0 <= at <= rival.symbols.size
    and (every later, origin in rival.origins {
      if later >= at and origin is :kept(kept) { kept >= from }
    })
    and every i, input in inputs { completes(rival.symbols, at, input, done[i], shop.fit) }
}

// The node can follow the plan at no more cost, and is further along it than any that's been tried.
spec fn leads(
  shop: Shop,
  inputs: [List<Int>],
  earliest: Map<List<Int>, Int>,
  rival: Draft,
  at: Int,
  node: Node,
) -> Bool {
  can_follow(shop, inputs, rival, at, node.done, node.from)
    and node.spent <= added_before(shop.problem, rival.symbols, rival.origins, at)
    and every done, from in earliest {
      every later in at..=rival.symbols.size {
        not can_follow(shop, inputs, rival, later, done, from)
      }
    }
}

spec fn has_leader(
  shop: Shop,
  inputs: [List<Int>],
  open: [Node],
  earliest: Map<List<Int>, Int>,
  rival: Draft,
) -> Bool {
  opaque

  any node in open {
    any at in 0..=rival.symbols.size { leads(shop, inputs, earliest, rival, at, node) }
  }
}

spec fn misses_nothing(
  shop: Shop,
  inputs: [List<Int>],
  open: [Node],
  earliest: Map<List<Int>, Int>,
  limit: Int,
) -> Bool {
  opaque

  every rival: Draft {
    if rival.is_plan_for(shop) and rival.added(shop) < limit {
      has_leader(shop, inputs, open, earliest, rival)
    }
  }
}

proof fn the_start_misses_nothing(
  shop: Shop,
  inputs: [List<Int>],
  open: [Node],
  earliest: Map<List<Int>, Int>,
  limit: Int,
  start: Node,
) {
  require every input in inputs { shop.problem.inputs.has(input) }
  require open.has(start), earliest.size == 0, start.from == 0, start.spent == 0
  require start.done.size == inputs.size, every done in start.done { done == 0 }
  claim misses_nothing(shop, inputs, open, earliest, limit)

  prove every rival: Draft {
    if rival.is_plan_for(shop) { has_leader(shop, inputs, open, earliest, rival) }
  } by {
    prove every i, input in shop.problem.inputs {
      completes(rival.symbols, 0, input, 0, shop.fit)
    } by {
      a_route_completes(rival.symbols, 0, input, 0, shop.fit, rival.positions[i], 0)
    }
  }
}

proof fn the_cheapest_node_is_a_bound(
  shop: Shop,
  inputs: [List<Int>],
  open: [Node],
  earliest: Map<List<Int>, Int>,
  limit: Int,
  bound: Int,
) {
  require misses_nothing(shop, inputs, open, earliest, limit),
    every node in open { bound <= node.spent }
  claim is_bound(shop, min(bound, limit))
}

// The moves include buying this symbol, and keeping it as early as it can be kept.
spec fn has_moves_for(
  shop: Shop,
  inputs: [List<Int>],
  node: Node,
  moves: [Move],
  symbol: Int,
) -> Bool {
  next = all_advanced(inputs, node.done, symbol, shop.fit)
  next == node.done
    or (has_move(moves, next, node.from, shop.problem.price(symbol))
      and every station, standing in shop.line {
        if station >= node.from and standing == symbol { has_move(moves, next, station + 1, 0) }
      })
}

spec fn has_move(moves: [Move], done: [Int], from: Int, cost: Int) -> Bool {
  any move in moves {
    move.done == done and move.from <= from and move.cost == cost
  }
}

spec fn is_tried(
  move: Move,
  node: Node,
  open: [Node],
  earliest: Map<List<Int>, Int>,
  limit: Int,
) -> Bool {
  node.spent + move.cost >= limit or is_passed(earliest, move.done, move.from) or any next in open {
    next.done == move.done and next.from == move.from and next.spent == node.spent + move.cost
  }
}

// The search has tried every move from `node`, and then noted it in `noted`.
spec fn is_expanded(
  shop: Shop,
  inputs: [List<Int>],
  node: Node,
  moves: [Move],
  open: [Node],
  earliest: Map<List<Int>, Int>,
  noted: Map<List<Int>, Int>,
  limit: Int,
) -> Bool {
  (any i, input in inputs { node.done.get(i) != input.size })
    and (every symbol in 0..shop.problem.costs.size {
      has_moves_for(shop, inputs, node, moves, symbol)
    })
    and (every move in moves { is_tried(move, node, open, earliest, limit) })
    and every done, from in noted {
      earliest.get(done) == from or (done == node.done and from == node.from)
    }
}

// The last position, before `end`, from which a node can follow the plan. If there's none, it's -1.
spec fn furthest(shop: Shop, inputs: [List<Int>], rival: Draft, node: Node, end: Int) -> Int {
  claim result == -1
    or (0 <= result < end and can_follow(shop, inputs, rival, result, node.done, node.from))
  claim every at in result + 1..end {
    not can_follow(shop, inputs, rival, at, node.done, node.from)
  }

  if end <= 0 { return -1 }
  if can_follow(shop, inputs, rival, end - 1, node.done, node.from) { return end - 1 }
  furthest(shop, inputs, rival, node, end - 1)
}

proof fn some_move_follows(
  shop: Shop,
  inputs: [List<Int>],
  node: Node,
  moves: [Move],
  rival: Draft,
  at: Int,
) {
  spec cost = added_before(shop.problem, rival.symbols, rival.origins, at + 1)
    - added_before(shop.problem, rival.symbols, rival.origins, at)

  require rival.is_plan_for(shop), any i, input in inputs { node.done.get(i) != input.size }
  require every symbol in 0..shop.problem.costs.size {
    has_moves_for(shop, inputs, node, moves, symbol)
  }

  require can_follow(shop, inputs, rival, at, node.done, node.from),
    not can_follow(shop, inputs, rival, at + 1, node.done, node.from)

  claim at < rival.symbols.size
  claim any move in moves {
    move.cost == cost and can_follow(shop, inputs, rival, at + 1, move.done, move.from)
  }

  next = all_advanced(inputs, node.done, rival.symbols[at], shop.fit)
  from = if rival.origins[at] is :kept(station) { station + 1 } else { node.from }
  prove has_move(moves, next, from, cost)
}

// If the node that was tried is as far along the plan as its leader, one of its moves now leads.
proof fn a_leader_remains(
  shop: Shop,
  inputs: [List<Int>],
  node: Node,
  moves: [Move],
  open: [Node],
  earliest: Map<List<Int>, Int>,
  noted: Map<List<Int>, Int>,
  limit: Int,
  rival: Draft,
  at: Int,
  leader: Node,
) {
  require is_expanded(shop, inputs, node, moves, open, earliest, noted, limit)
  require rival.is_plan_for(shop), rival.added(shop) < limit, 0 <= at <= rival.symbols.size
  require leads(shop, inputs, earliest, rival, at, leader),
    node.spent <= leader.spent,
    leader == node or open.has(leader)
  claim has_leader(shop, inputs, open, noted, rival)

  last = furthest(shop, inputs, rival, node, rival.symbols.size + 1)
  if last >= at {
    some_move_follows(shop, inputs, node, moves, rival, last)

    // The node has spent no more than the plan has by `at`, and so no more than it has by `last`.
    costs.adding_never_falls(shop.problem, rival.symbols, rival.origins, last)
    added = added_before(shop.problem, rival.symbols, rival.origins, last + 1)
    prove every move in moves {
      if node.spent + move.cost <= added
          and can_follow(shop, inputs, rival, last + 1, move.done, move.from) {
        has_leader(shop, inputs, open, noted, rival)
      }
    } by {
      prove any next in open { leads(shop, inputs, noted, rival, last + 1, next) }
    }
  }
}

proof fn expanding_misses_nothing(
  shop: Shop,
  inputs: [List<Int>],
  node: Node,
  moves: [Move],
  was_open: [Node],
  open: [Node],
  earliest: Map<List<Int>, Int>,
  noted: Map<List<Int>, Int>,
  limit: Int,
) {
  require misses_nothing(shop, inputs, was_open, earliest, limit)
  require is_expanded(shop, inputs, node, moves, open, earliest, noted, limit)
  require every held in was_open {
    node.spent <= held.spent and (held == node or open.has(held))
  }

  claim misses_nothing(shop, inputs, open, noted, limit)

  prove every rival: Draft {
    if rival.is_plan_for(shop) and rival.added(shop) < limit {
      has_leader(shop, inputs, open, noted, rival)
    }
  } by {
    prove every leader in was_open {
      every at in 0..=rival.symbols.size {
        if leads(shop, inputs, earliest, rival, at, leader) {
          has_leader(shop, inputs, open, noted, rival)
        }
      }
    } by {
      a_leader_remains(shop, inputs, node, moves, open, earliest, noted, limit, rival, at, leader)
    }
  }
}

proof fn a_passed_node_can_go(
  shop: Shop,
  inputs: [List<Int>],
  node: Node,
  was_open: [Node],
  open: [Node],
  earliest: Map<List<Int>, Int>,
  limit: Int,
) {
  require misses_nothing(shop, inputs, was_open, earliest, limit),
    is_passed(earliest, node.done, node.from)
  require every held in was_open { held == node or open.has(held) }
  claim misses_nothing(shop, inputs, open, earliest, limit)
}

spec fn has_one_more(more: [Node], fewer: [Node], node: Node) -> Bool {
  more.size == fewer.size + 1
    and every held: Node { more.has(held) == (fewer.has(held) or held == node) }
}
