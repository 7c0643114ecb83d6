// The search misses nothing: for each state that it has reached, either the best master so far or
// some open state is as good as any way to finish from there.

part of best_first

// What the cheapest master through a state costs, and how far that state is from the end.
spec data Prospect { cost: Int, steps_left: Int }

spec fn prospect(problem: Problem, done: [Int], spent: Int) -> Prospect {
  Prospect { cost: spent + least_left(problem, done), steps_left: steps_left(problem, done) }
}

// Comparing the steps keeps a state from standing in for those that come after it.
spec fn Prospect.stands_in_for(self, other: Prospect) -> Bool {
  @cost <= other.cost and @steps_left <= other.steps_left
}

spec fn Node.prospect(self, problem: Problem) -> Prospect {
  prospect(problem, @state.done, @state.spent)
}

spec fn has_stand_in(problem: Problem, open: [Node], wanted: Prospect) -> Bool {
  any node in open { node.prospect(problem).stands_in_for(wanted) }
}

spec fn is_covered(problem: Problem, open: [Node], best_cost: Int, wanted: Prospect) -> Bool {
  best_cost <= wanted.cost or has_stand_in(problem, open, wanted)
}

// `current` is a state that has left `open`, but whose moves haven't all been tried.
spec fn is_kept(
  problem: Problem,
  open: [Node],
  current: Prospect?,
  best_cost: Int,
  wanted: Prospect,
) -> Bool {
  is_covered(problem, open, best_cost, wanted)
    or (current is some(held) and held.stands_in_for(wanted))
}

spec fn misses_nothing(
  problem: Problem,
  open: [Node],
  current: Prospect?,
  least_spent: Map<List<u32>, Int>,
  best_cost: Int,
) -> Bool {
  is_kept(problem, open, current, best_cost, prospect(problem, start_of(problem), 0))
    and every done, spent in least_spent {
      is_kept(problem, open, current, best_cost, prospect(problem, done, spent))
    }
}

spec fn is_in_order(problem: Problem, open: [Node]) -> Bool {
  is_heap(open, comes_first) and every node in open { node.state.is_sound(problem) }
}

spec fn has_mark(open: [Node], mark: Mark) -> Bool {
  any node in open { node.mark == mark }
}

spec fn has_marks(trail: Trail<Symbol>, open: [Node]) -> Bool {
  every mark: Mark {
    if has_mark(open, mark) { trail.has(mark) }
  }
}

spec fn has_one_more(problem: Problem, more: [Node], fewer: [Node], node: Node) -> Bool {
  more.size == fewer.size + 1
    and (every mark: Mark {
      has_mark(more, mark) == (has_mark(fewer, mark) or mark == node.mark)
    })
    and every wanted: Prospect {
      has_stand_in(problem, more, wanted)
        == (has_stand_in(problem, fewer, wanted) or node.prospect(problem).stands_in_for(wanted))
    }
}

spec fn is_lowered(
  before: Map<List<u32>, Int>,
  after: Map<List<u32>, Int>,
  state: State,
  limit: Int,
  is_new: Bool,
) -> Bool {
  least = before.get(state.done) else limit
  is_new == (state.spent < least) and every done, spent in after {
    if done == state.done { spent == min(state.spent, least) } else { before.get(done) == spent }
  }
}

proof fn a_move_is_covered(
  problem: Problem,
  was_open: [Node],
  open: [Node],
  had_spent: Map<List<u32>, Int>,
  least_spent: Map<List<u32>, Int>,
  current: Prospect,
  best_cost: Int,
  next: State,
  is_new: Bool,
) {
  spec reached = prospect(problem, next.done, next.spent)

  require misses_nothing(problem, was_open, current, had_spent, best_cost)
  require is_lowered(had_spent, least_spent, next, best_cost, is_new),
    reached.steps_left < current.steps_left
  require every wanted: Prospect {
    if has_stand_in(problem, was_open, wanted) or (is_new and reached.stands_in_for(wanted)) {
      has_stand_in(problem, open, wanted)
    }
  }

  claim misses_nothing(problem, open, current, least_spent, best_cost)
  claim reached.cost > current.cost or is_covered(problem, open, best_cost, current)

  optimum.is_never_negative(problem, next.done)
}

proof fn current_can_go(
  problem: Problem,
  open: [Node],
  current: Prospect,
  least_spent: Map<List<u32>, Int>,
  best_cost: Int,
) {
  require misses_nothing(problem, open, current, least_spent, best_cost),
    is_covered(problem, open, best_cost, current)
  claim misses_nothing(problem, open, none, least_spent, best_cost)
}
