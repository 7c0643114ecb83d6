// What the searches with gaps move through. A state is how far each input has advanced, and a move
// adds a symbol to the master, which advances every input that's waiting for it.

import ../problem { Problem, Symbol }
import ./tables { Table }

pub data State {
  done: List<u32>,
  // The cost of the master so far.
  spent: Int,
  // `Problem.count_bound`, for what's left of the inputs.
  count_bound: Int,
  // No master that gets here for `spent` costs less than this in all.
  bound: Int,
  // Roughly in proportion to the cost of finishing. Unlike `bound`, it's moved by every table.
  outlook: F64,
}

pub type Space { problem: read Problem, uses: List<List<Use>>, tables: List<Table> }

// The steps, in order, at which one input has some symbol.
data Use { input: Int, steps: List<u32> }

pub fn Space.new(problem: Problem, take tables: List<Table>) -> Space {
  var uses = List.filled(problem.costs.size, List<Use>())
  for i, input in problem.inputs {
    for step, symbol in input {
      edit found = uses[symbol]
      if found.last()?.input != i { found.push(Use { input: i, steps: [] }) }
      found[found.size - 1].steps.push(u32(step))
    }
  }

  Space { problem, uses, tables }
}

// What it takes from a budget to make a state and store it.
pub fn Space.steps_per_move(self) -> Size { 100 + 12 * @problem.inputs.size }

pub fn Space.start(self) -> State {
  @state(List.filled(@problem.inputs.size, u32(0)), 0, @problem.count_bound())
}

// The symbols that are worth trying next. There are none once every input has finished.
pub fn Space.moves(self, state: State) -> List<Symbol> {
  var awaited = List<Symbol>()
  for i, input in @problem.inputs {
    if input.get(state.done[i]) is some(symbol) { awaited.push(symbol) }
  }

  awaited.sort_by_int(symbol => symbol)
  awaited.dedup()
  if awaited.first_where(symbol => @can_go_first(state, symbol)) is some(symbol) { return [symbol] }
  awaited
}

// If a symbol is free, or every input that still needs it is waiting for it, then any way to finish
// can be made to start with it at no extra cost.
fn Space.can_go_first(self, state: State, symbol: Symbol) -> Bool {
  @problem.costs[symbol] == 0 or @uses[symbol].all(use => {
    done = state.done[use.input]
    done > use.steps[use.steps.size - 1] or @problem.inputs[use.input][done] == symbol
  })
}

pub fn Space.after(self, state: State, symbol: Symbol) -> State {
  var done = copy state.done, most_before = 0, most_after = 0
  for use in @uses[symbol] {
    passed = use.steps.partition_point(step => step < done[use.input])
    advance = Int(use.steps.get(passed) == done[use.input])
    done[use.input] += u32(advance)
    most_before = max(most_before, use.steps.size - passed)
    most_after = max(most_after, use.steps.size - passed - advance)
  }

  cost = @problem.costs[symbol]
  @state(done, state.spent + cost, state.count_bound - (most_before - most_after) * cost)
}

fn Space.state(self, take done: List<u32>, spent: Int, count_bound: Int) -> State {
  var least_left = count_bound, powers = 0.0
  for group in @tables {
    left = group.cost_left(done)
    least_left = max(least_left, left)
    powers += F64(left).powi(4)
  }

  // The hardest groups count for most. The power and the weight were chosen with bench/.
  outlook = (powers / F64(@tables.size)).sqrt().sqrt() + F64(count_bound) / 16.0
  State { done, spent, count_bound, bound: spent + least_left, outlook }
}
