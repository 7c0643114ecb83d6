// Exact answers for small groups of inputs. A master for all of the inputs also serves any group of
// them, so each answer is a lower bound.

import ../budget { Budget }
import ../problem { Problem }
import ../proofs/optimum {
  Progress, advanced, best_move, is_finished, is_progress, least_left, steps_left,
}

part proofs/tables

// The least cost of finishing a group's inputs, for every way that they may have advanced.
pub type Table { axes: List<Axis>, costs: List<Int> }

// One step of this input moves `stride` cells through the table.
data Axis { input: Int, stride: Int }

// No cell says more than it costs to finish all of the problem's inputs from there.
pub spec fn Table.is_bound_for(self, problem: Problem) -> Bool {
  are_laid_out(problem, @axes, @costs.size) and is_filled_from(problem, @axes, @costs, 0)
}

// `done` has the number of steps that each of the problem's inputs has taken.
internal fn Table.cost_left(self, problem: ProofOnly<Problem>, done: [u32]) -> Int {
  proved require @is_bound_for(problem) and is_progress(problem, done)
  claim result == @cost_at(done)

  var cell = 0
  for member, axis in @axes {
    invariant cell == cell_of(@axes, digits_of(@axes, done), member) and 0 <= cell < @costs.size

    proof cell_is_inside(problem, @axes, @costs.size, digits_of(@axes, done), member + 1)
    cell += Int(done[axis.input]) * axis.stride
  }

  @costs[cell]
}

// Makes a table for each input, with as many of the inputs after it as its share of `steps` pays
// for, or one table for all of them if that's affordable. An input always gets at least a table of
// its own, which is no larger than the input.
internal fn build(problem: Problem, steps: Size, edit budget: Budget) -> List<Table> {
  proved require problem.inputs.size > 0 and steps <= budget.left
  claim never panics
  claim every built in result { built.is_bound_for(problem) }

  count = problem.inputs.size
  everything = group_from(problem, 0, steps)
  groups: List<Group> = if everything.members.size == count {
    [everything]
  } else {
    List.filled_by(count, first => group_from(problem, first, steps / count))
  }

  prove groups.sum(group => group.steps) <= steps
  if not budget.spend(groups.sum(group => group.steps)) { never }
  groups.map(group => Table(problem, group.members))
}

data Group { members: List<Int>, steps: Int }

fn group_from(problem: Problem, first: Size, max_steps: Size) -> Group {
  proved require first < problem.inputs.size
  claim can_be_tabled(problem, result.members) and 0 <= result.steps <= max_steps
  claim never panics

  count = problem.inputs.size
  var group = Group { members: [first], steps: 0 }, cells = problem.inputs[first].size + 1
  for offset in 1..count {
    invariant can_be_tabled(problem, group.members) and cells == cells_for(problem, group.members)

    next = (first + offset) % count
    extent = problem.inputs[next].size + 1
    steps_per_cell = 3 * (offset + 1)
    if cells > max_steps / steps_per_cell / extent { break }
    cells *= extent
    group.members.push(next)
    group.steps = cells * steps_per_cell
  }

  group
}

// Stands for the next symbol of an input that has none left.
const finished = -1

// Fills the cells from the last, where every member has finished, back to the first.
fn Table.new(problem: Problem, members: [Int]) -> Table {
  proved require can_be_tabled(problem, members)
  claim result.is_bound_for(problem)
  claim never panics

  var axes = List<Axis>(), cells = 1
  for member, input in members {
    invariant cells == cells_for(problem, members[..member])
    invariant axes.size == member and are_laid_out(problem, axes, cells)
    invariant every m in 0..member { axes[m].input == members[m] }

    proof more_members_need_more_cells(problem, members, member + 1)
    axes.push(Axis { input, stride: cells })
    cells *= problem.inputs[input].size + 1
  }

  var costs = List.filled(cells, 0)
  var done = members.map(input => problem.inputs[input].size)
  var next = List.filled(members.size, finished)
  proof cell_is_inside(problem, axes, cells, done, axes.size)
  proof last_cell_is_filled(problem, axes, costs)
  for cell in reverse 0..cells - 1 {
    invariant is_reading(problem, axes, done, next) and cell_of(axes, done, axes.size) == cell

    count_down(problem, axes, proof_only(cells), edit done, edit next)
    spec later = costs
    costs[cell] = cheapest_move(problem, axes, proof_only(done), next, costs, cell)
    proof one_more_is_filled(problem, axes, done, next, later, costs, cell)
  }

  Table { axes, costs }
}

// Moves `done` to the cell before, like an odometer. `next` has each member's next symbol.
inline fn count_down(
  problem: Problem,
  axes: [Axis],
  cells: ProofOnly<Int>,
  edit done: [Int],
  edit next: [Int],
) {
  proved require are_laid_out(problem, axes, cells) and is_reading(problem, axes, done, next)
  proved require cell_of(axes, done, axes.size) > 0
  claim is_reading(problem, axes, done, next)
  claim cell_of(axes, done, axes.size) == cell_of(axes, old done, axes.size) - 1

  for member, axis in axes {
    invariant cell_of(axes, done, axes.size)
      == cell_of(axes, old done, axes.size) - 1 + stride_of(axes, cells, member)

    spec before = done
    input = problem.inputs[axis.input]
    if done[member] > 0 {
      done[member] -= 1
      next[member] = input[done[member]]
      proof one_digit_differs(axes, before, done, member, axes.size)
      return
    }

    done[member] = input.size
    next[member] = finished
    proof one_digit_differs(axes, before, done, member, axes.size)
  }
}

// The least cost of finishing from a cell, given the costs of the later ones.
inline fn cheapest_move(
  problem: Problem,
  axes: [Axis],
  done: ProofOnly<List<Int>>,
  next: [Int],
  costs: [Int],
  cell: Int,
) -> Int {
  proved require are_laid_out(problem, axes, costs.size) and is_reading(problem, axes, done, next)
  proved require cell == cell_of(axes, done, axes.size) and every cost in costs { cost >= 0 }
  claim result >= 0 and beats_every_move(problem, axes, next, costs, cell, result)
  claim never panics

  proof cell_is_inside(problem, axes, costs.size, done, axes.size)
  var least = Int.max_value()
  for symbol in next {
    invariant least >= 0

    if symbol == finished { continue }
    var target = cell
    for member, axis in axes {
      invariant target == cell + jump(axes, next, symbol, member) and 0 <= target < costs.size

      proof a_jump_stays_inside(
        problem,
        axes,
        costs.size,
        done,
        next,
        symbol,
        member + 1,
        axes.size,
      )
      target += axis.stride * Int(next[member] == symbol)
    }

    // This is `min(least, price + costs[target])`, in a form that plainly can't overflow.
    price = problem.costs[symbol]
    least = price + min(least - price, costs[target])
  }

  least
}
