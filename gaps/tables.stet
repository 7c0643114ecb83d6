// Exact answers for small groups of inputs. A master for all of the inputs also serves any group of
// them, so each answer is a lower bound.

import ../budget { Budget }
import ../problem { Problem }

// The least cost of finishing a group's inputs, for every way that they may have advanced.
pub type Table { axes: List<Axis>, costs: List<Int> }

// One step of this input moves `stride` cells through the table.
data Axis { input: Int, stride: Int }

// `done` has the number of steps that each of the problem's inputs has taken.
pub fn Table.cost_left(self, done: [u32]) -> Int {
  @costs[@axes.sum(axis => Int(done[axis.input]) * axis.stride)]
}

// Makes a table for each input, with as many of the inputs after it as its share of `steps` pays
// for, or one table for all of them if that's affordable. An input always gets at least a table of
// its own, which is no larger than the input.
pub fn build(problem: Problem, steps: Size, edit budget: Budget) -> List<Table> {
  count = problem.inputs.size
  everything = group_from(problem, 0, steps)
  groups: List<Group> = if everything.members.size == count {
    [everything]
  } else {
    List.filled_by(count, first => group_from(problem, first, steps / count))
  }

  if not budget.spend(groups.sum(group => group.steps)) { panic("the budget has that many steps") }
  groups.map(group => Table(problem, group.members))
}

data Group { members: List<Int>, steps: Int }

fn group_from(problem: Problem, first: Int, max_steps: Int) -> Group {
  count = problem.inputs.size
  var group = Group { members: [first], steps: 0 }, cells = problem.inputs[first].size + 1
  for offset in 1..count {
    next = (first + offset) % count
    extent = problem.inputs[next].size + 1
    steps_per_cell = 3 * (offset + 1)
    if cells > max_steps / steps_per_cell / extent { break }
    cells *= extent
    group.members.push(next)
    group.steps = cells * steps_per_cell
  }

  group
}

// Stands for the next symbol of an input that has none left.
const finished = -1

// Fills the cells from the last, where every member has finished, back to the first.
fn Table.new(problem: Problem, members: [Int]) -> Table {
  var axes = List<Axis>(), cells = 1
  for input in members {
    axes.push(Axis { input, stride: cells })
    cells *= problem.inputs[input].size + 1
  }

  var costs = List.filled(cells, 0)
  var done = members.map(input => problem.inputs[input].size)
  var next = List.filled(members.size, finished)
  for cell in reverse 0..cells - 1 {
    // `done` counts down like an odometer.
    for member, axis in axes {
      input = problem.inputs[axis.input]
      if done[member] > 0 {
        done[member] -= 1
        next[member] = input[done[member]]
        break
      }

      done[member] = input.size
      next[member] = finished
    }

    var least = Int.max_value()
    for symbol in next {
      if symbol == finished { continue }
      var target = cell
      for member, axis in axes { target += axis.stride * Int(next[member] == symbol) }
      least = min(least, problem.costs[symbol] + costs[target])
    }

    costs[cell] = least
  }

  Table { axes, costs }
}
