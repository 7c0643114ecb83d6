// A cell's index is a number with a digit for each member, which is how far that one has advanced.

part of tables

spec fn stride_of(axes: [Axis], cells: Int, member: Int) -> Int {
  if 0 <= member < axes.size { axes[member].stride } else { cells }
}

spec fn are_laid_out(problem: Problem, axes: [Axis], cells: Int) -> Bool {
  cells > 0 and stride_of(axes, cells, 0) == 1 and every member, axis in axes {
    0 <= axis.input < problem.inputs.size
      and axis.stride > 0
      and stride_of(axes, cells, member + 1) == axis.stride * (problem.inputs[axis.input].size + 1)
  }
}

spec fn are_digits(problem: Problem, axes: [Axis], digits: [Int]) -> Bool {
  digits.size == axes.size and every member, axis in axes {
    0 <= axis.input < problem.inputs.size and 0 <= digits[member] <= problem.inputs[axis.input].size
  }
}

spec fn is_reading(problem: Problem, axes: [Axis], digits: [Int], next: [Int]) -> Bool {
  are_digits(problem, axes, digits) and next.size == axes.size and every member, axis in axes {
    next[member] == (problem.inputs[axis.input].get(digits[member]) else finished)
  }
}

spec fn digits_of(axes: [Axis], done: [Int]) -> List<Int> {
  opaque

  claim result.size == axes.size
  claim every member, axis in axes { result[member] == (done.get(axis.input) else 0) }

  axes.map(axis => done.get(axis.input) else 0)
}

// What the first `count` digits add to a cell's index.
spec fn cell_of(axes: [Axis], digits: [Int], count: Int) -> Int {
  if count <= 0 or count > axes.size or count > digits.size { return 0 }
  cell_of(axes, digits, count - 1) + digits[count - 1] * axes[count - 1].stride
}

// How many cells a symbol moves the first `count` members on.
spec fn jump(axes: [Axis], next: [Int], symbol: Int, count: Int) -> Int {
  if count <= 0 or count > axes.size or count > next.size { return 0 }
  jump(axes, next, symbol, count - 1)
    + if next[count - 1] == symbol { axes[count - 1].stride } else { 0 }
}

pub spec fn Table.cost_at(self, done: [Int]) -> Int {
  @costs.get(cell_of(@axes, digits_of(@axes, done), @axes.size)) else 0
}

spec fn is_bound_at(
  problem: Problem,
  axes: [Axis],
  costs: [Int],
  first: Int,
  at: Progress,
) -> Bool {
  cell = cell_of(axes, digits_of(axes, at.done), axes.size)
  not is_progress(problem, at.done)
    or cell < first
    or (costs.get(cell) else 0) <= least_left(problem, at.done)
}

spec fn is_filled_from(problem: Problem, axes: [Axis], costs: [Int], first: Int) -> Bool {
  opaque

  every at: Progress { is_bound_at(problem, axes, costs, first, at) }
}

spec fn beats_move(
  problem: Problem,
  axes: [Axis],
  next: [Int],
  costs: [Int],
  cell: Int,
  least: Int,
  symbol: Int,
) -> Bool {
  symbol == finished
    or least
      <= problem.price(symbol) + (costs.get(cell + jump(axes, next, symbol, axes.size)) else 0)
}

spec fn beats_every_move(
  problem: Problem,
  axes: [Axis],
  next: [Int],
  costs: [Int],
  cell: Int,
  least: Int,
) -> Bool {
  every symbol in next { beats_move(problem, axes, next, costs, cell, least, symbol) }
}

pub proof fn cost_is_a_bound(problem: Problem, built: Table, done: [Int]) {
  require built.is_bound_for(problem), is_progress(problem, done)
  claim built.cost_at(done) <= least_left(problem, done)
}

proof fn cell_is_inside(problem: Problem, axes: [Axis], cells: Int, digits: [Int], count: Int) {
  require are_laid_out(problem, axes, cells),
    are_digits(problem, axes, digits),
    0 <= count <= axes.size
  claim 0 <= cell_of(axes, digits, count) < stride_of(axes, cells, count)
  claim if every m in 0..count { digits[m] == problem.inputs[axes[m].input].size } {
    cell_of(axes, digits, count) == stride_of(axes, cells, count) - 1
  }

  if count > 0 { cell_is_inside(problem, axes, cells, digits, count - 1) }
}

proof fn cell_tells_digits(
  problem: Problem,
  axes: [Axis],
  cells: Int,
  a: [Int],
  b: [Int],
  count: Int,
) {
  require are_laid_out(problem, axes, cells),
    are_digits(problem, axes, a),
    are_digits(problem, axes, b)
  require 0 <= count <= axes.size, cell_of(axes, a, count) == cell_of(axes, b, count)
  claim every m in 0..count { a[m] == b[m] }

  if count > 0 {
    cell_is_inside(problem, axes, cells, a, count - 1)
    cell_is_inside(problem, axes, cells, b, count - 1)
    cell_tells_digits(problem, axes, cells, a, b, count - 1)
  }
}

proof fn one_digit_differs(axes: [Axis], a: [Int], b: [Int], member: Int, count: Int) {
  require a.size == b.size == axes.size, 0 <= member < axes.size, count <= axes.size
  require every m in 0..axes.size { m == member or a[m] == b[m] }
  claim cell_of(axes, b, count) - cell_of(axes, a, count)
    == if member < count { (b[member] - a[member]) * axes[member].stride } else { 0 }

  if count > 0 { one_digit_differs(axes, a, b, member, count - 1) }
}

proof fn a_move_jumps(
  problem: Problem,
  axes: [Axis],
  next: [Int],
  done: [Int],
  symbol: Int,
  count: Int,
) {
  require is_progress(problem, done), is_reading(problem, axes, digits_of(axes, done), next)
  require symbol >= 0, count <= axes.size, every axis in axes { axis.stride > 0 }
  claim cell_of(axes, digits_of(axes, advanced(problem, done, symbol)), count)
    == cell_of(axes, digits_of(axes, done), count) + jump(axes, next, symbol, count)
  claim jump(axes, next, symbol, count) == 0
    or (jump(axes, next, symbol, count) > 0 and next.has(symbol))

  if count > 0 { a_move_jumps(problem, axes, next, done, symbol, count - 1) }
}

proof fn last_cell_is_filled(problem: Problem, axes: [Axis], costs: [Int]) {
  require every cost in costs { cost == 0 }
  claim is_filled_from(problem, axes, costs, costs.size - 1)

  prove every at: Progress { is_bound_at(problem, axes, costs, costs.size - 1, at) } by {
    if is_progress(problem, at.done) { optimum.is_never_negative(problem, at.done) }
  }
}

// The best way to finish may start with moves for other inputs, but then makes one of the cell's.
proof fn cheapest_move_is_a_bound(
  problem: Problem,
  axes: [Axis],
  next: [Int],
  costs: [Int],
  cell: Int,
  least: Int,
  done: [Int],
) {
  require are_laid_out(problem, axes, costs.size), is_filled_from(problem, axes, costs, cell + 1)
  require is_progress(problem, done), is_reading(problem, axes, digits_of(axes, done), next)
  require cell_of(axes, digits_of(axes, done), axes.size) == cell, cell < costs.size - 1
  require beats_every_move(problem, axes, next, costs, cell, least)
  decreases steps_left(problem, done)
  claim least <= least_left(problem, done)

  cell_is_inside(problem, axes, costs.size, digits_of(axes, done), axes.size)
  prove not is_finished(problem, done)
  symbol = best_move(problem, done)
  moved = advanced(problem, done, symbol)
  a_move_jumps(problem, axes, next, done, symbol, axes.size)
  if jump(axes, next, symbol, axes.size) == 0 {
    cell_tells_digits(
      problem,
      axes,
      costs.size,
      digits_of(axes, done),
      digits_of(axes, moved),
      axes.size,
    )
    cheapest_move_is_a_bound(problem, axes, next, costs, cell, least, moved)
  }
}

proof fn one_more_is_filled(
  problem: Problem,
  axes: [Axis],
  digits: [Int],
  next: [Int],
  later: [Int],
  costs: [Int],
  cell: Int,
) {
  require are_laid_out(problem, axes, later.size), is_filled_from(problem, axes, later, cell + 1)
  require is_reading(problem, axes, digits, next), cell_of(axes, digits, axes.size) == cell
  require costs.size == later.size, 0 <= cell < costs.size - 1
  require every other in cell + 1..costs.size { costs[other] == later[other] }
  require beats_every_move(problem, axes, next, later, cell, costs[cell])
  claim is_filled_from(problem, axes, costs, cell)

  prove every at: Progress { is_bound_at(problem, axes, costs, cell, at) } by {
    if is_progress(problem, at.done)
        and cell_of(axes, digits_of(axes, at.done), axes.size) == cell {
      cell_tells_digits(problem, axes, costs.size, digits, digits_of(axes, at.done), axes.size)
      cheapest_move_is_a_bound(problem, axes, next, later, cell, costs[cell], at.done)
    }
  }
}

spec fn cells_for(problem: Problem, members: [Int]) -> Int {
  claim result > 0

  last = members.last() else return 1
  cells_for(problem, members[..members.size - 1]) * (problem.input(last).size + 1)
}

spec fn can_be_tabled(problem: Problem, members: [Int]) -> Bool {
  cells_for(problem, members) <= 1 << 56
    and every input in members { 0 <= input < problem.inputs.size }
}

proof fn more_members_need_more_cells(problem: Problem, members: [Int], count: Int) {
  require 0 <= count <= members.size
  decreases members.size - count
  claim cells_for(problem, members[..count]) <= cells_for(problem, members)

  if count < members.size { more_members_need_more_cells(problem, members, count + 1) }
}

proof fn a_jump_stays_inside(
  problem: Problem,
  axes: [Axis],
  cells: Int,
  digits: [Int],
  next: [Int],
  symbol: Int,
  moved: Int,
  count: Int,
) {
  spec distance = jump(axes, next, symbol, min(moved, count))

  require are_laid_out(problem, axes, cells),
    is_reading(problem, axes, digits, next),
    symbol != finished,
    0 <= count <= axes.size

  claim distance >= 0 and cell_of(axes, digits, count) + distance < stride_of(axes, cells, count)

  if count > 0 {
    a_jump_stays_inside(problem, axes, cells, digits, next, symbol, moved, count - 1)
  }
}
