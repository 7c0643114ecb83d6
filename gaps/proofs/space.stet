// The lists of uses say just where each symbol is, so they can stand in for the inputs.

part of space

spec fn steps_before(input: [Int], symbol: Int, end: Int) -> List<Int> {
  claim result.size == times_before(input, symbol, end)
  claim every k, step in result {
    0 <= step < end and input.get(step) == symbol and times_before(input, symbol, step) == k
  }

  if end <= 0 { return [] }
  earlier = steps_before(input, symbol, end - 1)
  if input.get(end - 1) == symbol { earlier + [end - 1] } else { earlier }
}

// Input `j`'s steps with a symbol, once the inputs have been read as far as `inputs[i][step]`.
spec fn steps_read(problem: Problem, symbol: Int, j: Int, i: Int, step: Int) -> List<Int> {
  input = problem.inputs.get(j) else return []
  steps_before(input, symbol, if j < i { input.size } else if j == i { step } else { 0 })
}

// The first input after those of the first `count` uses.
spec fn first_after(uses: [Use], count: Int) -> Int {
  if 0 < count <= uses.size { uses[count - 1].input + 1 } else { 0 }
}

spec fn are_uses(problem: Problem, uses: [Use], symbol: Int, i: Int, step: Int) -> Bool {
  (every later in 0..uses.size {
    every turn in 0..later { uses[turn].input < uses[later].input }
  })
    and (every use in uses {
      0 <= use.input <= i
        and use.input < problem.inputs.size
        and use.steps.size > 0
        and use.steps == steps_read(problem, symbol, use.input, i, step)
    })
    and every j in 0..problem.inputs.size {
      steps_read(problem, symbol, j, i, step).size == 0 or any use in uses { use.input == j }
    }
}

spec fn are_uses_up_to(problem: Problem, uses: [List<Use>], i: Int, step: Int) -> Bool {
  uses.size == problem.costs.size
    and every symbol in 0..uses.size { are_uses(problem, uses[symbol], symbol, i, step) }
}

spec fn is_noted(before: [Use], after: [Use], input: Int, step: Int) -> Bool {
  last = after.size - 1
  last >= 0
    and after[last].input == input
    and (if before.last() is some(use) and use.input == input {
      after.size == before.size and after[last].steps == use.steps + [step]
    } else {
      last == before.size and after[last].steps == [step]
    })
    and every turn in 0..last { after[turn] == before[turn] }
}

proof fn one_more_use(
  problem: Problem,
  before: [List<Use>],
  after: [List<Use>],
  i: Int,
  step: Int,
) {
  require 0 <= i < problem.inputs.size, 0 <= step < problem.inputs[i].size
  require are_uses_up_to(problem, before, i, step), after.size == before.size
  require every symbol in 0..after.size {
    if symbol == problem.inputs[i][step] {
      is_noted(before[symbol], after[symbol], i, step)
    } else {
      after[symbol] == before[symbol]
    }
  }

  claim are_uses_up_to(problem, after, i, step + 1)
}

proof fn counts_only_grow(input: [Int], symbol: Int, from: Int, to: Int) {
  claim if from <= to {
    times_before(input, symbol, from) <= times_before(input, symbol, to)
  }
}

proof fn step_is_listed(input: [Int], step: Int, end: Int) {
  spec steps = steps_before(input, input[step], end)

  require 0 <= step < end <= input.size

  claim steps.size > 0 and step <= steps[steps.size - 1]
  claim steps.get(times_before(input, input[step], step)) == step

  if step < end - 1 { step_is_listed(input, step, end - 1) }
}

proof fn last_uses_are_last(problem: Problem, uses: [Use], symbol: Int) {
  require are_uses(problem, uses, symbol, problem.inputs.size, 0)
  claim every i, input in problem.inputs {
    every step, needed in input {
      needed != symbol
        or any use in uses { use.input == i and step <= use.steps[use.steps.size - 1] }
    }
  } by {
    step_is_listed(input, step, input.size)
  }
}

// The inputs between one use and the next don't have the symbol.
proof fn others_stay(problem: Problem, uses: [Use], done: [Int], symbol: Int, turn: Int, end: Int) {
  spec start = first_after(uses, turn)
  spec next = advanced(problem, done, symbol)

  require is_progress(problem, done), are_uses(problem, uses, symbol, done.size, 0)
  require 0 <= turn <= uses.size,
    start <= end <= done.size,
    turn == uses.size or end <= uses[turn].input

  claim every i in start..end { next[i] == done[i] }
  claim most_left(problem, done, symbol, end) == most_left(problem, done, symbol, start)
  claim most_left(problem, next, symbol, end) == most_left(problem, next, symbol, start)

  if start < end {
    others_stay(problem, uses, done, symbol, turn, end - 1)
    input = problem.inputs[end - 1]
    prove steps_read(problem, symbol, end - 1, done.size, 0).size == 0
    counts_only_grow(input, symbol, done[end - 1] + 1, input.size)
  }
}

// A binary search of an input's steps with a symbol finds how many it has passed.
proof fn passed_is_counted(problem: Problem, use: Use, done: [Int], symbol: Int, passed: Int) {
  require is_progress(problem, done), 0 <= use.input < done.size, 0 <= passed <= use.steps.size
  require use.steps == steps_read(problem, symbol, use.input, done.size, 0)
  require passed == 0 or use.steps[passed - 1] < done[use.input]
  require passed == use.steps.size or use.steps[passed] >= done[use.input]
  claim times_left(problem, done, symbol, use.input) == use.steps.size - passed
  claim waits_for(problem, done, use.input, symbol)
    == (passed < use.steps.size and use.steps[passed] == done[use.input])
  claim times_left(problem, advanced(problem, done, symbol), symbol, use.input)
    == use.steps.size - passed - Int(waits_for(problem, done, use.input, symbol))
}
