// Lays the inputs out along a master sequence.
//
// A search only suggests how. The layout is sound whatever it suggests, so the searches decide how
// short the master is, and never whether it's right.

import ./queues { Queues }

part proofs/layout

// Step `s` of input `i` is served by `symbols[positions[i][s]]`.
pub data Layout<T: Owned> { symbols: List<T>, positions: List<List<Int>> }

// Reading the master at these positions, from left to right, gives the start of the input.
pub spec fn reads_start_of<T: Exact + Equal>(master: [T], positions: [Int], input: [T]) -> Bool {
  positions.size <= input.size
    and (every step, at in positions { 0 <= at < master.size and master[at] == input[step] })
    and every step in 1..positions.size { positions[step - 1] < positions[step] }
}

// Reading the master at each input's positions gives exactly that input, in order.
pub spec fn reads_back<T: Exact + Equal>(
  master: [T],
  positions: [List<Int>],
  inputs: [List<T>],
) -> Bool {
  positions.size == inputs.size and every i, input in inputs {
    positions[i].size == input.size and reads_start_of(master, positions[i], input)
  }
}

pub spec fn is_used(at: Int, positions: [List<Int>]) -> Bool {
  any i in 0..positions.size { positions[i].has(at) }
}

pub spec fn uses_every_position(master_size: Int, positions: [List<Int>]) -> Bool {
  every at in 0..master_size { is_used(at, positions) }
}

pub spec fn has_no_gaps(positions: [List<Int>]) -> Bool {
  every run in positions {
    every step, at in run { at == run[0] + step }
  }
}

// Any master that someone could propose, with the cost of each position. Only claims use this.
pub data Rival<T: Owned> { symbols: List<T>, positions: List<List<Int>>, costs: List<Int> }

// It may have idle positions too, at any cost that isn't negative.
pub spec fn Rival.serves<T: Equal + Owned>(self, inputs: [List<T>], cost_of: fn(T) -> Int) -> Bool {
  reads_back(@symbols, @positions, inputs)
    and @costs.size == @symbols.size
    and (every cost in @costs { cost >= 0 })
    and every i, input in inputs {
      every step, symbol in input { @costs[@positions[i][step]] == cost_of(symbol) }
    }
}

// Follows a draft of the master, and puts each step of each input as early as it can go. A symbol
// that no input is waiting for is left out, and whatever the draft lacks goes at the end.
pub fn with_gaps<T: Key + Copy + Owned>(inputs: [List<T>], draft: [T]) -> Layout<T> {
  claim never panics
  claim reads_back(result.symbols, result.positions, inputs)
  claim uses_every_position(result.symbols.size, result.positions)

  var layout = Layout<T> { symbols: [], positions: List.filled(inputs.size, List<Int>()) }
  var queues = Queues<T>()
  for i, input in inputs {
    invariant every j: Int {
      every symbol: T {
        queues.has(j, symbol) == (j < i and layout.waits_for(inputs, j, symbol))
      }
    }

    if input.first() is some(symbol) { queues.join(i, symbol) }
  }

  for symbol in draft { layout.serve(inputs, symbol, edit queues) }

  for i, input in inputs {
    while input.get(layout.positions[i].size) is some(symbol) {
      decreases input.size - layout.positions[i].size

      layout.serve(inputs, symbol, edit queues)
    }
  }

  layout
}

// Each input has been laid out up to some step, and no position is idle.
spec fn Layout.is_under_way<T: Equal + Owned>(self, inputs: [List<T>]) -> Bool {
  @positions.size == inputs.size
    and (every i, input in inputs { reads_start_of(@symbols, @positions[i], input) })
    and uses_every_position(@symbols.size, @positions)
}

spec fn Layout.waits_for<T: Equal + Owned>(self, inputs: [List<T>], i: Int, symbol: T) -> Bool {
  0 <= i < min(inputs.size, @positions.size) and inputs[i].get(@positions[i].size) == symbol
}

// Each input is in the queue for its next step, and no other.
spec fn Layout.is_queued<T: Key + Copy + Owned>(
  self,
  inputs: [List<T>],
  queues: Queues<T>,
) -> Bool {
  every i: Int {
    every symbol: T { queues.has(i, symbol) == @waits_for(inputs, i, symbol) }
  }
}

// Adds one position for all the inputs whose next step is this symbol, if there are any.
fn Layout.serve<T: Key + Copy + Owned>(
  edit self,
  inputs: [List<T>],
  symbol: T,
  edit queues: Queues<T>,
) {
  proved require @is_under_way(inputs) and @is_queued(inputs, queues)
  claim @is_under_way(inputs) and @is_queued(inputs, queues)
  claim every i, input in inputs {
    done = (old @positions)[i].size
    @positions[i].size == done + Int(input.get(done) == symbol)
  }

  at = @symbols.size
  served = queues.call(symbol)
  for turn, i in served {
    invariant @positions.size == inputs.size
    invariant every j, before in old @positions {
      @positions[j] == if served[..turn].has(j) { before + [at] } else { before }
    }

    invariant every j: Int {
      every next: T {
        queues.has(j, next) == (@waits_for(inputs, j, next) and not served[turn..].has(j))
      }
    }

    @positions[i].push(at)
    if inputs[i].get(@positions[i].size) is some(next) { queues.join(i, next) }
  }

  prove served.is_empty() or @positions[served[0]].has(at)
  if not served.is_empty() { @symbols.push(symbol) }
}

// Lays each input down as an unbroken run, from left to right, at its suggested start. An input
// moves back if it would leave a hole before it, and on if it would clash with what's there.
pub fn unbroken<T: Equal + Copy + Owned>(inputs: [List<T>], starts: [Size]) -> Layout<T> {
  claim never panics
  require starts.size == inputs.size
  claim reads_back(result.symbols, result.positions, inputs)
  claim uses_every_position(result.symbols.size, result.positions)
  claim has_no_gaps(result.positions)

  var layout = Layout<T> { symbols: [], positions: List.filled(inputs.size, List<Int>()) }
  order = left_to_right(starts)
  for turn, i in order {
    // The layout is sound after each run, and an input is either laid whole or not at all.
    invariant layout.is_under_way(inputs) and has_no_gaps(layout.positions)
    invariant every done in order[..turn] { layout.positions[done].size == inputs[done].size }
    invariant every j, run in layout.positions { run.is_empty() or run.size == inputs[j].size }

    if layout.positions[i].is_empty() { layout.add_run(inputs, i, starts[i]) }
  }

  layout
}

// The inputs' indexes, in the order of their starts.
fn left_to_right(starts: [Size]) -> List<Int> {
  claim every i in result { 0 <= i < starts.size }
  claim every i in 0..starts.size { result.has(i) }

  var order = List.filled_by(starts.size, i => i)
  order.sort_by(i => starts[i])
  order
}

fn Layout.add_run<T: Equal + Copy + Owned>(edit self, inputs: [List<T>], i: Size, suggested: Size) {
  proved require @is_under_way(inputs) and i < inputs.size and @positions[i].is_empty()
  claim @is_under_way(inputs)
  claim @positions[i].size == inputs[i].size
  claim every step, at in @positions[i] { at == @positions[i][0] + step }
  claim every other in 0..inputs.size { other == i or @positions[other] == (old @positions)[other] }

  input = inputs[i]
  var start = min(suggested, @symbols.size)
  while not agree(@symbols[start..], input) {
    decreases @symbols.size - start

    start += 1
  }

  shared = min(@symbols.size - start, input.size)
  @symbols.extend(input[shared..])
  @positions[i] = List.filled_by(input.size, step => start + step)
}

// Whether one of the two starts with the other.
fn agree<T: Equal>(a: [T], b: [T]) -> Bool {
  size = min(a.size, b.size)
  a[..size] == b[..size]
}
