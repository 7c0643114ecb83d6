// A group as a traveling salesman's problem. Each piece is a stop, and one more stop stands for the
// two ends of the master, so that an order of the pieces is a round trip.

import ./overlaps { Group }

pub type Fares { pub readonly stops: Size, costs: List<Int> } where costs.size == stops * stops

pub fn Fares.new(group: Group) -> Fares {
  stops = group.pieces.size + 1
  row = group.pieces.map(piece => piece.cost) + [0]
  var costs = List<Int>()
  for _ in 0..stops { costs.extend(row) }

  // The best overlap for a pair is written last.
  for overlap in reverse group.overlaps {
    for from in overlap.enders {
      for to in overlap.starters { costs[from * stops + to] = row[to] - overlap.cost }
    }
  }

  Fares { stops, costs }
}

pub fn steps_to_make_fares(group: Group) -> Size {
  stops = group.pieces.size + 1
  16 * stops * stops + group.overlaps.sum(overlap => overlap.enders.size * overlap.starters.size)
}

// What the piece `to` adds to a master that ends with the piece `from`.
pub fn Fares.cost(self, from: Int, to: Int) -> Int { @costs[from * @stops + to] }

// In the rest of this file, `next` gives each stop a different stop to go to.

pub fn Fares.total(self, next: [Int]) -> Int {
  var total = 0
  for from, to in next { total += @cost(from, to) }
  total
}

pub fn cycles_of(next: [Int]) -> List<List<Int>> {
  var cycles = List<List<Int>>(), is_seen = List.filled(next.size, false)
  for first in 0..next.size {
    var cycle = List<Int>(), stop = first
    while not is_seen[stop] {
      is_seen[stop] = true
      cycle.push(stop)
      stop = next[stop]
    }

    if not cycle.is_empty() { cycles.push(cycle) }
  }

  cycles
}

// Makes one round trip by Karp's patching. Each cycle is spliced into the larger ones, where
// swapping the successors of two stops costs the least.
pub fn Fares.patched(self, take next: List<Int>) -> List<Int> {
  var joined = List<Int>()
  for cycle in cycles_of(next).sorted_by(cycle => -cycle.size) {
    var splice: (Int, Int)? = none, least = 0
    for a in cycle {
      for b in joined {
        extra = (@cost(a, next[b]) - @cost(b, next[b])) + (@cost(b, next[a]) - @cost(a, next[a]))
        if splice is none or extra < least { (splice, least) = ((a, b), extra) }
      }
    }

    if splice is some((a, b)) { next.swap(a, b) }
    joined.extend(cycle)
  }

  next
}

// The pieces in the order that a round trip visits them.
pub fn order_of(next: [Int]) -> List<Int> {
  ends = next.size - 1
  var order = List<Int>(), stop = next[ends]
  while stop != ends {
    order.push(stop)
    stop = next[stop]
  }

  order
}
