// What the new stations of a master add up to.

import ../../origins { Origin }
import ../../problem { Problem, price_of }

pub spec fn added_before(problem: Problem, symbols: [Int], origins: [Origin], end: Int) -> Int {
  claim result >= 0

  if end <= 0 { return 0 }
  last = if origins.get(end - 1) == :new { problem.price(symbols.get(end - 1) else -1) } else { 0 }
  added_before(problem, symbols, origins, end - 1) + last
}

pub proof fn only_the_end_adds(
  problem: Problem,
  symbols: [Int],
  origins: [Origin],
  kept: Int,
  end: Int,
) {
  require 0 <= kept <= symbols.size,
    0 <= end <= symbols.size,
    every at in 0..kept { origins.get(at) != :new }
  claim added_before(problem, symbols, origins, end)
    <= price_of(problem, symbols[kept..max(kept, end)])

  if end > 0 { only_the_end_adds(problem, symbols, origins, kept, end - 1) }
}

pub proof fn adding_never_falls(problem: Problem, symbols: [Int], origins: [Origin], end: Int) {
  claim every at in 0..=end {
    added_before(problem, symbols, origins, at) <= added_before(problem, symbols, origins, end)
  }

  if end > 0 { adding_never_falls(problem, symbols, origins, end - 1) }
}
