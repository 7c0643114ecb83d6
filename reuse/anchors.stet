// Finds the long stretches that a master shares with a line, however far they have shifted.

import ../align { Aligner, Offer }
import ../budget { Budget, times }
import ../problem { Symbol }

// So many symbols seldom agree by chance, even if there are only two kinds.
pub const anchor_size = 32

const steps_per_lookup = 2 * anchor_size

// The master from position `at` on starts as the line does from `station` on.
pub data Anchor { at: Int, station: Int }

// The anchors are in order on both sides, and don't overlap. A small budget finds fewer.
pub fn find_anchors(master: [Symbol], line: [Symbol], edit budget: Budget) -> List<Anchor> {
  claim budget.left <= old budget.left

  count = line.size / anchor_size
  if master.size < anchor_size or count == 0 { return [] }
  if not budget.spend(times(count, 4 * steps_per_lookup)) { return [] }

  // The line is cut into blocks, and those that are alike get the same number.
  var numbers = Map<List<Symbol>, Int>(), blocks = List<Int>()
  for block in line[..count * anchor_size].chunks(anchor_size) {
    invariant every _, number in numbers { 0 <= number < numbers.size }

    blocks.push(numbers.get_or_insert(block, numbers.size))
  }

  var offers = List<Offer>(), starts = List<Int>(), at = 0
  while at + anchor_size <= master.size and budget.spend(steps_per_lookup) {
    invariant every offer in offers { 0 <= offer.symbol < numbers.size }
    decreases master.size - at

    if numbers.get(master[at..at + anchor_size]) is some(number) {
      offers.push(Offer { symbol: number, worth: 1.0 })
      starts.push(at)
      at += anchor_size
    } else {
      at += 1
    }
  }

  var aligner = Aligner(numbers.size)
  matches = aligner.align(blocks, offers, edit budget) else return []
  matches.map(found => Anchor { at: starts[found.at], station: found.step * anchor_size })
}
