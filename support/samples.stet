// Seeded inputs, for the tests, test/speed.stet and the benchmark.
import random { Rng }

// Each step is one of so many letters, at random.
pub fn noise(edit rng: Rng, size: Size, letters: Size) -> List<Int> {
  List.filled_by(size, _ => rng.below(letters))
}

pub fn unrelated(count: Size, size: Size, letters: Size, seed: u64 = 1) -> List<List<Int>> {
  var rng = random.new(seed)
  List.filled_by(count, _ => noise(edit rng, size, letters))
}

// A cost from 1 to `most`, for each letter.
pub fn positive_costs(edit rng: Rng, letters: Size, most: Size) -> List<Int> {
  noise(edit rng, letters, most).map(cost => 1 + cost)
}

// Products from a generator that's simple enough to repeat in any language.
pub fn drawn_products(count: Size, steps: Size, kinds: Size) -> List<List<Int>> {
  var x = 1
  List.filled_by(count, _ => List.filled_by(steps, _ => {
    x = x * 48_271 % 2_147_483_647
    x % kinds
  }))
}
