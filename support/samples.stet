// Seeded inputs, for the tests, test/speed.stet and the benchmark.
import random { Rng }

pub fn noise(edit rng: Rng, size: Size, letters: Size) -> List<Int> {
  List.filled_by(size, _ => rng.below(letters))
}

// Products from a generator that's simple enough to repeat in any language.
pub fn drawn_products(count: Size, steps: Size, kinds: Size) -> List<List<Int>> {
  var x = 1
  List.filled_by(count, _ => List.filled_by(steps, _ => {
    x = x * 48_271 % 2_147_483_647
    x % kinds
  }))
}
