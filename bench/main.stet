// Times the package on seeded problems, and shows what the search adds to the greedy pass.
import random
import supersequence { Fit, find }
import ../support/samples { noise, unrelated }

// Each input keeps about `percent` of one hidden master.
fn thinned(count: Size, size: Size, letters: Size, percent: Int) -> List<List<Int>> {
  var rng = random.new(2)
  hidden = noise(edit rng, size, letters)
  List.filled_by(count, _ => hidden.filter(_ => rng.below(100) < percent))
}

// Each input is a run from one hidden master.
fn cut(count: Size, size: Size, hidden_size: Size) -> List<List<Int>> {
  var rng = random.new(3)
  hidden = noise(edit rng, hidden_size, 4)
  List.filled_by(count, _ => copy hidden[rng.below(hidden_size - size)..][..size])
}

// Inputs that repeat a short pattern overlap in cycles, which is the hard case for unbroken runs.
fn periodic(count: Size, size: Size, period: Size, letters: Size) -> List<List<Int>> {
  unrelated(count, period, letters).map(pattern => List.filled_by(size, at => pattern[at % period]))
}

type Cost = Int where 1 <= it <= 20

// Symbols cost from 1 to `max_cost`.
fn cost_of(symbol: Int, max_cost: Cost) -> Int { 1 + symbol % max_cost * 7 % max_cost }

fn report(name: Str, inputs: [List<Int>], fit: Fit, max_cost: Cost = 1) {
  start = Clock.monotonic()
  master = find(inputs, symbol => cost_of(symbol, max_cost), fit)
  time = Clock.monotonic() - start
  greedy = find(inputs, symbol => cost_of(symbol, max_cost), fit, effort: 0)
  figures = [greedy.cost, master.cost, master.lower_bound, time.ms()]
  Console.print(name.pad_end(44) + figures.map(figure => "{figure}".pad_start(9)).join(""))
}

fn main() {
  Console.print("{"".pad_end(44)}   greedy     cost    bound       ms")
  report("gaps: 2 x 2,000, 4 letters", unrelated(2, 2_000, 4), :with_gaps)
  report("gaps: 2 x 100,000, 4 letters", unrelated(2, 100_000, 4), :with_gaps)
  report("gaps: 2 x 10,000, 26 letters", unrelated(2, 10_000, 26), :with_gaps)
  report("gaps: 3 x 300, 4 letters", unrelated(3, 300, 4), :with_gaps)
  report("gaps: 6 x 12, 8 letters, priced", unrelated(6, 12, 8), :with_gaps, 20)
  report("gaps: 10 x 10, 12 letters, priced", unrelated(10, 10, 12), :with_gaps, 20)
  report("gaps: 30 x 15, 30 letters, priced", unrelated(30, 15, 30), :with_gaps, 20)
  report("gaps: 8 x 100, 4 letters", unrelated(8, 100, 4), :with_gaps)
  report("gaps: 20 x 100, 20 letters", unrelated(20, 100, 20), :with_gaps)
  report("gaps: 100 x 100, 4 letters", unrelated(100, 100, 4), :with_gaps)
  report("gaps: 100 x 100, 4 letters, priced", unrelated(100, 100, 4), :with_gaps, 20)
  report("gaps: 1,000 x 1,000, 4 letters", unrelated(1_000, 1_000, 4), :with_gaps)
  report("gaps: 1,000 x 100, 10,000 letters", unrelated(1_000, 100, 10_000), :with_gaps)
  report("gaps: 5,000 x 3, 5,000 letters", unrelated(5_000, 3, 5_000), :with_gaps)
  report("gaps: 100,000 x 25, 4 letters", unrelated(100_000, 25, 4), :with_gaps)
  report("gaps: 2 thinned from 100,000", thinned(2, 100_000, 4, 99), :with_gaps)
  report("gaps: 10 thinned from 500", thinned(10, 500, 4, 80), :with_gaps)
  report("gaps: 40 thinned from 60", thinned(40, 60, 25, 30), :with_gaps)
  report("gaps: 50 thinned from 300", thinned(50, 300, 100, 20), :with_gaps)
  report("runs: 20 x 8, 2 letters, priced", unrelated(20, 8, 2), :unbroken, 20)
  report("runs: 200 x 12, 2 letters", unrelated(200, 12, 2), :unbroken)
  report("runs: 2,000 x 10, 4 letters, priced", unrelated(2_000, 10, 4), :unbroken, 20)
  report("runs: 100,000 x 12, 4 letters", unrelated(100_000, 12, 4), :unbroken)
  report("runs: 2 x 1,000,000, 1 letter", unrelated(2, 1_000_000, 1), :unbroken)
  report("runs: 50,000 x 100 cut from 500,000", cut(50_000, 100, 500_000), :unbroken)
  report("runs: 16 x 20, period 6", periodic(16, 20, 6, 2), :unbroken)
  report("runs: 25 x 20, period 4", periodic(25, 20, 4, 3), :unbroken)
  report("runs: 60 x 20, period 7", periodic(60, 20, 7, 2), :unbroken)
  report("runs: 1,000 x 30, period 6", periodic(1_000, 30, 6, 4), :unbroken)
}
