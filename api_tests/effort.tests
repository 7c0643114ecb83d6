// A search goes as far as its effort pays for, and no further, and goes the same way each time.
import random { Rng }
import supersequence { Fit, Master, find, replan }
import ../support/samples { unrelated }

// These take a long search, but can be settled, so a search that ignores its limit soon fails a
// test and doesn't hang it.
fn hard_inputs(fit: Fit) -> List<List<Int>> {
  var rng = random.new(5)
  match fit {
    :with_gaps => unrelated(7, 12, 6, seed: 5)
    :unbroken => tangle(edit rng, 0, 30)
  }
}

fn search(fit: Fit, effort: Size) -> Master<Int> {
  find(hard_inputs(fit), symbol => 1 + symbol, fit, effort)
}

fn doubt(fit: Fit, effort: Size) -> Int {
  master = search(fit, effort)
  master.cost - master.lower_bound
}

test "an effort too small to pay for anything leaves the greedy answer" {
  fit = each(Fit.all)
  master = search(fit, each(1, 100))
  expect master == search(fit, 0) and not master.is_known_cheapest()
}

test "far more effort narrows the gap between the cost and the bound" {
  fit = each(Fit.all)
  expect doubt(fit, 0) > doubt(fit, 100_000) > doubt(fit, 10_000_000) > 0
  expect doubt(fit, supersequence.default_effort) == 0
}

// A search that's cut short is where its random choices show in the answer.
test "the same call gives the same answer, wherever the search stops" {
  (fit, effort) = (each(Fit.all), each(0, 30_000, 100_000, 300_000, 1_000_000))
  first = search(fit, effort)
  expect not first.is_known_cheapest()
  expect search(fit, effort) == first
}

test "the answer doesn't depend on how the symbols sort or hash" {
  (fit, effort) = (each(Fit.all), each(0, 100_000, 1_000_000))
  names: List<Text> = ["z", "yy", "xxx", "wwww", "vvvvv", "uuuuuu"]
  inputs = hard_inputs(fit).map(input => input.map(symbol => names[symbol]))
  (named, numbered) = (find(inputs, name => name.size, fit, effort), search(fit, effort))
  expect named.positions == numbered.positions and named.lower_bound == numbered.lower_bound
}

// Pairs of the symbols from `first` on, which overlap in one chain.
fn chain(first: Int, links: Size) -> List<List<Int>> {
  List.filled_by(links, link => List.filled_by(2, step => first + link + step))
}

test "runs that need no search take no effort from those that do" {
  var inputs = hard_inputs(:unbroken)
  for i in 1..=100 { inputs += chain(100 * i, 40) }
  expect find(inputs, symbol => 1 + symbol, :unbroken).is_known_cheapest()
}

test "runs that already fit a standing line take no effort from those that need a search" {
  var inputs = hard_inputs(:unbroken), line = List<Int>()
  for i in 1..=500 {
    inputs += chain(100 * i, 40)
    line += List.filled_by(41, step => 100 * i + step)
  }

  plan = replan(line, inputs, symbol => 1 + symbol, :unbroken)
  expect plan.is_known_to_add_least()
  expect plan.added_cost == search(:unbroken, supersequence.default_effort).cost
}

// Runs that repeat patterns of the symbols `first` and `first + 1`, and so overlap in cycles.
fn tangle(edit rng: Rng, first: Int, count: Size) -> List<List<Int>> {
  List.filled_by(count, _ => {
    pattern = List.filled_by(6, _ => first + rng.below(2))
    List.filled_by(20, at => pattern[at % pattern.size])
  })
}

// To within a factor of two.
fn effort_to_settle(runs: [List<Int>]) -> Size {
  var effort = 0
  while not find(runs, _ => 1, :unbroken, effort).is_known_cheapest() {
    effort = max(2 * effort, 4_000)
  }

  effort
}

// The factor leaves room for the searches that are cut short and start again.
test "unrelated families of runs are settled with about the effort that they need apart" (
  seed: u64,
) {
  var rng = random.new(seed), inputs = List<List<Int>>(), needed = 0
  tangled = rng.below(8)
  for i in 0..rng.below(50) {
    var family = chain(100 * i, rng.below(if i < tangled { 10 } else { 40 }))
    if i < tangled { family += tangle(edit rng, 100 * i, rng.below(12)) }
    needed += effort_to_settle(family)
    inputs += family
  }

  expect find(inputs, _ => 1, :unbroken, 8 * needed).is_known_cheapest()
}
