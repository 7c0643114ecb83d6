// Checks that inputs of awkward shapes don't take far longer than ordinary ones. It compares the
// two times, so that the machine's speed doesn't matter.
import random
import supersequence { Fit, find }

fn unrelated(count: Size, size: Size, letters: Size) -> List<List<Int>> {
  var rng = random.new(1)
  List.filled_by(count, _ => List.filled_by(size, _ => rng.below(letters)))
}

// All the products start with the same stations, and half of them have then passed those for good.
// The rest wait for each other there in a ring, while one long product goes its own way.
fn stuck_at(stations: Size) -> List<List<Int>> {
  start = List.filled_by(stations, station => station)
  passing = List.filled_by(stations, i => start + List.filled(3, stations + i))
  ring = List.filled_by(stations, i => start + [i, (i + 1) % stations])
  passing + ring + [start + List.filled(10 * stations, 2 * stations)]
}

fn time_of(inputs: [List<Int>], fit: Fit, effort: Size) -> Duration {
  start = Clock.monotonic()
  _ = find(inputs, _ => 1, fit, effort)
  Clock.monotonic() - start
}

data TooSlow {}

// It has three tries, since a busy machine can hold up any one call.
fn check<E>(name: Str, limit: Duration, measure: fn() -> Duration fails E) {
  for _ in 0..3 {
    time = measure()
    Console.print("{name}: {time.ms()} ms, of {limit.ms()} allowed")
    if time <= limit { return }
  }

  fail TooSlow {}
}

fn search_time(inputs: [List<Int>]) -> Duration {
  time_of(inputs, :with_gaps, 200_000_000) - time_of(inputs, :with_gaps, 0)
}

// The greedy pass is compared with one over as many steps, in a few long inputs.
fn check_greedy(name: Str, inputs: [List<Int>], fit: Fit) {
  size = inputs.size + inputs.sum(input => input.size)
  limit = time_of(unrelated(4, size / 4, 4), fit, 0) * 20
  check("{name}, {fit}", limit, () => time_of(inputs, fit, 0))
}

fn main() {
  limit = search_time(unrelated(500, 1_000, 4)) * 4
  check("a search past stuck products", limit, () => search_time(stuck_at(1_000)))
  idle = unrelated(4, 25_000, 4) + unrelated(3_000, 0, 4)
  check("a search beside empty inputs", limit, () => search_time(idle))
  for count in [2, 200, 20_000] {
    for letters in [2, 100, 10_000] {
      inputs = unrelated(count, 60_000 / count, letters)
      check("a search of {count} inputs, {letters} letters", limit, () => search_time(inputs))
    }
  }

  apart = List.filled_by(16_000, i => List.filled_by(3, step => 3 * i + step))
  check_greedy("products that share no station", apart, :with_gaps)

  for size in [0, 1, 3, 30, 1_000] {
    for letters in [1, 4, 1_000, 100_000] {
      name = "inputs of {size} steps, {letters} letters"
      inputs = unrelated(40_000 / (size + 1), size, letters)
      with_long = inputs + unrelated(1, 40_000, letters)
      for fit in Fit.all {
        check_greedy(name, inputs, fit)
        check_greedy("{name}, and a long one", with_long, fit)
      }
    }
  }
}
