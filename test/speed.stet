// Checks that inputs of awkward shapes don't take far longer than ordinary ones. It compares the
// two times, so that the machine's speed doesn't matter.
import random
import supersequence { Fit, find, replan }
import ../support/samples { drawn_products, noise, unrelated }

// All the products start with the same stations, and half of them have then passed those for good.
// The rest wait for each other there in a ring, while one long product goes its own way.
fn stuck_at(stations: Size) -> List<List<Int>> {
  start = List.filled_by(stations, station => station)
  passing = List.filled_by(stations, i => start + List.filled(3, stations + i))
  ring = List.filled_by(stations, i => start + [i, (i + 1) % stations])
  passing + ring + [start + List.filled(10 * stations, 2 * stations)]
}

fn time_of(inputs: [List<Int>], fit: Fit, effort: Size) -> Duration {
  start = Clock.monotonic()
  _ = find(inputs, _ => 1, fit, effort)
  Clock.monotonic() - start
}

data TooSlow {}

// It has three tries, since a busy machine can hold up any one call.
fn check<E>(name: Str, limit: Duration, measure: fn() -> Duration fails E) {
  for _ in 0..3 {
    time = measure()
    Console.print("{name}: {time.ms()} ms, of {limit.ms()} allowed")
    if time <= limit { return }
  }

  fail TooSlow {}
}

fn search_time(inputs: [List<Int>]) -> Duration {
  time_of(inputs, :with_gaps, 200_000_000) - time_of(inputs, :with_gaps, 0)
}

// The greedy pass is compared with one over as many steps, in a few long inputs.
fn check_greedy(name: Str, inputs: [List<Int>], fit: Fit) {
  size = inputs.size + inputs.sum(input => input.size)
  limit = time_of(unrelated(4, size / 4, 4), fit, 0) * 20
  check("{name}, {fit}", limit, () => time_of(inputs, fit, 0))
}

fn time_to_replan(line: [Int], inputs: [List<Int>], fit: Fit, effort: Size) -> Duration {
  start = Clock.monotonic()
  _ = replan(line, inputs, _ => 1, fit, effort)
  Clock.monotonic() - start
}

// A line of 50,000 serves 10,000 inputs, and gets 100 more.
fn check_small_change(size: Size, letters: Size, fit: Fit) {
  var rng = random.new(2)
  line = noise(edit rng, 50_000, letters)
  stride = if fit == :unbroken { 1 } else { 400 }
  inputs = unrelated(100, size, letters) + List.filled_by(10_000, _ => {
    start = rng.below(line.size - size * stride)
    List.filled_by(size, step => line[start + step * stride + rng.below(stride)])
  })

  effort = supersequence.default_effort
  limit = time_of(inputs + [line], fit, effort) * 3
  check("100 more of {size} steps, {fit}", limit, () => time_to_replan(line, inputs, fit, effort))
}

// A line of 50,000 different stations serves its runs of five, and gets 100 more products.
fn check_all_different() {
  line = List.filled_by(50_000, station => station)
  inputs = line.chunks(5).map(run => copy run) + drawn_products(100, 3, 12)

  effort = supersequence.default_effort
  limit = time_of(inputs + [line], :with_gaps, effort) * 3
  check("50,000 different stations", limit, () => time_to_replan(line, inputs, :with_gaps, effort))
}

// Looking mine over is compared with replanning on it. Every input fits, in many places if there
// are few letters, and free stations are the slowest to look over.
fn check_bringing(letters: Size, cost: Size, fit: Fit) {
  var rng = random.new(4)
  mine = noise(edit rng, 100_000, letters)
  inputs = List.filled_by(5_000, _ => copy mine[rng.below(mine.size - 100)..][..100])
  limit = (time_of(inputs, fit, 0) + time_to_replan(mine, inputs, fit, 0)) * 3
  check("bringing a master of {letters} letters that cost {cost}, {fit}", limit, () => {
    start = Clock.monotonic()
    _ = find(inputs, _ => cost, fit, 0, mine)
    Clock.monotonic() - start
  })
}

// The greedy pass is limited as in `check_greedy`, and the search by `limit`.
fn check_replanning(count: Size, stations: Size, letters: Size, fit: Fit, limit: Duration) {
  name = "{count} inputs on a line of {stations}, {letters} letters, {fit}"
  var rng = random.new(3)
  line = noise(edit rng, stations, letters)
  inputs = unrelated(count, 60_000 / count, letters)
  greedy = time_of(unrelated(4, (60_000 + stations) / 4, 4), fit, 0) * 20
  check(name, greedy, () => time_to_replan(line, inputs, fit, 0))
  check("a search of {name}", greedy + limit, () => time_to_replan(line, inputs, fit, 100_000_000))
}

// Many kinds of station only serve inputs that already fit. Step 0 costs `price`, and the rest 1.
fn check_many_kinds(count: Size, size: Size, price: Size, fit: Fit, limit: Duration) {
  others = List.filled_by(30_000, station => 12 + station)
  line = unrelated(1, 12, 12)[0] + others
  inputs = others.chunks(10).map(run => copy run) + unrelated(count, size, 12)
  name = "{count} inputs of {size} steps beside 30,000 kinds, one at {price}, {fit}"
  check(name, limit + time_to_replan(line, inputs, fit, 0), () => {
    start = Clock.monotonic()
    _ = replan(line, inputs, step => if step == 0 { price } else { 1 }, fit, 100_000_000)
    Clock.monotonic() - start
  })
}

fn main() {
  for fit in Fit.all {
    check_small_change(20, 20_000, fit)
    check_small_change(100, 1_000, fit)
    for letters in [1, 4, 1_000] {
      for cost in [0, 1] { check_bringing(letters, cost, fit) }
    }
  }

  limit = search_time(unrelated(500, 1_000, 4)) * 4
  check("a search past stuck products", limit, () => search_time(stuck_at(1_000)))
  idle = unrelated(4, 25_000, 4) + unrelated(3_000, 0, 4)
  check("a search beside empty inputs", limit, () => search_time(idle))
  for count in [2, 200, 20_000] {
    for letters in [2, 100, 10_000] {
      inputs = unrelated(count, 60_000 / count, letters)
      check("a search of {count} inputs, {letters} letters", limit, () => search_time(inputs))
      for fit in Fit.all {
        for stations in [10, 50_000] { check_replanning(count, stations, letters, fit, limit / 2) }
      }
    }
  }

  for fit in Fit.all {
    for (count, size) in [(20, 8), (100, 3), (2_000, 4), (3, 500)] {
      for price in [1, 100] { check_many_kinds(count, size, price, fit, limit / 2) }
    }
  }

  check_all_different()

  apart = List.filled_by(16_000, i => List.filled_by(3, step => 3 * i + step))
  check_greedy("products that share no station", apart, :with_gaps)

  for size in [0, 1, 3, 30, 1_000] {
    for letters in [1, 4, 1_000, 100_000] {
      name = "inputs of {size} steps, {letters} letters"
      inputs = unrelated(40_000 / (size + 1), size, letters)
      with_long = inputs + unrelated(1, 40_000, letters)
      for fit in Fit.all {
        check_greedy(name, inputs, fit)
        check_greedy("{name}, and a long one", with_long, fit)
      }
    }
  }
}
