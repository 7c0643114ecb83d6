// How a bound on a master's cost gives one on what a plan adds.

import ../../layout { reads_start_of }
import ../../origins { Origin, are_before, keeps_in_order }
import ../../problem { Problem, finishes, max_size, price_of }
import ../draft { Draft, is_bound, is_master_for }
import ../shop { Shop }
import ./costs { added_before }

pub spec fn is_part_of(smaller: Problem, whole: Problem) -> Bool {
  is_no_dearer(smaller.costs, whole.costs)
    and every input in smaller.inputs { whole.inputs.has(input) }
}

// No plan can save more than the whole line costs.
pub proof fn the_line_saves_no_more(shop: Shop, smaller: Problem, bound: Int, added: Int) {
  require smaller.is_lower_bound(bound)
    or (shop.fit == :unbroken and smaller.is_unbroken_bound(bound))
  require is_part_of(smaller, shop.problem)
  require added <= max(0, bound - price_of(smaller, shop.line))
  claim is_bound(shop, added)

  prove every rival: Draft {
    if rival.is_plan_for(shop) { added <= rival.added(shop) }
  } by {
    positions = smaller.inputs.map(input => route_of(shop, rival, input))
    problem.bound_applies(smaller, bound, layout.Layout<Int> { symbols: rival.symbols, positions })
    the_rest_is_added(shop, smaller, rival, rival.symbols.size, shop.line.size)
  }
}

spec fn route_of(shop: Shop, rival: Draft, input: [Int]) -> List<Int> {
  rival.positions.get(shop.problem.inputs.find_where(other => other == input) else -1) else []
}

proof fn the_rest_is_added(shop: Shop, smaller: Problem, rival: Draft, end: Int, stations: Int) {
  require keeps_in_order(shop.line, rival.symbols, rival.origins),
    are_before(rival.origins, end, stations)
  require 0 <= end <= rival.symbols.size, 0 <= stations <= shop.line.size
  require is_no_dearer(smaller.costs, shop.problem.costs)
  decreases end
  claim price_of(smaller, rival.symbols[..end])
    <= added_before(shop.problem, rival.symbols, rival.origins, end)
      + price_of(smaller, shop.line[..stations])

  if end > 0 {
    if rival.origins[end - 1] is :kept(station) {
      the_rest_is_added(shop, smaller, rival, end - 1, station)
    } else {
      the_rest_is_added(shop, smaller, rival, end - 1, stations)
    }
  }
}

// The wanted stations of the line, from this one on.
pub spec fn wanted_from(line: [Int], is_wanted: [Bool], station: Int) -> List<Int> {
  decreases line.size - station
  claim if 0 <= station <= line.size {
    result == line[station..].filter(symbol => is_wanted.get(symbol) == true)
  }

  symbol = line.get(station) else return []
  rest = wanted_from(line, is_wanted, station + 1)
  if is_wanted.get(symbol) == true { [symbol] + rest } else { rest }
}

// A plan's new stations from position `at` on, woven in with the wanted ones from `station` on.
spec fn woven(line: [Int], is_wanted: [Bool], rival: Draft, at: Int, station: Int) -> List<Int> {
  decreases max(0, rival.symbols.size - at) + max(0, line.size - station)
  claim every symbol in result { line.has(symbol) or rival.symbols.has(symbol) }

  if rival.origins.get(at) == :new and rival.symbols.get(at) is some(bought) {
    return [bought] + woven(line, is_wanted, rival, at + 1, station)
  }

  symbol = line.get(station) else return []
  rest = woven(line, is_wanted, rival, past(rival, at, station), station + 1)
  if is_wanted.get(symbol) == true { [symbol] + rest } else { rest }
}

spec fn past(rival: Draft, at: Int, station: Int) -> Int {
  if rival.origins.get(at) is some(:kept(kept)) and kept == station { at + 1 } else { at }
}

// From position `at` on, the plan keeps nothing before this station.
pub spec fn is_level(line: [Int], rival: Draft, at: Int, station: Int) -> Bool {
  0 <= at <= rival.symbols.size
    and 0 <= station <= line.size
    and every later, origin in rival.origins {
      if later >= at and origin is :kept(kept) { kept >= station }
    }
}

proof fn has_an_input(
  line: [Int],
  is_wanted: [Bool],
  rival: Draft,
  at: Int,
  station: Int,
  input: [Int],
  route: [Int],
  done: Int,
) {
  require keeps_in_order(line, rival.symbols, rival.origins), is_level(line, rival, at, station)
  require route.size == input.size, reads_start_of(rival.symbols, route, input)
  require every symbol in input { is_wanted.get(symbol) == true }
  require 0 <= done <= input.size, done == input.size or at <= route[done]
  decreases rival.symbols.size - at + line.size - station
  claim finishes(woven(line, is_wanted, rival, at, station), input, done)

  if rival.origins.get(at) == :new {
    next = done + Int(input.get(done) == rival.symbols[at])
    has_an_input(line, is_wanted, rival, at + 1, station, input, route, next)
  } else if station < line.size {
    next = done + Int(input.get(done) == line[station])
    has_an_input(line, is_wanted, rival, past(rival, at, station), station + 1, input, route, next)
  }
}

proof fn has_the_line(
  line: [Int],
  is_wanted: [Bool],
  rival: Draft,
  at: Int,
  station: Int,
  whole: [Int],
  passed: Int,
  done: Int,
) {
  require 0 <= passed <= done <= whole.size,
    whole[passed..] == wanted_from(line, is_wanted, station)
  decreases max(0, rival.symbols.size - at) + max(0, line.size - station)
  claim finishes(woven(line, is_wanted, rival, at, station), whole, done)

  if rival.origins.get(at) == :new and rival.symbols.get(at) is some(bought) {
    has_the_line(
      line,
      is_wanted,
      rival,
      at + 1,
      station,
      whole,
      passed,
      done + Int(whole.get(done) == bought),
    )
  } else if line.get(station) is some(symbol) {
    next = past(rival, at, station)
    if is_wanted.get(symbol) == true {
      has_the_line(
        line,
        is_wanted,
        rival,
        next,
        station + 1,
        whole,
        passed + 1,
        done + Int(whole.get(done) == symbol),
      )
    } else {
      has_the_line(line, is_wanted, rival, next, station + 1, whole, passed, done)
    }
  }
}

proof fn costs_what_is_added(
  shop: Shop,
  joint: Problem,
  is_wanted: [Bool],
  rival: Draft,
  at: Int,
  station: Int,
) {
  spec master = woven(shop.line, is_wanted, rival, at, station)
  spec line = wanted_from(shop.line, is_wanted, station)

  require is_no_dearer(joint.costs, shop.problem.costs)
  require keeps_in_order(shop.line, rival.symbols, rival.origins),
    is_level(shop.line, rival, at, station)
  decreases rival.symbols.size - at + shop.line.size - station

  claim master.size <= line.size + rival.symbols.size - at
  claim price_of(joint, master) - price_of(joint, line)
    <= rival.added(shop) - added_before(shop.problem, rival.symbols, rival.origins, at)

  if rival.origins.get(at) == :new {
    costs_what_is_added(shop, joint, is_wanted, rival, at + 1, station)
  } else if station < shop.line.size {
    costs_what_is_added(shop, joint, is_wanted, rival, past(rival, at, station), station + 1)
  }
}

pub spec fn is_no_dearer(costs: [Int], real: [Int]) -> Bool {
  costs.size == real.size and every symbol, cost in costs { cost <= real[symbol] }
}

// With the line's wanted stations put back, any plan is a master for the joint problem.
pub proof fn a_plan_serves_the_line_too(
  shop: Shop,
  joint: Problem,
  is_wanted: [Bool],
  bound: Int,
  rival: Draft,
) {
  spec line = wanted_from(shop.line, is_wanted, 0)

  require joint.is_lower_bound(bound),
    is_no_dearer(joint.costs, shop.problem.costs),
    rival.is_plan_for(shop)
  require line.size <= max_size
  require every input in joint.inputs {
    input == line
      or (shop.problem.inputs.has(input)
        and every symbol in input { is_wanted.get(symbol) == true })
  }

  claim bound - price_of(joint, line) <= rival.added(shop)

  master = woven(shop.line, is_wanted, rival, 0, 0)
  unfold is_master_for(shop, rival.symbols, rival.positions)
  has_the_line(shop.line, is_wanted, rival, 0, 0, line, 0, 0)
  prove every i, input in shop.problem.inputs {
    if every symbol in input { is_wanted.get(symbol) == true } { finishes(master, input, 0) }
  } by {
    has_an_input(shop.line, is_wanted, rival, 0, 0, input, rival.positions[i], 0)
  }

  costs_what_is_added(shop, joint, is_wanted, rival, 0, 0)

  // The bound only covers masters that fit in a List.
  layout.costs_no_more_than_inputs(rival.symbols, rival.positions, shop.problem.inputs, _ => 1)
  prove master.size <= 2 * max_size
  prove bound <= price_of(joint, master)
}
