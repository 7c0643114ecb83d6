// The rules for building on a standing line, and slow, obvious solvers. None of this calls the
// package's code.
import supersequence { Fit, Master, Plan }
import ./model { expect_rules, has_run, total }

pub data Case { line: List<Int>, inputs: List<List<Int>>, costs: List<Int>, fit: Fit }

pub fn expect_plan_rules(plan: Plan<Int>, case: Case) {
  master = Master {
    symbols: plan.symbols,
    positions: plan.positions,
    cost: plan.cost,
    lower_bound: 0,
  }

  expect_rules(master, case.inputs, case.costs, case.fit)
  expect plan.origins.size == plan.symbols.size

  // Each kept station ends a stretch, and so does the end of the line.
  var taken_out = List<Int>(), bought = List<Int>(), bought_here = Set<Int>(), next = 0
  for at, origin in plan.origins + [:kept(case.line.size)] {
    :kept(kept) = origin else {
      bought.push(plan.symbols[at])
      bought_here.add(plan.symbols[at])
      continue
    }

    expect kept >= next and case.line.get(kept) == plan.symbols.get(at)
    for station in next..kept {
      expect not bought_here.has(case.line[station])
      taken_out.push(station)
    }

    (bought_here, next) = (Set(), kept + 1)
  }

  expect plan.taken_out == taken_out
  expect plan.added_cost == total(bought, case.costs)

  misfits = case.inputs.filter(input => not holds(case.line, input, case.fit))
  expect plan.added_cost <= misfits.sum(input => total(input, case.costs))
  expect bought.is_empty() or not misfits.is_empty()
}

pub fn holds(line: [Int], input: [Int], fit: Fit) -> Bool {
  if fit == :unbroken { return has_run(line, input) }

  var done = 0
  for symbol in line { done += Int(input.get(done) == symbol) }
  done == input.size
}

// The least that any plan adds. It builds every master, one position at a time.
pub fn least_added(case: Case) -> Int {
  var known = Map<(List<Int>, Int), Int?>()
  least_from(case, List.filled(case.inputs.size, 0), 0, edit known) else panic("there's no plan")
}

// It's none if the runs that are under way can't all be finished.
fn least_from(
  case: Case,
  done: List<Int>,
  station: Int,
  edit known: Map<(List<Int>, Int), Int?>,
) -> Int? {
  if done == case.inputs.map(input => input.size) { return 0 }
  if known.get((done, station)) is some(least) { return least }

  var totals = List<Int>()
  if station < case.line.size and least_from(case, done, station + 1, edit known) is some(rest) {
    totals.push(rest)
  }

  for symbol, cost in case.costs {
    for next in ways_to_serve(case, done, symbol) {
      if least_from(case, next, station, edit known) is some(rest) { totals.push(cost + rest) }
      if case.line.get(station) != symbol { continue }
      if least_from(case, next, station + 1, edit known) is some(rest) { totals.push(rest) }
    }
  }

  known[(done, station)] = totals.min()
  totals.min()
}

// How far the inputs may have got after a position that at least one of them stops at. An unbroken
// run may put off its start, but then has to stop at every position until it ends.
fn ways_to_serve(case: Case, done: List<Int>, symbol: Int) -> List<List<Int>> {
  var ways: List<List<Int>> = [[]]
  for i, input in case.inputs {
    can_stop = input.get(done[i]) == symbol
    can_pass = match case.fit {
      :with_gaps => not can_stop
      :unbroken => done[i] == 0 or done[i] == input.size
    }

    var longer = List<List<Int>>()
    for way in ways {
      if can_stop { longer.push(way + [done[i] + 1]) }
      if can_pass { longer.push(way + [done[i]]) }
    }

    ways = longer
  }

  ways.filter(way => way != done)
}

// What a master adds, if all is kept that happens to match the line.
pub fn added_by(master: [Int], case: Case) -> Int {
  var saved = List.filled(case.line.size + 1, 0)
  for symbol in master {
    before = copy saved
    for station, standing in case.line {
      kept = if standing == symbol { before[station] + case.costs[symbol] } else { 0 }
      saved[station + 1] = max(kept, max(saved[station], before[station + 1]))
    }
  }

  total(master, case.costs) - saved[case.line.size]
}
