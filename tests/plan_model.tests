// The rules for building on a standing line. None of this calls the package's code.
import supersequence { Fit, Master, Plan }
import ./model { expect_rules, has_run, total }

pub data Case { line: List<Int>, inputs: List<List<Int>>, costs: List<Int>, fit: Fit }

pub fn expect_plan_rules(plan: Plan<Int>, case: Case) {
  master = Master {
    symbols: plan.symbols,
    positions: plan.positions,
    cost: plan.cost,
    lower_bound: 0,
  }

  expect_rules(master, case.inputs, case.costs, case.fit)
  expect plan.origins.size == plan.symbols.size

  // Each kept station ends a stretch, and so does the end of the line.
  var taken_out = List<Int>(), bought = List<Int>(), bought_here = Set<Int>(), next = 0
  for at, origin in plan.origins + [:kept(case.line.size)] {
    :kept(kept) = origin else {
      bought.push(plan.symbols[at])
      bought_here.add(plan.symbols[at])
      continue
    }

    expect kept >= next and case.line.get(kept) == plan.symbols.get(at)
    for station in next..kept {
      expect not bought_here.has(case.line[station])
      taken_out.push(station)
    }

    (bought_here, next) = (Set(), kept + 1)
  }

  expect plan.taken_out == taken_out
  expect plan.added_cost == total(bought, case.costs)

  misfits = case.inputs.filter(input => not holds(case.line, input, case.fit))
  expect plan.added_cost <= misfits.sum(input => total(input, case.costs))
  expect bought.is_empty() or not misfits.is_empty()
}

fn holds(line: [Int], input: [Int], fit: Fit) -> Bool {
  if fit == :unbroken { return has_run(line, input) }

  var done = 0
  for symbol in line { done += Int(input.get(done) == symbol) }
  done == input.size
}
