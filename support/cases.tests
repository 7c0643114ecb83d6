// Draws shops, and calls the package on them, checking each answer against the rules.
import random { Rng }
import supersequence { Fit, Master, Plan, default_effort, find, replan }
import ./model { expect_rules, total }
import ./plan_model { Case, expect_plan_rules }
import ./samples { noise }

pub fn checked_master(case: Case, effort: Size, mine: [Int] = []) -> Master<Int> {
  master = find(case.inputs, symbol => case.costs[symbol], case.fit, effort, mine)
  expect_rules(master, case.inputs, case.costs, case.fit)
  master
}

pub fn checked_plan(case: Case, effort: Size = default_effort) -> Plan<Int> {
  plan = replan(case.line, case.inputs, symbol => case.costs[symbol], case.fit, effort)
  expect_plan_rules(plan, case)
  plan
}

// The line has one more letter than the price list. Some symbols are free, and in a third of the
// cases the inputs' total nearly overflows an Int.
pub fn draw_case(edit rng: Rng, fit: Fit, inputs: Size, steps: Size, stations: Size) -> Case {
  letters = 2 + rng.below(4)
  words = List.filled_by(inputs, _ => noise(edit rng, min(steps, rng.below(2 * steps)), letters))
  costs = noise(edit rng, letters, 10)
  most = Int.max_value() / max(10, words.sum(word => total(word, costs)))
  scale = if rng.below(3) == 0 { most } else { 1 }
  line = noise(edit rng, min(stations, rng.below(2 * stations)), letters + 1)
  Case { line, inputs: words, costs: costs.map(cost => cost * scale), fit }
}
