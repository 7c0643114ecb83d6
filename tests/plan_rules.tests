// Plans for small shops keep the rules.
import random { Rng }
import supersequence { Fit, Plan, find, replan }
import ./model { total }
import ./plan_model { Case, expect_plan_rules, least_added }

pub fn checked_plan(case: Case, effort: Size = supersequence.default_effort) -> Plan<Int> {
  plan = replan(case.line, case.inputs, symbol => case.costs[symbol], case.fit, effort)
  expect_plan_rules(plan, case)
  plan
}

pub fn noise(edit rng: Rng, size: Size, letters: Size) -> List<Int> {
  List.filled_by(size, _ => rng.below(letters))
}

// Products from a generator that's simple enough to repeat in any language.
pub fn drawn_products(count: Size, steps: Size, kinds: Size) -> List<List<Int>> {
  var x = 1
  List.filled_by(count, _ => List.filled_by(steps, _ => {
    x = x * 48_271 % 2_147_483_647
    x % kinds
  }))
}

// The line has one more letter than the price list. Some symbols are free, and in a third of the
// cases the inputs' total nearly overflows an Int.
pub fn draw_case(edit rng: Rng, fit: Fit, inputs: Size, steps: Size, stations: Size) -> Case {
  letters = 2 + rng.below(4)
  words = List.filled_by(inputs, _ => noise(edit rng, min(steps, rng.below(2 * steps)), letters))
  costs = noise(edit rng, letters, 10)
  most = Int.max_value() / max(10, words.sum(word => total(word, costs)))
  scale = if rng.below(3) == 0 { most } else { 1 }
  line = noise(edit rng, min(stations, rng.below(2 * stations)), letters + 1)
  Case { line, inputs: words, costs: costs.map(cost => cost * scale), fit }
}

test "the rules hold wherever a search stops, and no effort does worse than none" (
  seed: u64,
  fit: Fit,
) {
  var rng = random.new(seed), effort = 1
  case = draw_case(edit rng, fit, rng.below(10), 6, 30)
  greedy = checked_plan(case, 0)
  while effort < 500_000 {
    plan = checked_plan(case, effort)
    expect plan.added_cost <= greedy.added_cost
    expect plan.added_lower_bound >= greedy.added_lower_bound
    effort += 1 + rng.below(2 * effort)
  }
}

test "no plan adds less than the bound, wherever a search stops" (seed: u64, fit: Fit) {
  var rng = random.new(seed)
  case = draw_case(edit rng, fit, 3, 4, 8)
  least = least_added(case)
  for effort in [0, rng.below(5_000), rng.below(50_000), rng.below(500_000)] {
    plan = checked_plan(case, effort)
    expect plan.added_lower_bound <= least <= plan.added_cost
  }
}

test "four inputs of six steps and a line of twelve are solved exactly" {
  set_time_limit(120s)
  var rng = random.new(1)
  fit = each(Fit.all)
  for _ in 0..60 {
    case = draw_case(edit rng, fit, 4, 6, 12)
    plan = checked_plan(case)
    expect plan.is_known_to_add_least() and plan.added_cost == least_added(case)
  }
}

test "with huge costs, the stations for an input that already fits aren't lost" {
  case = Case {
    line: [0, 0, 0, 1, 0, 2, 2, 2, 0, 1, 2, 2],
    inputs: [[0, 1, 2, 2, 2, 0], [0, 0, 2, 2, 1, 0], [0, 2, 0, 2, 1, 1], [1, 0, 1, 0, 1, 0]],
    costs: [9, 10, 10].map(cost => Int.max_value() / 240 * cost),
    fit: :with_gaps,
  }

  plan = checked_plan(case)
  expect plan.is_known_to_add_least() and plan.added_cost == least_added(case)
}

test "with nothing to keep, the plan is what find gives" (seed: u64, fit: Fit) {
  var rng = random.new(seed)
  case = draw_case(edit rng, fit, rng.below(10), 6, 1)
  for effort in [0, rng.below(20_000), rng.below(500_000)] {
    master = find(case.inputs, symbol => case.costs[symbol], fit, effort)
    for retired in [0, 2] {
      plan = checked_plan(Case { ..case, line: List.filled(retired, -1) }, effort)
      expect plan.symbols == master.symbols and plan.positions == master.positions
      expect plan.added_cost == master.cost and plan.added_lower_bound == master.lower_bound
    }
  }
}
