// Plans for small shops keep the rules.
import random
import supersequence { Fit, find }
import ../../support/cases { checked_plan, draw_case }
import ../../support/plan_model { Case, least_added }

test "the rules hold wherever a search stops, and no effort does worse than none" (
  seed: u64,
  fit: Fit,
) {
  var rng = random.new(seed), effort = 1
  case = draw_case(edit rng, fit, rng.below(10), 6, 30)
  greedy = checked_plan(case, 0)
  while effort < 500_000 {
    plan = checked_plan(case, effort)
    expect plan.added_cost <= greedy.added_cost
    expect plan.added_lower_bound >= greedy.added_lower_bound
    effort += 1 + rng.below(2 * effort)
  }
}

test "no plan adds less than the bound, wherever a search stops" (seed: u64, fit: Fit) {
  var rng = random.new(seed)
  case = draw_case(edit rng, fit, 3, 4, 8)
  least = least_added(case)
  for effort in [0, rng.below(5_000), rng.below(50_000), rng.below(500_000)] {
    plan = checked_plan(case, effort)
    expect plan.added_lower_bound <= least <= plan.added_cost
  }
}

test "four inputs of six steps and a line of twelve are solved exactly" {
  set_time_limit(120s)
  var rng = random.new(1)
  fit = each(Fit.all)
  for _ in 0..60 {
    case = draw_case(edit rng, fit, 4, 6, 12)
    plan = checked_plan(case)
    expect plan.is_known_to_add_least() and plan.added_cost == least_added(case)
  }
}

test "with huge costs, the stations for an input that already fits aren't lost" {
  case = Case {
    line: [0, 0, 0, 1, 0, 2, 2, 2, 0, 1, 2, 2],
    inputs: [[0, 1, 2, 2, 2, 0], [0, 0, 2, 2, 1, 0], [0, 2, 0, 2, 1, 1], [1, 0, 1, 0, 1, 0]],
    costs: [9, 10, 10].map(cost => Int.max_value() / 240 * cost),
    fit: :with_gaps,
  }

  plan = checked_plan(case)
  expect plan.is_known_to_add_least() and plan.added_cost == least_added(case)
}

test "with nothing to keep, the plan is what find gives" (seed: u64, fit: Fit) {
  var rng = random.new(seed)
  case = draw_case(edit rng, fit, rng.below(10), 6, 1)
  for effort in [0, rng.below(20_000), rng.below(500_000)] {
    master = find(case.inputs, symbol => case.costs[symbol], fit, effort)
    for retired in [0, 2] {
      plan = checked_plan(Case { ..case, line: List.filled(retired, -1) }, effort)
      expect plan.symbols == master.symbols and plan.positions == master.positions
      expect plan.added_cost == master.cost and plan.added_lower_bound == master.lower_bound
    }
  }
}
