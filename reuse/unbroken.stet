// Builds on a standing line when runs are unbroken. It tries both keeping the runs that fit where
// they are, and planning afresh.

import ../best { Best }
import ../budget { Budget }
import ../layout
import ../origins { Origin }
import ../problem { Problem, price_of }
import ../runs/runs
import ../supersequence { default_effort }
import ./draft { Draft, is_bound, is_progress, offer_unbroken, raise_bound }
import ./exact
import ./joint { Joint, symbols_in }
import ./lineup { Lineup }
import ./proofs/bounds { is_part_of }
import ./reinsert
import ./shop { Shop, steps_to_join }

// `best` has to start with the misfits laid end to end.
internal fn search(shop: Shop, misfits: [Int], edit best: Best<Draft>, take budget: Budget) {
  proved require shop.fit == :unbroken
  claim is_progress(shop, old best, best)

  // The greedy pass leaves the runs that fit as they are, and joins up the others after them.
  (kept, apart) = (Kept(best.answer, misfits), part_of(shop.problem, misfits))
  joined = runs.solve(apart, budget.split_off(0))
  offer_unbroken(shop, kept.starts_with(misfits, joined.answer), kept.origins, edit best)
  joint = Joint(shop, misfits)
  raise_bound(proof_only(shop), joint.added_bound(joint.problem.count_bound()), edit best)
  raise_bound(proof_only(shop), less_the_line(shop, apart, joined.lower_bound), edit best)

  // One search may spend all of its share where the next would soon settle the shop. So a large
  // effort is spent in rounds, and the first is just what the default does.
  for steps in budget.rounds(default_effort) {
    search_round(
      shop,
      misfits,
      kept,
      apart,
      joined.is_settled(),
      edit best,
      budget.split_off(steps),
    )
  }
}

// `apart` has just the misfits, and `are_joined` if no search could join them up for less.
fn search_round(
  shop: Shop,
  misfits: [Int],
  kept: Kept,
  apart: Problem,
  are_joined: Bool,
  edit best: Best<Draft>,
  take budget: Budget,
) {
  proved require shop.fit == :unbroken and is_part_of(apart, shop.problem)
  claim is_progress(shop, old best, best)

  if best.is_settled() or not budget.spend(3 * shop.steps_to_lay_out()) { return }

  quarter = budget.left / 4
  steps = worth_spending(budget.left, kept.origins.size, best.answer.symbols.size)
  var allowed = budget.split_off(if are_joined { steps } else { min(steps, 3 * quarter) })

  // However many runs fit, those that are hard to join up get all the rest.
  if not are_joined and budget.spend(steps_to_join(apart)) {
    found = runs.solve(apart, budget)
    offer_unbroken(shop, kept.starts_with(misfits, found.answer), kept.origins, edit best)
    raise_bound(proof_only(shop), less_the_line(shop, apart, found.lower_bound), edit best)
  }

  var lineup = Lineup(best.answer)
  in_order = misfits.sorted_by(i => best.answer.positions[i][0])
  allowed.lend(min(quarter, allowed.left), (edit share) => {
    reinsert.try_again(shop, in_order, edit lineup, edit share)
  })

  offer_unbroken(shop, lineup.starts(shop), lineup.origins, edit best)
  rearrange(shop, misfits, edit best, allowed)
}

// The part of a master that serves the runs that fit.
data Kept { origins: List<Origin>, starts: List<Size> }

fn Kept.new(draft: Draft, misfits: [Int]) -> Kept {
  starts = draft.positions.map(positions => Size(positions.first() else 0))
  size = misfits.map(i => starts[i]).min() else draft.origins.size
  Kept { origins: draft.origins[..size], starts }
}

// Where all the inputs start, if the misfits come so far after this part.
fn Kept.starts_with(self, misfits: [Int], offsets: [Size]) -> List<Size> {
  var starts = copy @starts
  for k, offset in offsets { starts[misfits[k]] = @origins.size + offset }
  starts
}

// Some of the inputs. The symbols that only the others have are free, so their stations save
// nothing.
fn part_of(whole: Problem, chosen: [Int]) -> Problem {
  claim is_part_of(result, whole)

  inputs = chosen.map(i => whole.inputs[i])
  is_wanted = symbols_in(inputs, whole.costs.size)
  costs = List.filled_by(whole.costs.size, symbol => if is_wanted[symbol] {
    whole.costs[symbol]
  } else {
    0
  })

  Problem { inputs, costs }
}

// The bound seldom stops runs being moved about in a large master. So that only gets a share of the
// effort, by how much of the master is new, or a small change would take far longer than a fresh
// plan.
fn worth_spending(steps: Size, kept: Size, size: Size) -> Size {
  share = 500 + max(0, size - kept)
  if share >= size { steps } else { steps / size * share }
}

// Each search takes a part of what the ones before it have left.
fn rearrange(shop: Shop, misfits: [Int], edit best: Best<Draft>, take budget: Budget) {
  proved require shop.fit == :unbroken
  claim is_progress(shop, old best, best)

  if best.is_settled() or not budget.spend(2 * shop.steps_to_lay_out()) { return }

  budget.lend(budget.left / 4, (edit share) => exact.search(shop, misfits, edit best, edit share))
  if best.is_settled() { return }

  var lineup = matched(shop, Lineup(best.answer), budget.left / 4, edit budget)
  if budget.spend(shop.steps_to_plan()) {
    found = runs.solve(shop.problem, budget.split_off(budget.left / 4))
    raise_bound(proof_only(shop), less_the_line(shop, shop.problem, found.lower_bound), edit best)
    fresh = matched(shop, all_new(shop, found.answer), budget.left / 2, edit budget)
    if fresh.added_cost(shop) < lineup.added_cost(shop) { lineup = fresh }
  }

  reinsert.search(shop, best.lower_bound, edit lineup, edit budget)
  offer_unbroken(shop, lineup.starts(shop), lineup.origins, edit best)
}

fn all_new(shop: Shop, starts: [Size]) -> Lineup {
  laid = layout.unbroken(shop.problem.inputs, starts)
  origins = List.filled(laid.symbols.size, Origin.new)
  Lineup(Draft { symbols: laid.symbols, origins, positions: laid.positions })
}

fn matched(shop: Shop, take lineup: Lineup, steps: Size, edit budget: Budget) -> Lineup {
  end = lineup.symbols.size
  budget.lend(steps, (edit share) => lineup.rematch(shop, 0, end, edit share))
  lineup
}

// What's left of a cost if the whole line is set against it.
fn less_the_line(shop: Shop, smaller: Problem, cost: Int) -> Int {
  proved require shop.fit == :unbroken
    and is_part_of(smaller, shop.problem)
    and smaller.is_unbroken_bound(cost)
  claim is_bound(shop, result)

  var left = cost
  for symbol in shop.line { left = max(0, left - smaller.costs[symbol]) }

  proof bounds.the_line_saves_no_more(shop, smaller, cost, left)
  left
}
