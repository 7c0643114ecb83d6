// Builds on a standing line when runs are unbroken. It tries both keeping the runs that fit where
// they are, and planning afresh.

import ../best { Best }
import ../budget { Budget }
import ../layout
import ../origins { Origin }
import ../problem { Problem, price_of }
import ../runs/runs
import ./draft { Draft, is_bound, is_sound_update, offer_unbroken, raise_bound }
import ./exact
import ./joint { Joint, symbols_in }
import ./lineup { Lineup }
import ./proofs/bounds { is_part_of }
import ./reinsert
import ./rounds { in_rounds }
import ./shop { Shop, steps_to_join }

// `best` has to start with the misfits laid end to end.
internal fn search(shop: Shop, misfits: [Int], edit best: Best<Draft>, take budget: Budget) {
  proved require shop.fit == :unbroken
  claim is_sound_update(shop, old best, best)

  // The greedy pass leaves the runs that fit as they are, and joins up the others after them.
  split = Split(shop, best.answer, misfits)
  are_joined = join_misfits(shop, split, edit best, budget.split_off(0))
  joint = Joint(shop, misfits)
  raise_bound(proof_only(shop), joint.added_bound(joint.problem.count_bound()), edit best)

  in_rounds(budget, (take round) => search_round(shop, split, are_joined, edit best, round))
}

// A round has two jobs: joining up the misfits by themselves, and then moving runs about the
// master. `are_joined` says that the greedy pass has left nothing of the first to do.
fn search_round(
  shop: Shop,
  split: Split,
  are_joined: Bool,
  edit best: Best<Draft>,
  take budget: Budget,
) {
  proved require shop.fit == :unbroken and is_part_of(split.apart, shop.problem)
  claim is_sound_update(shop, old best, best)

  if best.is_settled() or not budget.spend(3 * shop.steps_to_lay_out()) { return }

  shares = Shares(budget.left, split.kept.size, best.answer.symbols.size, are_joined)
  var for_moving = budget.split_off(shares.moving)
  if not are_joined and budget.spend(steps_to_join(split.apart)) {
    _ = join_misfits(shop, split, edit best, budget)
  }

  for_moving.lend(
    shares.placing,
    (edit share) => place_misfits(shop, split.misfits, edit best, edit share),
  )
  rearrange(shop, split.misfits, edit best, for_moving)
}

// How a round's steps are divided. Joining gets all that `moving` doesn't.
data Shares {
  moving: Size,
  // The part of `moving` that `place_misfits` may take. `rearrange` gets whatever it leaves.
  placing: Size,
}

// The master has `size` stations, and `kept` of them serve the runs that fit.
fn Shares.new(steps: Size, kept: Size, size: Size, are_joined: Bool) -> Shares {
  quarter = steps / 4

  // Misfits that are hard to join up get at least a quarter.
  most_for_moving = if are_joined { steps } else { 3 * quarter }
  moving = min(worth_spending(steps, kept, size), most_for_moving)

  // Placing is only a first try, so it gets no more than a quarter.
  Shares { moving, placing: min(moving, quarter) }
}

// This many kept stations count as new ones. So a shop that keeps no more than that has no limit on
// moving, and a tiny change to a long line still gets some.
const kept_counted_as_new = 500

// The bound seldom stops runs being moved about in a large master. So that only gets a share of the
// effort, by how much of the master is new, or a small change would take far longer than a fresh
// plan.
fn worth_spending(steps: Size, kept: Size, size: Size) -> Size {
  share = kept_counted_as_new + max(0, size - kept)
  if share >= size { steps } else { steps / size * share }
}

// Overlaps the misfits with each other, after the runs that fit. Returns whether that's known to be
// the cheapest way to join them.
fn join_misfits(shop: Shop, split: Split, edit best: Best<Draft>, take budget: Budget) -> Bool {
  proved require shop.fit == :unbroken and is_part_of(split.apart, shop.problem)
  claim is_sound_update(shop, old best, best)

  joined = runs.solve(split.apart, budget)
  offer_unbroken(shop, split.starts_with(joined.answer), split.kept, edit best)
  raise_bound(proof_only(shop), less_the_line(shop, split.apart, joined.lower_bound), edit best)
  joined.is_settled()
}

// Lifts all the misfits out, and puts each back where it adds the least.
fn place_misfits(shop: Shop, misfits: [Int], edit best: Best<Draft>, edit budget: Budget) {
  claim is_sound_update(shop, old best, best)

  var lineup = Lineup(best.answer)
  in_order = misfits.sorted_by(i => best.answer.positions[i][0])
  reinsert.try_again(shop, in_order, edit lineup, edit budget)
  offer_unbroken(shop, lineup.starts(shop), lineup.origins, edit best)
}

// The inputs, split into the runs that fit, which start the master, and the misfits.
data Split {
  // The origins of the part of the master that serves the runs that fit.
  kept: List<Origin>,
  // Where each input starts, with the misfits laid end to end.
  starts: List<Size>,
  misfits: List<Int>,
  // The misfits, as a problem of their own.
  apart: Problem,
}

fn Split.new(shop: Shop, draft: Draft, misfits: [Int]) -> Split {
  claim is_part_of(result.apart, shop.problem)

  starts = draft.positions.map(positions => Size(positions.first() else 0))
  size = misfits.map(i => starts[i]).min() else draft.origins.size
  Split { kept: draft.origins[..size], starts, misfits, apart: part_of(shop.problem, misfits) }
}

// Where all the inputs start, if the misfits come so far after the part that's kept.
fn Split.starts_with(self, offsets: [Size]) -> List<Size> {
  var starts = copy @starts
  for k, offset in offsets { starts[@misfits[k]] = @kept.size + offset }
  starts
}

// Some of the inputs. The symbols that only the others have are free, so their stations save
// nothing.
fn part_of(whole: Problem, chosen: [Int]) -> Problem {
  claim is_part_of(result, whole)

  inputs = chosen.map(i => whole.inputs[i])
  is_wanted = symbols_in(inputs, whole.costs.size)
  costs = List.filled_by(whole.costs.size, symbol => if is_wanted[symbol] {
    whole.costs[symbol]
  } else {
    0
  })

  Problem { inputs, costs }
}

// Tries the exact search, matches both the best master and a fresh one to the line, and then moves
// the better one's runs about. Each takes a part of what the ones before it have left.
fn rearrange(shop: Shop, misfits: [Int], edit best: Best<Draft>, take budget: Budget) {
  proved require shop.fit == :unbroken
  claim is_sound_update(shop, old best, best)

  if best.is_settled() or not budget.spend(2 * shop.steps_to_lay_out()) { return }

  budget.lend(budget.left / 4, (edit share) => exact.search(shop, misfits, edit best, edit share))
  if best.is_settled() { return }

  var lineup = matched(shop, Lineup(best.answer), budget.left / 4, edit budget)
  if budget.spend(shop.steps_to_plan()) {
    found = runs.solve(shop.problem, budget.split_off(budget.left / 4))
    raise_bound(proof_only(shop), less_the_line(shop, shop.problem, found.lower_bound), edit best)
    fresh = matched(shop, all_new(shop, found.answer), budget.left / 2, edit budget)
    if fresh.added_cost(shop) < lineup.added_cost(shop) { lineup = fresh }
  }

  reinsert.search(shop, best.lower_bound, edit lineup, edit budget)
  offer_unbroken(shop, lineup.starts(shop), lineup.origins, edit best)
}

fn all_new(shop: Shop, starts: [Size]) -> Lineup {
  laid = layout.unbroken(shop.problem.inputs, starts)
  origins = List.filled(laid.symbols.size, Origin.new)
  Lineup(Draft { symbols: laid.symbols, origins, positions: laid.positions })
}

fn matched(shop: Shop, take lineup: Lineup, steps: Size, edit budget: Budget) -> Lineup {
  end = lineup.symbols.size
  budget.lend(steps, (edit share) => lineup.rematch(shop, 0, end, edit share))
  lineup
}

// What's left of a cost if the whole line is set against it.
fn less_the_line(shop: Shop, smaller: Problem, cost: Int) -> Int {
  proved require shop.fit == :unbroken
    and is_part_of(smaller, shop.problem)
    and smaller.is_unbroken_bound(cost)
  claim is_bound(shop, result)

  var left = cost
  for symbol in shop.line { left = max(0, left - smaller.costs[symbol]) }

  proof bounds.the_line_saves_no_more(shop, smaller, cost, left)
  left
}
