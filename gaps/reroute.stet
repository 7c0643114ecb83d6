// Local search. It takes one input at a time out of the master, and puts it back where it can share
// the most. A beam can't undo an early mistake, so with many symbols this does far better.

import random { Rng }
import ../best { Best }
import ../budget { Budget, times }
import ../layout
import ../problem { Problem, Symbol }
import ./align { Match, Offer }

pub fn search(problem: Problem, edit best: Best<List<Symbol>>, edit budget: Budget) {
  claim best.lower_bound == old best.lower_bound

  if best.is_settled() or not budget.spend(times(problem.inputs.size, best.answer.size)) { return }

  steps_per_pass = 10 * problem.inputs.sum(input => input.size) + 50 * max(1, best.answer.size)
  var line = Line(problem, best.answer)
  var rng = random.new(u64(budget.left))  // Each round of the search makes different choices.
  while not best.is_settled() and budget.spend(steps_per_pass) {
    decreases budget.left

    spec had_left = budget.left
    var done = 0
    while done < problem.inputs.size and line.reroute(problem, done, edit rng, edit budget) {
      invariant budget.left <= had_left

      done += 1
    }

    draft = line.order.map(id => line.stations[id].symbol)
    best.offer(draft, problem.cost_of(draft))
    if done < problem.inputs.size { return }
    line.shuffle(edit rng)
    line.renumber()
  }
}

// A master that's being changed. A station's id is its index in `stations`, wherever it moves to.
type Line {
  stations: List<Station>,
  // The ids of the stations in the master, from first to last.
  order: List<Int>,
  // The id of the station for each step of each input.
  routes: List<List<Int>>,
}

data Station { symbol: Symbol, users: Int }

fn Line.new(problem: Problem, draft: [Symbol]) -> Line {
  laid = layout.with_gaps(problem.inputs, draft)
  var stations = laid.symbols.map(symbol => Station { symbol, users: 0 })
  for route in laid.positions {
    for id in route { stations[id].users += 1 }
  }

  Line { order: List.filled_by(stations.size, id => id), stations, routes: laid.positions }
}

// Returns false, and changes nothing, if the budget can't pay for it.
fn Line.reroute(edit self, problem: Problem, i: Int, edit rng: Rng, edit budget: Budget) -> Bool {
  claim budget.left <= old budget.left

  for id in @routes[i] { @stations[id].users -= 1 }
  offers = @order.map(id => @stations[id].offer(problem, edit rng))
  found = align.align(problem.inputs[i], offers, problem.costs.size, edit budget)
  if found is some(matches) { @routes[i] = @weave(problem.inputs[i], matches, edit rng) }

  for id in @routes[i] { @stations[id].users += 1 }
  @order.retain(id => @stations[id].users > 0)
  found is not none
}

// A busier station is worth a little more, so that the quiet ones empty out, and chance lets the
// search leave a dead end. The two weights were chosen with bench/.
fn Station.offer(self, problem: Problem, edit rng: Rng) -> Offer {
  popularity = F64(@users) / (F64(@users) + 0.3)
  luck = 1.0 + 0.5 * rng.float()
  Offer { symbol: @symbol, worth: F64(problem.costs[@symbol]) * popularity * luck }
}

// Returns the input's route. A step with no match gets a new station, at a random place between the
// matches on either side of it.
fn Line.weave(edit self, input: [Symbol], matches: [Match], edit rng: Rng) -> List<Int> {
  var order = List<Int>(), route = List<Int>(), at = 0
  end = Match { step: input.size, at: @order.size }
  for next in matches + [end] {
    while route.size < next.step {
      decreases (next.step - route.size, max(0, next.at - at))

      (to_add, to_pass) = (next.step - route.size, next.at - at)
      if rng.below(to_add + to_pass) < to_add {
        @stations.push(Station { symbol: input[route.size], users: 0 })
        route.push(@stations.size - 1)
        order.push(@stations.size - 1)
      } else {
        order.push(@order[at])
        at += 1
      }
    }

    order.extend(@order[at..next.at])
    if next != end {
      route.push(@order[next.at])
      order.push(@order[next.at])
    }

    at = next.at + 1
  }

  @order = order
  route
}

// Moves each station at random, so that those with no input in common can pass each other. None
// goes more than halfway to its neighbor on any route, so every route stays in order.
fn Line.shuffle(edit self, edit rng: Rng) {
  places = @places()

  // These are in half places.
  var earliest = List.filled(@stations.size, 0)
  var limit = List.filled(@stations.size, 2 * @order.size)
  for route in @routes {
    for step in 1..route.size {
      (first, second) = (route[step - 1], route[step])
      halfway = places[first] + places[second]
      limit[first] = min(limit[first], halfway)
      earliest[second] = max(earliest[second], halfway)
    }
  }

  var moved = @order.map(id => (earliest[id] + rng.below(limit[id] - earliest[id]), id))
  moved.sort_by_int(((place, _)) => place)
  @order = moved.map(((_, id)) => id)
}

// Forgets the stations that have left the master.
fn Line.renumber(edit self) {
  places = @places()
  for edit route in @routes {
    for edit id in route { id = places[id] }
  }

  @stations = @order.map(id => @stations[id])
  @order = List.filled_by(@stations.size, id => id)
}

// Where each station is in `order`, by its id.
fn Line.places(self) -> List<Int> {
  var places = List.filled(@stations.size, 0)
  for place, id in @order { places[id] = place }
  places
}
