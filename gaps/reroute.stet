// Local search. It takes one input at a time out of the master, and puts it back where it can share
// the most. A beam can't undo an early mistake, so with many symbols this does far better.

import random { Rng }
import ../align { Aligner, Match, Offer, are_matches }
import ../best { Best }
import ../budget { Budget }
import ../layout { Layout, reads_back, uses_every_position }
import ../problem { Problem, Symbol, max_size, price_of }
import ../proofs/lists { are_different }

part proofs/reroute

pub fn search(problem: Problem, edit best: Best<List<Symbol>>, edit budget: Budget) {
  claim best.lower_bound == old best.lower_bound and budget.left <= old budget.left
  claim best.cost <= old best.cost
  claim best.answer == old best.answer or problem.has_symbols(best.answer)
  claim never panics except [Best.new]

  steps_per_pass = 10 * problem.inputs.sum(input => input.size) + 50 * max(1, best.answer.size)
  if best.is_settled() or not budget.spend(steps_per_pass) { return }

  var line = Line(proof_only(problem), layout.with_gaps(problem.inputs, best.answer))
  var rng = random.new(u64(budget.left))  // Each round of the search makes different choices.
  var aligner = Aligner(problem.costs.size)
  while not best.is_settled() and budget.spend(steps_per_pass) {
    invariant line.serves(problem) and aligner.symbol_count() == problem.costs.size
    decreases budget.left

    spec had_left = budget.left
    var done = 0
    while done < problem.inputs.size
        and line.reroute(problem, done, edit aligner, edit rng, edit budget) {
      invariant budget.left <= had_left

      done += 1
    }

    draft = line.order.map(id => line.stations[id].symbol)
    proof a_line_costs_less(problem, line, draft)
    best.offer(draft, problem.cost_of(draft))
    if done < problem.inputs.size { return }
    line.shuffle(proof_only(problem), edit rng)

    // This forgets the stations that have left the master.
    line = Line(proof_only(problem), line.layout(proof_only(problem)))
  }
}

// A master that's being changed. A station's id is its index in `stations`, wherever it moves to.
type Line {
  stations: List<Station>,
  // The ids of the stations in the master, from first to last.
  order: List<Int>,
  // The id of the station for each step of each input.
  routes: List<List<Int>>,
}

data Station { symbol: Symbol, users: Int }

fn Line.new(problem: ProofOnly<Problem>, take laid: Layout<Symbol>) -> Line {
  proved require reads_back(laid.symbols, laid.positions, problem.inputs)
  proved require uses_every_position(laid.symbols.size, laid.positions)
  claim result.serves(problem)
  claim never panics

  var stations = laid.symbols.map(symbol => Station { symbol, users: 0 })
  order = List.filled_by(stations.size, id => id)
  prove every route in laid.positions { follows(route, order) } by {
    prove every id in route { order.get(id) == id }
  }

  for i, route in laid.positions {
    invariant stations.size == order.size and are_counted(stations, laid.positions[..i])

    recount(edit stations, route, 1)
  }

  Line { order, stations, routes: laid.positions }
}

fn Line.layout(self, problem: ProofOnly<Problem>) -> Layout<Symbol> {
  proved require @serves(problem)
  claim reads_back(result.symbols, result.positions, problem.inputs)
  claim uses_every_position(result.symbols.size, result.positions)
  claim never panics

  places = @places()
  symbols = @order.map(id => @stations[id].symbol)
  positions = @routes.map(route => look_up(route, places))
  proof a_line_is_a_layout(problem, self, symbols, positions)
  Layout { symbols, positions }
}

fn look_up(ids: [Int], places: [Int]) -> List<Int> {
  claim result.size == ids.size and every step, id in ids { places.get(id) == result[step] }

  ids.map(id => places[id])
}

// Adds a user to each station of a route, or takes one away.
fn recount(edit stations: [Station], route: [Int], change: i8) {
  proved require is_order_of(route, stations)
    and every station in stations { 0 <= station.users <= max_size }
  claim is_recounted(old stations, stations, route, change)
  claim never panics

  for step, id in route {
    invariant is_recounted(old stations, stations, route[..step], change)

    stations[id].users += change
  }
}

// Returns false, and changes nothing, if the budget can't pay for it.
fn Line.reroute(
  edit self,
  problem: Problem,
  i: Int,
  edit aligner: Aligner,
  edit rng: Rng,
  edit budget: Budget,
) -> Bool {
  proved require @serves(problem) and 0 <= i < problem.inputs.size
  proved require aligner.symbol_count() == problem.costs.size
  claim @serves(problem) and budget.left <= old budget.left
  claim aligner.symbol_count() == problem.costs.size
  claim never panics

  prove every id in @order { 0 <= @stations[id].symbol < problem.costs.size }

  recount(edit @stations, @routes[i], -1)
  offers = @offers(problem, edit rng)
  found = aligner.align(problem.inputs[i], offers, edit budget)
  if found is some(matches) {
    spec before = self
    route = @weave(problem.inputs[i], proof_only(offers), matches, edit rng)
    prove every other in @routes { follows(other, @order) } by {
      following_is_shared(other, before.order, @order)
    }

    @routes[i] = route
  }

  recount(edit @stations, @routes[i], 1)
  @drop_idle_stations(proof_only(problem))
  found is not none
}

fn Line.drop_idle_stations(edit self, problem: ProofOnly<Problem>) {
  proved require @has_routes(problem) and are_counted(@stations, @routes)
  claim @serves(problem)

  @order.retain(id => @stations[id].users > 0)
  prove follows(@order, old @order)
  prove every route in @routes { follows(route, @order) } by {
    prove every id in route { users_of(@routes, id) > 0 and @order.has(id) }
  }
}

fn Line.offers(self, problem: Problem, edit rng: Rng) -> List<Offer> {
  proved require every id in @order {
    0 <= id < @stations.size and 0 <= @stations[id].symbol < problem.costs.size
  }

  claim result.size == @order.size
    and every at, id in @order { result[at].symbol == @stations[id].symbol }

  @order.map(id => @stations[id].offer(problem, edit rng))
}

// A busier station is worth a little more, so that the quiet ones empty out, and chance lets the
// search leave a dead end. The two weights were chosen with bench/.
fn Station.offer(self, problem: Problem, edit rng: Rng) -> Offer {
  popularity = F64(@users) / (F64(@users) + 0.3)
  luck = 1.0 + 0.5 * rng.float()
  Offer { symbol: @symbol, worth: F64(problem.costs[@symbol]) * popularity * luck }
}

// Returns the input's route. A step with no match gets a new station, at a random place between the
// matches on either side of it.
fn Line.weave(
  edit self,
  input: [Symbol],
  offers: ProofOnly<List<Offer>>,
  matches: [Match],
  edit rng: Rng,
) -> List<Int> {
  proved require is_order_of(@order, @stations) and are_matches(matches, input, offers)
  proved require offers.size == @order.size
    and every at, id in @order { offers[at].symbol == @stations[id].symbol }
  claim only_adds(old @stations, @stations) and is_order_of(@order, @stations)
  claim follows(old @order, @order) and @is_route(result, input)
  claim never panics

  var woven = Weaving {}
  for m in 0..matches.size + 1 {
    // The old stations keep their order, so the other routes still follow the line.
    invariant woven.is_sound(old self, input, @stations)
    invariant if m > matches.size {
      woven.at == @order.size and woven.route.size == input.size
    } else {
      woven.at <= (matches.get(m)?.at else @order.size)
        and woven.route.size <= (matches.get(m)?.step else input.size)
    }

    next = matches.get(m) else Match { step: input.size, at: @order.size }
    while woven.route.size < next.step or woven.at < next.at {
      invariant woven.is_sound(old self, input, @stations)
        and woven.at <= next.at
        and woven.route.size <= next.step
      decreases next.step - woven.route.size + next.at - woven.at

      (to_add, to_pass) = (next.step - woven.route.size, next.at - woven.at)
      if to_add > 0 and rng.below(to_add + to_pass) < to_add {
        id = @stations.size
        proof following_goes_on(@order[..woven.at], woven.order, id)
        @stations.push(Station { symbol: input[woven.route.size], users: 0 })
        woven.order.push(id)
        woven.route.push(id)
      } else {
        woven.pass(@order)
      }
    }

    if m < matches.size {
      woven.pass(@order)
      woven.route.push(@order[next.at])
    }
  }

  @order = take woven.order
  take woven.route
}

// A new order and a route through it, as far as position `at` of the old order.
data Weaving { order: List<Int> = [], route: List<Int> = [], at: Size = 0 }

// Takes over the next station of the old order.
inline fn Weaving.pass(edit self, old_order: [Int]) {
  spec id = old_order[old @at]

  proved require @at < old_order.size and not @order.has(old_order[@at])
  proved require follows(old_order[..@at], @order) and follows(@route, @order)
  claim @at == old @at + 1 and @route == old @route and @order == old @order + [id]
  claim follows(old_order[..@at], @order)
    and follows(@route, @order)
    and follows(@route + [id], @order)

  @order.push(old_order[@at])
  @at += 1
}

// Moves each station at random, so that those with no input in common can pass each other. None
// goes more than halfway to its neighbor on any route, so every route stays in order.
fn Line.shuffle(edit self, problem: ProofOnly<Problem>, edit rng: Rng) {
  proved require @serves(problem)
  claim @serves(problem)
  claim never panics

  (earliest, limit) = @leeway()
  var moved = List.filled(@stations.size, 0)
  for place, id in @order {
    invariant every done in 0..place {
      earliest[@order[done]] <= moved[@order[done]] < limit[@order[done]]
    }

    moved[id] = earliest[id] + rng.below(limit[id] - earliest[id])
  }

  @order.sort_by_int(id => moved[id])
  prove every route in @routes { follows(route, @order) } by {
    rising_keys_follow(route, @order, moved, route.size)
    unfold follows(route, @order)
  }
}

// How early each station may go, and what it has to stay before, in half places.
fn Line.leeway(self) -> (List<Int>, List<Int>) {
  proved require is_order_of(@order, @stations)
    and every route in @routes { follows(route, @order) }
  claim have_room(@order, result.0, result.1)
  claim every route in @routes { are_kept_apart(route, route.size, result.0, result.1) }
  claim never panics

  places = @places()
  var earliest = List.filled(@stations.size, 0)
  var limit = List.filled(@stations.size, 2 * @order.size)
  for i, route in @routes {
    for step in 1..route.size {
      invariant every done in @routes[..i] { are_kept_apart(done, done.size, earliest, limit) }

      (first, second) = (route[step - 1], route[step])

      halfway = places[first] + places[second]
      limit[first] = min(limit[first], halfway)
      earliest[second] = max(earliest[second], halfway)
    }
  }

  (earliest, limit)
}

// Where each station is in `order`, by its id.
fn Line.places(self) -> List<Int> {
  proved require is_order_of(@order, @stations)
  claim result.size == @stations.size and every id in @order { result[id] == place_in(@order, id) }

  var places = List.filled(@stations.size, 0)
  for place, id in @order { places[id] = place }
  places
}
