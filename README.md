# supersequence

Finds a short master sequence that contains each of several sequences in order, either with gaps allowed or as unbroken overlapping runs. Use it to plan one line of stations that serves several products, to change that line when the products change, or to pack overlapping strings into one.

Add it to a Stet project with `stet add PATH/TO/THIS/FOLDER local/supersequence`.

```stet
import local/supersequence { default_effort, find, replan }

fn price(station: Text) -> Int { if station == "paint" { 10 } else { 1 } }

fn main() {
  products: List<List<Text>> = [["cut", "paint", "drill"], ["drill", "paint"]]
  line = find(products, price, :with_gaps)
  Console.print(line.symbols.join(" "))  // cut drill paint drill
  Console.print("{line.positions}")  // [[0, 2, 3], [1, 2]]
  Console.print("{line.cost}, at least {line.lower_bound}")  // 13, at least 13

  // A second try, with more effort, brings the first one's master. Only a cheaper one replaces it.
  again = find(products, price, :with_gaps, effort: 2 * default_effort, mine: line.symbols)
  Console.print("unchanged: {again.symbols == line.symbols}")  // unchanged: true

  // The products change, and the line already stands.
  changed: List<List<Text>> = [["cut", "paint", "pack"], ["drill", "paint"]]
  plan = replan(line.symbols, changed, price, :with_gaps)
  for at, origin in plan.origins {
    if origin == :new { Console.print("buy {plan.symbols[at]} for {at}") }  // buy pack for 3
  }

  Console.print("take out {plan.taken_out}, add {plan.added_cost}")  // take out [3], add 1

  packed = find([[3, 4, 5], [1, 2, 3], [2, 3]], _ => 1, :unbroken)
  Console.print("{packed.symbols}")  // [1, 2, 3, 4, 5]
}
```

demo/main.stet is a longer example, which `stet build demo/main.stet -o tmp/demo` builds.

## `find(inputs, cost_of, fit, effort = default_effort, mine = [])`

| Argument | What it is |
|-|-|
| `inputs` | Lists of any symbol that can be a Map's key, such as a number, a Char, a Text or a variant. |
| `cost_of` | Gives each symbol's cost, as an Int that's zero or more. Pass `_ => 1` to count symbols. |
| `fit` | `:with_gaps`, or `:unbroken` if each input has to be one run of the master. |
| `effort` | How many steps of work the search may do, from 0 to 2^56. The default, 500 million, takes up to a second or two and about 250 MB. Both grow with it. |
| `mine` | A master that you already have, as a list of symbols. An empty one is the same as none. |

It returns a `Master`:

| Member | What it is |
|-|-|
| `symbols` | The master sequence. |
| `positions` | For each input, the index in `symbols` of each of its steps. |
| `cost` | The sum of the costs of `symbols`. |
| `lower_bound` | No master for these inputs costs less. |
| `is_known_cheapest()` | Whether `cost` equals `lower_bound`. |

It fails with a `CostError` if a symbol's cost is negative, or if the cost of the inputs laid end to end doesn't fit in an Int. It panics if there are 2^32 or more inputs, or that many steps in all. `mine` counts as one more input toward that limit.

### Bringing your own master

More effort can give a dearer master, or a different one at the same cost. So when you try again, or have a layout that was drawn by hand, pass it as `mine`.

- If it holds every input under `fit`, and the search finds nothing cheaper, it's the answer. Ties go to yours, at every effort, even 0. The lower bound is still the search's.
- **Stations of yours that no input stops at are dropped,** before it's priced. So the cost of a symbol that no input has is never asked. Where an input could sit in several places, one is picked, and a station can be dropped that another choice would have used. **So a tie may lose a free station:** yours can come back without it, at the same cost.
- If it doesn't hold every input as you gave it, **it's ignored without a word**, and you get just what the call gives without it. That's so even where only a retired station, whose symbol no input has, is in the way of an unbroken run.
- The search doesn't start from yours or try to improve on it. Looking it over takes none of the effort, and about as long as `replan` takes on a line that every input already fits. For unbroken runs it takes twice that if some stations are idle and those are all free.

Use `mine` while the line is only on paper: all its stations are still to be bought, and you want the cheapest line. Use `replan` once it's built: its stations are paid for, and you want to add the least, even if a fresh line would cost less in all. Only `replan` extends a line that doesn't hold every input.

## `replan(standing, inputs, cost_of, fit, effort = default_effort)`

Builds on a line that already stands. `standing` is any list of symbols, and the other arguments are as for `find`.

- Standing stations are paid for, and those that are kept stay in their order. New ones may go anywhere. Their cost is the *added cost*, which is all that the search minimizes.
- Taking a station out is free, and its neighbors then touch, so an unbroken run may cross where it stood. A station that no input stops at is always taken out.
- A station is *retired* if no input has its symbol. A plan adds just what it would on the line without those, with the same bound. They're still listed to be taken out, and every index is into the line as you gave it.
- **Moving a station counts as taking it out and buying another.**
- An input *already fits* if the standing line, as given, holds it under `fit`.

It returns a `Plan`:

| Member | What it is |
|-|-|
| `symbols`, `positions`, `cost` | As in a `Master`. The cost is of all the stations, kept or new. |
| `origins` | For each of `symbols`, `:kept(i)` if it's `standing[i]`, or else `:new`. |
| `taken_out` | The indexes in `standing` of the stations to take out, in order. |
| `added_cost` | The sum of the new stations' costs. |
| `added_lower_bound` | No plan for this line and these inputs adds less. |
| `is_known_to_add_least()` | Whether `added_cost` equals `added_lower_bound`. |

It fails just when `find` would. It never asks the cost of a symbol that no input has, so a retired machine may be off the price list. The line counts as one more input toward the limit of 2^32. With an empty line, the master, positions and bound are those of `find` at the same effort.

## What to expect

Both problems are NP-hard. Small ones are solved exactly, and for the rest the cheapest master costs somewhere from `lower_bound` to `cost`. With gaps and many unrelated inputs, the bound is loose. These are from bench/main.stet, with the default effort:

| Inputs | Fit | Cost | Lower bound | Time |
|-|-|-:|-:|-:|
| 6 of 12 steps, 8 priced symbols | gaps | 216 | 216 | 6 ms |
| 10 of 10 steps, 12 priced symbols | gaps | 386 | 357 | 0.5 s |
| 2 of 2,000 steps, 4 symbols | gaps | 2,691 | 2,691 | 0.3 s |
| 20 of 100 steps, 20 symbols | gaps | 582 | 197 | 0.4 s |
| 50 drawn from a line of 300 | gaps | 299 | 215 | 0.4 s |
| 1,000 of 1,000 steps, 4 symbols | gaps | 2,593 | 1,202 | 0.8 s |
| 200 of 12 steps, 2 symbols | unbroken | 823 | 823 | 1 ms |
| 60 repetitive ones of 20 steps | unbroken | 350 | 329 | 0.2 s |
| 50,000 of 100 steps, cut from 500,000 | unbroken | 499,985 | 499,980 | 2.3 s |

These limits hold for both calls:
- **For large shops, the master or the plan itself can be several times the best, or worse.** It isn't only the bound that can be far off. For 5,000 inputs drawn from a line of 300, the master has over 2,000 stations.
- **Repeated inputs use up effort,** so it pays to drop them first. Enough of them leave you just the greedy answer.
- **Where the bound never meets the cost, a huge effort may all be spent.** At 2^56, such a call won't come back.

One greedy pass is made whatever the effort. Its time and memory grow with the inputs' total size. Each step takes about 40 to 200 bytes with gaps, and 100 to 350 for unbroken runs.

The search starts from that pass's answer, so no effort gives a dearer master, or a lower bound that's lower, than an effort of 0. All that the search does is paid for from the effort, even reading the inputs again. So on large inputs, a small effort gives just the greedy answer.

With gaps, one machine that's far dearer than all the rest, such as an oven, is bought sparingly by both calls. If it costs at least 4 times as much as any other, over half of the effort may go to a master for the other steps alone, which is tried on each side of it. That usually beats doing the same by hand with all the effort, but can cost a few percent more. From 16 times, the greedy pass also tries holding it back until every product is ready for it. Two dear machines of about the same price get no such care.

With gaps, families of inputs that share no symbol are searched as one problem. One call for each family usually gives a tighter bound, and sooner.

When replanning, effort works in the same way, for the added cost and its bound. With the default:
- Up to 4 inputs of 6 steps, on a line of 12, get a plan that's known to add the least. With gaps, so does a typical shop that swaps 5 of its 25 products. Beyond that the bound is loose, above all for unbroken runs.
- A plan seldom adds more than planning afresh and keeping what happens to match, and usually far less. It can add a few percent more where the line is little help, as when it was planned for just one product.
- A long input that gains steps anywhere, on a line that served it, usually adds no more than those, even if it loses others. From about a million steps, that takes more effort.
- A line of 50,000 that serves 10,000 inputs, and gets 100 more, takes from a third to twice as long as `find` does with that line as one more input. To keep to that with unbroken runs, moving them about only gets a share of the effort, by how much of the master is new. So there, a larger effort often pays.

From four times the default, `replan` spends its effort in rounds that grow, and the first is just what the default does. So a shop that the default settles gets the same plan as quickly, even at 2^56. With no station to keep, it searches as `find` does.

## How it works

- **gaps/** searches over how far each input has advanced. A beam search and a local search improve on the greedy master, and A* raises the lower bound, which comes from counting symbols and from exact answers for small groups of inputs. dear.stet makes the masters that spare a far dearer machine.
- **runs/** finds all the overlaps with a trie, joins the best ones first, and then runs a branch and bound over which of them to use.
- **reuse/** builds on a standing line, once retired.stet has struck off the retired stations. With gaps, it gives gaps/ the inputs that don't fit, and the line as one more. For unbroken runs, it starts both from the runs that fit and from a fresh master, matches each to the line, and moves runs to where they add less. Where a master is too long to compare with every station, anchors.stet finds the stretches that it shares with the line. exact.stet settles small shops, and draft.stet lays out and prices what the searches suggest. `find` looks over your own master with the code that finds what already fits, and spread.stet moves unbroken runs so that its free stations aren't left idle.
- **align.stet** finds the most that two sequences can share, for both gaps/ and reuse/.
- **layout.stet** builds the master and the positions from what a search suggests.
- Each **proofs/** folder has the lemmas for the code beside it. The bounds with gaps are proved against proofs/optimum.stet, and those for unbroken runs against runs/proofs/trips.stet, which runs/proofs/masters.stet ties to real masters.

## What's proved

For every call of `find` that returns:
- Reading the master at an input's positions gives exactly that input, in order.
- With `:unbroken`, each input's positions are consecutive.
- Every position in the master is used by at least one input.
- `cost` is what the master costs, and is never more than the inputs laid end to end.
- No master for the same inputs, costs and fit costs less than `lower_bound`, whatever the effort. So if `is_known_cheapest()` is true, no master is cheaper.
- If `mine` holds every input, the answer costs no more than `mine`. Here a station counts as free if no input has its symbol.
- If the two then cost the same, and `mine` has no free station, the answer is exactly `mine`.
- Bringing a master never gives a dearer answer than the same call without it, and never changes the lower bound. If it doesn't hold every input, it changes nothing.

For every call of `replan` that returns:
- The first four rules above hold for its master.
- Each standing station is either kept, once, with its symbol and in its order, or listed in `taken_out`.
- `added_cost` is just what the new stations cost, and never more than the inputs that didn't already fit, laid end to end. If they all fit, nothing is new.
- No plan that keeps these rules adds less than `added_lower_bound`, whatever the effort.
- It never takes out a station and buys the same symbol with no kept station between the two places.
- Retired stations never change `added_cost` or `added_lower_bound`, with either fit and at any effort.

And of how a call runs:
- Both calls fail just when a cost is negative, or the cost of the inputs laid end to end doesn't fit in an Int. If any cost is negative, the error names the first such step.
- Both always end.
- Below the limit of 2^32, with or without `mine`, `find` can only panic at the two checks in the next section. No index is out of range, and no sum overflows. **For `replan`, not panicking is only tested.**
- All the searches of one call share one budget, of exactly `effort` steps. With gaps, `find` pays from it before it reads the inputs again to drop contained ones, index them or build tables.

The compiler also checks that `find` and `replan` use no clock, outside randomness or other port, so the same call always gives the same answer.

Where the proofs stop:
- **They don't limit how long a call takes.** Work that a search forgets to charge to the budget would pass them.
- **They don't make an answer good.** A search that just laid the inputs end to end would pass them, and so would a lower bound of 0.
- They're checked for Text symbols with any table of costs (proved.stet). All but ending, not panicking and the rule on retired stations are also checked for Int symbols, and for the calls in the demo and the benchmark. The searches themselves are the same code for every type.
- Your own `cost_of` may panic or never end, and memory may run out.
- They rely on the claims of Stet's std, `graph` and `random`.

`stet add` still counts about 380 unproved guards and 19 loops that may not end. That count comes from a quick check, and the proofs above cover them, apart from the guards of `replan`, the limit on size and the checks below.

## What's only tested, or checked at run time

Two things are checked on every call, and would panic:
- The cost that a search works out for its own answer isn't below the lower bound (`Best.new`).
- For unbroken runs, the branch and bound's running sums stay within 2^120 (`to_distance`).

These are only tested:
- How short the masters are, and how near the bound comes to them. Small problems are compared with exact solvers, at many efforts, and those with one dear machine with a master by hand.
- That what `find` returns is never worse than at an effort of 0. That's proved of the cost and the bound that the search works out (proved.stet), but not of the `Master` that's then built from its answer.
- That the searches charge the rest of their work to the budget, at a fair price, and make use of it, so that a small effort stops early and a large one gets further. That includes sharing it among unrelated groups of runs.
- That a tie goes to `mine` when it has free or idle stations, and that the cost of a symbol that only `mine` has is never asked.
- That `replan` doesn't panic, asks only the costs of the inputs' symbols, gives what `find` does on an empty line, and is never worse than at an effort of 0. How little its plans add, and how near its bound comes, are compared with an exact solver for small shops, and with planning afresh for larger ones.
- That a huge effort gives the plan that the default settles on, without more searching.
- That inputs of awkward shapes, or with many kinds of station, don't take far longer than ordinary ones (test/speed.stet). The times and the memory above are only measured.
