# supersequence

Several products pass through one line of stations, and each needs its own steps in its own order. This Stet package finds a cheap line that serves them all. That line is called the *master*, and the products are its *inputs*. The package can also change a line that's already built, or pack overlapping strings into one.

Add it to your project with `stet add PATH/TO/THIS/FOLDER local/supersequence`.

## Planning a line

```stet
import local/supersequence { find }

fn price(station: Text) -> Int { if station == "paint" { 10 } else { 1 } }

fn main() {
  products: List<List<Text>> = [["cut", "paint", "drill"], ["drill", "paint"]]
  line = find(products, price, :with_gaps)
  Console.print(line.symbols.join(" "))
  Console.print("{line.positions}")
  Console.print("{line.cost}, at least {line.lower_bound}")
}
```
```text
cut drill paint drill
[[0, 2, 3], [1, 2]]
13, at least 13
```

The products share the dear paint station. The first stops at stations 0, 2 and 3, and the second at 1 and 2. No line can cost less than the lower bound, so this one is the cheapest, which `line.is_known_cheapest()` also tells you.

The whole call is `find(inputs, cost_of, fit, effort = default_effort, mine = [])`, and it returns a `Master`.

- `inputs` are lists of any symbol that can be a Map's key, such as a number, a Char, a Text or a variant.
- `cost_of` gives each symbol's cost as an Int. Pass `_ => 1` to count symbols.
- `effort` is how many steps of work the search may do. It starts from a quick greedy pass, which is all that an effort of 0 gets, and stops early once it knows that it has the cheapest master.
- `fit` is `:with_gaps` if a product may pass stations by, or `:unbroken` if each input has to be one run of the master, as here:

```stet
import local/supersequence { find }

fn main() {
  packed = find([[3, 4, 5], [1, 2, 3], [2, 3]], _ => 1, :unbroken)
  Console.print("{packed.symbols}")
}
```
```text
[1, 2, 3, 4, 5]
```

## Bringing your own master

If you have a master from an earlier try, or one that was drawn by hand, pass it as `mine`. It's the answer unless the search finds a cheaper one. The stations that no input stops at are dropped from it first.

```stet
import local/supersequence { default_effort, find }

fn main() {
  products: List<List<Text>> = [["cut", "drill"], ["drill", "cut"]]
  by_hand: List<Text> = ["drill", "cut", "drill"]
  line = find(products, _ => 1, :with_gaps, effort: 2 * default_effort, mine: by_hand)
  Console.print("unchanged: {line.symbols == by_hand}")
}
```
```text
unchanged: true
```

## Changing a line that's built

Use `mine` while a line is only on paper. Once its stations are paid for, use `replan`, which looks for the plan that adds the least, even if a fresh line would cost less in all.

```stet
import local/supersequence { replan }

fn main() {
  standing: List<Text> = ["cut", "drill", "paint", "drill"]
  products: List<List<Text>> = [["cut", "paint", "pack"], ["drill", "paint"]]
  plan = replan(standing, products, _ => 1, :with_gaps)
  for at, origin in plan.origins {
    if origin == :new { Console.print("buy {plan.symbols[at]} for {at}") }
  }

  Console.print("take out {plan.taken_out}, add {plan.added_cost}")
}
```
```text
buy pack for 3
take out [3], add 1
```

The stations that are kept stay in their order, and new ones may go anywhere. Those that no input stops at are taken out. That's free, and an unbroken run may cross where one stood. Moving a station counts as taking it out and buying another.

The whole call is `replan(standing, inputs, cost_of, fit, effort = default_effort)`, and it returns a `Plan`.

- `symbols`, `positions` and `cost` are as in a `Master`, and cover all the stations, kept or new.
- `origins` says of each station that it's `:kept(i)`, if it's `standing[i]`, or else `:new`.
- `taken_out` has the indexes in `standing` of the stations to take out, in order.
- `added_cost` is what the new stations cost, and no plan adds less than `added_lower_bound`. `is_known_to_add_least()` says whether the two meet.

demo/main.stet is a longer example of both calls, which `stet run demo/main.stet` runs.

## Limits

### Costs and sizes
- A call fails with a `CostError` if a step's cost is negative, and names the first such step. Otherwise it fails if the cost of the inputs laid end to end doesn't fit in an Int. A symbol that no input has is never priced, so a retired machine may be off the price list.
- A call panics if there are 2^32 or more inputs, or that many steps in all. A standing line counts as one more input, and so does `mine`, unless it's empty, which is the same as none.

### How good the answer is
Small problems are solved exactly. For the rest, the cheapest master costs somewhere from `lower_bound` to `cost`. These are from bench/main.stet, at the default effort:

| Inputs | Fit | Cost | Lower bound | Time |
|-|-|-:|-:|-:|
| 6 of 12 steps, 8 priced symbols | gaps | 216 | 216 | 6 ms |
| 10 of 10 steps, 12 priced symbols | gaps | 386 | 357 | 0.5 s |
| 20 of 100 steps, 20 symbols | gaps | 582 | 197 | 0.4 s |
| 60 repetitive ones of 20 steps | unbroken | 350 | 329 | 0.2 s |
| 50,000 of 100 steps, cut from 500,000 | unbroken | 499,985 | 499,980 | 2.3 s |

- **For a large shop, the master or the plan itself can be several times the best, or worse.** For 5,000 inputs drawn from a line of 300, the master has over 2,000 stations.
- With gaps, the bound is loose for many unrelated inputs. If families of inputs share no symbol, a call for each usually gives a tighter bound, and sooner.
- With gaps, a machine that costs at least 4 times as much as any other is bought sparingly. The answer usually beats planning the other steps by hand and repeating them on each side of it, but can cost a few percent more. Two dear machines of about the same price get no such care.
- At the default effort, a plan is known to add the least for up to 4 inputs of 6 steps on a line of 12, and with gaps for a typical shop that swaps 5 of its 25 products. Beyond that its bound is loose, above all for unbroken runs.
- A plan usually adds far less than planning afresh and keeping what matches. It can add a few percent more where the line is little help, as when it was planned for one product.
- A long input that gains steps, on a line that served it, usually adds no more than those, even if it loses others. From about a million steps, that takes more than the default effort.

### Effort, time and memory
- Effort goes from 0 to 2^56. The default, 500 million, takes up to a second or two and about 250 MB, and both grow with it.
- **If the bound never meets the cost, all the effort may be spent,** so at 2^56 such a call won't come back. A shop that `replan` settles at the default gets the same plan as quickly from four times that upward, unless it has no station to keep.
- More effort usually helps, but between two efforts above 0 it can give a dearer answer, a different one at the same cost, or a looser bound.
- Even reading the inputs again takes effort, so on large inputs a small effort gives just the greedy answer. **Repeated inputs use it up too,** so drop them first.
- The greedy pass is made whatever the effort, and grows with the inputs. Each step takes about 40 to 200 bytes with gaps, and 100 to 350 unbroken. With gaps, it's slower if one machine costs at least 16 times as much as any other.
- Replanning a line of 50,000 for 10,000 inputs that fit and 100 that don't takes from a third to twice as long as `find` does with that line as one more input. To keep to that, unbroken runs may get only part of the effort, so there a larger one often pays.

### Your own master
- **If it doesn't hold every input as you gave it, it's ignored without a word.** That's so even if only a station whose symbol no input has is in the way of an unbroken run.
- Where an input could sit in several places, which one it takes isn't promised. So yours can come back without a free station that another choice would have used, at the same cost.
- The search doesn't try to improve on it. Looking it over takes none of the effort, and about as long as `replan` takes on a line that every input fits.

## What's proved

These hold for both calls, at any effort:
- Reading the master at an input's positions gives exactly that input, in order. With `:unbroken`, those positions are consecutive.
- Every position in the master is used by at least one input.
- `cost` is what the master costs, and is never more than the inputs laid end to end.
- A call fails for just the two reasons above, and its error names the right one.
- A call always ends, and the same call always gives the same answer.

These hold for `find`:
- No master costs less than `lower_bound`.
- If `mine` holds every input, the answer costs no more than it, counting a station as free if no input has its symbol. If the two cost the same, and `mine` has no free station, the answer is exactly `mine`.
- Bringing a master never gives a dearer answer or changes the bound. If it doesn't hold every input, it changes nothing.
- Within the limit on size, it can only panic at two checks of its own arithmetic, which are made as it runs.

These hold for `replan`:
- Each standing station is either kept, once, with its symbol and in its order, or listed in `taken_out`.
- `added_cost` is just what the new stations cost. It's never more than the inputs that the line didn't already hold, laid end to end. If it held them all, nothing is new.
- No plan that keeps these rules adds less than `added_lower_bound`.
- It never takes out a station and buys the same symbol with no kept station between the two places.
- Standing stations whose symbol no input has never change what a plan adds, or its bound.

The proofs are checked for Text symbols with any table of costs, and the searches are the same code for every type. They take it that your `cost_of` returns, that memory doesn't run out, and that Stet's own libraries keep their claims.

## What's only tested

The proofs don't make an answer good or quick: laying the inputs end to end, with a bound of 0, would pass them. The times and the memory above are only measured, and these are only tested:

- The answers are cheap, and the bounds come near them. They're compared with exact solvers for small shops, and with masters by hand or planning afresh for larger ones.
- No effort gives a dearer answer, or a looser bound, than an effort of 0.
- The work stays within the effort, and the effort goes where it's needed. Inputs of awkward shapes, or with many kinds of station, don't take far longer than ordinary ones.
- A tie goes to `mine` even when it has free or idle stations.
- Only the inputs' symbols are priced.
- `replan` doesn't panic, and on an empty line it gives the master, positions and bound that `find` does.

## For the package's programmers

| Where | What's there |
|-|-|
| supersequence.stet | The two calls and their claims, which are stated in the words of terms.stet. checks.stet refuses bad input, and search.stet runs the search for `find`. |
| gaps/ | The search over how far each input has advanced. A beam and a local search improve on the greedy master, and A* raises the bound. dear.stet spares a dear machine. |
| runs/ | The search for unbroken runs. It finds the overlaps with a trie, joins the best first, and then runs a branch and bound. |
| layout.stet | Builds a sound master from whatever a search suggests. |
| mine.stet | Looks over the caller's own master. It shares fitting.stet, which finds the inputs along a line, with replanning. |
| reuse/ | Replanning. retired.stet strikes off the stations that no input needs, and with_gaps.stet or unbroken.stet then searches, in the rounds of rounds.stet. draft.stet lays out and prices what they suggest. |
| each proofs/ | The lemmas for the code beside it. The bounds with gaps are proved against proofs/optimum.stet, and the unbroken ones against runs/proofs/trips.stet. |
| proved.stet | The claims that compare two calls, and those about ending and not panicking. |
| api_tests/ | Tests that call the package as a user does. A module's own tests are beside it. |
| support/ | The slow, exact solvers, the seeded inputs and the helpers that tests share. |
| test/ | The scripts that `stet test --scripts` runs. One runs this page's examples, and the other times awkward inputs. |

Some finer points of the proofs:
- The two checks where `find` could panic are `Best.new`, that a search's cost isn't below its bound, and `to_distance`, that the branch and bound's sums stay within 2^120.
- All the searches of one call are proved to share one budget of exactly `effort` steps, and with gaps `find` is proved to pay before it reads the inputs again. Other work that a search forgot to charge would pass.
- That effort never hurts is proved of the cost and the bound that the searches of `find` work out, but not of the `Master` that's built from them.
- All but ending, not panicking and the rule on retired stations are also proved for Int symbols, and for the calls in the demo and the benchmark.
- `stet add` counts about 380 unproved guards and 19 loops that may not end. That's from a quick check, and the proofs cover them, apart from the guards of `replan`, the limit on size and the two checks above.
