# Reviews

## 2027-01-08, at 2eb3a18

I called `find` and `replan` from throwaway programs, with both fits. These found nothing:
- 10 million small drawn calls, with ties, free symbols, repeated and empty inputs, symbols that are off the price list, and totals at the edge of an Int. None panicked, gave a wrong layout or cost, did worse than at an effort of 0, or gave a tie to the search and not to `mine`.
- 20,000 shops of 4 inputs of 6 steps on a line of 12, with up to 24 symbols. Each plan was known to add the least.
- 1,000 changed shops of up to 450 products. No plan added more than planning afresh and keeping what matches.
- 1,100 awkward shapes of up to 400,000 steps. Each took under 3 s. I didn't try the limit of 2^32, which needs far more memory than I had.
- Odd Text symbols from an importing project, and both refusals.

Then I tried changes to a shop whose best plan is known, and varied one argument at a time. That found two bugs, both in `replan`. Below, `unrelated(count, size, letters)` is the one in bench/main.stet, and the effort is the default unless it's given.

### Bug 1: after a machine is retired, `replan` says to buy hundreds of stations, where none is needed
Every product drops one kind of step, and nothing else changes.

```stet
before = unrelated(300, 10, 12)
line = find(before, _ => 1, :unbroken).symbols
after = before.map(product => product.filter(step => step != 0))
plan = replan(line, after, _ => 1, :unbroken)
```

**Right:** it adds 0. Taking a station out is free, and a run may cross where it stood, so it's enough to take out the retired ones. Given `line.filter(step => step != 0)`, `replan` itself adds 0, even at an effort of 0. No rule promises the least for a large shop, but no owner would buy machines because the products need fewer.

**Seen:** it adds 191, and takes out 158 working stations besides the 201 retired ones. Up to 200 products it added 0. Larger shops get worse, and more effort no longer mends it:

| Products | Line | Adds | Adds with 10 times the effort |
|-:|-:|-:|-:|
| 300 | 2,475 | 191 | 0 |
| 1,000 | 7,781 | 1,213 | 863 |
| 3,000 | 22,067 | 6,717 | 3,503 |

### Bug 2: with gaps and many different symbols, `replan` takes minutes at the default effort
A line of 50,000 serves 10,000 inputs, and gets 100 more.

```stet
n = 50_000
line = List.filled_by(n, i => i)
inputs = List.filled_by(n / 5, i => copy line[5 * i..5 * i + 5]) + unrelated(100, 3, 12)
plan = replan(line, inputs, _ => 1, :with_gaps)
```

**Right:** about a second. README.md says that a shop of this size takes at most twice as long as `find` does with the line as one more input, and that the default effort takes a second or two. Rule 9 in NOTES.md says that the search does no more work than the effort pays for.

**Seen:** 25 s, which is 70 times as long as `find`. Each row adds 14. Without the inputs that already fit, each still adds 14, in about half a second.

| `n` | `find`, with the line as an input | `replan` |
|-:|-:|-:|
| 100 | 0.8 s | 0.8 s |
| 5,000 | 0.8 s | 3.4 s |
| 50,000 | 0.4 s | 25 s |
| 200,000 | 0.5 s | 185 s |

### For the owner to decide
README.md or NOTES.md allows each of these.
- **With gaps, a large plan can add 80 times the least.** Plan a line for `unrelated(1_000, 100, 20)`, which has 1,172 stations. Then give every product a step of a new symbol, such as an inspection, where it passes 1/6, 2/6 and so on to 5/6 of the line. Five new stations serve them all, and the bound is 5, but `replan` adds 411. With 300 products it adds 5. Should README.md warn that a large plan, and not only its bound, can be far off?
- **A master of mine with one slip is ignored, and nothing says so.** Unbroken, with inputs `bba`, `bab` and `cba` at an effort of 0, mine `cbadbba` gives `bbabcba`, which costs 7. Without its retired `d`, mine wins at 6. With gaps, the `d` would just be dropped. Should the answer say whether mine was beaten or didn't hold the inputs?
- **A tie can lose a free station of mine,** as NOTES.md asks. With gaps, inputs `ab` and `abc`, and a free `a`, mine `aabc` comes back as `abc` at the same cost, though each input could have had its own `a`. The drawings would then change for no saving.

## 2027-01-08, at 60b0b23

The code is the same as in the review above, so its bugs 1 and 2 stand. I looked where it didn't: at uneven prices, at how near `find` comes to a known answer, at memory, and at the largest effort. These found nothing:
- 464 calls of up to 65,000 steps, with both fits and the default effort. None took over 210 MB or 2.5 s.
- The same shop priced in units from 1 to 10^14 got the same cost and bound. Reordering or mirroring it moved the cost by under 4%.
- Tuples, lists (even empty ones), optionals and very negative Ints as symbols gave the same positions as small Ints.
- Replanning shops of 10 to 5,000 products, after 1 or 5 of them gain or lose a step, always added the least. After 1 or 5 stations break down, it added no more than putting them back, except in three large shops with gaps, where it added 6, 10 and 14 for 5.

I found three more bugs. `unrelated` and `thinned` are the ones in bench/main.stet, and the effort is the default unless it's given.

### Bug 3: with gaps, `find` buys a dear machine five times, where one serves every product
Each of 300 products has ten cheap steps, and goes through the oven once.

```stet
fn price(step: Int) -> Int { if step == -1 { 1_000 } else { 1 } }  // The oven is -1.

plain = unrelated(300, 10, 20)
var inputs = copy plain
for i, edit input in inputs { input.insert(i % 11, -1) }
master = find(inputs, price, :with_gaps)
```

**Right:** one oven, and a cost from 1,069, which is the bound, to 1,239. With `half = find(plain, price, :with_gaps).symbols`, the master `half + [-1] + half` holds every input, and `find` itself prices it at 1,239 as `mine`. No rule promises the least for a large shop. But SPEC.md takes a cost per symbol so as to save on dear ones, and no owner would buy four spare ovens. README.md only warns that the bound is loose, and here it's within 14%.

**Seen:** five ovens, at a cost of 5,185. Ten times the effort doesn't mend it. `replan([-1], inputs, price, :with_gaps)`, where an oven already stands, buys four more.

| Products | Cost by hand | `find` | With 10 times the effort |
|-:|-:|-:|-:|
| 100 | 1,193 | 1,146 | 1,142 |
| 200 | 1,227 | 1,187 | 3,176 |
| 300 | 1,239 | 5,185 | 3,192 |
| 1,000 | 1,268 | 5,277 | 4,211 |
| 10,000 | 1,302 | 6,336 | 5,360 |

### Bug 4: unbroken, when a long input gains steps at its front, `replan` takes out and rebuys much of the line

```stet
product = unrelated(1, 50_000, 26)[0]
plan = replan(product[1_000..], [product], _ => 1, :unbroken)
```

**Right:** it adds the 1,000 new steps, and takes nothing out. The whole line is the end of the only input, and the plan's own bound is 1,000. That's also what planning afresh and keeping what matches adds, which README.md says a plan seldom exceeds, and then by a few percent. With `:with_gaps`, the same call adds 1,000.

**Seen:** it adds 18,681, and takes out 17,681 stations that were already in the right order. Ten times the effort adds 1,000 in each row.

| Steps | Adds | Takes out |
|-:|-:|-:|
| 20,000 | 1,000 | 0 |
| 30,000 | 4,576 | 3,576 |
| 50,000 | 18,681 | 17,681 |
| 100,000 | 53,711 | 52,711 |

### Bug 5: unbroken, a large effort makes `replan` take minutes and gigabytes on a shop that it settles in 0.1 s
One station of a line of 868 breaks down.

```stet
products = unrelated(100, 10, 12)
var line = find(products, _ => 1, :unbroken).symbols
_ = line.remove(100)
plan = replan(line, products, _ => 1, :unbroken, effort: 1 << 56)
```

**Right:** it adds 1, in well under a second. The default effort finds that plan, and shows that it's the least, so there's nothing left to search for. README.md allows efforts up to 2^56, which is the natural way to ask for the best plan. It does say that time and memory grow with the effort. But `find`'s comment says that the search stops once it's settled, `replan`'s effort is said to work in the same way, and tests/large.tests expects that of `find` at 2^56.

**Seen:** no answer after 5 minutes, when I stopped it at 4 GB and growing. With only 40 products it took 22 s. Each row that ended adds 1, with a bound of 1.

| Effort | Time | Memory |
|-|-:|-:|
| The default | 0.1 s | 14 MB |
| 100 times that | 9 s | 180 MB |
| 1,000 times | 97 s | 1.1 GB |
| 2^56 | over 300 s | over 4 GB |

### For the owner to decide
README.md allows each of these.
- **With gaps, a master can be seven times as long as a line that's known to serve.** README.md's table shows 50 inputs drawn from a line of 300 coming back as 299. Draw more from that same line, by `thinned(count, 300, 100, 20)`, and 500 give 598, 2,000 give 1,765, and 5,000 give 2,161, with a bound of 290. Ten times the effort still gives 1,464 for the last. Should README.md say that the master, and not only the bound, can be far off?
- **With gaps, repeating inputs can switch the search off.** `unrelated(20, 100, 20)` gives 582, and so does a list with each of them 1,000 times. With each 10,000 times it gives the greedy 752. `unrelated(100, 100, 20)` falls back from 982 to the greedy 1,025 at 300 times each. Should README.md tell someone who passes one input for each order to drop the repeats first?
