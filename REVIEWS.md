# Reviews

## 2027-01-08, at 2eb3a18

I called `find` and `replan` from throwaway programs, with both fits. These found nothing:
- 10 million small drawn calls, with ties, free symbols, repeated and empty inputs, symbols that are off the price list, and totals at the edge of an Int. None panicked, gave a wrong layout or cost, did worse than at an effort of 0, or gave a tie to the search and not to `mine`.
- 20,000 shops of 4 inputs of 6 steps on a line of 12, with up to 24 symbols. Each plan was known to add the least.
- 1,000 changed shops of up to 450 products. No plan added more than planning afresh and keeping what matches.
- 1,100 awkward shapes of up to 400,000 steps. Each took under 3 s. I didn't try the limit of 2^32, which needs far more memory than I had.
- Odd Text symbols from an importing project, and both refusals.

Then I tried changes to a shop whose best plan is known, and varied one argument at a time. That found two bugs, both in `replan`. Below, `unrelated(count, size, letters)` is the one in bench/main.stet, and the effort is the default unless it's given.

### Bug 1: after a machine is retired, `replan` says to buy hundreds of stations, where none is needed
Every product drops one kind of step, and nothing else changes.

```stet
before = unrelated(300, 10, 12)
line = find(before, _ => 1, :unbroken).symbols
after = before.map(product => product.filter(step => step != 0))
plan = replan(line, after, _ => 1, :unbroken)
```

**Right:** it adds 0. Taking a station out is free, and a run may cross where it stood, so it's enough to take out the retired ones. Given `line.filter(step => step != 0)`, `replan` itself adds 0, even at an effort of 0. No rule promises the least for a large shop, but no owner would buy machines because the products need fewer.

**Seen:** it adds 191, and takes out 158 working stations besides the 201 retired ones. Up to 200 products it added 0. Larger shops get worse, and more effort no longer mends it:

| Products | Line | Adds | Adds with 10 times the effort |
|-:|-:|-:|-:|
| 300 | 2,475 | 191 | 0 |
| 1,000 | 7,781 | 1,213 | 863 |
| 3,000 | 22,067 | 6,717 | 3,503 |

### Bug 2: with gaps and many different symbols, `replan` takes minutes at the default effort
A line of 50,000 serves 10,000 inputs, and gets 100 more.

```stet
n = 50_000
line = List.filled_by(n, i => i)
inputs = List.filled_by(n / 5, i => copy line[5 * i..5 * i + 5]) + unrelated(100, 3, 12)
plan = replan(line, inputs, _ => 1, :with_gaps)
```

**Right:** about a second. README.md says that a shop of this size takes at most twice as long as `find` does with the line as one more input, and that the default effort takes a second or two. Rule 9 in NOTES.md says that the search does no more work than the effort pays for.

**Seen:** 25 s, which is 70 times as long as `find`. Each row adds 14. Without the inputs that already fit, each still adds 14, in about half a second.

| `n` | `find`, with the line as an input | `replan` |
|-:|-:|-:|
| 100 | 0.8 s | 0.8 s |
| 5,000 | 0.8 s | 3.4 s |
| 50,000 | 0.4 s | 25 s |
| 200,000 | 0.5 s | 185 s |

### For the owner to decide
README.md or NOTES.md allows each of these.
- **With gaps, a large plan can add 80 times the least.** Plan a line for `unrelated(1_000, 100, 20)`, which has 1,172 stations. Then give every product a step of a new symbol, such as an inspection, where it passes 1/6, 2/6 and so on to 5/6 of the line. Five new stations serve them all, and the bound is 5, but `replan` adds 411. With 300 products it adds 5. Should README.md warn that a large plan, and not only its bound, can be far off?
- **A master of mine with one slip is ignored, and nothing says so.** Unbroken, with inputs `bba`, `bab` and `cba` at an effort of 0, mine `cbadbba` gives `bbabcba`, which costs 7. Without its retired `d`, mine wins at 6. With gaps, the `d` would just be dropped. Should the answer say whether mine was beaten or didn't hold the inputs?
- **A tie can lose a free station of mine,** as NOTES.md asks. With gaps, inputs `ab` and `abc`, and a free `a`, mine `aabc` comes back as `abc` at the same cost, though each input could have had its own `a`. The drawings would then change for no saving.
