# Notes

## Open questions
None.

## Rules that must always hold
1. Reading the master at my input's positions gives exactly my input, in order.
2. If I forbid gaps, each of my inputs sits in one unbroken run.
3. Every position in the master is used by at least one input.
4. The cost that I'm told is what the master costs, and it's never more than my inputs laid end to end.
5. No master for my inputs costs less than the lower bound.
6. I'm only refused if a cost is negative, or the costs are too large to add up.
7. A master is only called the cheapest if it is.
8. The same call always gives the same answer. Effort counts work and not time, and the search's random choices are seeded.
9. Every call ends, and apart from one greedy pass, the search does no more work than my effort pays for.
10. Effort that easy runs don't need goes to the hard ones.
11. Whatever effort I give, my master is never dearer, and my lower bound never lower, than with an effort of 0.

## Other rules
- More effort usually gives a cheaper master and a higher bound, but between two efforts above 0 that isn't promised, since the search takes a different path.
- Only cost is minimized. Which of several equally cheap masters comes back isn't promised, and it may not be the one with the fewest symbols.
- One position can't serve two steps of the same input: a product that's drilled twice in a row needs two drills.
- Positions count from 0. An empty input gets an empty list of them, and no inputs give an empty master that costs 0.
- Inputs may repeat or contain each other, and each still gets its own list of positions.
- If several symbols have a negative cost, the error names the first. That error comes before a total that's too large.
