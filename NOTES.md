# Notes

## Open questions
- **Must the master be the cheapest there is?** The spec says "short" and asks for a lower bound, and both problems are NP-hard. So the search does a limited amount of work, which the caller can raise, and the lower bound says how far off the answer might be.
- **What is a cost?** It's taken to be a whole number, zero or more, that depends only on the symbol. A negative cost is refused, since sharing such a symbol would cost more than laying the inputs end to end.
- **Can one position serve two steps of the same input?** It's taken that it can't: a product that's drilled twice in a row needs two drills.

## Rules that must always hold
1. Reading the master at my input's positions gives exactly my input, in order.
2. If I forbid gaps, each of my inputs sits in one unbroken run.
3. Every position in the master is used by at least one input.
4. The cost that I'm told is what the master costs, and it's never more than my inputs laid end to end.
5. No master for my inputs costs less than the lower bound.
6. I'm only refused if a cost is negative, or the costs are too large to add up.

## Other rules
