# Notes

## Rules that must always hold
Of both calls:

1. Reading the master at my input's positions gives exactly my input, in order. If I forbid gaps, those positions are one unbroken run.
2. Every position in the master is used by at least one input.
3. The cost that I'm told is what the master costs, and it's never more than my inputs laid end to end.
4. No master for my inputs costs less than the lower bound, and no plan for my line adds less than its bound. So an answer is only called the best if it is.
5. I'm only refused if one of my inputs' steps has a negative cost, or their costs are too large to add up. My standing line or my own master is never the reason, and I'm never asked the cost of a symbol that no input has.
6. The same call always gives the same answer. Effort counts work and not time, and the search's random choices are seeded.
7. Every call ends. Apart from one greedy pass, which includes looking over my own master, it does no more work than my effort pays for, however many kinds of station there are. That limit comes before a cheaper answer.
8. Effort that easy runs don't need goes to the hard ones.
9. Whatever effort I give, my answer is never dearer, and its bound never lower, than with an effort of 0. For a plan, that's about what it adds.

When I build on a standing line:

10. Each of my standing stations is either kept, once, with its symbol and in its order, or listed to be taken out.
11. The added cost is just what the new stations cost, and never more than the inputs that didn't already fit, laid end to end. If they all fit, nothing is new, not even a free station.
12. I'm never told to take out a station and buy the same symbol with no kept station between the two places.
13. With an empty line, the master, positions and bound are those of `find` at the same effort.
14. Standing stations whose symbol no input has never change what my plan adds, or its bound.

When I bring my own master to `find`:

15. If my master holds every input, the answer never costs more than mine, whatever the effort. Unless the search finds a cheaper one, the answer is mine, less any stations that no input stops at.
16. Bringing a master never gives a dearer answer, or a lower bound that's lower, than the same call without it. If it doesn't hold every input, the answer is just that call's.

## Other rules
- Only cost is minimized. Which of several equally cheap masters comes back isn't promised, and it may not be the one with the fewest symbols. Nor is it promised which standing station is kept, where several would serve equally well.
- One position can't serve two steps of the same input: a product that's drilled twice in a row needs two drills.
- Inputs may be empty, repeat or contain each other, and each still gets its own list of positions. With no inputs, or only empty ones, the master is empty and costs 0.
