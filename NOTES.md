# Notes

## Open questions
- With one far dearer machine, must the answer always match the master by hand, even if that's made at the same effort? Finding its cheap part takes all of that effort, and rule 9 allows no more. So that part gets about 60%, and the rest goes to the whole shop, which usually gains more. But where the machine is the first step of some products and the last of the others, the answer can still cost a few percent more than by hand.

## Rules that must always hold
1. Reading the master at my input's positions gives exactly my input, in order.
2. If I forbid gaps, each of my inputs sits in one unbroken run.
3. Every position in the master is used by at least one input.
4. The cost that I'm told is what the master costs, and it's never more than my inputs laid end to end.
5. No master for my inputs costs less than the lower bound.
6. I'm only refused if a cost is negative, or the costs are too large to add up.
7. A master is only called the cheapest if it is.
8. The same call always gives the same answer. Effort counts work and not time, and the search's random choices are seeded.
9. Every call ends, and apart from one greedy pass, the search does no more work than my effort pays for, however many kinds of station there are.
10. Effort that easy runs don't need goes to the hard ones.
11. Whatever effort I give, my master is never dearer, and my lower bound never lower, than with an effort of 0.

When I build on a standing line, rule 14 takes the place of rule 5, and rules 7 and 11 are about the added cost. The rest hold as they are, and so do these:

12. Each of my standing stations is either kept, once, with its symbol and in its order, or listed to be taken out.
13. The added cost is just what the new stations cost, and never more than the inputs that didn't already fit, laid end to end.
14. No plan for my line and inputs adds less than the lower bound.
15. If all my inputs already fit, nothing is new, not even a free station.
16. I'm never told to take out a station and buy the same symbol with no kept station between the two places.
17. I'm never asked the cost of a symbol that no input has, and my line is never the reason for a refusal.
18. With an empty line, the master, positions and bound are those of `find` at the same effort.
19. Standing stations whose symbol no input has never change what my plan adds, or its bound.

When I bring my own master to `find`, looking it over is part of rule 9's greedy pass. Rules 1 to 11 hold as they are, and so do these:

20. If my master holds every input, the answer never costs more than mine, whatever the effort. Unless the search finds a cheaper one, the answer is mine, less any stations that no input stops at.
21. Bringing a master never gives a dearer answer, or a lower bound that's lower, than the same call without it.
22. If my master doesn't hold every input, the answer is just what the call gives without it.
23. I'm never asked the cost of a symbol that no input has, and my master is never the reason for a refusal.

## Other rules
- More effort usually gives a cheaper master and a higher bound, but between two efforts above 0 that isn't promised, since the search takes a different path.
- Only cost is minimized. Which of several equally cheap masters comes back isn't promised, and it may not be the one with the fewest symbols.
- One position can't serve two steps of the same input: a product that's drilled twice in a row needs two drills.
- Positions count from 0. An empty input gets an empty list of them, and no inputs give an empty master that costs 0.
- Inputs may repeat or contain each other, and each still gets its own list of positions.
- If several symbols have a negative cost, the error names the first. That error comes before a total that's too large.
- Where several standing stations would serve equally well, which of them is kept isn't promised.
- Where an input could sit in several places in my master, which one it takes isn't promised, and so nor is which stations are idle.
- Bringing an empty master is the same as bringing none, even for the limit on size.
