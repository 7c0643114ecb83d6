// With either fit, replanning makes a greedy pass for nothing, and then runs several searches in
// turn, each with a share of the effort. One of them may spend all of its share where the next
// would soon settle the shop. So a large effort is spent in rounds, each of which runs them all.

import ../budget { Budget }
import ../supersequence { default_effort }

// The first round is just what the default effort does, so a shop that the default settles gets the
// same plan as quickly. Below four times the default, there's only one.
pub fn in_rounds(take budget: Budget, search_round: fn(take Budget)) {
  for steps in budget.rounds(default_effort, growth: 4) { search_round(budget.split_off(steps)) }
}
