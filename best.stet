// What a search knows so far: its cheapest answer, and how cheap any answer could be.

pub type Best<Answer: Owned> {
  pub readonly answer: Answer,
  pub readonly cost: Int,
  pub readonly lower_bound: Int,
} where lower_bound <= cost

// Panics if an answer costs less than the bound. The bounds are proved, so that would mean that a
// search had miscounted its answer's cost, or had lost part of the answer.
pub fn Best.new(take answer: Answer, cost: Int, lower_bound: Int) -> Best<Answer> {
  Best { answer, cost, lower_bound }
}

pub fn Best.is_settled(self) -> Bool { @cost == @lower_bound }

pub spec fn Best.is_as_good_as(self, other: Best<Answer>) -> Bool {
  @cost <= other.cost and @lower_bound >= other.lower_bound
}

// Keeps an answer if it's the cheapest yet.
pub fn Best.offer(edit self, take answer: Answer, cost: Int) {
  if cost < @cost { self = Best(answer, cost, @lower_bound) }
}

// Records that any answer that's cheaper than the one held costs at least `bound`.
pub fn Best.rule_out_below(edit self, bound: Int) {
  @lower_bound = max(@lower_bound, min(bound, @cost))
}

// Records that no answer is cheaper than the one held.
pub fn Best.settle(edit self) { @lower_bound = @cost }
