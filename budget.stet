// Limits a search by counting its work, so that the same call gives the same answer on any machine.

// A step is about as much work as one pass of a simple loop. Whatever a search stores is paid for
// too, so this also limits its memory. A budget can't be copied, so no step is spent twice.
pub unique type Budget { pub readonly left: Size }

// The price of some work, which may be far more than any budget.
pub type Steps = i128 where it >= 0

pub const unaffordable = 1 << 57

// The price of doing something `count` times. It stops growing once no budget could pay it, so that
// such prices can be added up.
pub fn times(count: Size, steps: Size) -> Steps {
  claim result == min(count * steps, unaffordable)

  min(i128(count) * i128(steps), unaffordable)
}

pub fn Budget.new(steps: Size) -> Budget {
  claim result.left == steps

  Budget { left: steps }
}

// Pays for some work before it's done. Returns false, and takes nothing, if too little is left.
pub fn Budget.spend(edit self, steps: Steps) -> Bool {
  claim result == (steps <= old @left)
  claim @left == if result { old @left - steps } else { old @left }

  if steps > @left { return false }
  @left -= Int(steps)
  true
}

// Moves some steps to a budget of their own, for good.
pub fn Budget.split_off(edit self, steps: Size) -> Budget {
  require steps <= @left
  claim result.left == steps and @left == old @left - steps

  @left -= steps
  Budget { left: steps }
}

// Divides what's left into rounds, which start at `first` steps and get `growth` times as large.
// The last is the largest, and has all that remains.
pub fn Budget.rounds(self, first: Size, growth: Size) -> List<Size> {
  require first > 0 and growth > 1
  claim result.sum() == @left

  var rounds = List<Size>(), steps = first, left = @left
  while steps <= left / growth {
    decreases left

    rounds.push(steps)
    left -= steps
    steps *= growth
  }

  rounds.push(left)
  rounds
}

// Gives some work a smaller budget of its own, and takes back what wasn't spent.
pub fn Budget.lend(edit self, steps: Size, work: fn(edit Budget)) {
  require steps <= @left

  var share = @split_off(steps)
  work(edit share)
  @take_back(share)
}

fn Budget.take_back(edit self, take share: Budget) {
  claim @left == old @left + share.left

  @left += share.left
}
