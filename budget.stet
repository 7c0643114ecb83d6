// Limits a search by counting its work, so that the same call gives the same answer on any machine.

// A step is about as much work as one pass of a simple loop. Whatever a search stores is paid for
// too, so this also limits its memory.
pub type Budget { pub readonly left: Size }

pub fn Budget.new(steps: Size) -> Budget { Budget { left: steps } }

// Pays for some work before it's done. Returns false, and takes nothing, if too little is left.
pub fn Budget.spend(edit self, steps: Size) -> Bool {
  claim result == (steps <= old @left)
  claim @left == if result { old @left - steps } else { old @left }

  if steps > @left { return false }
  @left -= steps
  true
}

// Gives some work a smaller budget of its own, and pays for as much of it as was spent.
pub fn Budget.lend(edit self, steps: Size, work: fn(edit Budget)) {
  require steps <= @left

  var share = Budget(steps)
  work(edit share)
  @left -= steps - share.left
}
