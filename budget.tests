test "work that can't be paid for in full takes nothing" {
  var budget = Budget(10)
  expect not budget.spend(11)
  expect budget.spend(10)
  expect budget.left == 0
}

test "a loan limits the work, and only what was spent is lost" {
  var budget = Budget(10)
  budget.lend(4, (edit share) => {
    expect not share.spend(5)
    expect share.spend(3)
  })

  expect budget.left == 7
}

// A search over some 70 million inputs asks for work like this.
test "work whose price doesn't fit in a budget is refused" {
  var budget = Budget(1 << 56)
  expect not budget.spend(16 * times(70_000_000, 70_000_000))
  expect not budget.spend(times(1 << 56, 1 << 56))
  expect budget.spend(times(1 << 28, 1 << 28))
}

expect Budget(0).rounds(10, 4) == [0]
expect Budget(39).rounds(10, 4) == [39]
expect Budget(40).rounds(10, 4) == [10, 30]
expect Budget(1_000).rounds(10, 4) == [10, 40, 160, 790]
expect Budget(1_000).rounds(10, 8) == [10, 80, 910]
