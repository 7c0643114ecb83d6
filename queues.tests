test "a call empties one symbol's queue" {
  var queues = Queues<Int>()
  for input, symbol in [7, 8, 7] { queues.join(input, symbol) }
  expect queues.call(7) == [0, 2]
  expect queues.call(7).is_empty() and queues.call(9).is_empty()
  expect queues.has(1, 8)
}
