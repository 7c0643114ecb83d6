test "the working stations are numbered, and keep their places in the whole line" {
  (line, stations) = strike_off([30, 99, 70, 98], [70, 30])
  expect line == [1, 0] and stations == [0, 2]
  expect in_whole_line([:new, :kept(1)], stations) == [:new, :kept(2)]
}
