import ./support/letters { letters }

test "no inputs need no master" {
  master = find(letters([]), _ => 1, each(Fit.all))
  expect master == Master<Char> { symbols: [], positions: [], cost: 0, lower_bound: 0 }
}

test "empty and repeated inputs keep their places" {
  master = find(letters(["", "aab", "", "aab"]), _ => 2, each(Fit.all))
  expect master.symbols == ['a', 'a', 'b']
  expect master.positions == [[], [0, 1, 2], [], [0, 1, 2]]
  expect master.cost == 6 and master.is_known_cheapest()
}

test "a negative cost is refused, at its first use" {
  expect find(
    letters(["ab", "abxx"]),
    letter => if letter == 'x' { -1 } else { 1 },
    each(Fit.all),
  ) fails :negative(1, 2)
}

test "a negative cost is reported before a total that's too large" {
  expect find(
    letters(["aa", "ay", "x"]),
    letter => if letter == 'a' { Int.max_value() } else { -1 },
    each(Fit.all),
  ) fails :negative(1, 1)
}

test "the costs may add up to the largest Int, and no more" {
  fit = each(Fit.all)
  most = Int.max_value()
  expect find(letters(["a", "b"]), letter => if letter == 'a' { most - 1 } else { 1 }, fit).cost
    == most
  expect find(
    letters(["a", "b"]),
    letter => if letter == 'a' { most } else { 1 },
    fit,
  ) fails :too_large
}

expect "{CostError.negative(1, 2)}" == "the symbol at inputs[1][2] has a negative cost"

test "products share the stations that they have in common" {
  products: List<List<Text>> = [["cut", "paint"], ["cut", "drill", "paint"], ["drill", "pack"]]
  master = find(products, station => station.size, :with_gaps)
  expect master.symbols == ["cut", "drill", "paint", "pack"]
  expect master.positions == [[0, 2], [0, 1, 2], [1, 3]]
  expect master.cost == 17 and master.is_known_cheapest()
}

test "unbroken runs overlap, or lie inside each other" {
  master = find(letters(["quence", "seq", "eque", "en"]), _ => 1, :unbroken)
  expect master.symbols == "sequence".char_list()
  expect master.positions == [[2, 3, 4, 5, 6, 7], [0, 1, 2], [1, 2, 3, 4], [4, 5]]
  expect master.cost == 8 and master.is_known_cheapest()
}

test "the costly symbol is the one that's shared" {
  (costly, expected) = each(('a', "bab"), ('b', "aba"))
  master =
    find(letters(["ab", "ba"]), letter => if letter == costly { 9 } else { 1 }, each(Fit.all))
  expect master.symbols == expected.char_list() and master.cost == 11
}

test "a master is only known to be cheapest if the bound reaches its cost" {
  (lower_bound, expected) = each((0, false), (4, false), (5, true))
  master = Master<Char> { symbols: ['a'], positions: [[0]], cost: 5, lower_bound }
  expect master.is_known_cheapest() == expected
}
