// Worked examples of bringing my own master. Each letter is one step.
import supersequence { Fit, Master, default_effort }
import ../../support/letters { every_effort, master_for }

test "with gaps, mine wins if the search finds nothing cheaper" {
  for effort in every_effort() {
    master = master_for(["bca", "cbc"], :with_gaps, effort: effort, mine: "cbca")
    expect master.symbols == "cbca".char_list() and master.cost == 4
    expect master.positions == [[1, 2, 3], [0, 1, 2]]
  }

  expect master_for(["bca", "cbc"], :with_gaps, effort: 0).symbols == "bcabc".char_list()
}

test "unbroken, mine wins if the search finds nothing cheaper" {
  for effort in every_effort() {
    master = master_for(["bba", "bab", "cba"], :unbroken, effort: effort, mine: "cbabba")
    expect master.symbols == "cbabba".char_list() and master.cost == 6
    expect master.positions == [[3, 4, 5], [1, 2, 3], [0, 1, 2]]
  }

  expect master_for(["bba", "bab", "cba"], :unbroken, effort: 0).symbols == "bbabcba".char_list()
}

test "a tie goes to mine" {
  fit = each(Fit.all)
  for effort in every_effort() {
    (aba, bab) = (
      master_for(["ab", "ba"], fit, effort: effort, mine: "aba"),
      master_for(["ab", "ba"], fit, effort: effort, mine: "bab"),
    )
    expect aba.symbols == "aba".char_list() and aba.positions == [[0, 1], [1, 2]]
    expect bab.symbols == "bab".char_list() and bab.positions == [[1, 2], [0, 1]]
    if effort == default_effort { expect aba.is_known_cheapest() and bab.is_known_cheapest() }
  }
}

test "a cheaper master beats mine" {
  master = master_for(["ab", "ba"], each(Fit.all), prices: [('a', 2), ('b', 10)], mine: "bab")
  expect master.symbols == "aba".char_list() and master.cost == 14 and master.lower_bound == 14
}

test "mine is ignored unless it holds every input under the chosen fit" {
  for effort in every_effort() {
    master = master_for(["ac", "b"], :with_gaps, effort: effort, mine: "abc")
    expect master.symbols == "abc".char_list() and master.positions == [[0, 2], [1]]
    expect master_for(["ac", "b"], :unbroken, effort: effort, mine: "abc")
      == master_for(["ac", "b"], :unbroken, effort: effort)
  }
}

test "an empty master of mine changes nothing" {
  fit = each(Fit.all)
  expect master_for(["ab"], fit, mine: "").symbols == "ab".char_list()
  expect master_for([], fit, mine: "")
    == Master<Char> { symbols: [], positions: [], cost: 0, lower_bound: 0 }
}

test "a negative cost is refused, even if mine holds every input" {
  expect master_for(["ab"], each(Fit.all), prices: [('b', -1)], mine: "ab") fails :negative(0, 1)
}

test "idle stations are dropped before mine is priced, and a stranger's cost is never asked" {
  master =
    master_for(["ab", "", "ba"], each(Fit.all), effort: each(0, default_effort), mine: "xbabbx")
  expect master.symbols == "bab".char_list() and master.cost == 3
  expect master.positions == [[1, 2], [], [0, 1]]
}

test "a run that could sit in two places goes where it keeps a free station" {
  master = master_for(["ab", "ba", "bcc"], :unbroken, prices: [('a', 0)], mine: "ababcc")
  expect master.symbols == "ababcc".char_list()
  expect master.positions == [[0, 1], [1, 2], [3, 4, 5]]
}

test "a free station that no run can be spared for is dropped" {
  expect master_for(["ab"], each(Fit.all), prices: [('a', 0), ('b', 0)], mine: "abab").symbols
    == "ab".char_list()
}

test "with no inputs, all of mine is idle" {
  expect master_for([], each(Fit.all), mine: "ab").symbols.is_empty()
}

test "with only empty inputs, all of mine is idle" {
  master = master_for(["", ""], each(Fit.all), mine: "ab")
  expect master.symbols.is_empty() and master.positions == [[], []] and master.cost == 0
}

test "an idle station breaks a run" {
  expect master_for(["ab", "ba"], :unbroken, mine: each("abxa", "baxb"))
    == master_for(["ab", "ba"], :unbroken, effort: default_effort)
}

test "mine is ignored even where only a retired station is in the way" {
  master = master_for(["bba", "bab", "cba"], :unbroken, effort: 0, mine: "cbadbba")
  expect master.symbols == "bbabcba".char_list()
  expect master == master_for(["bba", "bab", "cba"], :unbroken, effort: 0)
}

test "only the inputs can cost too much" {
  fit = each(Fit.all)
  master = master_for(["a", "b"], fit, prices: [('a', 1 << 62)], mine: "baaa")
  expect master.symbols == "ba".char_list() and master.cost == (1 << 62) + 1
  expect master_for(["aa"], fit, prices: [('a', 1 << 62)], mine: "aa") fails :too_large
}
