// Worked examples of bringing my own master. Each letter is one step.
import supersequence { Fit, Master, default_effort, find }

// Unlisted letters cost 1. It panics if it's asked the cost of a letter that no word has.
fn bring(
  mine: Str,
  words: [Str],
  fit: Fit,
  effort: Size = default_effort,
  prices: [(Char, Int)] = [],
) -> Master<Char> {
  (inputs, costs) = (words.map(word => word.char_list()), Map.of_pairs(copy prices))
  find(inputs, letter => {
    if not inputs.any(input => input.has(letter)) { panic("it's off the price list") }
    costs.get(letter) else 1
  }, fit, effort, mine.char_list())
}

fn without_mine(words: [Str], fit: Fit, effort: Size) -> Master<Char> {
  find(words.map(word => word.char_list()), _ => 1, fit, effort)
}

fn every_effort() -> List<Int> { List.filled_by(2_001, effort => effort) + [default_effort] }

test "with gaps, mine wins if the search finds nothing cheaper" {
  for effort in every_effort() {
    master = bring("cbca", ["bca", "cbc"], :with_gaps, effort)
    expect master.symbols == "cbca".char_list() and master.cost == 4
    expect master.positions == [[1, 2, 3], [0, 1, 2]]
  }

  expect without_mine(["bca", "cbc"], :with_gaps, 0).symbols == "bcabc".char_list()
}

test "unbroken, mine wins if the search finds nothing cheaper" {
  for effort in every_effort() {
    master = bring("cbabba", ["bba", "bab", "cba"], :unbroken, effort)
    expect master.symbols == "cbabba".char_list() and master.cost == 6
    expect master.positions == [[3, 4, 5], [1, 2, 3], [0, 1, 2]]
  }

  expect without_mine(["bba", "bab", "cba"], :unbroken, 0).symbols == "bbabcba".char_list()
}

test "a tie goes to mine" {
  fit = each(Fit.all)
  for effort in every_effort() {
    (aba, bab) = (bring("aba", ["ab", "ba"], fit, effort), bring("bab", ["ab", "ba"], fit, effort))
    expect aba.symbols == "aba".char_list() and aba.positions == [[0, 1], [1, 2]]
    expect bab.symbols == "bab".char_list() and bab.positions == [[1, 2], [0, 1]]
    if effort == default_effort { expect aba.is_known_cheapest() and bab.is_known_cheapest() }
  }
}

test "a cheaper master beats mine" {
  master = bring("bab", ["ab", "ba"], each(Fit.all), prices: [('a', 2), ('b', 10)])
  expect master.symbols == "aba".char_list() and master.cost == 14 and master.lower_bound == 14
}

test "mine is ignored unless it holds every input under the chosen fit" {
  for effort in every_effort() {
    master = bring("abc", ["ac", "b"], :with_gaps, effort)
    expect master.symbols == "abc".char_list() and master.positions == [[0, 2], [1]]
    expect bring("abc", ["ac", "b"], :unbroken, effort)
      == without_mine(["ac", "b"], :unbroken, effort)
  }
}

test "an empty master of mine changes nothing" {
  fit = each(Fit.all)
  expect bring("", ["ab"], fit).symbols == "ab".char_list()
  expect bring("", [], fit) == Master<Char> { symbols: [], positions: [], cost: 0, lower_bound: 0 }
}

test "a negative cost is refused, even if mine holds every input" {
  expect bring("ab", ["ab"], each(Fit.all), prices: [('b', -1)]) fails :negative(0, 1)
}

test "idle stations are dropped before mine is priced, and a stranger's cost is never asked" {
  master = bring("xbabbx", ["ab", "", "ba"], each(Fit.all), each(0, default_effort))
  expect master.symbols == "bab".char_list() and master.cost == 3
  expect master.positions == [[1, 2], [], [0, 1]]
}

test "a run that could sit in two places goes where it keeps a free station" {
  master = bring("ababcc", ["ab", "ba", "bcc"], :unbroken, prices: [('a', 0)])
  expect master.symbols == "ababcc".char_list()
  expect master.positions == [[0, 1], [1, 2], [3, 4, 5]]
}

test "a free station that no run can be spared for is dropped" {
  expect bring("abab", ["ab"], each(Fit.all), prices: [('a', 0), ('b', 0)]).symbols
    == "ab".char_list()
}

test "with no inputs, all of mine is idle" {
  expect bring("ab", [], each(Fit.all)).symbols.is_empty()
}

test "with only empty inputs, all of mine is idle" {
  master = bring("ab", ["", ""], each(Fit.all))
  expect master.symbols.is_empty() and master.positions == [[], []] and master.cost == 0
}

test "an idle station breaks a run" {
  expect bring(each("abxa", "baxb"), ["ab", "ba"], :unbroken)
    == without_mine(["ab", "ba"], :unbroken, default_effort)
}

test "mine is ignored even where only a retired station is in the way" {
  master = bring("cbadbba", ["bba", "bab", "cba"], :unbroken, 0)
  expect master.symbols == "bbabcba".char_list()
  expect master == without_mine(["bba", "bab", "cba"], :unbroken, 0)
}

test "only the inputs can cost too much" {
  fit = each(Fit.all)
  master = bring("baaa", ["a", "b"], fit, prices: [('a', 1 << 62)])
  expect master.symbols == "ba".char_list() and master.cost == (1 << 62) + 1
  expect bring("aa", ["aa"], fit, prices: [('a', 1 << 62)]) fails :too_large
}
