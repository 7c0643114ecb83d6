// Worked examples of building on a standing line. Each letter is one step.
import supersequence { Fit, default_effort }
import ../../support/letters { every_effort, plan_for }

test "a new station goes between the standing ones" {
  plan = plan_for("abcd", ["abcd", "bxc"], :with_gaps)
  expect plan.symbols == "abxcd".char_list()
  expect plan.origins == [:kept(0), :kept(1), :new, :kept(2), :kept(3)]
  expect plan.positions == [[0, 1, 3, 4], [1, 2, 3]] and plan.taken_out.is_empty()
  expect plan.added_cost == 1 and plan.cost == 5 and plan.is_known_to_add_least()
}

test "a retired station is taken out, and its cost is never asked" {
  for effort in every_effort() {
    plan = plan_for("abcd", ["ad", "bd"], :with_gaps, [], effort)
    expect plan.symbols == "abd".char_list() and plan.origins == [:kept(0), :kept(1), :kept(3)]
    expect plan.taken_out == [2]
    expect plan.added_cost == 0 and plan.cost == 3 and plan.is_known_to_add_least()
  }
}

test "a line that serves is kept, though a fresh one would cost less" {
  for effort in every_effort() {
    plan = plan_for("bab", ["ab", "ba"], :with_gaps, [('a', 2), ('b', 10)], effort)
    expect plan.symbols == "bab".char_list() and plan.taken_out.is_empty()
    expect plan.added_cost == 0 and plan.cost == 22 and plan.is_known_to_add_least()
  }
}

test "to swap two stations, the cheaper is bought again" {
  plan = plan_for("ab", ["ba"], each(Fit.all), [('a', 2), ('b', 10)])
  expect plan.symbols == "ba".char_list() and plan.origins == [:kept(1), :new]
  expect plan.taken_out == [0]
  expect plan.added_cost == 2 and plan.cost == 12 and plan.is_known_to_add_least()
}

test "a run crosses where a station was taken out" {
  plan = plan_for("abxcd", ["abcd", "cde"], :unbroken)
  expect plan.symbols == "abcde".char_list() and plan.taken_out == [2]
  expect plan.origins == [:kept(0), :kept(1), :kept(3), :kept(4), :new]
  expect plan.added_cost == 1 and plan.is_known_to_add_least()
}

test "a new station may go between two runs, but not inside one" {
  between = plan_for("abcd", ["ab", "cd", "bxc"], :unbroken)
  expect between.symbols == "abxcd".char_list()
  expect between.added_cost == 1 and between.is_known_to_add_least()

  beside = plan_for("abcd", ["abcd", "bxc"], :unbroken)
  expect beside.added_cost == 3 and beside.cost == 7 and beside.is_known_to_add_least()
}

test "if every input already fits, not even a free station is new" {
  plan = plan_for("bab", ["ab", "ba", ""], each(Fit.all), [('a', 0)], each(0, default_effort))
  expect plan.origins == [:kept(0), :kept(1), :kept(2)]
}

test "with no inputs, every station is taken out" {
  plan = plan_for("ab", [], each(Fit.all))
  expect plan.symbols.is_empty() and plan.taken_out == [0, 1]
  expect plan.added_cost == 0 and plan.is_known_to_add_least()
}

test "on an empty line, every station is new" {
  plan = plan_for("", ["abc", "cb"], :with_gaps, [('b', 10)])
  expect plan.origins == [:new, :new, :new, :new]
  expect plan.added_cost == 13 and plan.is_known_to_add_least()
}

test "only the inputs can cost too much" {
  fit = each(Fit.all)
  plan = plan_for("aaa", ["a"], fit, [('a', 1 << 62)])
  expect plan.origins is [:kept(_)] and plan.taken_out.size == 2
  expect plan.added_cost == 0 and plan.is_known_to_add_least()
  expect plan_for("aaa", ["aa"], fit, [('a', 1 << 62)]) fails :too_large
}

test "a line that would cost too much to add up is still built on exactly" {
  plan = plan_for("aabaca", ["cab", "bc"], each(Fit.all), [('a', 1 << 62), ('b', 3)])
  expect plan.symbols == "cabc".char_list()
  expect plan.added_cost == 1 and plan.is_known_to_add_least()
}

test "a negative cost is refused, even if the station stands" {
  expect plan_for("ab", ["a", "ab"], each(Fit.all), [('b', -1)]) fails :negative(1, 1)
}

test "retired stations between the working ones are taken out, by their places in the whole line" {
  plan = plan_for("xaybzc", ["ab", "bc"], each(Fit.all), effort: each(0, default_effort))
  expect plan.symbols == "abc".char_list() and plan.positions == [[0, 1], [1, 2]]
  expect plan.origins == [:kept(1), :kept(3), :kept(5)] and plan.taken_out == [0, 2, 4]
  expect plan.added_cost == 0
}

test "if every station is retired, all of the master is new" {
  plan = plan_for("xyz", ["ab", "bc"], each(Fit.all), effort: each(0, default_effort))
  expect plan.symbols == "abc".char_list() and plan.origins == [:new, :new, :new]
  expect plan.taken_out == [0, 1, 2]
  expect plan.added_cost == 3 and plan.is_known_to_add_least()
}

test "a step that's repeated needs a second station" {
  plan = plan_for("ab", ["aab"], each(Fit.all), [('a', 7)])
  expect plan.symbols == "aab".char_list() and plan.cost == 15 and plan.taken_out.is_empty()
  expect plan.added_cost == 7 and plan.is_known_to_add_least()
}

test "with only empty inputs, every station is taken out" {
  plan = plan_for("ab", ["", ""], each(Fit.all))
  expect plan.symbols.is_empty() and plan.positions == [[], []]
  expect plan.taken_out == [0, 1] and plan.added_cost == 0
}

test "a refusal says what's wrong, and a negative cost comes before too large a total" {
  (price, expected) = each(
    (1, "the costs of all the inputs add up to more than an Int can hold"),
    (-1, "the symbol at inputs[1][1] has a negative cost"),
  )

  var message = ""
  _ = plan_for("ab", ["aa", "ab"], each(Fit.all), [('a', 1 << 62), ('b', price)]) catch error {
    message = "{error}"
  }

  expect message == expected
}
