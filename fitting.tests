import ./support/model { Word, Words, has_run, to_inputs, to_steps }

fn routes(line: List<Symbol>, inputs: List<List<Symbol>>, fit: Fit) -> List<List<Int>?> {
  problem = Problem { inputs, costs: [1, 1, 1] }
  match fit {
    :with_gaps => routes_with_gaps(inputs, Index(line, 4))
    :unbroken => unbroken_routes(inputs, line, trie_with_line(problem, line, 4))
  }
}

test "with gaps, an input stops at the first stations that serve it" {
  found = routes([0, 3, 1, 0, 1], [[0, 1], [1, 1, 0], [], [2]], :with_gaps)
  expect found[0] == [0, 2] and found[1] is none and found[2] == [] and found[3] is none
}

test "a station whose symbol no input has breaks a run" {
  expect routes([0, 3, 1], [[0, 1]], :unbroken)[0] is none
  expect routes([0, 3, 1, 0, 1], [[0, 1]], :unbroken)[0] == [3, 4]
}

test "a run is found just when the line has it" (standing: Word, words: Words) {
  line = to_steps(standing)
  inputs = to_inputs(words)
  for i, found in routes(line, inputs, :unbroken) {
    expect (found is not none) == has_run(line, inputs[i])
    if found is some(route) { expect route.map(station => line[station]) == inputs[i] }
  }
}
