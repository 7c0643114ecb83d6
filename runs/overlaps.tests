import ../support/model { Words, has_run, to_inputs }

fn trie_of(inputs: [List<Int>]) -> Trie { Trie(Problem { inputs, costs: [1, 10, 100] }) }

fn longest_overlap(first: [Int], second: [Int]) -> Int {
  for size in reverse 1..min(first.size, second.size) {
    if first.last_items(size) == second[..size] { return size }
  }

  0
}

test "each input lies in a piece, and no piece lies in another" (words: Words) {
  inputs = to_inputs(words)
  homes = find_homes(trie_of(inputs))
  for i, home in homes {
    expect inputs[home.host][home.offset..home.offset + inputs[i].size] == inputs[i]
    expect homes[home.host].host == home.host
    for other in homes {
      expect other.host == home.host or not has_run(inputs[other.host], inputs[home.host])
    }
  }
}

test "a group has its pieces' longest overlaps, and none reaches outside it" (words: Words) {
  inputs = to_inputs(words)
  trie = trie_of(inputs)
  groups = find_groups(trie, find_homes(trie))
  for group in groups {
    for other in groups {
      for a, first in group.pieces {
        for b, second in other.pieces {
          found = if group == other { group.shared_sizes([a, b])[a] } else { 0 }
          expect found == longest_overlap(inputs[first.input], inputs[second.input])
        }
      }
    }
  }
}

test "overlaps are in order of what they save" {
  trie = trie_of([[2, 0, 1], [0, 1, 2]])
  expect find_groups(trie, find_homes(trie))[0].overlaps == [
    Overlap { size: 1, cost: 100, enders: [1], starters: [0] },
    Overlap { size: 2, cost: 11, enders: [0], starters: [1] },
  ]
}
