part of overlaps

// Each node that's been seen has had its suffix seen too, unless that's `pending`.
spec fn has_seen_suffixes(trie: Trie, sightings: [Home?], pending: Int) -> Bool {
  sightings.size == trie.nodes.size and every n, node in trie.nodes {
    sightings[n] is none or node.suffix == pending or is_seen(sightings, node.suffix)
  }
}

spec fn is_seen(sightings: [Home?], node: Int) -> Bool {
  0 <= node < sightings.size and sightings[node] is not none
}

spec fn has_seen_inside(trie: Trie, sightings: [Home?], input: Int) -> Bool {
  every node in 0..trie.nodes.size {
    if lies_in(trie.word(node), trie.problem.input(input)) { is_seen(sightings, node) }
  }
}

// The only changes are new sightings in `host`.
spec fn only_adds(before: [Home?], after: [Home?], host: Int) -> Bool {
  before.size == after.size and every node, sighting in after {
    sighting == before[node] or (sighting is some(home) and home.host == host)
  }
}

// Each new sighting is where its node's symbols really are in `host`.
spec fn adds_true_offsets(trie: Trie, before: [Home?], after: [Home?], host: Int) -> Bool {
  before.size == after.size and every node, sighting in after {
    sighting == before[node]
      or (sighting is some(home)
        and lies_at(trie.word(node), trie.problem.input(host), home.offset))
  }
}

proof fn endings_are_seen(trie: Trie, sightings: [Home?], word: [Int], node: Int) {
  require has_seen_suffixes(trie, sightings, -1),
    is_seen(sightings, node),
    ends_with(word, trie.word(node))
  decreases node
  claim every other in 0..=node {
    if ends_with(word, trie.word(other)) { is_seen(sightings, other) }
  }

  if node != root {
    trie.suffix_has_the_rest(word, node)
    endings_are_seen(trie, sightings, word, trie.nodes[node].suffix)
  }
}

proof fn insides_are_seen(trie: Trie, sightings: [Home?], input: Int, prefixes: [Int]) {
  spec word = trie.problem.input(input)

  require has_seen_suffixes(trie, sightings, -1),
    is_seen(sightings, root),
    prefixes.size == word.size
  require every k, node in prefixes {
    is_seen(sightings, node) and trie.word(node) == word[..word.size - k]
  }

  claim has_seen_inside(trie, sightings, input)

  prove every end in 1..=word.size {
    every other in 0..trie.nodes.size {
      if ends_with(word[..end], trie.word(other)) { is_seen(sightings, other) }
    }
  } by {
    endings_are_seen(trie, sightings, word[..end], prefixes[word.size - end])
  }
}

// Every input is there once, and none is shorter than a later one.
spec fn is_longest_first(problem: Problem, order: [Int]) -> Bool {
  (every input in order { 0 <= input < problem.inputs.size })
    and (every input in 0..problem.inputs.size { order.has(input) })
    and every later in 0..order.size {
      every turn in 0..later {
        order[turn] != order[later]
          and problem.input(order[turn]).size >= problem.input(order[later]).size
      }
    }
}

proof fn no_piece_is_inside_another(problem: Problem, order: [Int], homes: [Home]) {
  require is_longest_first(problem, order), homes.size == problem.inputs.size
  require every later in 0..order.size {
    every turn in 0..later { is_not_inside(problem, homes, order[later], order[turn]) }
  }

  claim are_homes(problem, homes)
}

// Each node that lists an input ends with it, and it's one of the first `count`.
spec fn are_endings(trie: Trie, inputs: [Int?], count: Int) -> Bool {
  inputs.size == trie.nodes.size and every node, found in inputs {
    if found is some(input) {
      0 <= input < count and ends_with(trie.word(node), trie.problem.input(input))
    }
  }
}
