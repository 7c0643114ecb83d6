part of trie

spec fn is_child(nodes: [Node], child: Int, parent: Int, symbol: Int) -> Bool {
  0 <= parent < child < nodes.size and nodes[child].word == nodes[parent].word + [symbol]
}

spec fn last_symbol(node: Node) -> Int { node.word.last() else 0 }

// The nodes are different prefixes, from the shortest to the longest.
spec fn is_tree(problem: Problem, nodes: [Node]) -> Bool {
  nodes.size > 0
    and nodes[root].size == 0
    and nodes[root].suffix == root
    and (every node in nodes {
      node.size == node.word.size and node.cost == price_of(problem, node.word)
    })
    and (every n in 1..nodes.size { is_child(nodes, n, nodes[n].parent, last_symbol(nodes[n])) })
    and every n in 0..nodes.size {
      every earlier in 0..n {
        nodes[earlier].size <= nodes[n].size and nodes[earlier].word != nodes[n].word
      }
    }
}

// Of the nodes that are shorter than the word, and that it ends with.
spec fn is_longest_ending(nodes: [Node], word: [Int], found: Int) -> Bool {
  0 <= found < nodes.size
    and nodes[found].size < word.size
    and ends_with(word, nodes[found].word)
    and every other in nodes {
      if other.size < word.size and ends_with(word, other.word) { other.size <= nodes[found].size }
    }
}

spec fn has_suffixes(nodes: [Node]) -> Bool {
  every n in 1..nodes.size { is_longest_ending(nodes, nodes[n].word, nodes[n].suffix) }
}

spec fn lists_children(nodes: [Node], children: Map<(Int, Symbol), Int>) -> Bool {
  every n in 1..nodes.size { children.has((nodes[n].parent, last_symbol(nodes[n]))) }
}

// The map is right about the parents before `end`.
spec fn has_only_children(nodes: [Node], children: Map<(Int, Symbol), Int>, end: Int) -> Bool {
  every key, child in children {
    key.0 < nodes.size and (key.0 >= end or is_child(nodes, child, key.0, key.1))
  }
}

spec fn is_linked_tree(problem: Problem, nodes: [Node]) -> Bool {
  opaque

  claim if result {
    nodes.size > 0 and nodes[root].suffix == root and every n, node in nodes {
      node.size == node.word.size
        and node.cost == price_of(problem, node.word)
        and (node.size == 0) == (n == root)
    }
  }

  is_tree(problem, nodes) and has_suffixes(nodes)
}

spec fn is_under_way(
  problem: Problem,
  nodes: [Node],
  children: Map<(Int, Symbol), Int>,
  size: Int,
) -> Bool {
  opaque

  is_tree(problem, nodes)
    and has_suffixes(nodes)
    and lists_children(nodes, children)
    and has_only_children(nodes, children, nodes.size)
    and every node in nodes { node.size <= size }
}

// The node has as much of the input as fits in `size`.
spec fn has_reached(nodes: [Node], node: Int, input: [Int], size: Int) -> Bool {
  size >= 0 and 0 <= node < nodes.size and nodes[node].word == input[..min(size, input.size)]
}

// Going to a node's suffix skips no ending of a word.
proof fn suffix_is_next(problem: Problem, nodes: [Node], word: [Int], node: Int) {
  require is_tree(problem, nodes),
    has_suffixes(nodes),
    0 < node < nodes.size,
    ends_with(word, nodes[node].word)
  claim 0 <= nodes[node].suffix < node and nodes[nodes[node].suffix].size < nodes[node].size
  claim ends_with(word, nodes[nodes[node].suffix].word)
  claim every other in nodes {
    if other.size < nodes[node].size and ends_with(word, other.word) {
      other.size <= nodes[nodes[node].suffix].size
    }
  }
}

// An ending of a new child is the child of an ending of its parent.
proof fn no_child_no_ending(
  problem: Problem,
  nodes: [Node],
  children: Map<(Int, Symbol), Int>,
  word: [Int],
  symbol: Symbol,
  node: Int,
) {
  require is_tree(problem, nodes), lists_children(nodes, children), 0 <= node < nodes.size
  require ends_with(word, nodes[node].word), not children.has((node, symbol))
  claim every n, other in nodes {
    if other.size == nodes[node].size + 1 { not ends_with(word + [symbol], other.word) }
  } by {
    prove is_child(nodes, n, other.parent, last_symbol(other))
  }
}

proof fn suffix_skips_no_parent(
  problem: Problem,
  nodes: [Node],
  word: [Int],
  symbol: Int,
  node: Int,
) {
  spec suffix = nodes[node].suffix

  require is_tree(problem, nodes),
    has_suffixes(nodes),
    0 < node < nodes.size,
    ends_with(word, nodes[node].word)

  claim 0 <= suffix < node
    and ends_with(word, nodes[suffix].word)
    and nodes[suffix].size < nodes[node].size
  claim every n, other in nodes {
    if nodes[suffix].size + 1 < other.size <= nodes[node].size {
      not ends_with(word + [symbol], other.word)
    }
  } by {
    prove is_child(nodes, n, other.parent, last_symbol(other))
  }

  suffix_is_next(problem, nodes, word, node)
}

proof fn one_more_node(problem: Problem, nodes: [Node], added: Node, symbol: Int) {
  require is_tree(problem, nodes), has_suffixes(nodes), 0 <= added.parent < nodes.size
  require added.word == nodes[added.parent].word + [symbol], added.size == added.word.size
  require added.cost == nodes[added.parent].cost + problem.price(symbol)
  require every node in nodes { node.size <= added.size and node.word != added.word }
  require is_longest_ending(nodes, added.word, added.suffix)
  claim is_tree(problem, nodes + [added])
  claim has_suffixes(nodes + [added])
}

// What the other modules need of the links: a word's endings are a node and its suffix's endings.
pub proof fn Trie.suffix_has_the_rest(self, word: [Int], node: Int) {
  require 0 < node < @nodes.size, ends_with(word, @word(node))
  claim 0 <= @nodes[node].suffix < node and ends_with(word, @word(@nodes[node].suffix))
  claim every other in @nodes[node].suffix + 1..node { not ends_with(word, @word(other)) }

  suffix_is_next(@problem, @nodes, word, node)
}

pub proof fn Trie.words_differ(self) {
  claim every a in 0..@nodes.size {
    every b in 0..@nodes.size { a == b or @word(a) != @word(b) }
  }
}
