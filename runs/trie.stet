// Every prefix of every input, with Aho and Corasick's links from each to its suffixes. That finds
// all the overlaps without comparing the inputs in pairs.

import ../problem { Problem, Symbol, price_of }
import ./proofs/words { ends_with }

part proofs/trie

// The node of the empty prefix.
pub const root = 0

pub data Node {
  word: ProofOnly<List<Symbol>>,
  size: Int,
  cost: Int,
  // This prefix without its last symbol.
  parent: Int,
  // The longest other node that this one ends with.
  suffix: Int,
}

// `ends` has the node for the whole of each input.
pub type Trie {
  pub readonly problem: ProofOnly<Problem>,
  pub readonly nodes: List<Node>,
  pub readonly ends: List<Int>,
}
  claim is_linked_tree(@problem, @nodes) and @ends.size == @problem.inputs.size
  claim every i, end in @ends {
    0 <= end < @nodes.size and i < @problem.inputs.size and @nodes[end].word == @problem.inputs[i]
  }

pub spec fn Trie.word(self, node: Int) -> List<Int> {
  if 0 <= node < @nodes.size { @nodes[node].word } else { [] }
}

pub fn Trie.new(problem: Problem) -> Trie {
  claim never panics
  claim result.problem == problem

  inputs = problem.inputs
  var nodes: List<Node> = [
    Node { word: proof_only([]), size: 0, cost: 0, parent: root, suffix: root },
  ]
  var children = Map<(Int, Symbol), Int>(), ends = List.filled(inputs.size, root)

  // The inputs grow together, so that a node's suffixes are all there before it is.
  var growing = List.filled_by(inputs.size, i => i), size = 0
  while not growing.is_empty() {
    decreases inputs.sum(input => input.size) + 1 - size
    invariant size >= 0
      and ends.size == inputs.size
      and is_under_way(problem, nodes, children, size)
    invariant lists_inputs(problem, growing, size)
    invariant every i, input in inputs { has_reached(nodes, ends[i], input, size) }

    size += 1
    keep_long_inputs(problem, edit growing, size)
    for turn, i in growing {
      invariant ends.size == inputs.size and is_under_way(problem, nodes, children, size)
      invariant every j, input in inputs {
        has_reached(
          nodes,
          ends[j],
          input,
          if j < (growing.get(turn) else inputs.size) { size } else { size - 1 },
        )
      }

      prove inputs[i][..size] == inputs[i][..size - 1] + [inputs[i][size - 1]]
      prove every j in i + 1..(growing.get(turn + 1) else inputs.size) { inputs[j].size < size }
      proof problem.parts_cost_less(i, size)
      ends[i] = child_of(problem, edit nodes, edit children, ends[i], inputs[i][size - 1])
    }
  }

  proof unfold is_under_way(problem, nodes, children, size)
  Trie { problem: proof_only(problem), nodes, ends }
}

// These are the inputs that have at least `size` steps, in order.
spec fn lists_inputs(problem: Problem, listed: [Int], size: Int) -> Bool {
  (every i in listed {
    0 <= i < problem.inputs.size and problem.inputs[i].size >= size
  })
    and (every i, input in problem.inputs { input.size < size or listed.has(i) })
    and every later in 0..listed.size {
      every turn in 0..later { listed[turn] < listed[later] }
    }
}

fn keep_long_inputs(problem: Problem, edit listed: List<Int>, size: Int) {
  proved require lists_inputs(problem, listed, size - 1)
  claim lists_inputs(problem, listed, size)

  listed.retain(i => problem.inputs[i].size >= size)
}

// Adds the child if it's new.
fn child_of(
  problem: Problem,
  edit nodes: List<Node>,
  edit children: Map<(Int, Symbol), Int>,
  parent: Int,
  symbol: Symbol,
) -> Int {
  spec word = (old nodes)[parent].word + [symbol]

  proved require 0 <= parent < nodes.size and is_under_way(problem, nodes, children, word.size)
  proved require price_of(problem, word) <= Int.max_value()
  claim is_under_way(problem, nodes, children, word.size)
  claim 0 <= result < nodes.size and nodes[result].word == word
  claim nodes.size >= old nodes.size and every n, node in old nodes { nodes[n].word == node.word }

  proof unfold is_under_way(problem, nodes, children, word.size)
  child = children.get_or_insert((parent, symbol), nodes.size)
  if child == nodes.size {
    added = Node {
      word: proof_only(word),
      size: nodes[parent].size + 1,
      cost: nodes[parent].cost + problem.costs[symbol],
      parent,
      suffix: suffix_of_child(proof_only(problem), nodes, children, parent, symbol),
    }

    proof no_child_no_ending(problem, nodes, old children, nodes[parent].word, symbol, parent)
    proof one_more_node(problem, nodes, added, symbol)
    nodes.push(added)
    prove lists_children(nodes, children) and has_only_children(nodes, children, nodes.size)
  }

  child
}

fn suffix_of_child(
  problem: ProofOnly<Problem>,
  nodes: [Node],
  children: Map<(Int, Symbol), Int>,
  parent: Int,
  symbol: Symbol,
) -> Int {
  spec word = nodes[parent].word

  proved require 0 <= parent < nodes.size and is_tree(problem, nodes) and has_suffixes(nodes)
  proved require lists_children(nodes, children) and has_only_children(nodes, children, parent)
  claim is_longest_ending(nodes, word + [symbol], result)

  var node = parent
  while node != root {
    decreases node
    invariant every other in nodes {
      if nodes[node].size < other.size <= word.size { not ends_with(word + [symbol], other.word) }
    }

    proof suffix_skips_no_parent(problem, nodes, word, symbol, node)
    node = nodes[node].suffix
    proof words.endings_grow(word, symbol, nodes[node].word, symbol)
    if children.get((node, symbol)) is some(child) { return child }
    proof no_child_no_ending(problem, nodes, children, word, symbol, node)
  }

  root
}

// The nodes that an input starts with, from the whole input down to its first symbol.
pub fn Trie.prefixes(self, input: Int) -> List<Int> {
  spec word = @problem.inputs[input]

  require 0 <= input < @ends.size
  claim result.size == word.size
  claim every k, node in result {
    0 < node < @nodes.size and @word(node) == word[..word.size - k]
  }

  var path = List<Int>(), node = @ends[input]
  while node != root {
    decreases node
    invariant 0 <= node < @nodes.size
      and path.size <= word.size
      and @word(node) == word[..word.size - path.size]

    path.push(node)
    node = @nodes[node].parent
  }

  path
}

// The nodes that an input ends with, from the whole input down. The root is left out.
pub fn Trie.suffixes(self, input: Int) -> List<Int> {
  spec word = @problem.inputs[input]

  require 0 <= input < @ends.size
  claim every node in result { 0 < node < @nodes.size and ends_with(word, @word(node)) }
  claim every node in 1..@nodes.size {
    if ends_with(word, @word(node)) { result.has(node) }
  }

  var path = List<Int>(), node = @ends[input]
  while node != root {
    decreases node
    invariant every other in node + 1..@nodes.size {
      if ends_with(word, @word(other)) { path.has(other) }
    }

    proof @suffix_has_the_rest(word, node)
    path.push(node)
    node = @nodes[node].suffix
  }

  path
}
