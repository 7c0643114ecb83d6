// Every prefix of every input, with Aho and Corasick's links from each to its suffixes. That finds
// all the overlaps without comparing the inputs in pairs.

import ../problem { Problem, Symbol }

// The node of the empty prefix.
pub const root = 0

pub data Node {
  size: Int,
  cost: Int,
  // This prefix without its last symbol.
  parent: Int,
  // The longest other node that this one ends with.
  suffix: Int,
}

// `ends` has the node for the whole of each input.
pub data Trie { nodes: List<Node>, ends: List<Int> }

pub fn Trie.new(problem: Problem) -> Trie {
  var nodes: List<Node> = [Node { size: 0, cost: 0, parent: root, suffix: root }]
  var children = Map<(Int, Symbol), Int>(), ends = List.filled(problem.inputs.size, root)

  // The inputs grow together, so that a node's suffixes are all there before it is.
  var growing = List.filled_by(problem.inputs.size, i => i), size = 0
  while not growing.is_empty() {
    size += 1
    growing.retain(i => problem.inputs[i].size >= size)
    for i in growing {
      (parent, symbol) = (ends[i], problem.inputs[i][size - 1])
      ends[i] = children.get_or_insert((parent, symbol), nodes.size)
      if ends[i] == nodes.size {
        suffix = suffix_of_child(nodes, children, parent, symbol)
        nodes.push(Node { size, cost: nodes[parent].cost + problem.costs[symbol], parent, suffix })
      }
    }
  }

  Trie { nodes, ends }
}

fn suffix_of_child(
  nodes: [Node],
  children: Map<(Int, Symbol), Int>,
  parent: Int,
  symbol: Symbol,
) -> Int {
  var node = parent
  while node != root {
    node = nodes[node].suffix
    if children.get((node, symbol)) is some(child) { return child }
  }

  root
}

// The nodes that an input starts with, from the whole input down to its first symbol.
pub fn Trie.prefixes(self, input: Int) -> List<Int> { @path(input, node => node.parent) }

// The nodes that an input ends with, from the whole input down. The root is left out.
pub fn Trie.suffixes(self, input: Int) -> List<Int> { @path(input, node => node.suffix) }

fn Trie.path(self, input: Int, link: fn(Node) -> Int) -> List<Int> {
  var path = List<Int>(), node = @ends[input]
  while node != root {
    path.push(node)
    node = link(@nodes[node])
  }

  path
}
