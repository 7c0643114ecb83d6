part of overlaps

pub spec fn Group.is_real(self, problem: Problem, overlap: Overlap) -> Bool {
  overlap.size > 0
    and overlap.cost >= 0
    and (every b in overlap.starters { 0 <= b < @pieces.size })
    and every a in overlap.enders {
      word = @word(problem, a)
      0 <= a < @pieces.size
        and overlap.size < word.size
        and overlap.cost == price_of(problem, word[word.size - overlap.size..])
        and every b in overlap.starters { overlap_by(word, @word(problem, b), overlap.size) }
    }
}

pub spec fn Group.lists_overlaps(self, problem: Problem, a: Int, b: Int) -> Bool {
  every size in 1..@word(problem, a).size {
    if overlap_by(@word(problem, a), @word(problem, b), size) {
      any overlap in @overlaps { overlap.size == size and overlap.links(a, b) }
    }
  }
}

pub spec fn are_in_order(overlaps: [Overlap]) -> Bool {
  every later, worse in overlaps {
    every k in 0..later {
      (overlaps[k].cost, overlaps[k].size) >= (worse.cost, worse.size)
    }
  }
}

pub spec fn Group.costs_fit(self) -> Bool {
  @pieces.size <= max_size
    and (every piece in @pieces { piece.cost >= 0 })
    and @pieces.sum(piece => piece.cost) <= Int.max_value()
    and every overlap in @overlaps { @can_save(overlap) }
}

pub spec fn Group.can_save(self, overlap: Overlap) -> Bool {
  every p, piece in @pieces {
    if overlap.enders.has(p) or overlap.starters.has(p) { overlap.cost <= piece.cost }
  }
}

pub spec fn Group.has_pieces(self, homes: [Home]) -> Bool {
  every b, piece in @pieces {
    is_piece(homes, piece.input) and every a in 0..b { @pieces[a].input != piece.input }
  }
}

pub spec fn do_overlap(problem: Problem, a: Int, b: Int) -> Bool {
  opaque

  any size in 1..=problem.input(b).size { overlap_by(problem.input(a), problem.input(b), size) }
}

pub spec fn are_apart(problem: Problem, one: Group, other: Group) -> Bool {
  every a in one.pieces {
    every b in other.pieces {
      a.input != b.input
        and not do_overlap(problem, a.input, b.input)
        and not do_overlap(problem, b.input, a.input)
    }
  }
}

// Splitting the pieces into groups.

spec fn are_linked(linked: UnionFind, a: Int, b: Int) -> Bool {
  linked.smallest_in_set(a) == linked.smallest_in_set(b)
}

spec fn is_linked_at(linked: UnionFind, first_ender: Map<Int, Int>, input: Int, node: Int) -> Bool {
  first_ender.get(node) is some(first) and are_linked(linked, input, first)
}

spec fn has_linked_ends(
  trie: Trie,
  linked: UnionFind,
  first_ender: Map<Int, Int>,
  input: Int,
) -> Bool {
  every node in 1..trie.nodes.size {
    if ends_with(trie.problem.input(input), trie.word(node)) {
      is_linked_at(linked, first_ender, input, node)
    }
  }
}

proof fn an_overlap_is_a_node(trie: Trie, a: Int, b: Int, prefixes: [Int]) {
  spec word = trie.problem.input(b)

  require prefixes.size == word.size,
    every k, node in prefixes { trie.word(node) == word[..word.size - k] }

  claim if do_overlap(trie.problem, a, b) {
    any node in prefixes { ends_with(trie.problem.input(a), trie.word(node)) }
  }

  prove every size in 1..=word.size { trie.word(prefixes[word.size - size]) == word[..size] }
}

spec fn are_rising(numbers: [Int]) -> Bool {
  every later in 0..numbers.size {
    every k in 0..later { numbers[k] < numbers[later] }
  }
}

spec fn are_parts(inputs: [Int], labels: [Int], parts: [List<Int>]) -> Bool {
  every g, part in parts {
    part.size > 0 and are_rising(part) and every a in part {
      inputs.has(a) and every earlier in 0..g {
        every b in parts[earlier] { labels.get(a) != labels.get(b) }
      }
    }
  }
}

spec fn Group.has_inputs(self, inputs: [Int]) -> Bool {
  @pieces.size == inputs.size and every p, piece in @pieces { piece.input == inputs[p] }
}

proof fn parts_are_groups(
  problem: Problem,
  homes: [Home],
  inputs: [Int],
  labels: [Int],
  parts: [List<Int>],
  groups: [Group],
) {
  require are_parts(inputs, labels, parts),
    groups.size == parts.size,
    every input in inputs { is_piece(homes, input) }
  require every g, group in groups { group.is_for(problem) and group.has_inputs(parts[g]) }
  require every a in inputs {
    every b in inputs {
      if do_overlap(problem, a, b) { labels.get(a) == labels.get(b) }
    }
  }

  claim are_groups(problem, homes, groups)
}

proof fn order_is_free(problem: Problem, homes: [Home], groups: [Group], sorted: [Group]) {
  require are_groups(problem, homes, groups), is_permutation(sorted, groups)
  claim are_groups(problem, homes, sorted)
}

// Listing one group's overlaps.

spec fn is_proper_ending(trie: Trie, node: Int, input: Int) -> Bool {
  trie.word(node).size < trie.problem.input(input).size
    and ends_with(trie.problem.input(input), trie.word(node))
}

spec fn is_beginning(trie: Trie, node: Int, input: Int) -> Bool {
  (start, word) = (trie.word(node), trie.problem.input(input))
  start.size <= word.size and word[..start.size] == start
}

spec fn is_at_node(trie: Trie, inputs: [Int], node: Int, overlap: Overlap) -> Bool {
  0 < node < trie.nodes.size
    and overlap.size == trie.nodes[node].size
    and overlap.cost == trie.nodes[node].cost
    and (every a in overlap.enders {
      0 <= a < inputs.size and is_proper_ending(trie, node, inputs[a])
    })
    and every b in overlap.starters { 0 <= b < inputs.size and is_beginning(trie, node, inputs[b]) }
}

spec fn are_at_nodes(trie: Trie, inputs: [Int], by_node: Map<Int, Overlap>) -> Bool {
  every node, overlap in by_node { is_at_node(trie, inputs, node, overlap) }
}

spec fn is_ender(by_node: Map<Int, Overlap>, node: Int, piece: Int) -> Bool {
  by_node.get(node) is some(overlap) and overlap.enders.has(piece)
}

spec fn is_starter(by_node: Map<Int, Overlap>, node: Int, piece: Int) -> Bool {
  if by_node.get(node) is some(overlap) { overlap.starters.has(piece) } else { true }
}

spec fn has_enders(trie: Trie, inputs: [Int], by_node: Map<Int, Overlap>, count: Int) -> Bool {
  every piece in 0..min(count, inputs.size) {
    every node in 1..trie.nodes.size {
      if is_proper_ending(trie, node, inputs[piece]) { is_ender(by_node, node, piece) }
    }
  }
}

spec fn has_start(
  trie: Trie,
  by_node: Map<Int, Overlap>,
  input: Int,
  piece: Int,
  size: Int,
) -> Bool {
  any node in 1..trie.nodes.size {
    trie.word(node).size == size
      and is_beginning(trie, node, input)
      and is_starter(by_node, node, piece)
  }
}

spec fn has_starters(trie: Trie, inputs: [Int], by_node: Map<Int, Overlap>, count: Int) -> Bool {
  every piece in 0..min(count, inputs.size) {
    every size in 1..=trie.problem.input(inputs[piece]).size {
      has_start(trie, by_node, inputs[piece], piece, size)
    }
  }
}

spec fn has_just_values(overlaps: [Overlap], by_node: Map<Int, Overlap>) -> Bool {
  (every _, overlap in by_node { overlaps.has(overlap) }) and every overlap in overlaps {
    any _, value in by_node { value == overlap }
  }
}

proof fn a_node_is_real(trie: Trie, inputs: [Int], group: Group, node: Int, overlap: Overlap) {
  require group.has_inputs(inputs), is_at_node(trie, inputs, node, overlap)
  claim group.is_real(trie.problem, overlap)
  claim every p, piece in group.pieces {
    if overlap.enders.has(p) or overlap.starters.has(p) {
      overlap.cost <= price_of(trie.problem, trie.problem.input(piece.input))
    }
  } by {
    trie.problem.parts_cost_less(piece.input, trie.problem.input(piece.input).size - overlap.size)
  }
}

proof fn an_overlap_is_listed(
  trie: Trie,
  inputs: [Int],
  by_node: Map<Int, Overlap>,
  group: Group,
  a: Int,
  b: Int,
) {
  require are_at_nodes(trie, inputs, by_node), has_enders(trie, inputs, by_node, inputs.size)
  require has_starters(trie, inputs, by_node, inputs.size), has_just_values(group.overlaps, by_node)
  require group.has_inputs(inputs), 0 <= a < inputs.size, 0 <= b < inputs.size
  claim group.lists_overlaps(trie.problem, a, b)

  prove every size in 1..group.word(trie.problem, a).size {
    if overlap_by(group.word(trie.problem, a), group.word(trie.problem, b), size) {
      any _, overlap in by_node { overlap.size == size and overlap.links(a, b) }
    }
  } by {
    prove has_start(trie, by_node, inputs[b], b, size)
  }
}

proof fn pieces_cost_less(problem: Problem, pieces: [Piece], end: Int) {
  require 0 <= end <= problem.inputs.size,
    every p, piece in pieces {
      0 <= piece.input < end
        and piece.cost == price_of(problem, problem.input(piece.input))
        and every earlier in 0..p { pieces[earlier].input < piece.input }
    }

  claim pieces.size <= end
    and pieces.sum(piece => piece.cost)
      <= problem.inputs[..end].sum(input => price_of(problem, input))

  if pieces.last() is some(last) {
    pieces_cost_less(problem, pieces[..pieces.size - 1], last.input)
  }
}

proof fn nodes_give_all_overlaps(
  trie: Trie,
  inputs: [Int],
  by_node: Map<Int, Overlap>,
  group: Group,
) {
  require are_at_nodes(trie, inputs, by_node), has_enders(trie, inputs, by_node, inputs.size)
  require has_starters(trie, inputs, by_node, inputs.size), has_just_values(group.overlaps, by_node)
  require inputs.size > 0, group.has_inputs(inputs), are_in_order(group.overlaps)
  require every piece in group.pieces {
    piece.cost == price_of(trie.problem, trie.problem.input(piece.input))
  }

  require are_rising(inputs), every input in inputs { 0 <= input < trie.ends.size }
  claim group.is_for(trie.problem)

  prove group.pieces.sum(piece => piece.cost) <= trie.problem.total() by {
    pieces_cost_less(trie.problem, group.pieces, trie.ends.size)
  }

  prove every node, overlap in by_node {
    group.is_real(trie.problem, overlap) and group.can_save(overlap)
  } by {
    a_node_is_real(trie, inputs, group, node, overlap)
  }

  prove every a in 0..inputs.size {
    every b in 0..inputs.size { group.lists_overlaps(trie.problem, a, b) }
  } by {
    an_overlap_is_listed(trie, inputs, by_node, group, a, b)
  }
}
