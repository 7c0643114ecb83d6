// Works out how the inputs can share symbols when runs are unbroken.
//
// An input that lies inside another comes for free. The others are the pieces, and a cheapest
// master is some order of the pieces, with each overlapping the one before as far as it can.

import graph { UnionFind }
import ../problem { Problem }
import ./proofs/words { ends_with, lies_in }
import ./trie { Trie, root }

part proofs/overlaps

// An input lies `offset` symbols into the input `host`. A piece is its own host.
pub data Home { host: Int, offset: Int }

pub spec fn is_piece(homes: [Home], input: Int) -> Bool {
  0 <= input < homes.size and homes[input].host == input
}

spec fn is_not_inside(problem: Problem, homes: [Home], a: Int, b: Int) -> Bool {
  not (is_piece(homes, a) and is_piece(homes, b) and lies_in(problem.input(a), problem.input(b)))
}

// No piece lies inside another.
pub spec fn are_homes(problem: Problem, homes: [Home]) -> Bool {
  homes.size == problem.inputs.size and every a in 0..homes.size {
    every b in 0..homes.size { a == b or is_not_inside(problem, homes, a, b) }
  }
}

pub fn find_homes(trie: Trie) -> List<Home> {
  claim are_homes(trie.problem, result)

  // Where each node's symbols have been seen, in the pieces so far.
  var sightings = List<Home?>.filled(trie.nodes.size, none)
  var homes = List.filled_by(trie.ends.size, input => Home { host: input, offset: 0 })
  order = longest_first(trie)
  for turn, input in order {
    invariant homes.size == trie.ends.size and has_seen_suffixes(trie, sightings, -1)
    invariant every sighting in sightings {
      if sighting is some(home) {
        any done in 0..turn { order[done] == home.host }
      }
    }

    invariant every done in 0..turn {
      if is_piece(homes, order[done]) { has_seen_inside(trie, sightings, order[done]) }
    }

    invariant every later in 0..turn {
      every done in 0..later {
        is_not_inside(trie.problem, homes, order[later], order[done])
      }
    }

    prove trie.word(trie.ends[input]) == trie.problem.input(input)
    if sightings[trie.ends[input]] is some(home) {
      homes[input] = home
    } else {
      look_inside(trie, input, edit sightings)
    }
  }

  proof no_piece_is_inside_another(trie.problem, order, homes)
  homes
}

fn longest_first(trie: Trie) -> List<Int> {
  claim is_longest_first(trie.problem, result)

  sizes = trie.ends.map(end => trie.nodes[end].size)
  var order = List.filled_by(sizes.size, input => input)
  order.sort_with((a, b) => sizes[a] > sizes[b])
  order
}

fn look_inside(trie: Trie, host: Int, edit sightings: [Home?]) {
  proved require has_seen_suffixes(trie, sightings, -1)
  claim has_seen_suffixes(trie, sightings, -1) and only_adds(old sightings, sightings, host)
  claim has_seen_inside(trie, sightings, host)

  sightings[root] = Home { host, offset: 0 }
  prefixes = trie.prefixes(host)
  for turn, prefix in prefixes {
    invariant has_seen_suffixes(trie, sightings, -1) and only_adds(old sightings, sightings, host)
    invariant is_seen(sightings, root)
      and every done in 0..turn { is_seen(sightings, prefixes[done]) }

    var node = prefix
    while sightings[node] is none {
      invariant node >= 0
        and has_seen_suffixes(trie, sightings, node)
        and only_adds(old sightings, sightings, host)
      invariant is_seen(sightings, root)
        and every done in 0..turn { is_seen(sightings, prefixes[done]) }
      invariant node == prefix or is_seen(sightings, prefix)

      sightings[node] = Home { host, offset: trie.nodes[prefix].size - trie.nodes[node].size }
      node = trie.nodes[node].suffix
    }
  }

  proof insides_are_seen(trie, sightings, host, prefixes)
}

pub data Piece { input: Int, cost: Int }

// Some symbols that each of the `enders` ends with and each of the `starters` starts with. Those
// are indexes of a group's pieces, and one piece may be in both lists.
pub data Overlap { size: Int, cost: Int, enders: List<Int> = [], starters: List<Int> = [] }

// Pieces that overlap no piece outside the group, so they can be put in order by themselves. The
// overlaps that save the most come first, and among equals the longest.
pub data Group { pieces: List<Piece>, overlaps: List<Overlap> }

pub fn find_groups(trie: Trie, homes: [Home]) -> List<Group> {
  inputs = List.filled_by(homes.size, input => input).filter(input => homes[input].host == input)
  var linked = UnionFind(), first_ender = Map<Int, Int>()
  for input in inputs {
    for node in trie.suffixes(input) {
      _ = linked.union(input, first_ender.get_or_insert(node, input))
    }
  }

  for input in inputs {
    for node in trie.prefixes(input) {
      if first_ender.get(node) is some(ender) { _ = linked.union(input, ender) }
    }
  }

  inputs.group_by(input => linked.find(input)).map((_, members) => Group(trie, members))
}

fn Group.new(trie: Trie, inputs: [Int]) -> Group {
  var by_node = Map<Int, Overlap>()
  for piece, input in inputs {
    for node in trie.suffixes(input) {
      if node == trie.ends[input] { continue }
      overlap = Overlap { size: trie.nodes[node].size, cost: trie.nodes[node].cost }
      by_node.get_or_insert(node, overlap).enders.push(piece)
    }
  }

  for piece, input in inputs {
    for node in trie.prefixes(input) {
      if edit by_node.get(node) is some(overlap) { overlap.starters.push(piece) }
    }
  }

  Group {
    pieces: inputs.map(input => Piece { input, cost: trie.nodes[trie.ends[input]].cost }),
    overlaps: by_node.values().sorted_by(overlap => (-overlap.cost, -overlap.size)),
  }
}

// For each piece, how many symbols it shares with the one after it in `order`.
pub fn Group.shared_sizes(self, order: [Int]) -> List<Int> {
  var next = List<Int?>.filled(@pieces.size, none), sizes = List.filled(@pieces.size, 0)
  for turn in 1..order.size { next[order[turn - 1]] = order[turn] }
  for overlap in @overlaps {
    starters = Set.of(overlap.starters)
    for ender in overlap.enders {
      if next[ender] is some(piece) and starters.has(piece) {
        sizes[ender] = max(sizes[ender], overlap.size)
      }
    }
  }

  sizes
}
