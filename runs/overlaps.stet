// Works out how the inputs can share symbols when runs are unbroken.
//
// An input that lies inside another comes for free. The others are the pieces, and a cheapest
// master is some order of the pieces, with each overlapping the one before as far as it can.

import graph { UnionFind }
import ./trie { Trie, root }

// An input lies `offset` symbols into the input `host`. A piece is its own host.
pub data Home { host: Int, offset: Int }

pub fn find_homes(trie: Trie) -> List<Home> {
  // Where each node's symbols have been seen, in the pieces so far.
  var sightings = List<Home?>.filled(trie.nodes.size, none)
  var homes = List.filled_by(trie.ends.size, input => Home { host: input, offset: 0 })
  inputs = List.filled_by(trie.ends.size, input => input)
  for input in inputs.sorted_by(input => -trie.nodes[trie.ends[input]].size) {
    if sightings[trie.ends[input]] is some(home) {
      homes[input] = home
      continue
    }

    sightings[root] = homes[input]
    for prefix in trie.prefixes(input) {
      var node = prefix
      while sightings[node] is none {
        sightings[node] = Home {
          host: input,
          offset: trie.nodes[prefix].size - trie.nodes[node].size,
        }

        node = trie.nodes[node].suffix
      }
    }
  }

  homes
}

pub data Piece { input: Int, cost: Int }

// Some symbols that each of the `enders` ends with and each of the `starters` starts with. Those
// are indexes of a group's pieces, and one piece may be in both lists.
pub data Overlap { size: Int, cost: Int, enders: List<Int> = [], starters: List<Int> = [] }

// Pieces that overlap no piece outside the group, so they can be put in order by themselves. The
// overlaps that save the most come first, and among equals the longest.
pub data Group { pieces: List<Piece>, overlaps: List<Overlap> }

pub fn find_groups(trie: Trie, homes: [Home]) -> List<Group> {
  inputs = List.filled_by(homes.size, input => input).filter(input => homes[input].host == input)
  var linked = UnionFind(), first_ender = Map<Int, Int>()
  for input in inputs {
    for node in trie.suffixes(input) {
      _ = linked.union(input, first_ender.get_or_insert(node, input))
    }
  }

  for input in inputs {
    for node in trie.prefixes(input) {
      if first_ender.get(node) is some(ender) { _ = linked.union(input, ender) }
    }
  }

  inputs.group_by(input => linked.find(input)).map((_, members) => Group(trie, members))
}

fn Group.new(trie: Trie, inputs: [Int]) -> Group {
  var by_node = Map<Int, Overlap>()
  for piece, input in inputs {
    for node in trie.suffixes(input) {
      if node == trie.ends[input] { continue }
      overlap = Overlap { size: trie.nodes[node].size, cost: trie.nodes[node].cost }
      by_node.get_or_insert(node, overlap).enders.push(piece)
    }
  }

  for piece, input in inputs {
    for node in trie.prefixes(input) {
      if edit by_node.get(node) is some(overlap) { overlap.starters.push(piece) }
    }
  }

  Group {
    pieces: inputs.map(input => Piece { input, cost: trie.nodes[trie.ends[input]].cost }),
    overlaps: by_node.values().sorted_by(overlap => (-overlap.cost, -overlap.size)),
  }
}

// For each piece, how many symbols it shares with the one after it in `order`.
pub fn Group.shared_sizes(self, order: [Int]) -> List<Int> {
  var next = List<Int?>.filled(@pieces.size, none), sizes = List.filled(@pieces.size, 0)
  for turn in 1..order.size { next[order[turn - 1]] = order[turn] }
  for overlap in @overlaps {
    starters = Set.of(overlap.starters)
    for ender in overlap.enders {
      if next[ender] is some(piece) and starters.has(piece) {
        sizes[ender] = max(sizes[ender], overlap.size)
      }
    }
  }

  sizes
}
