// Works out how the inputs can share symbols when runs are unbroken.
//
// An input that lies inside another comes for free. The others are the pieces, and a cheapest
// master is some order of the pieces, with each overlapping the one before as far as it can.

import graph { UnionFind }
import ../budget { times, unaffordable }
import ../problem { Problem, max_size, price_of }
import ./proofs/words { ends_with, lies_at, lies_in, overlap_by }
import ./trie { Trie, root }

part proofs/groups, proofs/overlaps

// An input lies `offset` symbols into the input `host`. A piece is its own host.
pub data Home { host: Int, offset: u32 }

pub spec fn is_piece(homes: [Home], input: Int) -> Bool {
  0 <= input < homes.size and homes[input].host == input
}

spec fn is_not_inside(problem: Problem, homes: [Home], a: Int, b: Int) -> Bool {
  not (is_piece(homes, a) and is_piece(homes, b) and lies_in(problem.input(a), problem.input(b)))
}

// No piece lies inside another.
pub spec fn are_homes(problem: Problem, homes: [Home]) -> Bool {
  homes.size == problem.inputs.size and every a in 0..homes.size {
    every b in 0..homes.size { a == b or is_not_inside(problem, homes, a, b) }
  }
}

pub fn find_homes(trie: Trie) -> List<Home> {
  claim never panics
  claim are_homes(trie.problem, result) and every home in result { 0 <= home.host < result.size }

  // Where each node's symbols have been seen, in the pieces so far.
  var sightings = List<Home?>.filled(trie.nodes.size, none)
  var homes = List.filled_by(trie.ends.size, input => Home { host: input, offset: 0 })
  order = longest_first(trie)
  for turn, input in order {
    invariant every sighting in sightings {
      if sighting is some(home) {
        any done in 0..turn { order[done] == home.host }
      }
    }

    invariant every done in 0..turn {
      if is_piece(homes, order[done]) { has_seen_inside(trie, sightings, order[done]) }
    }

    if sightings[trie.ends[input]] is some(home) {
      homes[input] = home
    } else {
      look_inside(trie, input, edit sightings)
    }
  }

  proof no_piece_is_inside_another(trie.problem, order, homes)
  homes
}

fn longest_first(trie: Trie) -> List<Int> {
  claim is_longest_first(trie.problem, result)

  sizes = trie.ends.map(end => trie.nodes[end].size)
  var order = List.filled_by(sizes.size, input => input)
  order.sort_with((a, b) => sizes[a] > sizes[b])
  order
}

// How far into the input `host` each of the inputs before it lies, if it's there at all.
pub fn offsets_in(trie: Trie, host: Size) -> List<Int?> {
  spec outer = trie.problem.input(host)

  require host < trie.ends.size
  claim result.size == host and every i, found in result {
    if found is some(offset) {
      lies_at(trie.problem.input(i), outer, offset)
    } else {
      not lies_in(trie.problem.input(i), outer)
    }
  }

  var sightings = List<Home?>.filled(trie.nodes.size, none)
  look_inside(trie, host, edit sightings)
  trie.ends[..host].map(end => sightings[end].map(home => Int(home.offset)))
}

// An input lies in another, from `start` to just before `end`.
pub data Span { input: Int, start: Int, end: Int }

pub spec fn Span.is_in(self, problem: Problem, host: Int) -> Bool {
  0 <= @input < host
    and lies_at(problem.input(@input), problem.input(host), @start)
    and @end == @start + problem.input(@input).size
}

// For each position of the input `host`, from the last to the first, the longest of the inputs
// before it that ends there, if any does.
pub fn spans_in(trie: Trie, host: Size) -> List<Span> {
  require host < trie.ends.size
  claim never panics
  claim every span in result { span.is_in(trie.problem, host) }

  longest = longest_endings(trie, host)
  var spans = List<Span>()
  for prefix in trie.prefixes(host) {
    invariant every span in spans { span.is_in(trie.problem, host) }

    input = longest[prefix] else continue
    end = trie.nodes[prefix].size
    spans.push(Span { input, start: end - trie.nodes[trie.ends[input]].size, end })
  }

  spans
}

// For each node, the longest of the first `count` inputs that it ends with.
fn longest_endings(trie: Trie, count: Size) -> List<Int?> {
  proved require count <= trie.ends.size
  claim are_endings(trie, result, count)

  var longest = List<Int?>.filled(trie.nodes.size, none)
  for input in 0..count { longest[trie.ends[input]] = input }

  for node in 1..longest.size {
    suffix = trie.nodes[node].suffix
    if longest[node] is none and longest[suffix] is some(input) {
      proof words.endings_nest(trie.word(node), trie.word(suffix), trie.problem.input(input))
      longest[node] = input
    }
  }

  longest
}

fn look_inside(trie: Trie, host: Int, edit sightings: [Home?]) {
  proved require has_seen_suffixes(trie, sightings, -1)
  claim has_seen_suffixes(trie, sightings, -1) and only_adds(old sightings, sightings, host)
  claim has_seen_inside(trie, sightings, host)
    and adds_true_offsets(trie, old sightings, sightings, host)

  sightings[root] = Home { host, offset: 0 }
  prefixes = trie.prefixes(host)
  for prefix in prefixes {
    invariant has_seen_suffixes(trie, sightings, -1) and only_adds(old sightings, sightings, host)

    var node = prefix
    while sightings[node] is none {
      decreases sightings.count(sighting => sighting is none)
      invariant node >= 0
        and has_seen_suffixes(trie, sightings, node)
        and only_adds(old sightings, sightings, host)
      invariant node == prefix or is_seen(sightings, prefix)
      invariant adds_true_offsets(trie, old sightings, sightings, host)

      sightings[node] = Home { host, offset: u32(trie.nodes[prefix].size - trie.nodes[node].size) }
      proof if node != root { trie.suffix_has_the_rest(trie.word(prefix), node) }
      node = trie.nodes[node].suffix
    }
  }

  proof insides_are_seen(trie, sightings, host, prefixes)
}

pub data Piece { input: Int, cost: Int }

// Some symbols that each of the `enders` ends with and each of the `starters` starts with. Those
// are indexes of a group's pieces, and one piece may be in both lists.
pub data Overlap { size: Int, cost: Int, enders: List<Int> = [], starters: List<Int> = [] }

// Pieces that overlap no piece outside the group, so they can be put in order by themselves. The
// overlaps that save the most come first, and among equals the longest.
pub data Group {
  pieces: List<Piece>,
  overlaps: List<Overlap>,
  // The price of going through each overlap's enders and starters in pairs. It's kept so that a
  // search that can't pay it reads nothing.
  steps_to_pair: u64,
}

pub spec fn Group.word(self, problem: Problem, piece: Int) -> List<Int> {
  if 0 <= piece < @pieces.size { problem.input(@pieces[piece].input) } else { [] }
}

pub spec fn Overlap.links(self, ender: Int, starter: Int) -> Bool {
  @enders.has(ender) and @starters.has(starter)
}

// The group lists all of its pieces' overlaps and no others, with their costs and in order.
pub spec fn Group.is_for(self, problem: Problem) -> Bool {
  opaque

  @pieces.size > 0
    and (every piece in @pieces { piece.cost == price_of(problem, problem.input(piece.input)) })
    and (every overlap in @overlaps { @is_real(problem, overlap) })
    and (every a in 0..@pieces.size {
      every b in 0..@pieces.size { @lists_overlaps(problem, a, b) }
    })
    and are_in_order(@overlaps)
    and @costs_fit()
}

// The groups are of different pieces, and no overlap joins two of them.
pub spec fn are_groups(problem: Problem, homes: [Home], groups: [Group]) -> Bool {
  (every group in groups { group.is_for(problem) and group.has_pieces(homes) })
    and every later in 0..groups.size {
      every g in 0..later { are_apart(problem, groups[g], groups[later]) }
    }
}

// The smallest groups come first.
internal fn find_groups(trie: Trie, homes: [Home]) -> List<Group> {
  proved require homes.size == trie.ends.size
  claim never panics
  claim are_groups(trie.problem, homes, result)

  inputs = List.filled_by(homes.size, input => input).filter(input => homes[input].host == input)
  labels = link(trie, inputs).labels(homes.size)
  parts = by_label(inputs, labels)
  var groups = List<Group>()
  for turn, members in parts {
    invariant groups.size == turn
      and every g, group in groups { group.is_for(trie.problem) and group.has_inputs(parts[g]) }

    groups.push(Group(trie, members))
  }

  proof parts_are_groups(trie.problem, homes, inputs, labels, parts, groups)
  spec unsorted = groups
  groups.sort_by(group => group.pieces.size)
  proof order_is_free(trie.problem, homes, unsorted, groups)
  groups
}

// Puts any two inputs that overlap in one set.
fn link(trie: Trie, inputs: [Int]) -> UnionFind {
  claim every a in inputs {
    every b in inputs {
      if do_overlap(trie.problem, a, b) { are_linked(result, a, b) }
    }
  }

  var linked = UnionFind(), first_ender = Map<Int, Int>()
  for turn, input in inputs {
    invariant every _, first in first_ender { inputs.has(first) }
    invariant every done in 0..turn { has_linked_ends(trie, linked, first_ender, inputs[done]) }

    suffixes = trie.suffixes(input)
    for k, node in suffixes {
      invariant every _, first in first_ender { inputs.has(first) }
      invariant every done in 0..turn { has_linked_ends(trie, linked, first_ender, inputs[done]) }
      invariant every passed in 0..k { is_linked_at(linked, first_ender, input, suffixes[passed]) }

      _ = linked.union(input, first_ender.get_or_insert(node, input))
    }
  }

  for turn, input in inputs {
    invariant every ender in inputs { has_linked_ends(trie, linked, first_ender, ender) }
    invariant every a in inputs {
      every done in 0..turn {
        if do_overlap(trie.problem, a, inputs[done]) { are_linked(linked, a, inputs[done]) }
      }
    }

    prefixes = trie.prefixes(input)
    for k, node in prefixes {
      invariant every ender in inputs { has_linked_ends(trie, linked, first_ender, ender) }
      invariant every a in inputs {
        every done in 0..turn {
          if do_overlap(trie.problem, a, inputs[done]) { are_linked(linked, a, inputs[done]) }
        }
      }

      invariant every passed in 0..k {
        if first_ender.has(prefixes[passed]) {
          is_linked_at(linked, first_ender, input, prefixes[passed])
        }
      }

      if first_ender.get(node) is some(ender) { _ = linked.union(input, ender) }
    }

    prove every a in inputs {
      if do_overlap(trie.problem, a, input) { are_linked(linked, a, input) }
    } by {
      an_overlap_is_a_node(trie, a, input, prefixes)
    }
  }

  linked
}

fn by_label(inputs: [Int], labels: [Size]) -> List<List<Int>> {
  proved require are_rising(inputs) and every input in inputs { 0 <= input < labels.size }
  claim are_parts(inputs, labels, result)

  inputs.group_by(input => labels.get(input)).values()
}

fn Group.new(trie: Trie, inputs: [Int]) -> Group {
  proved require inputs.size > 0 and are_rising(inputs)
  claim result.is_for(trie.problem) and result.has_inputs(inputs)

  var by_node = find_enders(trie, inputs)
  add_starters(trie, inputs, edit by_node)
  pieces = inputs.map(input => Piece { input, cost: trie.nodes[trie.ends[input]].cost })
  overlaps = best_first(by_node)
  steps = overlaps.sum(overlap => times(overlap.enders.size + 1, overlap.starters.size + 1))
  group = Group { pieces, overlaps, steps_to_pair: u64(min(steps, unaffordable)) }
  proof nodes_give_all_overlaps(trie, inputs, by_node, group)
  group
}

fn find_enders(trie: Trie, inputs: [Int]) -> Map<Int, Overlap> {
  claim are_at_nodes(trie, inputs, result) and has_enders(trie, inputs, result, inputs.size)

  var by_node = Map<Int, Overlap>()
  for piece, input in inputs {
    invariant are_at_nodes(trie, inputs, by_node) and has_enders(trie, inputs, by_node, piece)

    suffixes = trie.suffixes(input)
    for k, node in suffixes {
      invariant are_at_nodes(trie, inputs, by_node) and has_enders(trie, inputs, by_node, piece)
      invariant every passed in 0..k {
        suffixes[passed] == trie.ends[input] or is_ender(by_node, suffixes[passed], piece)
      }

      if node == trie.ends[input] { continue }
      proof trie.words_differ()
      prove is_proper_ending(trie, node, input)
      overlap = Overlap { size: trie.nodes[node].size, cost: trie.nodes[node].cost }
      by_node.get_or_insert(node, overlap).enders.push(piece)
    }
  }

  by_node
}

fn add_starters(trie: Trie, inputs: [Int], edit by_node: Map<Int, Overlap>) {
  proved require are_at_nodes(trie, inputs, by_node)
    and has_enders(trie, inputs, by_node, inputs.size)
  claim are_at_nodes(trie, inputs, by_node) and has_enders(trie, inputs, by_node, inputs.size)
  claim has_starters(trie, inputs, by_node, inputs.size)

  for piece, input in inputs {
    invariant are_at_nodes(trie, inputs, by_node) and has_enders(trie, inputs, by_node, inputs.size)
    invariant has_starters(trie, inputs, by_node, piece)

    prefixes = trie.prefixes(input)
    for k, node in prefixes {
      invariant are_at_nodes(trie, inputs, by_node)
        and has_enders(trie, inputs, by_node, inputs.size)
      invariant has_starters(trie, inputs, by_node, piece)
      invariant every passed in 0..k { is_starter(by_node, prefixes[passed], piece) }

      prove is_beginning(trie, node, input)
      if edit by_node.get(node) is some(overlap) { overlap.starters.push(piece) }
    }

    prove every size in 1..=prefixes.size { has_start(trie, by_node, input, piece, size) } by {
      prove is_beginning(trie, prefixes[prefixes.size - size], input)
    }
  }
}

fn best_first(by_node: Map<Int, Overlap>) -> List<Overlap> {
  claim are_in_order(result) and has_just_values(result, by_node)

  var overlaps = by_node.values()
  overlaps.sort_with((a, b) => (a.cost, a.size) > (b.cost, b.size))
  overlaps
}

// These are different pieces, of so many.
pub spec fn is_order(pieces: [Int], count: Int) -> Bool {
  every turn, piece in pieces {
    0 <= piece < count and every earlier in 0..turn { pieces[earlier] != piece }
  }
}

pub spec fn Group.can_share(self, piece: Int, size: Int) -> Bool {
  size == 0 or any overlap in @overlaps { overlap.size == size and overlap.enders.has(piece) }
}

// For each piece, how many symbols it shares with the one after it in `order`.
pub fn Group.shared_sizes(self, order: [Int]) -> List<Int> {
  claim result.size == @pieces.size
  claim every piece, size in result { @can_share(piece, size) }

  var next = List<Int?>.filled(@pieces.size, none), sizes = List.filled(@pieces.size, 0)
  for turn in 1..order.size { next[order[turn - 1]] = order[turn] }
  for overlap in @overlaps {
    invariant every piece, size in sizes { @can_share(piece, size) }

    starters = Set.of(overlap.starters)
    for ender in overlap.enders {
      if next[ender] is some(piece) and starters.has(piece) {
        sizes[ender] = max(sizes[ender], overlap.size)
      }
    }
  }

  sizes
}
