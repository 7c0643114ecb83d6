part of retired

// `alphabet` has the inputs' symbols.
spec fn is_retired<T: Exact + Equal>(symbol: T, alphabet: [T]) -> Bool { not alphabet.has(symbol) }

pub spec fn without_retired<T: Exact + Equal>(standing: [T], alphabet: [T]) -> List<T> {
  standing.filter(symbol => not is_retired(symbol, alphabet))
}

// `stations` are just the working ones before `end`, in order, and `line` has their numbers.
pub spec fn are_working<T: Exact + Equal>(
  line: [Int],
  stations: [Int],
  alphabet: [T],
  standing: [T],
  end: Int,
) -> Bool {
  line.size == stations.size
    and (every at, station in stations {
      0 <= station < end <= standing.size
        and 0 <= line[at] < alphabet.size
        and alphabet[line[at]] == standing[station]
        and every earlier in 0..at { stations[earlier] < station }
    })
    and every station, symbol in standing {
      if station < end and not is_retired(symbol, alphabet) { stations.has(station) }
    }
}

// Where a working station is, among them all.
pub spec fn place_of(stations: [Int], station: Int) -> Int {
  opaque

  claim -1 <= result < stations.size
  claim if stations.has(station) { result >= 0 and stations[result] == station }

  stations.find_where(other => other == station) else -1
}

pub spec fn is_renumbered(before: [Origin], after: [Origin], stations: [Int]) -> Bool {
  after.size == before.size and every at, origin in before {
    match origin {
      :kept(place) => after[at] is :kept(station) and stations.get(place) == station
      :new => after[at] == :new
    }
  }
}
