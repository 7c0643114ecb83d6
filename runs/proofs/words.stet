// How runs of symbols start, end and overlap.

pub spec fn ends_with(word: [Int], end: [Int]) -> Bool {
  opaque

  claim if result { end.size < word.size or end == word }
  claim if end.size == 0 or end == word { result }

  end.size <= word.size and word[word.size - end.size..] == end
}

pub spec fn lies_in(inner: [Int], outer: [Int]) -> Bool {
  opaque

  any end in 0..=outer.size { ends_with(outer[..end], inner) }
}

pub spec fn lies_at(inner: [Int], outer: [Int], start: Int) -> Bool {
  opaque

  0 <= start <= outer.size - inner.size and outer[start..start + inner.size] == inner
}

// `first` ends with as much of the start of `second`.
pub spec fn overlap_by(first: [Int], second: [Int], size: Int) -> Bool {
  0 < size <= second.size and ends_with(first, second[..size])
}

pub proof fn endings_nest(word: [Int], longer: [Int], shorter: [Int]) {
  claim if ends_with(word, longer) and shorter.size <= longer.size {
    ends_with(word, shorter) == ends_with(longer, shorter)
  }
}

pub proof fn endings_grow(word: [Int], last: Int, end: [Int], end_last: Int) {
  claim ends_with(word + [last], end + [end_last]) == (ends_with(word, end) and last == end_last)
}
