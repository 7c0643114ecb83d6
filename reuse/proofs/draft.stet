part of draft

// The only changes are to new positions before `end`.
spec fn keeps_as_much(before: [Origin], after: [Origin], end: Int) -> Bool {
  before.size == after.size
    and every at, origin in before { after[at] == origin or (origin == :new and at < end) }
}

spec fn is_next_kept(origins: [Origin], from: Int, end: Int, next: Int) -> Bool {
  (every at, origin in origins {
    if at >= from and origin is :kept(station) { next <= station }
  })
    and (next == end
      or any at, origin in origins { at >= from and origin is :kept(station) and station == next })
}
