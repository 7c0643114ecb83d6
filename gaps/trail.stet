// Many lists that grow at the end, and share their beginnings.

pub type Trail<T: Plain> { links: List<Link<T>> }
  claim every at, link in @links {
    if link.previous is some(before) { 0 <= before < at }
  }

// A list is known by the index of its last link. The empty one has none.
pub type Mark = Int?

data Link<T: Plain> { previous: Mark, item: T }

pub fn Trail.new() -> Trail<T> { Trail { links: [] } }

pub fn Trail.has(self, mark: Mark) -> Bool {
  if mark is some(at) { 0 <= at < @links.size } else { true }
}

pub fn Trail.extend(edit self, previous: Mark, item: T) -> Mark {
  require @has(previous)

  @links.push(Link { previous, item })
  @links.size - 1
}

pub fn Trail.items(self, end: Mark) -> List<T> {
  var items = List<T>(), mark = end
  while mark is some(at) {
    decreases max(0, (mark else -1) + 1)

    items.push(@links[at].item)
    mark = @links[at].previous
  }

  items.reverse()
  items
}
