// Many lists that grow at the end, and share their beginnings.

pub type Trail<T: Plain> { links: List<Link<T>> }
  claim every at, link in @links {
    if link.previous is some(before) { 0 <= before < at }
  }

// A list is known by the index of its last link. The empty one has none.
pub type Mark = Int?

data Link<T: Plain> { previous: Mark, item: T }

pub fn Trail.new() -> Trail<T> { Trail { links: [] } }

pub spec fn Trail.has(self, mark: Mark) -> Bool {
  if mark is some(at) { 0 <= at < @links.size } else { true }
}

pub spec fn Trail.all_items(self) -> List<T> { @links.map(link => link.item) }

pub spec fn Trail.list(self, mark: Mark) -> List<T> { list_at(@links, mark else -1) }

spec fn list_at<T: Plain>(links: [Link<T>], at: Int) -> List<T> {
  decreases at + 1

  if at < 0 or at >= links.size { return [] }
  before = links[at].previous else -1
  if -1 <= before < at { list_at(links, before) + [links[at].item] } else { [] }
}

internal fn Trail.extend(edit self, previous: Mark, item: T) -> Mark {
  proved require @has(previous)
  claim identical(@all_items(), (old self).all_items() + [item])
  claim @has(result) and identical(@list(result), (old self).list(previous) + [item])
  claim every mark: Mark {
    if (old self).has(mark) { @has(mark) and identical(@list(mark), (old self).list(mark)) }
  }

  @links.push(Link { previous, item })
  @links.size - 1
}

internal fn Trail.items(self, end: Mark) -> List<T> {
  proved require @has(end)
  claim identical(result, @list(end))
  claim every item in result {
    any held in @all_items() { identical(held, item) }
  }

  var items = List<T>(), mark = end
  while mark is some(at) {
    invariant @has(mark) and identical(@list(end), @list(mark) + items.reversed())
    decreases (mark else -1) + 1

    items.push(@links[at].item)
    mark = @links[at].previous
  }

  items.reverse()
  items
}
