// Many partial masters, which share their beginnings.

import ../problem { Symbol }

pub type Trail { links: List<Link> }

// A partial master is known by the index of its last link. The empty one has none.
pub type Mark = Int?

data Link { previous: Mark, symbol: Symbol }

pub fn Trail.new() -> Trail { Trail { links: [] } }

pub fn Trail.extend(edit self, previous: Mark, symbol: Symbol) -> Mark {
  @links.push(Link { previous, symbol })
  @links.size - 1
}

pub fn Trail.symbols(self, end: Mark) -> List<Symbol> {
  var symbols = List<Symbol>(), mark = end
  while mark is some(at) {
    symbols.push(@links[at].symbol)
    mark = @links[at].previous
  }

  symbols.reverse()
  symbols
}
