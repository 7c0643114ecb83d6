// Where the stations of a master come from, when it's built on a line that already stands.

// A station is either the standing one with this index, or has to be bought.
pub type Origin = kept(Int) | new

// The standing stations, of so many, that a master doesn't keep.
pub fn left_out(origins: [Origin], count: Size) -> List<Int> {
  var is_kept = List.filled(count, false)
  for origin in origins {
    if origin is :kept(station) { is_kept[station] = true }
  }

  List.filled_by(count, station => station).filter(station => not is_kept[station])
}
