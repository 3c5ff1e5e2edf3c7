// A value for each of many positions, kept as one entry for each stretch of neighbours that are
// alike. A repair's memory then goes by how much is damaged, and not by how many sectors there are.

// The positions in start..end all have this value.
pub data Stretch<T: Owned> { start: Size, end: Size, value: T }

// Adds a stretch after the others, or lengthens the last one if it's alike and they touch.
pub fn add<T: Owned + Equal>(edit list: List<Stretch<T>>, start: Size, end: Size, take value: T) {
  if edit list.last() is some(last) and last.end == start and last.value == value {
    last.end = end
  } else {
    list.push(Stretch { start, end, value })
  }
}

// Gives each position the value that `pick` makes of its old one, or leaves it out if that's none.
pub fn select<T: Owned, U: Owned + Equal>(
  list: [Stretch<T>],
  pick: pure fn(T) -> U?,
) -> List<Stretch<U>> {
  var picked = List<Stretch<U>>()
  for stretch in list {
    if pick(stretch.value) is some(value) { add(edit picked, stretch.start, stretch.end, value) }
  }

  picked
}
