// A value for each of many positions, kept as one entry for each stretch of neighbours that are
// alike. A repair's memory then goes by how much is damaged, and not by how many sectors there are.

// The positions in start..end all have this value.
pub data Stretch<T: Owned> { start: Size, end: Size, value: T }

// The value at a position, or none if no stretch has it.
pub spec fn lookup<T: Owned + Equal + Copy>(list: [Stretch<T>], at: Int) -> T? {
  last = list.last() else return none
  if last.start <= at < last.end { some(last.value) } else { lookup(list[..list.size - 1], at) }
}

// The stretches are in order within 0..limit, and none is empty or overlaps another.
pub spec fn are_ordered<T: Owned + Equal + Copy>(list: [Stretch<T>], limit: Int) -> Bool {
  (every stretch in list { stretch.start < stretch.end <= limit }) and every j in 0..list.size {
    every i in 0..j { list[i].end <= list[j].start }
  }
}

// They're also joined wherever they can be.
pub spec fn are_joined<T: Owned + Equal + Copy>(list: [Stretch<T>], limit: Int) -> Bool {
  are_ordered(list, limit) and every i in 1..list.size {
    list[i - 1].end < list[i].start or list[i - 1].value != list[i].value
  }
}

// Adds a stretch after the others, or lengthens the last one if it's alike and they touch.
pub fn add<T: Owned + Equal + Copy>(
  edit list: List<Stretch<T>>,
  start: Size,
  end: Size,
  take value: T,
) {
  proved require start < end, are_joined(list, start)
  claim are_joined(list, end)
  claim every at: Int {
    lookup(list, at) == if start <= at < end { some(old value) } else { lookup(old list, at) }
  }

  if edit list.last() is some(last) and last.end == start and last.value == value {
    last.end = end
  } else {
    list.push(Stretch { start, end, value })
  }
}

// Gives each position the value that `pick` makes of its old one, or leaves it out if that's none.
pub fn select<T: Owned + Equal + Copy, U: Owned + Equal + Copy>(
  list: [Stretch<T>],
  pick: pure fn(T) -> U?,
) -> List<Stretch<U>> {
  proved require are_ordered(list, end_of(list))
  claim are_joined(result, end_of(list))
  claim every at: Int {
    lookup(result, at) == if lookup(list, at) is some(value) { pick(value) } else { none }
  }

  var picked = List<Stretch<U>>()
  for i, stretch in list {
    invariant are_joined(picked, end_of(list[..i]))
    invariant every at: Int {
      lookup(picked, at) == if lookup(list[..i], at) is some(value) { pick(value) } else { none }
    }

    prove list[..i + 1][..i] == list[..i]
    if pick(stretch.value) is some(value) { add(edit picked, stretch.start, stretch.end, value) }
  }

  picked
}

// Where the last stretch ends.
pub spec fn end_of<T: Owned + Equal + Copy>(list: [Stretch<T>]) -> Int {
  if list.last() is some(last) { last.end } else { 0 }
}

pub proof fn every_later_is_none<T: Owned + Equal + Copy>(list: [Stretch<T>], limit: Int) {
  claim if every stretch in list { stretch.end <= limit } {
    every at: Int {
      if at < 0 or at >= limit { lookup(list, at) is none }
    }
  }

  if list.size > 0 { every_later_is_none(list[..list.size - 1], limit) }
}

// In an ordered list, a stretch gives the value at each of its positions.
pub proof fn each_is_found<T: Owned + Equal + Copy>(list: [Stretch<T>], limit: Int) {
  require are_ordered(list, limit)
  claim every stretch in list {
    every at in stretch.start..stretch.end { lookup(list, at) == some(stretch.value) }
  }

  if list.size > 0 { each_is_found(list[..list.size - 1], limit) }
}

// A value that's found comes from a stretch that has the position.
pub proof fn each_found_is_listed<T: Owned + Equal + Copy>(list: [Stretch<T>]) {
  claim every at: Int {
    lookup(list, at) is none or any stretch in list { stretch.start <= at < stretch.end }
  }

  if list.size > 0 { each_found_is_listed(list[..list.size - 1]) }
}
