// Checks the caller's buffers, from their addresses and sizes alone.

import ./problem { Count, Pair, Problem }

// Where a buffer is in the caller's memory.
pub data Span { address: u64, size: Size }

// For the calls that are lent the bytes too, and get the addresses in a list of their own.
pub fn spans_of(shards: [[u8]], addresses: [u64]) -> List<Span> {
  require addresses.size == shards.size
  claim result.size == shards.size
  claim every i, span in result { span.address == addresses[i] and span.size == shards[i].size }

  List.filled_by(shards.size, i => Span { address: addresses[i], size: shards[i].size })
}

// No byte is in two of the buffers.
pub spec fn are_apart(buffers: [Span]) -> Bool {
  every j in 0..buffers.size {
    every i in 0..j { not share_a_byte(buffers[i], buffers[j]) }
  }
}

pub spec fn have_one_size(buffers: [Span]) -> Bool {
  every buffer in buffers { buffer.size == buffers[0].size }
}

spec fn share_a_byte(a: Span, b: Span) -> Bool {
  max(a.address, b.address) < min(a.address + a.size, b.address + b.size)
}

// The problem is one that these buffers really have, in a call that takes `needed` of them.
pub spec fn have_problem(buffers: [Span], needed: Int, problem: Problem) -> Bool {
  match problem {
    :wrong_buffer_count(count) =>
      count == Count { given: buffers.size, needed } and buffers.size != needed
    :overlap(pair) =>
      are_two_of(buffers, pair) and share_a_byte(buffers[pair.first], buffers[pair.second])
    :sizes_differ(pair) =>
      are_two_of(buffers, pair) and buffers[pair.first].size != buffers[pair.second].size
    else => false
  }
}

spec fn are_two_of(buffers: [Span], pair: Pair) -> Bool {
  0 <= pair.first < buffers.size and 0 <= pair.second < buffers.size and pair.first != pair.second
}

// Fails unless there are `needed` buffers, and none overlaps another.
pub fn check(buffers: [Span], needed: Size) fails Problem {
  claim succeeds == (buffers.size == needed and are_apart(buffers))
  claim if fails Problem(problem) { have_problem(buffers, needed, problem) }

  if buffers.size != needed {
    fail :wrong_buffer_count(Count { given: buffers.size, needed })
  }

  for second in 0..buffers.size {
    for first in 0..second {
      if starts_in(buffers[first], buffers[second]) or starts_in(buffers[second], buffers[first]) {
        fail :overlap(Pair { first, second })
      }
    }
  }
}

// The same as `check`, but it may name a different pair. It sorts, since a call that isn't limited
// to a stripe's worth of buffers has too many pairs to try.
pub fn check_many(buffers: [Span], needed: Size) fails Problem {
  claim succeeds == (buffers.size == needed and are_apart(buffers))
  claim if fails Problem(problem) { have_problem(buffers, needed, problem) }

  if buffers.size != needed {
    fail :wrong_buffer_count(Count { given: buffers.size, needed })
  }

  order = List
    .filled_by(buffers.size, at => Size(at))
    .filter(at => buffers[at].size > 0)
    .sorted_by(at => buffers[at].address)
  prove order.all_distinct(at => at)
  for i in 1..order.size {
    // Each buffer so far ends before the later ones start.
    invariant every k in 0..i {
      every j in 0..k {
        buffers[order[j]].address + buffers[order[j]].size <= buffers[order[k]].address
      }
    }

    (lower, higher) = (order[i - 1], order[i])
    if starts_in(buffers[higher], buffers[lower]) {
      fail :overlap(Pair { first: min(lower, higher), second: max(lower, higher) })
    }
  }
}

fn starts_in(inner: Span, outer: Span) -> Bool {
  inner.size > 0 and inner.address >= outer.address and inner.address - outer.address < outer.size
}

// Returns the size of the buffers at the positions `used`, and fails if they differ.
pub fn common_size(buffers: [Span], used: [Size]) -> Size fails Problem {
  proved require every at in used { at < buffers.size }
  claim succeeds == every at in used { buffers[at].size == buffers[used[0]].size }
  claim if succeeds {
    every at in used { buffers[at].size == result }
  }

  claim if fails Problem(problem) { have_problem(buffers, buffers.size, problem) }

  first = used.first() else return 0
  for second in used {
    if buffers[second].size != buffers[first].size { fail :sizes_differ(Pair { first, second }) }
  }

  buffers[first].size
}
